import codec

// These are the headers that Python's wave module writes.
test "a short copy has the usual 44 bytes" {
  expect codec.hex(header(3, 48_000, :bits16))
    == "524946463000000057415645666d7420100000000100020080bb000000ee020004001000646174610c000000"
  expect codec.hex(header(1000, 96_000, :bits24))
    == "524946469417000057415645666d742010000000010002000077010000ca0800060018006461746170170000"
}

test "a copy is RF64 from the first frame that a WAV file has no room for" {
  (depth, most) = each((Depth.bits16, 1_073_741_814), (Depth.bits24, 715_827_876))
  expect header(most, 48_000, depth).starts_with("RIFF")
  expect header(most + 1, 48_000, depth).starts_with("RF64")
}

test "the sizes are those of the file, at any length" (count: u32, rate: Rate, depth: Depth) {
  for frames in [Int(count), Int(count) / 8, Int(count) * 1000] {
    start = header(frames, rate, depth)
    data_size = frames * depth.bits / 4
    riff_size = start.size + data_size - 8
    expect start[8..12] == "WAVE".bytes
    expect start.last_items(32)[..24] == header(1, rate, depth)[12..36]
    expect start.last_items(8).starts_with("data")
    if start.starts_with("RIFF") {
      expect start.size == 44
      expect start.le32(4) == u32(riff_size) and start.le32(40) == u32(data_size)
    } else {
      expect start.size == 80 and start.starts_with("RF64")
      expect start.le32(4) == 0xffff_ffff and start.le32(76) == 0xffff_ffff
      expect start[12..16] == "ds64".bytes and start.le32(16) == 28 and start.le32(44) == 0
      expect start.le_i64(20) == riff_size and start.le_i64(28) == data_size
      expect start.le_i64(36) == frames
    }
  }
}
