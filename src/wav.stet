// The header of a two-channel PCM WAV file. The frames follow it, laid out as they are in a reel.
import ./pcm { Depth }
import ./reel { Rate }

// RF64 has this in place of each 32-bit size, and the real sizes in its ds64 chunk.
const see_ds64: u32 = 0xffff_ffff

const ds64_bytes = 36

pub fn header(frames: Size, rate: Rate, depth: Depth) -> List<u8> {
  format = format_chunk(rate, depth)
  data_size = frames * depth.frame_bytes

  // This counts all that follows it: "WAVE", the format, and the data with its tag and size.
  riff_size = 4 + format.size + 8 + data_size
  if u32.of(riff_size) is some(size) {
    return concat(["RIFF", size.le_bytes(), "WAVE", format, "data", u32(data_size).le_bytes()])
  }

  ds64 = ds64_chunk(riff_size + ds64_bytes, data_size, frames)
  concat(["RF64", see_ds64.le_bytes(), "WAVE", ds64, format, "data", see_ds64.le_bytes()])
}

fn format_chunk(rate: Rate, depth: Depth) -> List<u8> {
  var chunk = copy "fmt ".bytes
  chunk.put_le32(16)  // the size of the rest
  chunk.put_le16(1)   // PCM
  chunk.put_le16(2)   // channels
  chunk.put_le32(u32(rate))
  chunk.put_le32(u32(rate * depth.frame_bytes))
  chunk.put_le16(u16(depth.frame_bytes))
  chunk.put_le16(u16(depth.bits))
  chunk
}

fn ds64_chunk(riff_size: Int, data_size: Int, frames: Size) -> List<u8> {
  var chunk = copy "ds64".bytes
  chunk.put_le32(ds64_bytes - 8)
  chunk.put_le64(u64(riff_size))
  chunk.put_le64(u64(data_size))
  chunk.put_le64(u64(frames))
  chunk.put_le32(0)  // No other chunk is too large for its own size.
  chunk
}
