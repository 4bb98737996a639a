// The layout of raw samples: signed, little-endian, left then right, with no header.
// A frame is one sample of each track.
import ./plain { decoded }

pub table Depth | bits: Int | frame_bytes: Size {
  bits16        | 16        | 4
  bits24        | 24        | 6
}

// The mean square of a signal, in its samples' units, that is this many decibels from full scale.
pub fn Depth.power_at(self, decibels: Int) -> Size {
  require decibels <= 0

  full_scale = F64(1 << (2 * @bits - 2))
  power = full_scale * F64(10).pow(F64(decibels) / 10.0)
  power.to_int(0, 1 << 46) else panic("a level below full scale is a power in range")
}

expect Depth.bits16.power_at(0) == 32_768 * 32_768
expect Depth.bits16.power_at(-50) == 10_737
expect Depth.bits24.power_at(-50) == 703_687_441

// Returns the left and the right sample of one frame.
pub fn Depth.frame_at(self, bytes: [u8], frame: Size) -> (Int, Int) {
  require (frame + 1) * @frame_bytes <= bytes.size
  claim result.0 == decoded(bytes, self, 0, frame), result.1 == decoded(bytes, self, 1, frame)

  at = frame * @frame_bytes
  match self {
    :bits16 => (i16.wrap(bytes.load_le16(at)), i16.wrap(bytes.load_le16(at + 2)))
    :bits24 => (i32.wrap(bytes.load_le32(at) <<% 8) >> 8, i32.wrap(bytes.load_le32(at + 2)) >> 8)
  }
}

expect Depth.bits16.frame_at([0, 0, 0, 0, 1, 2, 0xfe, 0xff], 1) == (0x201, -2)
expect Depth.bits24.frame_at([0xfe, 0xff, 0xff, 1, 2, 3], 0) == (-2, 0x3_0201)

pub fn Depth.most_positive(self) -> Int {
  if self is :bits16 { 0x7fff } else { 0x7f_ffff }
}

// Stores the left and the right sample of one frame.
pub fn Depth.set_frame(self, edit bytes: [u8], frame: Size, left: Int, right: Int) {
  require (frame + 1) * @frame_bytes <= bytes.size
  proved require every sample in [left, right] {
    -@most_positive() - 1 <= sample <= @most_positive()
  }

  claim decoded(bytes, self, 0, frame) == left, decoded(bytes, self, 1, frame) == right
  claim every i in 0..frame {
    decoded(bytes, self, 0, i) == decoded(old bytes, self, 0, i)
      and decoded(bytes, self, 1, i) == decoded(old bytes, self, 1, i)
  }

  at = frame * @frame_bytes
  match self {
    :bits16 => {
      bytes.store_le16(at, u16.wrap(left))
      bytes.store_le16(at + 2, u16.wrap(right))
    }
    :bits24 => {
      bytes.store_le16(at, u16.wrap(left))
      bytes[at + 2] = u8.wrap(left >> 16)
      bytes.store_le16(at + 3, u16.wrap(right))
      bytes[at + 5] = u8.wrap(right >> 16)
    }
  }
}

// Copies the bytes from position `from` on, as if they had zeros before and after them.
pub fn copy_padded(bytes: [u8], from: Int, edit into: [u8]) {
  claim every i in 0..into.size { into[i] == (bytes.get(from + i) else 0) }

  into.fill(0)
  (start, end) = (max(from, 0), min(from + into.size, bytes.size))
  if start < end { into[start - from..end - from].copy_from(bytes[start..end]) }
}
