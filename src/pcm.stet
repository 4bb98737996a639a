// The layout of raw samples: signed, little-endian, left then right, with no header.
// A frame is one sample of each track.

pub table Depth | bits: Int | frame_bytes: Size {
  bits16        | 16        | 4
  bits24        | 24        | 6
}
