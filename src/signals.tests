// Made-up sound, for the tests.
import ./pcm { Depth }

// Lays out two tracks of the same length as raw frames.
pub fn encode(left: [Int], right: [Int], depth: Depth = :bits16) -> List<u8> {
  var bytes = List<u8>()
  for i in 0..left.size {
    for sample in [left[i], right[i]] {
      for shift in 0..depth.bits by 8 { bytes.push(u8.wrap(sample >> shift)) }
    }
  }

  bytes
}
