// What the proofs of the vector code share. They describe the sum over a range of frames as the
// difference between two plain sums, one up to each end of it.
import ./pcm { Depth }
import ./plain { decoded, products, sample, samples, total }
import ./sums { TrackSums }

// The zeros after a track add nothing.
pub proof fn padding_adds_nothing(a: [Int], b: [Int], delay: Int, end: Int) {
  require a.size <= end
  decreases end
  claim total(a, end) == total(a, a.size)
  claim products(a, b, delay, end) == products(a, b, delay, a.size)

  if a.size < end { padding_adds_nothing(a, b, delay, end - 1) }
}

// Whether these are the sums of a track's samples before `end`.
pub spec fn are_track_sums_until(sums: TrackSums, track: [Int], end: Int) -> Bool {
  sums.total == total(track, end) and sums.energy == products(track, track, 0, end)
}

// The sum of the first `count` lanes of a vector.
pub spec fn lane_total(lanes: [i32], count: Int) -> Int {
  decreases count

  if count <= 0 or count > lanes.size { 0 } else { lane_total(lanes, count - 1) + lanes[count - 1] }
}

// A frame of a window's two tracks. It may be among the zeros around them.
pub spec data Place { left: List<Int>, right: List<Int>, frame: Int }

pub spec fn Place.start_of(bytes: [u8], depth: Depth) -> Place {
  Place { left: samples(bytes, depth, 0), right: samples(bytes, depth, 1), frame: 0 }
}

pub spec fn Place.after(self, frames: Int) -> Place { Place { ..self, frame: @frame + frames } }

// Whether the first `count` frames of `bytes` are those from here on.
pub spec fn Place.is_start_of(self, bytes: [u8], depth: Depth, count: Int) -> Bool {
  every i in 0..count {
    decoded(bytes, depth, 0, i) == sample(@left, @frame + i)
      and decoded(bytes, depth, 1, i) == sample(@right, @frame + i)
  }
}

// A copy of a window's bytes, from any frame on and with zeros around them, has those frames.
pub proof fn copy_has_frames(bytes: [u8], depth: Depth, frame: Int, copied: [u8], count: Int) {
  require bytes.size % depth.frame_bytes == 0, count * depth.frame_bytes <= copied.size
  require every i in 0..count * depth.frame_bytes {
    at = frame * depth.frame_bytes + i
    copied[i] == if 0 <= at < bytes.size { bytes[at] } else { 0 }
  }

  claim Place.start_of(bytes, depth).after(frame).is_start_of(copied, depth, count)
}
