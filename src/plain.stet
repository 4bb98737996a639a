// The plain version of the sums, which the vector code is proved to match. It's only for claims, so
// its arithmetic is exact, and it shares no code with what it checks.
import ./pcm { Depth }
import ./sums { Sums, TrackSums }

pub spec fn frame_count(bytes: [u8], depth: Depth) -> Int {
  if depth is :bits16 { bytes.size / 4 } else { bytes.size / 6 }
}

pub spec fn signed_byte(byte: u8) -> Int {
  if byte < 128 { byte } else { byte - 256 }
}

// One sample of a frame. `track` is 0 for the left and 1 for the right.
pub spec fn decoded(bytes: [u8], depth: Depth, track: Int, frame: Int) -> Int {
  if track < 0 or track > 1 or frame < 0 or frame >= frame_count(bytes, depth) { return 0 }
  if depth is :bits16 {
    at = 4 * frame + 2 * track
    bytes[at] + 256 * signed_byte(bytes[at + 1])
  } else {
    at = 6 * frame + 3 * track
    bytes[at] + 256 * bytes[at + 1] + 65_536 * signed_byte(bytes[at + 2])
  }
}

pub spec fn samples(bytes: [u8], depth: Depth, track: Int) -> [Int] {
  opaque

  claim result.size == frame_count(bytes, depth)
  claim every i in 0..result.size { result[i] == decoded(bytes, depth, track, i) }

  range_list(0, frame_count(bytes, depth)).map(frame => decoded(bytes, depth, track, frame))
}

// A track has zeros before and after it.
pub spec fn sample(track: [Int], at: Int) -> Int {
  if 0 <= at < track.size { track[at] } else { 0 }
}

// The sum of the samples before `end`.
pub spec fn total(track: [Int], end: Int) -> Int {
  decreases end

  if end <= 0 { 0 } else { total(track, end - 1) + sample(track, end - 1) }
}

// The sum of `a[i] * b[i + delay]`, for each `i` before `end`.
pub spec fn products(a: [Int], b: [Int], delay: Int, end: Int) -> Int {
  decreases end

  if end <= 0 { return 0 }
  products(a, b, delay, end - 1) + sample(a, end - 1) * sample(b, end - 1 + delay)
}

pub spec fn are_track_sums(sums: TrackSums, track: [Int]) -> Bool {
  sums.total == total(track, track.size) and sums.energy == products(track, track, 0, track.size)
}

pub spec fn are_sums(sums: Sums, left: [Int], right: [Int], max_delay: Int) -> Bool {
  sums.frames == left.size
    and are_track_sums(sums.left, left)
    and are_track_sums(sums.right, right)
    and sums.products.size == 2 * max_delay + 1
    and every i in 0..sums.products.size {
      sums.products[i] == products(left, right, i - max_delay, left.size)
    }
}

// Whether these are exactly the sums of a window's bytes.
pub spec fn are_sums_of(sums: Sums, bytes: [u8], depth: Depth, max_delay: Int) -> Bool {
  are_sums(sums, samples(bytes, depth, 0), samples(bytes, depth, 1), max_delay)
}
