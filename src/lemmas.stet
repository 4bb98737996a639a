// What the proofs of the vector code share. They describe the sum over a range of frames as the
// difference between two plain sums, one up to each end of it.
import ./plain { products, total }

// The zeros after a track add nothing.
pub proof fn padding_adds_nothing(a: [Int], b: [Int], delay: Int, end: Int) {
  require a.size <= end
  decreases end
  claim total(a, end) == total(a, a.size)
  claim products(a, b, delay, end) == products(a, b, delay, a.size)

  if a.size < end { padding_adds_nothing(a, b, delay, end - 1) }
}

// The sum of the first `count` lanes of a vector.
pub spec fn lane_total(lanes: [i32], count: Int) -> Int {
  decreases count

  if count <= 0 or count > lanes.size { 0 } else { lane_total(lanes, count - 1) + lanes[count - 1] }
}
