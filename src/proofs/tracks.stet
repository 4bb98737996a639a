part of tracks

// How the covariance follows from the plain sums, over the frames before `end`. `first` is the
// first frame of `a` that has a partner.
proof fn covariance_until(a: [Int], b: [Int], delay: Int, end: Int) {
  spec (size, first) = (a.size, max(-delay, 0))

  require b.size == size, first <= end <= size, end + delay <= size
  decreases end

  spec a_paired = total(a, end) - total(a, first)
  spec b_paired = total(b, end + delay) - total(b, first + delay)
  claim products(centered(a), centered(b), delay, end)
    == size * size * products(a, b, delay, end)
      - size * (total(a, size) * b_paired + total(b, size) * a_paired)
      + total(a, size) * total(b, size) * (end - first)

  if end > first {
    covariance_until(a, b, delay, end - 1)
    prove sample(centered(a), end - 1) == size * a[end - 1] - total(a, size)
  } else {
    unpaired_frames_add_nothing(a, b, delay, 0, end)
    unpaired_frames_add_nothing(centered(a), centered(b), delay, 0, end)
  }
}

proof fn unpaired_frames_add_nothing(a: [Int], b: [Int], delay: Int, from: Int, end: Int) {
  require from <= end, from == end or end + delay <= 0 or from + delay >= b.size
  decreases end - from
  claim products(a, b, delay, end) == products(a, b, delay, from)

  if from < end { unpaired_frames_add_nothing(a, b, delay, from, end - 1) }
}

pub proof fn covariance_from_sums(a: [Int], b: [Int], delay: Int) {
  spec (size, late, early) = (a.size, max(delay, 0), max(-delay, 0))

  require b.size == size, -size <= delay <= size

  spec a_paired = total(a, size - late) - total(a, early)
  spec b_paired = total(b, size - early) - total(b, late)
  claim covariance(a, b, delay)
    == size * size * products(a, b, delay, size)
      - size * (total(a, size) * b_paired + total(b, size) * a_paired)
      + total(a, size) * total(b, size) * (size - late - early)

  covariance_until(a, b, delay, size - late)
  unpaired_frames_add_nothing(a, b, delay, size - late, size)
  unpaired_frames_add_nothing(centered(a), centered(b), delay, size - late, size)
}

pub proof fn no_pairs_no_covariance(a: [Int], b: [Int], delay: Int) {
  require b.size == a.size, delay <= -a.size or a.size <= delay
  claim covariance(a, b, delay) == 0
}
