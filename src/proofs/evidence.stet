part of evidence

spec fn is_root(root: Int, n: Int) -> Bool {
  root >= 1 and (root - 1) * (root - 1) < n <= root * root
}

// Whether this is `shared / scale` in millionths, rounded toward 0.
spec fn is_ratio(millionths: Int, shared: Int, scale: Int) -> Bool {
  opaque

  (millionths <= 0 or shared > 0)
    and (millionths >= 0 or shared < 0)
    and millionths.abs() * scale <= shared.abs() * perfect < (millionths.abs() + 1) * scale
}

// Whether these are a track's totals over its first and its last `count` frames.
spec fn are_ends(track: [Int], count: Int, first: Int, last: Int) -> Bool {
  first == total(track, count)
    and last == total(track, track.size) - total(track, track.size - count)
}

// Whether the correlations are found at the delays shorter than `limit`, and are still 0 at the
// rest.
spec fn are_found_within(found: [Correlation], limit: Int, both: Tracks, scale: Int) -> Bool {
  every i in 0..found.size {
    delay = i - found.size / 2
    if -limit < delay < limit {
      is_ratio(found[i], covariance(both.left, both.right, delay), scale)
    } else {
      found[i] == 0
    }
  }
}

proof fn spreads_are_loudness(sums: Sums, both: Tracks) {
  require are_sums(sums, both.left, both.right, sums.products.size / 2),
    both.left.size == both.right.size
  claim both.loudness(:left) == loudness(sums.left, sums.frames) * sums.frames
  claim both.loudness(:right) == loudness(sums.right, sums.frames) * sums.frames

  covariance_from_sums(both.left, both.left, 0)
  covariance_from_sums(both.right, both.right, 0)
}

proof fn all_are_found(
  found: [Correlation],
  limit: Int,
  both: Tracks,
  left_root: Int,
  right_root: Int,
) {
  require both.left.size == both.right.size, limit == min(found.size / 2 + 1, both.left.size)
  require is_root(left_root, both.loudness(:left)), is_root(right_root, both.loudness(:right))
  require are_found_within(found, limit, both, left_root * right_root)
  claim are_correlations_of(found, both)

  prove every i in 0..found.size {
    delay = i - found.size / 2
    both.correlate(delay, found[i])
      and not (both.are_measurable() and both.agree(delay, found[i].abs() + 1000))
  } by {
    delay = i - found.size / 2
    shared = covariance(both.left, both.right, delay)
    if delay <= -limit or limit <= delay { no_pairs_no_covariance(both.left, both.right, delay) }
    ratio_is_close(
      found[i].abs(),
      shared.abs() * perfect,
      both.loudness(:left),
      both.loudness(:right),
      left_root,
      right_root,
    )
  }
}

proof fn products_grow(a: Int, b: Int, larger_a: Int, larger_b: Int) {
  require 0 <= a <= larger_a, 0 <= b <= larger_b
  claim a * b <= larger_a * larger_b
}

// Dividing by two roots that were rounded up gives a little less than dividing by the true ones.
proof fn ratio_is_close(
  ratio: Int,
  shared: Int,
  left: Int,
  right: Int,
  left_root: Int,
  right_root: Int,
) {
  spec scale = left_root * right_root

  require is_root(left_root, left), is_root(right_root, right), 0 <= ratio <= perfect
  require ratio * scale <= shared < (ratio + 1) * scale

  claim ratio * ratio * left * right <= shared * shared
  claim if min(left, right) >= 100_000_000 {
    shared * shared < (ratio + 1000) * (ratio + 1000) * left * right
  }

  products_grow(left, right, left_root * left_root, right_root * right_root)
  products_grow(ratio * scale, ratio * scale, shared, shared)
  if min(left, right) >= 100_000_000 {
    prove left_root >= 10_000 and right_root >= 10_000
    least = (left_root - 1) * (right_root - 1)
    most = (ratio + 1000) * least
    products_grow(shared + 1, shared + 1, most, most)
    products_grow(
      (left_root - 1) * (left_root - 1),
      (right_root - 1) * (right_root - 1),
      left,
      right,
    )
  }
}

// The spreads compare as the tracks' loudness does.
proof fn loudness_compares(sums: Sums, both: Tracks, silent_power: Int) {
  require are_sums(sums, both.left, both.right, sums.products.size / 2),
    both.left.size == both.right.size

  spec (left, right) = (loudness(sums.left, sums.frames), loudness(sums.right, sums.frames))
  spec silent = silent_power * sums.frames * sums.frames
  claim both.loudness(:left) == left * sums.frames, both.loudness(:right) == right * sums.frames
  claim both.sounds(:left, silent_power) == (left > silent),
    both.sounds(:right, silent_power) == (right > silent)
  claim both.is_20_db_down(:left) == (right >= 100 * left),
    both.is_20_db_down(:right) == (left >= 100 * right)

  spreads_are_loudness(sums, both)
}

pub proof fn agreement_weakens(both: Tracks, delay: Int, weaker: Int, stronger: Int) {
  require both.loudness(:left) >= 0, both.loudness(:right) >= 0, weaker.abs() <= stronger.abs()
  claim if both.agree(delay, stronger) { both.agree(delay, weaker) }
}

proof fn strongest_decides(measured: [Correlation], agreement: Int, both: Tracks) {
  require are_correlations_of(measured, both),
    is_strongest(agreement, measured),
    measured.size % 2 == 1
  require both.loudness(:left) >= 0, both.loudness(:right) >= 0

  spec max_delay = measured.size / 2
  claim if agreement >= 300_000 { both.are_related(max_delay) }
  claim if agreement < 300_000 and both.are_measurable() {
    every delay in -max_delay..=max_delay { not both.agree(delay, 301_000) }
  }

  if agreement < 300_000 {
    prove every delay in -max_delay..=max_delay {
      not (both.are_measurable() and both.agree(delay, 301_000))
    } by {
      agreement_weakens(both, delay, measured[max_delay + delay].abs() + 1000, 301_000)
    }
  }
}

proof fn extremes_decide(measured: [Correlation], both: Tracks) {
  require are_correlations_of(measured, both), measured.size % 2 == 1
  require both.loudness(:left) >= 0, both.loudness(:right) >= 0

  spec max_delay = measured.size / 2
  claim if (any one in measured { one >= 900_000 }) and any one in measured { one <= -900_000 } {
    both.agree_both_ways(max_delay, 900_000)
  } else {
    not (both.are_measurable() and both.agree_both_ways(max_delay, 901_000))
  }

  prove every i in 0..measured.size {
    if measured[i].abs() >= 900_000 { both.correlate(i - max_delay, 900_000 * measured[i].sign()) }
  } by {
    if measured[i].abs() >= 900_000 {
      agreement_weakens(both, i - max_delay, 900_000 * measured[i].sign(), measured[i])
    }
  }

  prove every delay in -max_delay..=max_delay {
    if both.are_measurable() and measured[max_delay + delay].abs() < 900_000 {
      not both.agree(delay, 901_000) and not both.agree(delay, -901_000)
    }
  }
}

proof fn copy_lacks_own_sound(
  measured: [Correlation],
  agreement: Int,
  both: Tracks,
  side: Side,
  own_spread: Int,
  silent_power: Int,
) {
  spec frames = both.left.size

  require are_correlations_of(measured, both),
    is_strongest(agreement, measured),
    measured.size % 2 == 1
  require both.loudness(:left) >= 0, both.loudness(:right) >= 0, agreement >= 300_000
  require both.loudness(side) == own_spread * frames
  require own_spread * (perfect * perfect - agreement * agreement)
    <= silent_power * frames * frames * (perfect * perfect)

  claim both.lacks_own_sound(side, measured.size / 2, silent_power)

  if measured.find_where(one => one.abs() == agreement) is some(at) {
    delay = at - measured.size / 2
    agreement_weakens(both, delay, 300_000, measured[at])
    prove both.is_only_a_copy(side, delay, silent_power)
  }
}
