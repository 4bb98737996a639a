part of narrow

// The sum of the first `count` products of two lists' items.
spec fn dot(a: [i16], b: [i16], count: Int) -> Int {
  decreases count

  if count <= 0 or count > a.size or count > b.size { return 0 }
  dot(a, b, count - 1) + a[count - 1] * b[count - 1]
}

spec fn are_products_small(a: [i16], b: [i16]) -> Bool {
  a.size == b.size and every i in 0..a.size { -(1 << 24) < a[i] * b[i] < 1 << 24 }
}

// Whether the lanes hold the first `count` products between them, and each has only its share.
spec fn lanes_hold(sums: [i32], a: [i16], b: [i16], count: Int) -> Bool {
  lane_total(sums, lanes) == dot(a, b, count)
    and every k in 0..sums.size { -count * 0xff_ffff <= lanes * sums[k] <= count * 0xff_ffff }
}

// Whether each lane has gained its two products from the row at `at`.
spec fn gained_row(was: [i32], now: [i32], a: [i16], b: [i16], at: Int) -> Bool {
  was.size == lanes
    and now.size == lanes
    and 0 <= at
    and at + step_frames <= min(a.size, b.size)
    and every k in 0..lanes {
      i = at + 2 * k
      now[k] == was[k] + a[i] * b[i] + a[i + 1] * b[i + 1]
    }
}

proof fn lanes_take_row(was: [i32], now: [i32], a: [i16], b: [i16], at: Int) {
  require are_products_small(a, b), lanes_hold(was, a, b, at), gained_row(was, now, a, b, at)
  claim lanes_hold(now, a, b, at + step_frames)

  prove every k in 0..=lanes {
    lane_total(now, k) - lane_total(was, k) == dot(a, b, at + 2 * k) - dot(a, b, at)
  }
}

spec fn joined(high: Int, low: Int, depth: Depth) -> Int {
  if depth is :bits16 { 256 * high + low } else { 4096 * high + low }
}

spec fn are_parts(high: i16, low: i16, depth: Depth) -> Bool {
  if depth is :bits16 {
    -128 <= high < 128 and 0 <= low < 256
  } else {
    -2048 <= high < 2048 and 0 <= low < 4096
  }
}

spec fn is_split(high: i16, low: i16, value: Int, depth: Depth) -> Bool {
  joined(high, low, depth) == value and are_parts(high, low, depth)
}

spec fn Track.has_size(self, size: Int) -> Bool {
  @whole.size == size and @high.size == size and @low.size == size
}

spec fn Track.has_parts(self, depth: Depth) -> Bool {
  @has_size(@high.size) and every i in 0..@high.size { are_parts(@high[i], @low[i], depth) }
}

// Whether this holds a track's samples from frame `origin` on.
spec fn Track.holds(self, track: [Int], origin: Int, depth: Depth) -> Bool {
  @has_size(@high.size) and every i in 0..@high.size {
    is_split(@high[i], @low[i], sample(track, origin + i), depth)
      and (depth is :bits24 or @whole[i] == sample(track, origin + i))
  }
}

// What `Track.dot` works out, for the first `count` factors.
spec fn Track.dot_of(self, at: Int, factors: [i16], depth: Depth, count: Int) -> Int {
  end = at + factors.size
  if at < 0 or end > @high.size or end > @low.size { return 0 }
  joined(dot(factors, @high[at..end], count), dot(factors, @low[at..end], count), depth)
}

proof fn dot_is_total(
  parts: Track,
  at: Int,
  size: Int,
  count: Int,
  depth: Depth,
  track: [Int],
  origin: Int,
) {
  require parts.holds(track, origin, depth), 0 <= at, at + size <= parts.high.size
  require 0 <= count <= size <= tile_frames
  decreases count
  claim parts.dot_of(at, ones[..size], depth, count)
    == total(track, origin + at + count) - total(track, origin + at)

  if count > 0 {
    dot_is_total(parts, at, size, count - 1, depth, track, origin)
  }
}

// What `Track.product` works out, for the first `count` of `size` samples.
spec fn Track.product_of(
  self,
  at: Int,
  other: Track,
  other_at: Int,
  size: Int,
  depth: Depth,
  count: Int,
) -> Int {
  end = other_at + size
  if other_at < 0 or size < 0 or end > min(other.whole.size, min(other.high.size, other.low.size)) {
    return 0
  }

  if depth is :bits16 { return @dot_of(at, other.whole[other_at..end], depth, count) }
  high = @dot_of(at, other.high[other_at..end], depth, count)
  joined(high, @dot_of(at, other.low[other_at..end], depth, count), depth)
}

proof fn parts_multiply(
  a: Track,
  a_at: Int,
  b: Track,
  b_at: Int,
  size: Int,
  count: Int,
  depth: Depth,
  a_track: [Int],
  b_track: [Int],
  origin: Int,
) {
  require a.holds(a_track, origin, depth), b.holds(b_track, origin, depth)
  require 0 <= a_at, a_at + size <= a.high.size, 0 <= b_at, b_at + size <= b.high.size
  require 0 <= count <= size
  decreases count
  claim a.product_of(a_at, b, b_at, size, depth, count)
    == products(a_track, b_track, b_at - a_at, origin + a_at + count)
      - products(a_track, b_track, b_at - a_at, origin + a_at)

  if count > 0 {
    parts_multiply(a, a_at, b, b_at, size, count - 1, depth, a_track, b_track, origin)
    j = b_at + count - 1
    prove sample(b_track, origin + j) == joined(b.high[j], b.low[j], depth)
  }
}

proof fn tile_is_in_window(
  parts: Track,
  bytes: [u8],
  depth: Depth,
  track: Int,
  origin: Int,
  first: Int,
  end: Int,
) {
  require first == max(origin, 0), end == min(origin + parts.high.size, frame_count(bytes, depth))
  require first <= end
  require parts.holds(
    samples(bytes[first * depth.frame_bytes..end * depth.frame_bytes], depth, track),
    origin - first,
    depth,
  )
  claim parts.holds(samples(bytes, depth, track), origin, depth) and parts.has_parts(depth)
}

proof fn tile_adds_to_track(
  parts: Track,
  depth: Depth,
  track: [Int],
  start: Int,
  at: Int,
  size: Int,
) {
  require parts.holds(track, start - at, depth), 0 <= start, 0 <= at, at + size <= parts.high.size
  require 0 <= size <= tile_frames
  claim total(track, start + size)
    == total(track, start) + parts.dot_of(at, ones[..size], depth, size)
  claim products(track, track, 0, start + size)
    == products(track, track, 0, start) + parts.product_of(at, parts, at, size, depth, size)

  dot_is_total(parts, at, size, size, depth, track, start - at)
  parts_multiply(parts, at, parts, at, size, size, depth, track, track, start - at)
}

proof fn tiles_multiply(
  left: Track,
  right: Track,
  depth: Depth,
  xs: [Int],
  ys: [Int],
  start: Int,
  at: Int,
  shift: Int,
  size: Int,
) {
  require left.holds(xs, start - at, depth), right.holds(ys, start - at, depth)
  require 0 <= at,
    at + size <= left.high.size,
    0 <= shift,
    shift + size <= right.high.size,
    0 <= size
  claim products(xs, ys, shift - at, start + size)
    == products(xs, ys, shift - at, start) + left.product_of(at, right, shift, size, depth, size)

  parts_multiply(left, at, right, shift, size, size, depth, xs, ys, start - at)
}

// Whether these are the sums of the frames before `end`.
spec fn are_sums_until(sums: Sums, left: [Int], right: [Int], max_delay: Int, end: Int) -> Bool {
  are_track_sums_until(sums.left, left, end)
    and are_track_sums_until(sums.right, right, end)
    and sums.products.size == 2 * max_delay + 1
    and every i in 0..sums.products.size {
      sums.products[i] == products(left, right, i - max_delay, end)
    }
}

proof fn sums_are_finished(sums: Sums, left: [Int], right: [Int], max_delay: Int, end: Int) {
  require are_sums_until(sums, left, right, max_delay, end)
  require sums.frames == left.size, left.size == right.size, left.size <= end
  claim are_sums(sums, left, right, max_delay)

  padding_adds_nothing(left, left, 0, end)
  padding_adds_nothing(right, right, 0, end)
}
