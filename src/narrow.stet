// A window's sums, by vector code that suits any processor.
//
// The quickest vector multiply takes 16-bit numbers and adds their products in 32-bit lanes, which
// two whole samples could overflow. So each sample is split into a high and a low part, whose
// products are below 2^24, and the lanes are emptied after each tile of frames.
import ./lemmas { are_track_sums_until, lane_total, padding_adds_nothing }
import ./pcm { Depth }
import ./plain { are_sums, are_sums_of, decoded, frame_count, products, sample, samples, total }
import ./sums { MaxDelay, Sums, TrackSums }

part proofs/narrow

const lanes = 16
const step_frames = 2 * lanes

// A lane adds 128 products in a tile, which stays below 2^31. The tile also fits the L1 cache.
pub const tile_frames = 128 * lanes

// One track's samples for a tile, with `max_delay` more on each side. Frames outside the window are
// zero. A sample is `(high << low_bits) + low`, and `whole` has it too if it fits in 16 bits.
type Track { whole: List<i16>, high: List<i16>, low: List<i16> }

table low_bits(depth: Depth) -> Int {
  :bits16 => 8
  :bits24 => 12
}

fn Track.new(size: Size) -> Track {
  zeros = List.filled(size, i16(0))
  Track { whole: zeros, high: zeros, low: zeros }
}

fn Track.zero_outside(edit self, from: Size, to: Size) {
  zero_outside(edit @whole, from, to)
  zero_outside(edit @high, from, to)
  zero_outside(edit @low, from, to)
}

fn zero_outside(edit parts: [i16], from: Size, to: Size) {
  parts[..from].fill(0)
  parts[to..].fill(0)
}

// Splits the samples of one track, which is 0 for the left and 1 for the right.
simd fn split16(bytes: [u8], track: Int, edit whole: [i16], edit high: [i16], edit low: [i16]) {
  require 0 <= track <= 1
  require bytes.size == 4 * whole.size, high.size == whole.size, low.size == whole.size
  claim every i in 0..whole.size {
    whole[i] == decoded(bytes, :bits16, track, i) and is_split(high[i], low[i], whole[i], :bits16)
  }

  for i in 0..whole.size {
    value = i16.wrap(bytes.load_le32(4 * i) >> (16 * track))
    whole[i] = value
    high[i] = value >> 8
    low[i] = value & 0xff
  }
}

simd fn split24(bytes: [u8], track: Int, edit high: [i16], edit low: [i16]) {
  require 0 <= track <= 1
  require bytes.size == 6 * high.size, low.size == high.size
  claim every i in 0..high.size {
    is_split(high[i], low[i], decoded(bytes, :bits24, track, i), :bits24)
  }

  for i in 0..high.size {
    first = bytes.load_le16(6 * i)
    second = bytes.load_le16(6 * i + 2)
    third = bytes.load_le16(6 * i + 4)
    top = if track == 0 { (first >> 8) | (second <<% 8) } else { third }
    bottom = if track == 0 { first } else { (second >> 8) | (third <<% 8) }
    high[i] = i16.wrap(top) >> 4
    low[i] = i16.wrap(bottom & 0xfff)
  }
}

// Puts this track's samples from `bytes` at position `from`, and zeros around them.
fn Track.load(edit self, bytes: [u8], depth: Depth, track: Int, from: Size) {
  proved require @has_size(@high.size), 0 <= track <= 1
  claim @holds(samples(bytes, depth, track), -from, depth) and @high.size == old @high.size

  to = from + bytes.size / depth.frame_bytes
  match depth {
    :bits16 =>
      split16(bytes, track, edit @whole[from..to], edit @high[from..to], edit @low[from..to])
    :bits24 => split24(bytes, track, edit @high[from..to], edit @low[from..to])
  }

  @zero_outside(from, to)
}

inline fn row_at(parts: [i16], at: Size) -> [i16; step_frames] {
  require at + step_frames <= parts.size
  claim every k in 0..step_frames { result[k] == parts[at + k] }

  var row = [i16(0); step_frames]
  for k in 0..step_frames { row[k] = parts[at + k] }
  row
}

// This is one multiply instruction and one add. It's proved never to wrap, for the reason at
// `tile_frames`, but a plain `+` would cost a guard in each lane.
inline fn add_products(edit sums: [i32; lanes], a: [i16; step_frames], b: [i16; step_frames]) {
  proved require are_products_small(a, b)
  proved require every k in 0..lanes { -126 * 0xff_ffff <= sums[k] <= 126 * 0xff_ffff }
  claim every k in 0..lanes {
    sums[k] == (old sums)[k] + a[2 * k] * b[2 * k] + a[2 * k + 1] * b[2 * k + 1]
  }

  for k in 0..lanes {
    pair = i32(a[2 * k]) * i32(b[2 * k]) +% i32(a[2 * k + 1]) * i32(b[2 * k + 1])
    sums[k] = sums[k] +% pair
  }
}

// Returns the dot products of `factors` with `high` and with `low`.
simd fn dot_both(factors: [i16], high: [i16], low: [i16]) -> (Int, Int) {
  require factors.size <= tile_frames, factors.size % step_frames == 0
  require high.size == factors.size, low.size == factors.size
  proved require are_products_small(factors, high), are_products_small(factors, low)
  claim result.0 == dot(factors, high, factors.size), result.1 == dot(factors, low, factors.size)

  var high_lanes = [i32(0); lanes], low_lanes = [i32(0); lanes], at: Size = 0
  while at + step_frames <= factors.size {
    invariant at % step_frames == 0 and at <= factors.size

    // No lane has more than its share of the products so far, so none can wrap.
    invariant lanes_hold(high_lanes, factors, high, at), lanes_hold(low_lanes, factors, low, at)

    spec (high_was, low_was) = (high_lanes, low_lanes)
    row = row_at(factors, at)
    add_products(edit high_lanes, row, row_at(high, at))
    add_products(edit low_lanes, row, row_at(low, at))
    proof lanes_take_row(high_was, high_lanes, factors, high, at)
    proof lanes_take_row(low_was, low_lanes, factors, low, at)
    at += step_frames
  }

  var high_sum = 0, low_sum = 0
  for k in 0..lanes {
    invariant high_sum == lane_total(high_lanes, k)

    high_sum += high_lanes[k]
  }

  for k in 0..lanes {
    invariant low_sum == lane_total(low_lanes, k)

    low_sum += low_lanes[k]
  }

  (high_sum, low_sum)
}

// Returns the dot product of `factors` with this track's samples from position `at`.
fn Track.dot(self, at: Size, factors: [i16], depth: Depth) -> Int {
  proved require @has_parts(depth)
  proved require depth is :bits16 or every factor in factors { -4096 < factor < 4096 }
  claim result == @dot_of(at, factors, depth, factors.size)

  end = at + factors.size
  (high, low) = dot_both(factors, @high[at..end], @low[at..end])
  (high << low_bits(depth)) + low
}

// Returns the dot product of `size` samples of this track with as many of another.
fn Track.product(self, at: Size, other: Track, other_at: Size, size: Size, depth: Depth) -> Int {
  proved require @has_parts(depth), other.has_parts(depth)
  claim result == @product_of(at, other, other_at, size, depth, size)

  end = other_at + size
  match depth {
    :bits16 => @dot(at, other.whole[other_at..end], depth)
    :bits24 => {
      high = @dot(at, other.high[other_at..end], depth)
      (high << low_bits(depth)) + @dot(at, other.low[other_at..end], depth)
    }
  }
}

const ones = [i16(1); tile_frames]

fn Track.add_to(self, edit sums: TrackSums, at: Size, size: Size, depth: Depth) {
  proved require @has_parts(depth)
  claim size <= tile_frames
    and sums.total == old sums.total + @dot_of(at, ones[..size], depth, size)
  claim sums.energy == old sums.energy + @product_of(at, self, at, size, depth, size)

  sums.total += @dot(at, ones[..size], depth)
  sums.energy += @product(at, self, at, size, depth)
}

pub fn sum_window(bytes: [u8], depth: Depth, max_delay: MaxDelay) -> Sums {
  require bytes.size % depth.frame_bytes == 0
  claim are_sums_of(result, bytes, depth, max_delay)

  spec xs = samples(bytes, depth, 0)
  spec ys = samples(bytes, depth, 1)
  spec var done = 0
  frames = bytes.size / depth.frame_bytes
  var sums = Sums(frames, max_delay)
  var left = Track(tile_frames + 2 * max_delay), right = Track(tile_frames + 2 * max_delay)
  for start in 0..frames by tile_frames {
    invariant done == start or (frames <= done and frames <= start)
    invariant sums.frames == frames and are_sums_until(sums, xs, ys, max_delay, done)

    first = max(start - max_delay, 0)
    end = min(start + tile_frames + max_delay, frames)
    tile = bytes[first * depth.frame_bytes..end * depth.frame_bytes]
    left.load(tile, depth, 0, first + max_delay - start)
    right.load(tile, depth, 1, first + max_delay - start)

    // A tile is only padded with zeros where the window is.
    proof tile_is_in_window(left, bytes, depth, 0, start - max_delay, first, end)
    proof tile_is_in_window(right, bytes, depth, 1, start - max_delay, first, end)

    // The last tile is rounded up to whole vectors, which only adds zeros.
    size = min(frames - start, tile_frames).round_up(step_frames)
    proof tile_adds_to_track(left, depth, xs, start, max_delay, size)
    proof tile_adds_to_track(right, depth, ys, start, max_delay, size)
    left.add_to(edit sums.left, max_delay, size, depth)
    right.add_to(edit sums.right, max_delay, size, depth)
    for shift in 0..sums.products.size {
      invariant every i in 0..sums.products.size {
        sums.products[i]
          == products(xs, ys, i - max_delay, if i < shift { start + size } else { start })
      }

      proof tiles_multiply(left, right, depth, xs, ys, start, max_delay, shift, size)
      sums.products[shift] += left.product(max_delay, right, shift, size, depth)
    }

    spec done = start + size
  }

  proof sums_are_finished(sums, xs, ys, max_delay, done)
  sums
}
