import random
import ./narrow { tile_frames }
import ./signals { encode }

// The plain version. It starts from the samples, so it checks the unpacking of their bytes too.
fn plain_sums(left: [Int], right: [Int], max_delay: Int) -> Sums {
  var products = List<i128>()
  for delay in -max_delay..=max_delay { products.push(plain_product(left, right, delay)) }
  Sums {
    frames: left.size,
    left: TrackSums { total: left.sum(), energy: plain_product(left, left, 0) },
    right: TrackSums { total: right.sum(), energy: plain_product(right, right, 0) },
    products,
  }
}

fn plain_product(a: [Int], b: [Int], delay: Int) -> i128 {
  var sum: i128 = 0
  for i in 0..a.size {
    if 0 <= i + delay < b.size { sum += a[i] * b[i + delay] }
  }

  sum
}

fn expect_plain_sums(left: [Int], right: [Int], depth: Depth, max_delay: MaxDelay) {
  bytes = encode(left, right, depth)
  plain = plain_sums(left, right, max_delay)
  for width in Width.all { expect sum_window(bytes, depth, max_delay, width) == plain }
}

fn any_samples(frames: Size, depth: Depth, seed: u64) -> List<Int> {
  var rng = random.new(seed)
  peak = 1 << (depth.bits - 1)
  List.filled_by(frames, _ => rng.between(-peak, peak - 1))
}

test "a window that was summed by hand" {
  expect sum_window(encode([1, 2, -3], [40, -500, 6000]), :bits16, 1, each(Width.all)) == Sums {
    frames: 3,
    left: TrackSums { total: 0, energy: 14 },
    right: TrackSums { total: 5540, energy: 36_251_600 },
    products: [1580, -18_960, 11_500],
  }
}

test "short windows match the plain version" (
  frames: u8,
  depth: Depth,
  max_delay: MaxDelay,
  seed: u32,
) {
  left = any_samples(frames, depth, seed)
  right = any_samples(frames, depth, u64(seed) + 1)
  expect_plain_sums(left, right, depth, max_delay)
  expect_plain_sums(left, right, depth, 0)
}

test "windows that end near a tile's edge match the plain version" {
  depth = each(Depth.all)
  frames = each(1, 2) * tile_frames + each(-33, -1, 0, 1, 5, 6, 32)
  expect_plain_sums(any_samples(frames, depth, 1), any_samples(frames, depth, 2), depth, 5)
}

// With this delay, the wide code's first tile ends at 480 frames at 24 bits, and at 2,944 at 16.
test "windows that end near a wide tile's edge match the plain version" {
  (depth, edge) = each((Depth.bits24, 480), (Depth.bits16, 2944))
  frames = edge + each(-1, 0, 1, 63, 64, 65, 127, 128, 129)
  expect_plain_sums(any_samples(frames, depth, 1), any_samples(frames, depth, 2), depth, 8)
}

test "the longest delay reaches across tiles" {
  depth = each(Depth.all)
  frames = tile_frames + 200
  expect_plain_sums(any_samples(frames, depth, 1), any_samples(frames, depth, 2), depth, 128)
}

// These samples have the largest high and low parts, of each sign.
test "the most extreme samples don't overflow a lane" {
  depth = each(Depth.all)
  peak = 1 << (depth.bits - 1)
  left = List.filled(2 * tile_frames, each(-peak, peak - 1, -1))
  right = List.filled(2 * tile_frames, each(-peak, peak - 1, -1))
  expect_plain_sums(left, right, depth, each(0, 1))
}

test "sums may pass 64 bits" {
  loudest = List.filled(140_000, -(1 << 23))
  expect plain_product(loudest, loudest, 0) > Int.max_value()
  expect_plain_sums(loudest, loudest, :bits24, 0)
}

test "each number of delay groups matches the plain version" {
  depth = each(Depth.all)
  max_delay = each(0, 1, 7, 8, 9, 16, 17, 32, 33, 64, 65, 127)
  expect_plain_sums(any_samples(1100, depth, 1), any_samples(1100, depth, 2), depth, max_delay)
}

// The wide code empties its lanes every 131,072 frames at 24 bits, and every 122,880 at 16.
test "the fullest lanes are emptied in time" {
  set_time_limit(120s)
  depth = each(Depth.all)
  loudest = List.filled(140_000, (1 << (depth.bits - 1)) - 1)
  expect_plain_sums(loudest, loudest, depth, 1)
}
