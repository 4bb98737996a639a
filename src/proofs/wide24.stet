part of wide24

// What the lanes hold.

spec fn sum_of(row: Row) -> Int {
  Int(row[0]) + row[1] + row[2] + row[3] + row[4] + row[5] + row[6] + row[7]
}

spec fn dot(a: Row, b: Row) -> Int {
  opaque

  a[0] * b[0]
    + a[1] * b[1]
    + a[2] * b[2]
    + a[3] * b[3]
    + a[4] * b[4]
    + a[5] * b[5]
    + a[6] * b[6]
    + a[7] * b[7]
}

// A factor is the sum of at most four samples.
const factor_limit = 1 << 26
const largest_product = (factor_limit - 1) * (factor_limit - 1)

spec fn is_below(row: Row, limit: Int) -> Bool {
  every k in 0..8 { row[k] < limit }
}

// Whether the lanes can't have had more than this many products since they were emptied.
spec fn is_within(row: Row, steps: Int) -> Bool {
  every k in 0..8 { row[k] <= steps * largest_product }
}

// Whether no lane has gained more than this many products.
spec fn is_near(was: Row, now: Row, steps: Int) -> Bool {
  every k in 0..8 { now[k] <= was[k] + steps * largest_product }
}

// The samples with their bias, which reaches into the zeros around the tracks.

spec fn biased(track: [Int], frame: Int) -> Int { sample(track, frame) + bias }

spec fn biased_total(track: [Int], end: Int) -> Int { total(track, end) + bias * end }

spec fn biased_products(a: [Int], b: [Int], delay: Int, end: Int) -> Int {
  products(a, b, delay, end) + bias * (total(a, end) + total(b, end + delay)) + bias * bias * end
}

proof fn biased_step(a: [Int], b: [Int], delay: Int, frame: Int) {
  claim biased_total(a, frame + 1) == biased_total(a, frame) + biased(a, frame)
  claim biased_products(a, b, delay, frame + 1)
    == biased_products(a, b, delay, frame) + biased(a, frame) * biased(b, frame + delay)
}

// A sum that starts before both tracks and ends after them has all of their totals.
proof fn biases_come_off(a: [Int], b: [Int], delay: Int, from: Int, end: Int) {
  require from <= 0, from + delay <= 0, a.size <= end, b.size <= end + delay
  claim biased_total(a, end) == total(a, a.size) + bias * end
  claim biased_products(a, b, delay, end) - biased_products(a, b, delay, from)
    == products(a, b, delay, a.size)
      + bias * (total(a, a.size) + total(b, b.size))
      + bias * bias * (end - from)
}

// The sample whose first byte is at `at`, with its bias.
spec fn biased_at(bytes: [u8], at: Int) -> Int {
  if at < 0 or at + 3 > bytes.size { return 0 }
  bytes[at] + 256 * bytes[at + 1] + 65_536 * (signed_byte(bytes[at + 2]) + 128)
}

// Whether these are the sums of the samples with their bias, over the frames before `end`.
spec fn are_biased_sums(sums: TrackSums, track: [Int], end: Int) -> Bool {
  sums.total == biased_total(track, end) and sums.energy == biased_products(track, track, 0, end)
}

// The sums at delay 0 alone.

spec fn has_undelayed(sums: Sums, place: Place) -> Bool {
  are_biased_sums(sums.left, place.left, place.frame)
    and are_biased_sums(sums.right, place.right, place.frame)
    and sums.products.size == 1
    and sums.products[0] == biased_products(place.left, place.right, 0, place.frame)
}

spec fn is_row_of(row: Row, track: [Int], frame: Int) -> Bool {
  is_below(row, 1 << 24) and every k in 0..8 { row[k] == biased(track, frame + k) }
}

// Whether the lanes have the total of `rows` rows of eight frames, from `frame` on.
spec fn has_total(lanes: Row, track: [Int], frame: Int, rows: Int) -> Bool {
  is_within(lanes, rows)
    and sum_of(lanes) == biased_total(track, frame + 8 * rows) - biased_total(track, frame)
}

spec fn has_products(lanes: Row, a: [Int], b: [Int], frame: Int, rows: Int) -> Bool {
  is_within(lanes, rows)
    and sum_of(lanes)
      == biased_products(a, b, 0, frame + 8 * rows) - biased_products(a, b, 0, frame)
}

proof fn rows_multiply(x: Row, y: Row, a: [Int], b: [Int], frame: Int) {
  require is_row_of(x, a, frame), is_row_of(y, b, frame)
  claim sum_of(x) == biased_total(a, frame + 8) - biased_total(a, frame)
  claim dot(x, y) == biased_products(a, b, 0, frame + 8) - biased_products(a, b, 0, frame)

  // Each lane adds one frame.
  biased_step(a, b, 0, frame)
  biased_step(a, b, 0, frame + 1)
  biased_step(a, b, 0, frame + 2)
  biased_step(a, b, 0, frame + 3)
  biased_step(a, b, 0, frame + 4)
  biased_step(a, b, 0, frame + 5)
  biased_step(a, b, 0, frame + 6)
  biased_step(a, b, 0, frame + 7)
}

proof fn rows_have_sums(left: Row, right: Row, bytes: [u8], place: Place, row: Int, rows: Int) {
  require 0 <= row < rows,
    rows * row_bytes <= bytes.size,
    place.is_start_of(bytes, :bits24, 8 * rows)
  require every k in 0..8 { left[k] == biased_at(bytes, row * row_bytes + 6 * k) }
  require every k in 0..8 { right[k] == biased_at(bytes, row * row_bytes + 6 * k + 3) }

  spec frame = place.frame + 8 * row
  claim is_below(left, 1 << 24), is_below(right, 1 << 24)
  claim has_total(left, place.left, frame, 1), has_total(right, place.right, frame, 1)
  claim is_dot_of(dot(left, left), place.left, place.left, frame)
  claim is_dot_of(dot(right, right), place.right, place.right, frame)
  claim is_dot_of(dot(left, right), place.left, place.right, frame)

  rows_multiply(left, left, place.left, place.left, frame)
  rows_multiply(right, right, place.right, place.right, frame)
  rows_multiply(left, right, place.left, place.right, frame)
}

spec fn is_dot_of(sum: Int, a: [Int], b: [Int], frame: Int) -> Bool {
  sum == biased_products(a, b, 0, frame + 8) - biased_products(a, b, 0, frame)
}
