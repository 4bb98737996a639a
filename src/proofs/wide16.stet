part of wide16

// Where a byte of 16 frames is, if it's at `place` once they're sorted by plane.
spec fn unsorted(place: Int) -> Int { place % 16 * 4 + place / 16 }

// Whether a word has eight bytes of one plane, the first of which is at `at`.
spec fn has_plane_bytes(word: u64, bytes: [u8], at: Int) -> Bool {
  0 <= at and at + 28 < bytes.size and every j in 0..8 { byte_of(word, j) == bytes[at + 4 * j] }
}

// Whether a row has one plane of 64 frames, whose first byte is at `at`.
spec fn is_plane_row(row: [u8], bytes: [u8], at: Int) -> Bool {
  row.size == 64
    and 0 <= at
    and at + 252 < bytes.size
    and every k in 0..64 { row[k] == bytes[at + 4 * k] }
}

// The sum of the first `count` products of two rows' bytes.
spec fn dot(a: [u8], b: [i8], count: Int) -> Int {
  decreases count

  if count <= 0 or count > a.size or count > b.size { return 0 }
  dot(a, b, count - 1) + a[count - 1] * b[count - 1]
}

spec fn sum_of(lanes: Lanes) -> Int { lane_total(lanes, 16) }

// Whether no lane has moved further than this many instructions could take it.
spec fn is_near(was: Lanes, now: Lanes, steps: Int) -> Bool {
  every k in 0..16 { -131_072 * steps <= now[k] - was[k] <= 131_072 * steps }
}

// Whether the lanes can't have had more than this many instructions since they were emptied.
spec fn is_within(lanes: Lanes, steps: Int) -> Bool {
  every k in 0..16 { -131_072 * steps <= lanes[k] <= 131_072 * steps }
}

// A row takes at most two instructions for each vector of lanes.
spec fn are_near<n>(was: [Lanes; n], now: [Lanes; n], rows: Int) -> Bool {
  every i in 0..n { is_near(was[i], now[i], 2 * rows) }
}

spec fn are_within<n>(lanes: [Lanes; n], rows: Int) -> Bool {
  every i in 0..n { is_within(lanes[i], 2 * rows) }
}

spec fn is_sum(both: Lanes, a: Lanes, b: Lanes) -> Bool {
  sum_of(both) == sum_of(a) + sum_of(b) and every k in 0..16 { both[k] == a[k] + b[k] }
}

// What the lanes stand for.
spec fn total_in(lanes: TrackLanes) -> Int { sum_of(lanes[0]) + 256 * sum_of(lanes[1]) }

spec fn energy_in(lanes: TrackLanes) -> Int {
  low_squares = sum_of(lanes[2]) + 128 * sum_of(lanes[0])
  high_squares = sum_of(lanes[4]) - 128 * sum_of(lanes[1])
  low_squares + 512 * sum_of(lanes[3]) + 65_536 * high_squares
}

spec fn product_in(lows: Lanes, mixed: Lanes, highs: Lanes) -> Int {
  sum_of(lows) + 256 * sum_of(mixed) + 65_536 * sum_of(highs)
}

spec fn products_in(lanes: ProductLanes) -> Int { product_in(lanes[0], lanes[1], lanes[2]) }

// Like `products`, for the samples with their biases. Those reach into the zeros around the tracks.
spec fn biased_products(place: Place, delay: Int, count: Int) -> Int {
  end = place.frame + count
  products(place.left, place.right, delay, end)
    + right_bias * total(place.left, end)
    + left_bias * total(place.right, end + delay)
    + left_bias * right_bias * end
}

// Whether two rows have the low and the high bytes of a track's samples, from `frame` on.
spec fn are_sample_rows(low: [u8; 64], high: [u8; 64], track: [Int], frame: Int) -> Bool {
  every k in 0..64 {
    low[k] + 256 * signed_byte(high[k]) == sample(track, frame + k)
  }
}

// Whether the first `count` items of two planes make up the left track, from `frame` on.
spec fn are_left_planes(low: [u8], high: [u8], count: Int, track: [Int], frame: Int) -> Bool {
  count <= min(low.size, high.size) and every i in 0..count {
    low[i] + 256 * high[i] == sample(track, frame + i) + left_bias
  }
}

spec fn are_right_planes(low: [i8], high: [i8], count: Int, track: [Int], frame: Int) -> Bool {
  count <= min(low.size, high.size) and every i in 0..count {
    low[i] + 256 * high[i] == sample(track, frame + i) + right_bias
  }
}

// Whether the planes have `count` frames, from their place on.
spec fn Planes.hold(self, count: Int) -> Bool {
  are_left_planes(@left_low, @left_high, count, @place.left, @place.frame)
    and are_right_planes(@right_low, @right_high, count, @place.right, @place.frame)
}

// What four instructions add to the parts of a sum of products.
spec fn dot_of_planes(
  left_low: [u8],
  left_high: [u8],
  right_low: [i8],
  right_high: [i8],
  count: Int,
) -> Int {
  mixed = dot(left_low, right_high, count) + dot(left_high, right_low, count)
  dot(left_low, right_low, count) + 256 * mixed + 65_536 * dot(left_high, right_high, count)
}

proof fn rows_multiply(
  left_low: [u8],
  left_high: [u8],
  right_low: [i8],
  right_high: [i8],
  place: Place,
  delay: Int,
  count: Int,
) {
  require 0 <= count, are_left_planes(left_low, left_high, count, place.left, place.frame)
  require are_right_planes(right_low, right_high, count, place.right, place.frame + delay)
  decreases count
  claim dot_of_planes(left_low, left_high, right_low, right_high, count)
    == biased_products(place, delay, count) - biased_products(place, delay, 0)

  if count > 0 {
    i = count - 1
    rows_multiply(left_low, left_high, right_low, right_high, place, delay, i)
    biased_products_step(place, delay, i)
  }
}

proof fn biased_products_step(place: Place, delay: Int, i: Int) {
  claim biased_products(place, delay, i + 1) - biased_products(place, delay, i)
    == (sample(place.left, place.frame + i) + left_bias)
      * (sample(place.right, place.frame + i + delay) + right_bias)
}

spec fn is_flipped(row: [u8; 64], bytes: [u8; 64]) -> Bool {
  every k in 0..64 { row[k] == signed_byte(bytes[k]) + 128 }
}

// The sums that `add_samples` makes of a row are its total and its energy.
proof fn row_has_sums(low: [u8; 64], high: [u8; 64], track: [Int], frame: Int, count: Int) {
  require are_sample_rows(low, high, track, frame), 0 <= count <= 64
  decreases count
  claim row_total(low, high, count) == total(track, frame + count) - total(track, frame)
  claim row_energy(low, high, count)
    == products(track, track, 0, frame + count) - products(track, track, 0, frame)

  if count > 0 { row_has_sums(low, high, track, frame, count - 1) }
}

proof fn dots_make_sums(
  low: [u8; 64],
  high: [u8; 64],
  low_less: [i8; 64],
  signed_high: [i8; 64],
  high_more: [u8; 64],
  count: Int,
) {
  require 0 <= count <= 64, is_flipped(high_more, high)
  require every k in 0..64 {
    low_less[k] == low[k] - 128 and signed_high[k] == signed_byte(high[k])
  }

  decreases count

  spec lows = dot(low, [i8(1); 64], count)
  spec highs = dot([u8(1); 64], signed_high, count)
  claim row_total(low, high, count) == lows + 256 * highs
  claim row_energy(low, high, count)
    == dot(low, low_less, count)
      + 128 * lows
      + 512 * dot(low, signed_high, count)
      + 65_536 * (dot(high_more, signed_high, count) - 128 * highs)

  if count > 0 {
    dots_make_sums(low, high, low_less, signed_high, high_more, count - 1)
  }
}

spec fn row_total(low: [u8; 64], high: [u8; 64], count: Int) -> Int {
  decreases count

  if count <= 0 or count > 64 { return 0 }
  row_total(low, high, count - 1) + low[count - 1] + 256 * signed_byte(high[count - 1])
}

spec fn row_energy(low: [u8; 64], high: [u8; 64], count: Int) -> Int {
  decreases count

  if count <= 0 or count > 64 { return 0 }
  value = low[count - 1] + 256 * signed_byte(high[count - 1])
  row_energy(low, high, count - 1) + value * value
}

// Whether a track's lanes have taken in `rows` more rows, from `frame` on.
spec fn track_gained(
  was: TrackLanes,
  now: TrackLanes,
  track: [Int],
  frame: Int,
  rows: Int,
) -> Bool {
  end = frame + row_frames * rows
  are_near(was, now, rows)
    and total_in(now) - total_in(was) == total(track, end) - total(track, frame)
    and energy_in(now) - energy_in(was)
      == products(track, track, 0, end) - products(track, track, 0, frame)
}

spec fn product_gained(
  was: ProductLanes,
  now: ProductLanes,
  place: Place,
  delay: Int,
  rows: Int,
) -> Bool {
  are_near(was, now, rows)
    and products_in(now) - products_in(was)
      == biased_products(place, delay, row_frames * rows) - biased_products(place, delay, 0)
}

spec fn UndelayedLanes.gained(self, was: UndelayedLanes, place: Place, rows: Int) -> Bool {
  opaque

  track_gained(was.left, @left, place.left, place.frame, rows)
    and track_gained(was.right, @right, place.right, place.frame, rows)
    and product_gained(was.product, @product, place, 0, rows)
}

spec fn UndelayedLanes.have_room_for(self, rows: Int) -> Bool {
  opaque

  used = section_rows - rows
  are_within(@left, used) and are_within(@right, used) and are_within(@product, used)
}

// Whether a plane's first `rows` rows are now those from row `from` on, and the rest are as they
// were.
spec fn is_carried<T: Exact>(was: [T], now: [T], from: Int, rows: Int) -> Bool {
  was.size == now.size
    and 0 <= from
    and row_frames * (from + rows) <= was.size
    and every i in 0..now.size {
      identical(now[i], was[if i < row_frames * rows { i + row_frames * from } else { i }])
    }
}

// Whether the planes have the rows that a tile needs from before it, after `done` rows.
spec fn Planes.are_ready(self, start: Place, done: Int, reach_rows: Int) -> Bool {
  opaque

  @place == start.after(row_frames * (done - 2 * reach_rows)) and @hold(2 * row_frames * reach_rows)
}

// Whether the lanes have just these rows, since they were emptied.
spec fn UndelayedLanes.hold(self, place: Place, rows: Int) -> Bool {
  @gained(UndelayedLanes { left: [zeros; 5], right: [zeros; 5], product: [zeros; 3] }, place, rows)
}

proof fn undelayed_has_room(lanes: UndelayedLanes, place: Place, rows: Int, more: Int) {
  require lanes.hold(place, rows), rows + more <= section_rows
  claim lanes.have_room_for(more)
}

proof fn undelayed_adds_up(
  was: UndelayedLanes,
  now: UndelayedLanes,
  start: Place,
  first: Int,
  row: Int,
  count: Int,
) {
  require was.hold(start.after(row_frames * first), row - first)
  require now.gained(was, start.after(row_frames * row), count)
  claim now.hold(start.after(row_frames * first), row + count - first)
}

// Whether these are the sums of the window's first rows.
spec fn has_rows(sums: Sums, start: Place, max_delay: Int, reach_rows: Int, rows: Int) -> Bool {
  sums.frames == start.left.size
    and sums.products.size == 2 * max_delay + 1
    and (every i in 0..sums.products.size {
      sums.products[i] == gain_at(start, i - max_delay, reach_rows, 0, rows)
    })
    and are_track_sums_until(sums.left, start.left, row_frames * rows)
    and are_track_sums_until(sums.right, start.right, row_frames * rows)
}

// Whether a group's lanes have taken in `rows` more rows. `multiply` moves the left track by one
// frame for every other delay.
spec fn group_gained(
  was: GroupLanes,
  now: GroupLanes,
  place: Place,
  first: Int,
  rows: Int,
) -> Bool {
  opaque

  every i in 0..group_frames {
    product_gained(was[i], now[i], place.after(1 - i % 2), first + i, rows)
  }
}

spec fn group_has_room(lanes: GroupLanes, rows: Int) -> Bool {
  opaque

  every i in 0..group_frames { are_within(lanes[i], section_rows - rows) }
}

// Whether these parts have just these rows' products, since they were emptied.
spec fn parts_hold(
  lows: Lanes,
  mixed: Lanes,
  highs: Lanes,
  place: Place,
  delay: Int,
  rows: Int,
) -> Bool {
  is_within(lows, 2 * rows)
    and is_within(mixed, 2 * rows)
    and is_within(highs, 2 * rows)
    and product_in(lows, mixed, highs)
      == biased_products(place, delay, row_frames * rows) - biased_products(place, delay, 0)
}

spec fn first_delay_of(group: Int, groups: Int) -> Int {
  first = group_frames * (group - groups / 2)
  if first < 0 { first } else { first + 1 }
}

spec fn groups_gained(
  was: [GroupLanes],
  now: [GroupLanes],
  groups: Int,
  place: Place,
  rows: Int,
) -> Bool {
  groups <= min(was.size, now.size) and every group in 0..groups {
    group_gained(was[group], now[group], place, first_delay_of(group, groups), rows)
  }
}

spec fn groups_have_room(lanes: [GroupLanes], groups: Int, rows: Int) -> Bool {
  groups <= lanes.size and every group in 0..groups { group_has_room(lanes[group], rows) }
}

// Whether the groups' lanes have just these rows, since they were emptied.
spec fn groups_hold(lanes: [GroupLanes], groups: Int, place: Place, rows: Int) -> Bool {
  groups <= lanes.size and every group in 0..groups {
    group_gained(
      [[zeros; 3]; group_frames],
      lanes[group],
      place,
      first_delay_of(group, groups),
      rows,
    )
  }
}

proof fn held_groups_have_room(
  lanes: [GroupLanes],
  groups: Int,
  place: Place,
  rows: Int,
  more: Int,
) {
  require groups_hold(lanes, groups, place, rows), rows + more <= section_rows
  claim groups_have_room(lanes, groups, more)
}

proof fn groups_add_up(
  was: [GroupLanes],
  now: [GroupLanes],
  groups: Int,
  place: Place,
  rows: Int,
  more: Int,
) {
  require groups_hold(was, groups, place, rows)
  require groups_gained(was, now, groups, place.after(row_frames * rows), more)
  claim groups_hold(now, groups, place, rows + more)
}

// Whether these groups have every delay up to the longest, and the planes reach all of theirs.
spec fn suit_delays(groups: Int, reach_rows: Int, max_delay: Int) -> Bool {
  groups % 2 == 0 and 2 * max_delay <= group_frames * groups <= 2 * row_frames * reach_rows
}

// What these rows add to the sum at one delay. The frames that they stand for depend on the delay,
// but not on the section, so one section's frames end where the next one's start.
spec fn gain_at(start: Place, delay: Int, reach_rows: Int, first: Int, end: Int) -> Int {
  is_moved = if delay < 0 { delay % 2 == 0 } else { delay % 2 == 1 }
  shift = if delay == 0 { 0 } else { Int(is_moved) - row_frames * reach_rows }
  biased_products(start, delay, row_frames * end + shift)
    - biased_products(start, delay, row_frames * first + shift)
}

// What the groups' lanes have for one delay.
spec fn product_at(groups: [GroupLanes], delay: Int) -> Int {
  opaque

  at = group_frames * (groups.size / 2) + if delay < 0 { delay } else { delay - 1 }
  if delay == 0 or at < 0 or at >= group_frames * groups.size { return 0 }
  products_in(groups[at / group_frames][at % group_frames])
}

// Whether the sums have gained the groups' products at the delays below `end`.
spec fn has_groups(was: [i128], now: [i128], groups: [GroupLanes], end: Int) -> Bool {
  was.size == now.size and every at in 0..now.size {
    delay = at - now.size / 2
    now[at] == was[at] + if delay < end { product_at(groups, delay) } else { 0 }
  }
}

proof fn groups_have_gains(
  lanes: [GroupLanes],
  groups: Int,
  start: Place,
  reach_rows: Int,
  first: Int,
  end: Int,
) {
  require 0 <= groups, groups % 2 == 0
  require groups_hold(lanes, groups, start.after(row_frames * (first - reach_rows)), end - first)
  claim product_at(lanes[..groups], 0) == 0
  claim every delay in -4 * groups..=4 * groups {
    delay == 0
      or product_at(lanes[..groups], delay) == gain_at(start, delay, reach_rows, first, end)
  }
}

// Every sum of products starts before both tracks and ends after them, so it has all of their
// totals.
proof fn biases_come_off(start: Place, delay: Int, reach_rows: Int, rows: Int) {
  require start.frame == 0, start.left.size == start.right.size, 0 <= reach_rows
  require -row_frames * reach_rows <= delay <= row_frames * reach_rows
  require start.left.size <= row_frames * (rows - 2 * reach_rows)

  spec size = start.left.size
  claim gain_at(start, delay, reach_rows, 0, rows)
    == products(start.left, start.right, delay, size)
      + right_bias * total(start.left, size)
      + left_bias * total(start.right, size)
      + left_bias * right_bias * row_frames * rows

  is_moved = if delay < 0 { delay % 2 == 0 } else { delay % 2 == 1 }
  end = row_frames * rows + if delay == 0 { 0 } else { Int(is_moved) - row_frames * reach_rows }
  padding_adds_nothing(start.left, start.right, delay, end)
}
