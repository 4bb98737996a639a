// What the streams' products add up to at each lag, and why Karatsuba's method turns those into the
// plain products. Here a `lag` is counted across all the groups, from 0 to eight times their
// number.
part of wide24

// The sum of `count` products of two arrays' words.
spec fn words_dot(a: [u64], a_at: Int, b: [u64], b_at: Int, count: Int) -> Int {
  decreases count

  if count <= 0 or min(a_at, b_at) < 0 or a_at + count > a.size or b_at + count > b.size {
    return 0
  }

  words_dot(a, a_at, b, b_at, count - 1) + a[a_at + count - 1] * b[b_at + count - 1]
}

spec fn lag_dot(left: [u64], right: [u64], lag: Int, rows: Int) -> Int {
  words_dot(left, 4 * (lag % 2), right, 8 * ((lag + 1) / 2), 8 * rows)
}

proof fn rows_add_to_dot(left: [u64], right: [u64], lag: Int, row: Int, x: Row, y: Row) {
  spec (left_at, right_at) = (8 * row + 4 * (lag % 2), 8 * row + 8 * ((lag + 1) / 2))

  require 0 <= lag, 0 <= row, left_at + 8 <= left.size, right_at + 8 <= right.size
  require every k in 0..8 { x[k] == left[left_at + k] and y[k] == right[right_at + k] }

  claim lag_dot(left, right, lag, row + 1) == lag_dot(left, right, lag, row) + dot(x, y) by {
    unfold words_dot(left, 4 * (lag % 2), right, 8 * ((lag + 1) / 2), 8 * row + 8) 9
  }
}

spec fn has_lag_dot(lanes: Row, left: [u64], right: [u64], lag: Int, rows: Int) -> Bool {
  is_within(lanes, rows) and sum_of(lanes) == lag_dot(left, right, lag, rows)
}

spec fn are_factors(words: [u64], count: Int) -> Bool {
  count <= words.size and every i in 0..count { words[i] < factor_limit }
}

// The sum of the first `count` products of a left stream and the same right one, at this lag.
spec fn Layout.lag_sum(self, stream: Int, groups: Int, lag: Int, count: Int) -> Int {
  decreases count

  if count <= 0 { return 0 }
  left = @left_word(stream, 16 * groups + 4 * (lag % 2) + count - 1)
  @lag_sum(stream, groups, lag, count - 1)
    + left * @right_word(stream, 8 * ((lag + 1) / 2) + count - 1)
}

// Whether one stream's lanes in a group have taken in the rows from `first` up to `end`.
spec fn Layout.lags_gained(
  self,
  was: [Row; 9],
  now: [Row; 9],
  stream: Int,
  group: Int,
  groups: Int,
  first: Int,
  end: Int,
) -> Bool {
  opaque

  every lag in 0..9 {
    before = @lag_sum(stream, groups, 8 * group + lag, 8 * first)
    is_near(was[lag], now[lag], end - first)
      and sum_of(now[lag]) - sum_of(was[lag])
        == @lag_sum(stream, groups, 8 * group + lag, 8 * end) - before
  }
}

spec fn lags_have_room(lanes: [Row; 9], rows: Int) -> Bool {
  opaque

  every lag in 0..9 { is_within(lanes[lag], section_rows - rows) }
}

spec fn took_dots(was: [Row; 9], now: [Row; 9], left: [u64], right: [u64], rows: Int) -> Bool {
  every lag in 0..9 { took_dot(was[lag], now[lag], left, right, lag, rows) }
}

spec fn took_dot(was: Row, now: Row, left: [u64], right: [u64], lag: Int, rows: Int) -> Bool {
  is_near(was, now, rows) and sum_of(now) == sum_of(was) + lag_dot(left, right, lag, rows)
}

// Whether these are the parts of one stream's arrays that a group multiplies.
spec fn Layout.are_parts(
  self,
  left: [u64],
  right: [u64],
  stream: Int,
  group: Int,
  groups: Int,
  first: Int,
  rows: Int,
) -> Bool {
  are_factors(left, 8 * rows + 4)
    and are_factors(right, 8 * (rows + group_rows))
    and (every i in 0..8 * rows + 4 { left[i] == @left_word(stream, 8 * first + 16 * groups + i) })
    and every i in 0..8 * (rows + group_rows) {
      right[i] == @right_word(stream, 8 * first + 32 * group + i)
    }
}

proof fn dots_are_lag_sums(
  layout: Layout,
  was: [Row; 9],
  now: [Row; 9],
  left: [u64],
  right: [u64],
  stream: Int,
  group: Int,
  groups: Int,
  first: Int,
  rows: Int,
) {
  require 0 <= group, 0 <= first, 0 <= rows, took_dots(was, now, left, right, rows)
  require layout.are_parts(left, right, stream, group, groups, first, rows)
  claim layout.lags_gained(was, now, stream, group, groups, first, first + rows)

  prove every lag in 0..9 {
    lag_dot(left, right, lag, rows) + layout.lag_sum(stream, groups, 8 * group + lag, 8 * first)
      == layout.lag_sum(stream, groups, 8 * group + lag, 8 * (first + rows))
  } by {
    prove every count in 0..=8 * rows {
      words_dot(left, 4 * (lag % 2), right, 8 * ((lag + 1) / 2), count)
          + layout.lag_sum(stream, groups, 8 * group + lag, 8 * first)
        == layout.lag_sum(stream, groups, 8 * group + lag, 8 * first + count)
    }
  }
}

spec fn Layout.groups_gained(
  self,
  was: [GroupLanes],
  now: [GroupLanes],
  first: Int,
  end: Int,
) -> Bool {
  was.size == now.size and every group in 0..now.size {
    every stream in 0..9 {
      @lags_gained(was[group][stream], now[group][stream], stream, group, now.size, first, end)
    }
  }
}

// Whether `multiply_tile` has got as far as this stream and this group.
spec fn Layout.gained_until(
  self,
  was: [GroupLanes],
  now: [GroupLanes],
  first: Int,
  end: Int,
  stream: Int,
  group: Int,
) -> Bool {
  was.size == now.size and every g in 0..now.size {
    every s in 0..9 {
      if s < stream or (s == stream and g < group) {
        @lags_gained(was[g][s], now[g][s], s, g, now.size, first, end)
      } else {
        identical(now[g][s], was[g][s])
      }
    }
  }
}

spec fn groups_have_room(lanes: [GroupLanes], rows: Int) -> Bool {
  every group in 0..lanes.size {
    every stream in 0..9 { lags_have_room(lanes[group][stream], rows) }
  }
}

// Whether the groups' lanes have just these rows, since they were emptied.
spec fn Layout.groups_hold(self, lanes: [GroupLanes], first: Int, end: Int) -> Bool {
  every group in 0..lanes.size {
    every stream in 0..9 {
      @lags_gained([zeros; 9], lanes[group][stream], stream, group, lanes.size, first, end)
    }
  }
}

proof fn held_groups_have_room(
  layout: Layout,
  lanes: [GroupLanes],
  first: Int,
  end: Int,
  more: Int,
) {
  require layout.groups_hold(lanes, first, end), end - first + more <= section_rows
  claim groups_have_room(lanes, more)
}

proof fn groups_add_up(
  layout: Layout,
  was: [GroupLanes],
  now: [GroupLanes],
  first: Int,
  middle: Int,
  end: Int,
) {
  require layout.groups_hold(was, first, middle), layout.groups_gained(was, now, middle, end)
  claim layout.groups_hold(now, first, end)
}

// Term `i` of a product of two blocks, from the products of their nine factors.
spec fn karatsuba(sums: [Int], i: Int) -> Int {
  if sums.size != 9 { return 0 }
  (low, high, both) =
    (sums[4] - sums[0] - sums[1], sums[5] - sums[2] - sums[3], sums[8] - sums[6] - sums[7])
  match i {
    0 => sums[0]
    1 => low
    2 => sums[1] + sums[6] - sums[0] - sums[2]
    3 => both - low - high
    4 => sums[2] + sums[7] - sums[1] - sums[3]
    5 => high
    6 => sums[3]
    else => 0
  }
}

spec fn for_streams(sum: fn(Int) -> Int) -> [Int] {
  [sum(0), sum(1), sum(2), sum(3), sum(4), sum(5), sum(6), sum(7), sum(8)]
}

spec fn group_term(group: GroupLanes, lag: Int, i: Int) -> Int {
  opaque

  if lag < 0 or lag >= 9 { return 0 }
  karatsuba(for_streams(s => if 0 <= s < 9 { sum_of(group[s][lag]) } else { 0 }), i)
}

// A term of what the lanes have at one lag.
spec fn lanes_term(groups: [GroupLanes], lag: Int, i: Int) -> Int {
  opaque

  index = max(lag - 1, 0) / 8
  if i >= 7 or lag < 0 or index >= groups.size {
    0
  } else {
    group_term(groups[index], lag - 8 * index, i)
  }
}

// A delay has a term from each of two lags. This is the later lag, and its term.
spec fn lag_and_term(groups: Int, delay: Int) -> (Int, Int) {
  at = delay + group_frames * groups + 3
  (at / 4, at % 4)
}

// Whether the sums have gained all the terms that come before term `i` of this lag.
spec fn has_terms(was: [i128], now: [i128], groups: [GroupLanes], lag: Int, i: Int) -> Bool {
  was.size == now.size and every at in 0..now.size {
    (later, term) = lag_and_term(groups.size, at - now.size / 2)
    first = if 8 * (later - 1) + term + 4 < 8 * lag + i {
      lanes_term(groups, later - 1, term + 4)
    } else {
      0
    }

    second = if 8 * later + term < 8 * lag + i { lanes_term(groups, later, term) } else { 0 }
    now[at] == was[at] + first + second
  }
}

// A term of the products of the streams' first `count` words, at one lag.
spec fn Layout.term(self, groups: Int, lag: Int, i: Int, count: Int) -> Int {
  opaque

  karatsuba(for_streams(stream => @lag_sum(stream, groups, lag, count)), i)
}

spec fn Layout.product(self, groups: Int, delay: Int, rows: Int) -> Int {
  (lag, i) = lag_and_term(groups, delay)
  @term(groups, lag - 1, i + 4, 8 * rows) + @term(groups, lag, i, 8 * rows)
}

spec fn Layout.has_products(self, sums: [i128], groups: Int, rows: Int) -> Bool {
  sums.size % 2 == 1
    and sums.size / 2 <= group_frames * groups
    and every at in 0..sums.size { sums[at] == @product(groups, at - sums.size / 2, rows) }
}

proof fn lanes_have_term(
  layout: Layout,
  lanes: [GroupLanes],
  first: Int,
  end: Int,
  lag: Int,
  i: Int,
) {
  require layout.groups_hold(lanes, first, end),
    lanes.size >= 1,
    0 <= i <= 7,
    i == 7 or 0 <= lag <= 8 * lanes.size
  claim lanes_term(lanes, lag, i)
    == layout.term(lanes.size, lag, i, 8 * end) - layout.term(lanes.size, lag, i, 8 * first)

  if i < 7 {
    index = max(lag - 1, 0) / 8
    prove every s in 0..9 {
      sum_of(lanes[index][s][lag - 8 * index])
        == layout.lag_sum(s, lanes.size, lag, 8 * end)
          - layout.lag_sum(s, lanes.size, lag, 8 * first)
    }
  }
}

proof fn products_add_up(
  layout: Layout,
  was: [i128],
  now: [i128],
  lanes: [GroupLanes],
  first: Int,
  end: Int,
) {
  require layout.has_products(was, lanes.size, first),
    layout.groups_hold(lanes, first, end),
    lanes.size >= 1
  require has_terms(was, now, lanes, 8 * lanes.size + 1, 0)
  claim layout.has_products(now, lanes.size, end)

  prove every at in 0..now.size {
    now[at] == layout.product(lanes.size, at - now.size / 2, end)
  } by {
    (lag, i) = lag_and_term(lanes.size, at - now.size / 2)
    lanes_have_term(layout, lanes, first, end, lag, i)
    lanes_have_term(layout, lanes, first, end, lag - 1, i + 4)
  }
}

// From blocks to frames.

spec fn pair(place: Place, frame: Int, delay: Int) -> Int {
  opaque

  biased(place.left, frame) * biased(place.right, frame + delay)
}

// The products at this delay that term `i` has, of those of the left block at `frame`.
spec fn block_term(place: Place, frame: Int, delay: Int, i: Int) -> Int {
  (if 3 <= i <= 6 { pair(place, frame, delay) } else { 0 })
    + (if 2 <= i <= 5 { pair(place, frame + 1, delay) } else { 0 })
    + (if 1 <= i <= 4 { pair(place, frame + 2, delay) } else { 0 })
    + (if 0 <= i <= 3 { pair(place, frame + 3, delay) } else { 0 })
}

// The same for `count` blocks in a row.
spec fn blocks_term(place: Place, frame: Int, delay: Int, i: Int, count: Int) -> Int {
  decreases count

  if count <= 0 { return 0 }
  blocks_term(place, frame, delay, i, count - 1)
    + block_term(place, frame + 4 * (count - 1), delay, i)
}

proof fn karatsuba_multiplies(place: Place, frame: Int, later: Int, i: Int) {
  require 0 <= i <= 7
  claim karatsuba(
    for_streams(s => left_factor(place.left, s, frame) * right_factor(place.right, s, later)),
    i,
  ) == block_term(place, frame, later - frame + i - 3, i)
}

// The first frame of the left blocks that are multiplied at this lag.
spec fn first_block(groups: Int, lag: Int) -> Int { 4 * (lag % 2) - group_frames * groups }

spec fn delay_of(groups: Int, lag: Int, i: Int) -> Int { 4 * lag - group_frames * groups + i - 3 }

// Each word of the streams adds one block of one quarter.
proof fn term_takes_word(layout: Layout, groups: Int, lag: Int, i: Int, block: Int, lane: Int) {
  require layout.place.frame == -32 * groups,
    0 <= groups,
    0 <= lag,
    0 <= i <= 7,
    0 <= block,
    0 <= lane < 4

  spec frame = first_block(groups, lag) + lane * layout.quarter + 4 * block
  claim layout.term(groups, lag, i, 4 * block + lane + 1)
    == layout.term(groups, lag, i, 4 * block + lane)
      + block_term(layout.place, frame, delay_of(groups, lag, i), i)

  later = frame + 4 * lag - group_frames * groups
  prove every s in 0..9 {
    layout.lag_sum(s, groups, lag, 4 * block + lane + 1)
      == layout.lag_sum(s, groups, lag, 4 * block + lane)
        + left_factor(layout.place.left, s, frame) * right_factor(layout.place.right, s, later)
  }

  karatsuba_multiplies(layout.place, frame, later, i)
}

proof fn term_has_quarters(layout: Layout, groups: Int, lag: Int, i: Int, blocks: Int) {
  require layout.place.frame == -32 * groups, 0 <= groups, 0 <= lag, 0 <= i <= 7, 0 <= blocks
  decreases blocks

  spec (place, frame, delay) = (layout.place, first_block(groups, lag), delay_of(groups, lag, i))
  claim layout.term(groups, lag, i, 4 * blocks)
    == blocks_term(place, frame, delay, i, blocks)
      + blocks_term(place, frame + layout.quarter, delay, i, blocks)
      + blocks_term(place, frame + 2 * layout.quarter, delay, i, blocks)
      + blocks_term(place, frame + 3 * layout.quarter, delay, i, blocks)

  if blocks > 0 {
    term_has_quarters(layout, groups, lag, i, blocks - 1)
    term_takes_word(layout, groups, lag, i, blocks - 1, 0)
    term_takes_word(layout, groups, lag, i, blocks - 1, 1)
    term_takes_word(layout, groups, lag, i, blocks - 1, 2)
    term_takes_word(layout, groups, lag, i, blocks - 1, 3)
  }
}

proof fn blocks_join(place: Place, frame: Int, delay: Int, i: Int, count: Int, more: Int) {
  require 0 <= count, 0 <= more
  decreases more
  claim blocks_term(place, frame, delay, i, count + more)
    == blocks_term(place, frame, delay, i, count)
      + blocks_term(place, frame + 4 * count, delay, i, more)

  if more > 0 { blocks_join(place, frame, delay, i, count, more - 1) }
}

// Whether the quarters are long enough for every lag to pass the end of both tracks.
spec fn Layout.suits(self, groups: Int, rows: Int) -> Bool {
  1 <= groups
    and @place.frame == -32 * groups
    and @quarter == 8 * rows
    and max(@place.left.size, @place.right.size) + 2 * group_frames * groups <= row_frames * rows
}

// The quarters join up. An odd lag starts and ends a block late, but both blocks are only zeros.
proof fn term_has_window(layout: Layout, groups: Int, rows: Int, lag: Int, i: Int) {
  require layout.suits(groups, rows), 0 <= i <= 7, i == 7 or 0 <= lag <= 8 * groups

  spec (place, delay) = (layout.place, delay_of(groups, lag, i))
  claim layout.term(groups, lag, i, 8 * rows)
    == blocks_term(place, -group_frames * groups, delay, i, 8 * rows)

  start = -group_frames * groups
  if i < 7 {
    term_has_quarters(layout, groups, lag, i, 2 * rows)
    blocks_join(place, first_block(groups, lag), delay, i, 2 * rows, 2 * rows)
    blocks_join(place, first_block(groups, lag), delay, i, 4 * rows, 2 * rows)
    blocks_join(place, first_block(groups, lag), delay, i, 6 * rows, 2 * rows)
    if lag % 2 == 1 { blocks_join(place, start, delay, i, 1, 8 * rows) }
  }
}

// A delay's two terms have every frame between them.
proof fn terms_have_frames(place: Place, frame: Int, delay: Int, i: Int, count: Int) {
  require 0 <= i < 4, 0 <= count
  decreases count
  claim blocks_term(place, frame, delay, i, count) + blocks_term(place, frame, delay, i + 4, count)
    == biased_products(place.left, place.right, delay, frame + 4 * count)
      - biased_products(place.left, place.right, delay, frame)

  if count > 0 {
    terms_have_frames(place, frame, delay, i, count - 1)

    // The last block adds its four frames.
    biased_step(place.left, place.right, delay, frame + 4 * count - 4)
    biased_step(place.left, place.right, delay, frame + 4 * count - 3)
    biased_step(place.left, place.right, delay, frame + 4 * count - 2)
    biased_step(place.left, place.right, delay, frame + 4 * count - 1)
  }
}

// The sum of `count` products with their biases, if they take in all of both tracks.
spec fn plain_with_bias(place: Place, delay: Int, count: Int) -> Int {
  totals = total(place.left, place.left.size) + total(place.right, place.right.size)
  products(place.left, place.right, delay, place.left.size) + bias * totals + bias * bias * count
}

proof fn product_is_plain(layout: Layout, groups: Int, rows: Int, delay: Int) {
  require layout.suits(groups, rows), -group_frames * groups <= delay <= group_frames * groups
  claim layout.product(groups, delay, rows)
    == plain_with_bias(layout.place, delay, row_frames * rows)

  (lag, i) = lag_and_term(groups, delay)
  start = -group_frames * groups
  term_has_window(layout, groups, rows, lag, i)
  term_has_window(layout, groups, rows, lag - 1, i + 4)
  terms_have_frames(layout.place, start, delay, i, 8 * rows)
  biases_come_off(layout.place.left, layout.place.right, delay, start, start + row_frames * rows)
}
