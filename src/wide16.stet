// A window's sums at 16 bits, for processors with AVX-512.
//
// One instruction adds 64 products of an unsigned byte and a signed one. So each track is split
// into two *planes*, of its high and its low bytes, and a product of samples takes four products of
// planes. A sample's low byte is unsigned and its high byte is signed. Flipping the top bit of one
// or the other makes them alike, and adds a bias whose effect is taken off at the end.
import cpu/simd512
import ./lemmas { Place, are_track_sums_until, copy_has_frames, lane_total, padding_adds_nothing }
import ./pcm { copy_padded }
import ./plain { are_sums_of, decoded, products, sample, signed_byte, total }
import ./sums { MaxDelay, Sums, TrackSums }

part proofs/wide16

type Lanes = [i32; 16]

const zeros = [i32(0); 16]
const left_bias = 32_768
const right_bias = -128

// A *row* is 64 frames of a plane, and is made from 256 bytes of the window.
const row_frames = 64
const row_bytes = 256

// The planes are made a tile at a time, so that they stay in the L1 cache.
const tile_rows = 48
type TileRows = Int where 0 <= it <= tile_rows

// The longest delay reaches two rows each way.
const plane_frames = row_frames * (tile_rows + 4)

// A row adds less than 2^18 to a 32-bit lane, so it can add this many before it has to be emptied.
// So it's proved that no lane ever wraps. A plain `+` would cost a guard in each lane.
const section_rows = 40 * tile_rows

// A *group* is the eight delays that are summed in one pass. Half of the groups are below 0, and
// half are above it. Delay 0 itself is summed as the planes are made.
const group_frames = 8

// The parts of a sum of products, from two low bytes, one of each kind, and two high bytes.
type ProductLanes = [Lanes; 3]
type GroupLanes = [ProductLanes; group_frames]

// The sums of the low and of the high bytes, and then the parts of the energy.
type TrackLanes = [Lanes; 5]

// What's summed as the planes are made.
type UndelayedLanes { left: TrackLanes, right: TrackLanes, product: ProductLanes }

// The planes of a tile and of the rows before it, with their biases. This has to be a local of a
// `simd fn`, since a List's rows would each straddle two cache lines.
type Planes {
  left_low: [u8; plane_frames],
  left_high: [u8; plane_frames],
  right_low: [i8; plane_frames],
  right_high: [i8; plane_frames],
  place: ProofOnly<Place>,  // that of their first frame
}

inline fn row_at<T: Plain>(plane: [T], at: Size) -> [T; 64] {
  require at + 64 <= plane.size
  claim every k in 0..64 { identical(result[k], plane[at + k]) }

  var row = [plane[at]; 64]
  for k in 0..64 { row[k] = plane[at + k] }
  row
}

inline fn put_row<T: Plain>(edit plane: [T], at: Size, row: [T; 64]) {
  require at + 64 <= plane.size
  claim every i in 0..plane.size {
    identical(plane[i], if at <= i < at + 64 { row[i - at] } else { (old plane)[i] })
  }

  for k in 0..64 { plane[at + k] = row[k] }
}

const by_plane = plane_order()

fn plane_order() -> [u8; 64] {
  var order = [u8(0); 64]
  for i in 0..64 { order[i] = u8(i % 16 * 4 + i / 16) }
  order
}

// Sorts the bytes of 16 frames by their plane.
inline fn sorted_at(bytes: [u8], at: Size) -> [u64; 8] {
  require at + 64 <= bytes.size
  claim every k in 0..8 { has_plane_bytes(result[k], bytes, at + unsorted(8 * k)) }

  sorted = simd512.permute_u8x64(row_at(bytes, at), by_plane)
  var words = [u64(0); 8]
  for k in 0..8 { words[k] = sorted.load_le64(8 * k) }
  words
}

// Returns the bytes of the words that `by` picks from two rows.
inline fn joined(a: [u64; 8], b: [u64; 8], by: [u64; 8]) -> [u8; 64] {
  proved require every word in by { word < 16 }
  claim every i in 0..64 {
    word = Int(by[i / 8])
    result[i] == byte_of(if word < 8 { a[word] } else { b[word - 8] }, i % 8)
  }

  words = simd512.permute2_u64x8(a, b, by)
  var row = [u8(0); 64]
  for k in 0..8 { row.store_le64(8 * k, words[k]) }
  row
}

inline fn flipped(bytes: [u8; 64]) -> [u8; 64] {
  claim is_flipped(result, bytes)

  var row = [u8(0); 64]
  for k in 0..64 { row[k] = bytes[k] ^ 0x80 }
  row
}

inline fn signed(bytes: [u8; 64]) -> [i8; 64] {
  claim every k in 0..64 { result[k] == signed_byte(bytes[k]) }

  var row = [i8(0); 64]
  for k in 0..64 { row[k] = i8.wrap(bytes[k]) }
  row
}

// Returns a row of each plane, in the order of a frame's bytes, with no bias.
inline fn planes_at(bytes: [u8], at: Size) -> ([u8; 64], [u8; 64], [u8; 64], [u8; 64]) {
  require at + row_bytes <= bytes.size
  claim is_plane_row(result.0, bytes, at), is_plane_row(result.1, bytes, at + 1)
  claim is_plane_row(result.2, bytes, at + 2), is_plane_row(result.3, bytes, at + 3)

  (a, b) = (sorted_at(bytes, at), sorted_at(bytes, at + 64))
  (c, d) = (sorted_at(bytes, at + 128), sorted_at(bytes, at + 192))
  left_ab = simd512.permute2_u64x8(a, b, [0, 1, 8, 9, 2, 3, 10, 11])
  left_cd = simd512.permute2_u64x8(c, d, [0, 1, 8, 9, 2, 3, 10, 11])
  right_ab = simd512.permute2_u64x8(a, b, [4, 5, 12, 13, 6, 7, 14, 15])
  right_cd = simd512.permute2_u64x8(c, d, [4, 5, 12, 13, 6, 7, 14, 15])
  (
    joined(left_ab, left_cd, [0, 1, 2, 3, 8, 9, 10, 11]),
    joined(left_ab, left_cd, [4, 5, 6, 7, 12, 13, 14, 15]),
    joined(right_ab, right_cd, [0, 1, 2, 3, 8, 9, 10, 11]),
    joined(right_ab, right_cd, [4, 5, 6, 7, 12, 13, 14, 15]),
  )
}

// Adds 64 products, four to each lane, in one instruction.
inline fn add_dot(sums: Lanes, a: [u8; 64], b: [i8; 64]) -> Lanes {
  proved require is_within(sums, 2 * section_rows)
  claim sum_of(result) == sum_of(sums) + dot(a, b, 64) and is_near(sums, result, 1)

  simd512.dot4_add_u8x64(sums, a, b)
}

inline fn add_row(edit sums: Lanes, more: Lanes) {
  proved require is_within(sums, 2 * section_rows), is_within(more, 2 * tile_rows)
  claim is_sum(sums, old sums, more)

  for k in 0..16 { sums[k] = sums[k] +% more[k] }
}

inline fn add_lanes<n>(edit sums: [Lanes; n], more: [Lanes; n]) {
  proved require are_within(sums, section_rows), are_within(more, tile_rows)
  claim every i in 0..n { is_sum(sums[i], (old sums)[i], more[i]) }

  for i in 0..n { add_row(edit sums[i], more[i]) }
}

// One side of each square is flipped, which `add_track` corrects for.
inline fn add_samples(edit sums: TrackLanes, low: [u8; 64], high: [u8; 64]) {
  proved require are_within(sums, tile_rows)
  claim are_near(old sums, sums, 1)
  claim total_in(sums) == total_in(old sums) + row_total(low, high, 64)
  claim energy_in(sums) == energy_in(old sums) + row_energy(low, high, 64)

  proof dots_make_sums(low, high, signed(flipped(low)), signed(high), flipped(high), 64)
  sums[0] = add_dot(sums[0], low, [1; 64])
  sums[1] = add_dot(sums[1], [1; 64], signed(high))
  sums[2] = add_dot(sums[2], low, signed(flipped(low)))
  sums[3] = add_dot(sums[3], low, signed(high))
  sums[4] = add_dot(sums[4], flipped(high), signed(high))
}

inline fn add_product(
  edit sums: ProductLanes,
  left_low: [u8; 64],
  left_high: [u8; 64],
  right_low: [i8; 64],
  right_high: [i8; 64],
) {
  proved require are_within(sums, tile_rows)
  claim are_near(old sums, sums, 1)
  claim products_in(sums)
    == products_in(old sums) + dot_of_planes(left_low, left_high, right_low, right_high, 64)

  sums[0] = add_dot(sums[0], left_low, right_low)
  sums[1] = add_dot(sums[1], left_low, right_high)
  sums[2] = add_dot(sums[2], left_high, right_high)
  sums[1] = add_dot(sums[1], left_high, right_low)
}

// Makes `rows` rows of the planes, from row `to` on.
simd fn unpack(
  edit planes: Planes,
  to: Size,
  rows: TileRows,
  bytes: [u8],
  edit lanes: UndelayedLanes,
) {
  require row_frames * (to + rows) <= plane_frames, rows * row_bytes <= bytes.size
  spec place = (old planes).place.after(row_frames * to)
  proved require planes.hold(row_frames * to), lanes.have_room_for(rows)
  proved require place.is_start_of(bytes, :bits16, row_frames * rows)
  claim planes.hold(row_frames * (to + rows)) and planes.place == old planes.place
  claim lanes.gained(old lanes, place, rows)

  var left = [[i32(0); 16]; 5], right = [[i32(0); 16]; 5], product = [[i32(0); 16]; 3]
  for row in 0..rows {
    invariant planes.hold(row_frames * (to + row)) and planes.place == old planes.place
    invariant track_gained([zeros; 5], left, place.left, place.frame, row)
    invariant track_gained([zeros; 5], right, place.right, place.frame, row)
    invariant product_gained([zeros; 3], product, place, 0, row)

    spec here = place.after(row_frames * row)
    (left_low, left_high, right_low, right_high) = planes_at(bytes, row * row_bytes)
    proof row_has_sums(left_low, left_high, here.left, here.frame, 64)
    proof row_has_sums(right_low, right_high, here.right, here.frame, 64)
    add_samples(edit left, left_low, left_high)
    add_samples(edit right, right_low, right_high)

    biased_left = flipped(left_high)
    biased_right = signed(flipped(right_low))
    proof rows_multiply(left_low, biased_left, biased_right, signed(right_high), here, 0, 64)
    add_product(edit product, left_low, biased_left, biased_right, signed(right_high))

    at = row_frames * (to + row)
    put_row(edit planes.left_low, at, left_low)
    put_row(edit planes.left_high, at, biased_left)
    put_row(edit planes.right_low, at, biased_right)
    put_row(edit planes.right_high, at, signed(right_high))
  }

  add_lanes(edit lanes.left, left)
  add_lanes(edit lanes.right, right)
  add_lanes(edit lanes.product, product)
}

// Like `unpack`, from row `from` of the window, which has zeros after it.
inline fn unpack_padded(
  edit planes: Planes,
  to: Size,
  rows: TileRows,
  bytes: [u8],
  from: Size,
  edit lanes: UndelayedLanes,
) {
  spec place = Place.start_of(bytes, :bits16).after(row_frames * from)
  proved require bytes.size % 4 == 0, planes.place.after(row_frames * to) == place
  proved require planes.hold(row_frames * to), lanes.have_room_for(rows)
  claim planes.hold(row_frames * (to + rows)) and planes.place == old planes.place
  claim lanes.gained(old lanes, place, rows)

  whole = (bytes.size / row_bytes - from).clamp(0, rows)
  if whole > 0 {
    unpack(edit planes, to, whole, bytes[from * row_bytes..], edit lanes)
  }

  for row in whole..rows {
    invariant planes.hold(row_frames * (to + row)) and planes.place == old planes.place
    invariant lanes.gained(old lanes, place, row)

    var padded = [u8(0); row_bytes]
    copy_padded(bytes, (from + row) * row_bytes, edit padded)
    proof copy_has_frames(bytes, :bits16, row_frames * (from + row), padded, row_frames)
    unpack(edit planes, to + row, 1, padded, edit lanes)
  }
}

// Adds the products of `rows` rows of the left track from frame `left_at` of the planes, at eight
// delays from `first_delay` on. Unaligned loads are slow, so rather than move one track to eight
// places, it moves the left to two and the right to four.
simd fn multiply(
  planes: Planes,
  left_at: Size,
  first_delay: Int,
  rows: TileRows,
  edit lanes: GroupLanes,
) {
  spec place = planes.place.after(left_at)
  proved require planes.hold(left_at + row_frames * rows + max(1, first_delay + 7))
  proved require group_has_room(lanes, rows)
  claim group_gained(old lanes, lanes, place, first_delay, rows)

  right_at = left_at + first_delay + 1
  (left_end, right_end) = (left_at + row_frames * rows + 1, right_at + row_frames * rows + 6)
  (left_low, left_high) = (planes.left_low[left_at..left_end], planes.left_high[left_at..left_end])
  right_low = planes.right_low[right_at..right_end]
  right_high = planes.right_high[right_at..right_end]

  var lows = [[i32(0); 16]; 8], mixed = [[i32(0); 16]; 8], highs = [[i32(0); 16]; 8]
  for row in 0..rows {
    invariant every d in 0..group_frames {
      parts_hold(lows[d], mixed[d], highs[d], place.after(1 - d % 2), first_delay + d, row)
    }

    at = row_frames * row
    for delay in 0..group_frames {
      invariant every d in 0..group_frames {
        done = if d < delay { row + 1 } else { row }
        parts_hold(lows[d], mixed[d], highs[d], place.after(1 - d % 2), first_delay + d, done)
      }

      (i, j) = (at + 1 - delay % 2, at + delay - delay % 2)
      proof rows_multiply(
        row_at(left_low, i),
        row_at(left_high, i),
        row_at(right_low, j),
        row_at(right_high, j),
        place.after(i),
        first_delay + delay,
        64,
      )
      lows[delay] = add_dot(lows[delay], row_at(left_low, i), row_at(right_low, j))
      mixed[delay] = add_dot(mixed[delay], row_at(left_low, i), row_at(right_high, j))
      highs[delay] = add_dot(highs[delay], row_at(left_high, i), row_at(right_high, j))
      mixed[delay] = add_dot(mixed[delay], row_at(left_high, i), row_at(right_low, j))
    }
  }

  for delay in 0..group_frames {
    // The delays before this one have their products, and the rest are as they were.
    invariant every d in 0..delay {
      product_gained((old lanes)[d], lanes[d], place.after(1 - d % 2), first_delay + d, rows)
    }

    invariant every d in delay..group_frames { lanes[d] == (old lanes)[d] }

    add_row(edit lanes[delay][0], lows[delay])
    add_row(edit lanes[delay][1], mixed[delay])
    add_row(edit lanes[delay][2], highs[delay])
  }
}

// Moves the rows that the next tile needs to the start of the planes.
inline fn Planes.carry(edit self, from: Size, rows: Size) {
  proved require @hold(row_frames * (from + rows))
  claim @hold(row_frames * rows) and @place == (old self).place.after(row_frames * from)

  for row in 0..rows {
    invariant is_carried(old @left_low, @left_low, from, row),
      is_carried(old @left_high, @left_high, from, row)
    invariant is_carried(old @right_low, @right_low, from, row),
      is_carried(old @right_high, @right_high, from, row)

    (to, at) = (row_frames * row, row_frames * (from + row))
    put_row(edit @left_low, to, row_at(@left_low, at))
    put_row(edit @left_high, to, row_at(@left_high, at))
    put_row(edit @right_low, to, row_at(@right_low, at))
    put_row(edit @right_high, to, row_at(@right_high, at))
  }

  @place = proof_only(@place.after(row_frames * from))
}

inline fn lane_sum(lanes: Lanes) -> Int {
  claim result == sum_of(lanes)

  var sum = 0
  for k in 0..16 { sum += lanes[k] }
  sum
}

inline fn product_of(lanes: ProductLanes) -> Int {
  claim result == products_in(lanes)

  lane_sum(lanes[0]) + (lane_sum(lanes[1]) << 8) + (lane_sum(lanes[2]) << 16)
}

inline fn add_track(edit sums: TrackSums, lanes: TrackLanes) {
  claim sums.total == old sums.total + total_in(lanes)
  claim sums.energy == old sums.energy + energy_in(lanes)

  (low, high) = (lane_sum(lanes[0]), lane_sum(lanes[1]))
  low_squares = lane_sum(lanes[2]) + 128 * low
  high_squares = lane_sum(lanes[4]) - 128 * high
  sums.total += low + (high << 8)
  sums.energy += low_squares + (lane_sum(lanes[3]) << 9) + (high_squares << 16)
}

inline fn first_delay(group: Size, groups: Size) -> Int {
  claim result == first_delay_of(group, groups)

  group_frames * (group - groups / 2) + Int(group >= groups / 2)
}

// Adds a tile of `count` rows to the lanes, from row `row` of the window.
inline fn add_tile(
  edit planes: Planes,
  bytes: [u8],
  row: Size,
  count: TileRows,
  groups: Size,
  reach_rows: Size,
  edit undelayed: UndelayedLanes,
  edit delayed: [GroupLanes],
) {
  spec start = Place.start_of(bytes, :bits16)
  proved require bytes.size % 4 == 0,
    planes.are_ready(start, row, reach_rows),
    undelayed.have_room_for(count)
  spec behind = start.after(row_frames * (row - reach_rows))
  proved require suit_delays(groups, reach_rows, 0), groups_have_room(delayed, groups, count)
  claim planes.are_ready(start, row + count, reach_rows)
  claim undelayed.gained(old undelayed, start.after(row_frames * row), count)
  claim groups_gained(old delayed, delayed, groups, behind, count)

  unpack_padded(edit planes, 2 * reach_rows, count, bytes, row, edit undelayed)
  for group in 0..groups {
    // The groups before this one have the tile, and the rest are as they were.
    invariant every g in 0..group {
      group_gained((old delayed)[g], delayed[g], behind, first_delay_of(g, groups), count)
    }

    invariant every g in group..groups { identical(delayed[g], (old delayed)[g]) }

    delay = first_delay(group, groups)
    multiply(planes, row_frames * reach_rows, delay, count, edit delayed[group])
  }

  planes.carry(count, 2 * reach_rows)
}

// Adds each delay's lanes to its sum. The groups may have more delays than are wanted.
inline fn add_groups(groups: [GroupLanes], max_delay: MaxDelay, edit sums: [i128]) {
  proved require sums.size == 2 * max_delay + 1,
    groups.size % 2 == 0,
    2 * max_delay <= group_frames * groups.size
  claim every at in 0..sums.size {
    sums[at] == (old sums)[at] + product_at(groups, at - max_delay)
  }

  for group in 0..groups.size {
    for i, lanes in groups[group] {
      invariant has_groups(old sums, sums, groups, first_delay_of(group, groups.size) + i)

      delay = first_delay(group, groups.size) + i
      if delay.abs() <= max_delay { sums[max_delay + delay] += product_of(lanes) }
    }
  }
}

// Adds a *section*, the window's rows from `first` up to but not including `end`, to the sums.
inline fn add_section<most_groups>(
  edit planes: Planes,
  bytes: [u8],
  first: Size,
  end: Size,
  max_delay: MaxDelay,
  groups: Size,
  reach_rows: Size,
  edit sums: Sums,
) {
  spec start = Place.start_of(bytes, :bits16)
  proved require bytes.size % 4 == 0, first <= end <= first + section_rows
  proved require suit_delays(groups, reach_rows, max_delay), groups <= most_groups
  proved require planes.are_ready(start, first, reach_rows),
    has_rows(sums, start, max_delay, reach_rows, first)
  claim planes.are_ready(start, end, reach_rows), has_rows(sums, start, max_delay, reach_rows, end)

  spec behind = start.after(row_frames * (first - reach_rows))
  var undelayed = UndelayedLanes { left: [zeros; 5], right: [zeros; 5], product: [zeros; 3] }
  var delayed = [[[[i32(0); 16]; 3]; group_frames]; most_groups]
  for row in first..end by tile_rows {
    invariant planes.are_ready(start, min(row, end), reach_rows)
    invariant undelayed.hold(start.after(row_frames * first), min(row, end) - first)
    invariant groups_hold(delayed, groups, behind, min(row, end) - first)

    count = min(end - row, tile_rows)
    spec (undelayed_was, delayed_was) = (undelayed, delayed)
    proof held_groups_have_room(delayed, groups, behind, row - first, count)
    proof undelayed_has_room(undelayed, start.after(row_frames * first), row - first, count)
    add_tile(edit planes, bytes, row, count, groups, reach_rows, edit undelayed, edit delayed)
    proof undelayed_adds_up(undelayed_was, undelayed, start, first, row, count)
    proof groups_add_up(delayed_was, delayed, groups, behind, row - first, count)
  }

  add_track(edit sums.left, undelayed.left)
  add_track(edit sums.right, undelayed.right)
  sums.products[max_delay] += product_of(undelayed.product)
  prove products_in(undelayed.product) == gain_at(start, 0, reach_rows, first, end)
  proof groups_have_gains(delayed, groups, start, reach_rows, first, end)
  add_groups(delayed[..groups], max_delay, edit sums.products)
}

// Has room for `most_groups`, all of which has to be zeroed first.
simd fn sum_groups<most_groups>(bytes: [u8], max_delay: MaxDelay) -> Sums {
  proved require bytes.size % 4 == 0,
    2 * max_delay <= group_frames * most_groups,
    most_groups % 2 == 0
  claim are_sums_of(result, bytes, :bits16, max_delay)

  spec start = Place.start_of(bytes, :bits16)
  simd512.enable()
  groups = 2 * max_delay.ceil_div(group_frames)
  reach_rows = max_delay.ceil_div(row_frames)
  frames = bytes.size / 4
  rows = frames.ceil_div(row_frames) + 2 * reach_rows

  // These are the planes of the zeros before the window.
  var planes = Planes {
    left_low: [0; plane_frames],
    left_high: [0x80; plane_frames],
    right_low: [-0x80; plane_frames],
    right_high: [0; plane_frames],
    place: proof_only(Place.start_of(bytes, :bits16).after(-2 * row_frames * reach_rows)),
  }

  var sums = Sums(frames, max_delay)
  for section in 0..rows by section_rows {
    // The sums have every row before this section, and the planes have the last few of those.
    invariant has_rows(sums, start, max_delay, reach_rows, min(section, rows))
    invariant planes.are_ready(start, min(section, rows), reach_rows)

    end = min(section + section_rows, rows)
    add_section<most_groups>(
      edit planes,
      bytes,
      section,
      end,
      max_delay,
      groups,
      reach_rows,
      edit sums,
    )
  }

  proof padding_adds_nothing(start.left, start.left, 0, row_frames * rows)
  proof padding_adds_nothing(start.right, start.right, 0, row_frames * rows)

  // Each sum of products took in all of both tracks, and zeros for the rest of its terms.
  biases = i128(rows * row_frames) * left_bias * right_bias
  excess = biases + sums.left.total * right_bias + sums.right.total * left_bias
  prove every i in 0..sums.products.size {
    sums.products[i] - excess == products(start.left, start.right, i - max_delay, frames)
  } by {
    biases_come_off(start, i - max_delay, reach_rows, rows)
  }

  for edit product in sums.products { product -= excess }
  sums
}

pub fn sum_window(bytes: [u8], max_delay: MaxDelay) -> Sums {
  proved require bytes.size % 4 == 0
  claim are_sums_of(result, bytes, :bits16, max_delay)

  if max_delay <= group_frames {
    sum_groups<2>(bytes, max_delay)
  } else {
    sum_groups<32>(bytes, max_delay)
  }
}
