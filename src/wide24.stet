// A window's sums at 24 bits, for processors with AVX-512.
//
// One instruction adds eight 52-bit products, so samples are multiplied whole. They have to be
// unsigned, so each has `bias` added, and its effect is taken off at the end.
//
// A *block* is four frames. Two blocks have 16 products, at 7 different delays, and two levels of
// Karatsuba's method get those 7 sums from 9 products. Their factors are the block's four samples
// and five sums of them, which make nine *streams* for each track. Each left stream is multiplied
// by the same right stream at each *lag*, which is a delay in whole blocks. The rest of the method
// only adds and subtracts, so it waits until the products have been summed.
//
// The window is cut into four *quarters*, which go side by side: a *row* has one block of each
// quarter, and then the next block of each. So every lag is a whole number of half rows.
import cpu/simd512
import ./lemmas { Place, copy_has_frames, padding_adds_nothing }
import ./pcm { copy_padded }
import ./plain { are_sums_of, decoded, products, sample, signed_byte, total }
import ./sums { MaxDelay, Sums, TrackSums }

part proofs/wide24, proofs/wide24_streams, proofs/wide24_lags

type Row = [u64; 8]

const zeros = [u64(0); 8]
const bias = 1 << 23
const row_frames = 32

// A row takes 48 bytes from each quarter, and its loads read 16 more.
const row_bytes = 48
const overread = 16

// The streams are made a tile at a time, so that they stay in the L1 cache.
const tile_rows = 16
type TileRows = Int where 0 <= it <= tile_rows

// A product is below 2^52, so a 64-bit lane can add this many before it has to be emptied. So
// it's proved that no lane ever wraps. A plain `+` would cost a guard in each lane.
const section_rows = 4096

// A *group* is the nine lags that are summed in one pass. Its last lag is the next one's first.
// Each group reaches 16 frames further both ways, and needs four more rows from before a tile.
const group_frames = 16
const group_rows = 4

// The rows of one group's sums, by stream and lag.
type GroupLanes = [[Row; 9]; 9]

// A track's sums, for the samples with their bias. The energy is in two halves, so that one
// instruction doesn't wait for the last.
type TrackLanes { total: Row = zeros, energy: [Row; 2] = [zeros; 2] }

inline fn row_at(words: [u64], at: Size) -> Row {
  require at + 8 <= words.size
  claim every k in 0..8 { result[k] == words[at + k] }

  var row = zeros
  for k in 0..8 { row[k] = words[at + k] }
  row
}

inline fn put_row(edit words: [u64], at: Size, row: Row) {
  require at + 8 <= words.size
  claim every i in 0..words.size {
    words[i] == if at <= i < at + 8 { row[i - at] } else { (old words)[i] }
  }

  for k in 0..8 { words[at + k] = row[k] }
}

inline fn plus(a: Row, b: Row) -> Row {
  claim every k in 0..8 {
    if a[k] + b[k] < 1 << 64 { result[k] == a[k] + b[k] }
  }

  var row = zeros
  for k in 0..8 { row[k] = a[k] +% b[k] }
  row
}

inline fn add_row(edit sums: Row, more: Row) {
  proved require every k in 0..8 { sums[k] + more[k] < 1 << 64 }
  claim every k in 0..8 { sums[k] == (old sums)[k] + more[k] }

  for k in 0..8 { sums[k] = sums[k] +% more[k] }
}

// Adds eight products, one to each lane, in one instruction.
inline fn add_dot(sums: Row, a: Row, b: Row) -> Row {
  proved require is_within(sums, section_rows - 1),
    is_below(a, factor_limit),
    is_below(b, factor_limit)
  claim every k in 0..8 { result[k] == sums[k] + a[k] * b[k] }
  claim sum_of(result) == sum_of(sums) + dot(a, b) and is_near(sums, result, 1)

  simd512.mul52_add_low_u64x8(sums, a, b)
}

inline fn words_at(bytes: [u8], at: Size) -> Row {
  require at + 64 <= bytes.size
  claim every k in 0..8 { result[k] == bytes.load_le64(at + 8 * k) }

  var row = zeros
  for k in 0..8 { row[k] = bytes.load_le64(at + 8 * k) }
  row
}

inline fn flipped(words: Row, bits: u64) -> Row {
  var row = zeros
  for k in 0..8 { row[k] = words[k] ^ bits }
  row
}

// A block is three 64-bit words. Takes two blocks of each quarter, and returns a row for each of
// those words. Flipping the samples' sign bits adds the bias.
inline fn transposed(a: Row, b: Row, c: Row, d: Row) -> (Row, Row, Row) {
  claim every k in 0..8 {
    words = quarter_of(k, a, b, c, d)
    result.0[k] == words[k / 4 * 3] ^ 0x0000_8000_0080_0000
      and result.1[k] == words[k / 4 * 3 + 1] ^ 0x0080_0000_8000_0080
      and result.2[k] == words[k / 4 * 3 + 2] ^ 0x8000_0080_0000_8000
  }

  ab = simd512.permute2_u64x8(a, b, [0, 8, 3, 11, 1, 9, 4, 12])
  cd = simd512.permute2_u64x8(c, d, [0, 8, 3, 11, 1, 9, 4, 12])
  ab_last = simd512.permute2_u64x8(a, b, [2, 10, 5, 13, 2, 10, 5, 13])
  cd_last = simd512.permute2_u64x8(c, d, [2, 10, 5, 13, 2, 10, 5, 13])
  first = simd512.permute2_u64x8(ab, cd, [0, 1, 8, 9, 2, 3, 10, 11])
  second = simd512.permute2_u64x8(ab, cd, [4, 5, 12, 13, 6, 7, 14, 15])
  third = simd512.permute2_u64x8(ab_last, cd_last, [0, 1, 8, 9, 2, 3, 10, 11])
  (
    flipped(first, 0x0000_8000_0080_0000),
    flipped(second, 0x0080_0000_8000_0080),
    flipped(third, 0x8000_0080_0000_8000),
  )
}

inline fn sample_at(words: Row, bit: Int) -> Row {
  require 0 <= bit <= 40
  claim every k in 0..8 { result[k] == (words[k] >> bit) & 0xff_ffff }

  var row = zeros
  for k in 0..8 { row[k] = (words[k] >> bit) & 0xff_ffff }
  row
}

inline fn sample_across(low: Row, high: Row, bit: Int) -> Row {
  require 40 < bit < 64
  claim every k in 0..8 {
    result[k] == ((low[k] >> bit) | (high[k] <<% (64 - bit))) & 0xff_ffff
  }

  var row = zeros
  for k in 0..8 {
    row[k] = ((low[k] >> bit) | (high[k] <<% (64 - bit))) & 0xff_ffff
  }

  row
}

// Returns the left and the right samples of two blocks of each quarter, with their bias.
// Karatsuba's method multiplies polynomials. With one side backward, a power is a delay.
inline fn blocks_at(a: [u8], b: [u8], c: [u8], d: [u8], at: Size) -> ([Row; 4], [Row; 4]) {
  claim every k in 0..8 {
    has_block(result.0, result.1, k, quarter_of(k, a, b, c, d), at + k / 4 * 24)
  }

  (x, y, z) = transposed(words_at(a, at), words_at(b, at), words_at(c, at), words_at(d, at))
  left = [sample_at(z, 16), sample_at(y, 32), sample_across(x, y, 48), sample_at(x, 0)]
  right = [sample_at(x, 24), sample_at(y, 8), sample_across(y, z, 56), sample_at(z, 40)]
  prove every k in 0..8 {
    has_block(left, right, k, quarter_of(k, a, b, c, d), at + k / 4 * 24)
  } by {
    words_have_samples(x[k], y[k], z[k], quarter_of(k, a, b, c, d), at + k / 4 * 24)
  }

  (left, right)
}

// Puts a row in each of one track's streams, and adds its samples to the track's sums.
inline fn put_samples<size>(
  edit streams: [[u64; size]; 9],
  at: Size,
  samples: [Row; 4],
  edit total: Row,
  edit energy: [Row; 2],
) {
  require at + 8 <= size
  spec was = TrackLanes { total: old total, energy: old energy }
  proved require was.has_room_for(1), every row in samples { is_below(row, 1 << 24) }
  claim every stream in 0..9 {
    has_factors((old streams)[stream], streams[stream], stream, at, samples)
  }

  claim TrackLanes { total, energy }.is_near(was, 1)
  claim sum_of(total) == sum_of(was.total) + total_of(samples)
  claim TrackLanes { total, energy }.squares() == was.squares() + energy_of(samples)

  (low, high) = (plus(samples[0], samples[1]), plus(samples[2], samples[3]))
  for i in 0..4 { put_row(edit streams[i], at, samples[i]) }
  put_row(edit streams[4], at, low)
  put_row(edit streams[5], at, high)
  put_row(edit streams[6], at, plus(samples[0], samples[2]))
  put_row(edit streams[7], at, plus(samples[1], samples[3]))
  put_row(edit streams[8], at, plus(low, high))
  total = plus(total, plus(low, high))
  for i in 0..4 {
    energy[i % 2] = add_dot(energy[i % 2], samples[i], samples[i])
  }
}

// Both tracks' streams, for a tile and the rows before it. This has to be a local of a `simd fn`,
// since a List's rows would each straddle two cache lines.
type Streams<size> { left: [[u64; size]; 9], right: [[u64; size]; 9], view: ProofOnly<View> }

// Makes `rows` rows of the streams, from row `to` on. The quarters are `gap` bytes apart.
simd fn unpack<size>(
  edit streams: Streams<size>,
  to: Size,
  rows: TileRows,
  bytes: [u8],
  gap: Size,
  edit tracks: [TrackLanes; 2],
) {
  require 8 * (to + rows) <= size, 3 * gap + rows * row_bytes + overread <= bytes.size
  spec view = (old streams).view
  spec word = 8 * (view.skipped + to)
  proved require view.is_in(bytes, gap, to, rows)
  proved require hold(streams, to), tracks[0].has_room_for(rows), tracks[1].has_room_for(rows)
  claim hold(streams, to + rows) and streams.view == view
  claim view.layout.tracks_gained(old tracks, tracks, word, rows)

  span = rows * row_bytes + overread
  (a, b) = (bytes[..span], bytes[gap..gap + span])
  (c, d) = (bytes[2 * gap..2 * gap + span], bytes[3 * gap..3 * gap + span])
  var left_total = tracks[0].total, left_energy = [tracks[0].energy[0], tracks[0].energy[1]]
  var right_total = tracks[1].total, right_energy = [tracks[1].energy[0], tracks[1].energy[1]]
  for row in 0..rows {
    // The streams and the tracks' lanes both have the rows so far.
    invariant hold(streams, to + row) and streams.view == view
    invariant view.layout.tracks_gained(
      tracks,
      [
        TrackLanes { total: left_total, energy: left_energy },
        TrackLanes { total: right_total, energy: right_energy },
      ],
      word,
      row,
    )

    spec was = streams
    (left, right) = blocks_at(a, b, c, d, row * row_bytes)
    proof rows_are_blocks(left, right, view, bytes, gap, to, row, rows)
    proof blocks_have_sums(view.layout, left, right, word + 8 * row)
    put_samples(edit streams.left, 8 * (to + row), left, edit left_total, edit left_energy)
    put_samples(edit streams.right, 8 * (to + row), right, edit right_total, edit right_energy)
    proof streams_take_row(was, streams, left, right, to + row)
  }

  tracks[0] = TrackLanes { total: left_total, energy: [left_energy[0], left_energy[1]] }
  tracks[1] = TrackLanes { total: right_total, energy: [right_energy[0], right_energy[1]] }
}

// Like `unpack`, from any position `from` in the window, which has zeros all around it.
inline fn unpack_padded<size>(
  edit streams: Streams<size>,
  to: Size,
  rows: TileRows,
  bytes: [u8],
  from: Int,
  gap: Size,
  edit tracks: [TrackLanes; 2],
) {
  spec view = (old streams).view
  spec word = 8 * (view.skipped + to)
  proved require bytes.size % 6 == 0, view.is_at(bytes, from, gap, to)
  proved require hold(streams, to), tracks[0].has_room_for(rows), tracks[1].has_room_for(rows)
  claim hold(streams, to + rows) and streams.view == view
  claim view.layout.tracks_gained(old tracks, tracks, word, rows)

  span = rows * row_bytes + overread
  if 0 <= from and from + 3 * gap + span <= bytes.size {
    unpack(edit streams, to, rows, bytes[from..], gap, edit tracks)
  } else {
    var padded = [u8(0); 4 * (tile_rows * row_bytes + overread)]
    for i in 0..4 {
      copy_padded(bytes, from + i * gap, edit padded[i * span..(i + 1) * span])
    }

    proof copy_has_quarters(view, bytes, from, gap, to, rows, padded, span)
    unpack(edit streams, to, rows, padded, span, edit tracks)
  }
}

// Adds one stream's products at nine lags, four rows at a time. For the odd lags, it's the left
// stream that moves by half a row, since that takes one unaligned load and not four.
inline fn multiply(left: [u64], right: [u64], rows: TileRows, edit lanes: [Row; 9]) {
  require left.size == 8 * (tile_rows + 1), right.size == 8 * (tile_rows + group_rows)
  proved require rows % 4 == 0, lags_have_room(lanes, rows)
  proved require are_factors(left, 8 * rows + 4), are_factors(right, 8 * (rows + group_rows))
  claim took_dots(old lanes, lanes, left, right, rows)

  var sums = [[u64(0); 8]; 9]
  for four in 0..rows / 4 {
    for i in 0..4 {
      at = 8 * (4 * four + i)
      (even, odd) = (row_at(left, at), row_at(left, at + 4))
      for lag in 0..9 {
        invariant every l in 0..9 {
          has_lag_dot(sums[l], left, right, l, 4 * four + i + Int(l < lag))
        }

        factors = if lag % 2 == 0 { even } else { odd }
        later = row_at(right, at + 8 * ((lag + 1) / 2))
        proof rows_add_to_dot(left, right, lag, 4 * four + i, factors, later)
        sums[lag] = add_dot(sums[lag], factors, later)
      }
    }
  }

  for lag in 0..9 { add_row(edit lanes[lag], sums[lag]) }
}

// Fills a stream's rows from `first` up to but not including `end` with those `by` rows later.
inline fn carry(edit words: [u64], first: Size, end: Size, by: Size) {
  proved require first <= end, 8 * (end + by) <= words.size
  claim is_carried(old words, words, first, end, by)

  for row in first..end { put_row(edit words, 8 * row, row_at(words, 8 * (row + by))) }
}

// Multiplies a tile's streams, and moves the rows that the next tile needs to their start.
simd fn multiply_tile<size>(
  edit streams: Streams<size>,
  rows: TileRows,
  edit groups: [GroupLanes],
) {
  require groups.size <= 8, 8 * (group_rows * groups.size + tile_rows + 1) <= size
  spec view = (old streams).view
  proved require view == view.layout.view(groups.size, view.skipped),
    hold(streams, group_rows * groups.size + rows)
  proved require rows % 4 == 0, 0 <= view.skipped, groups_have_room(groups, rows)
  claim view.layout.groups_gained(old groups, groups, view.skipped, view.skipped + rows)
  claim streams.view == view.layout.view(groups.size, view.skipped + rows),
    hold(streams, group_rows * groups.size)

  spec next = view.layout.view(groups.size, view.skipped + rows)
  history = group_rows * groups.size
  for stream in 0..9 {
    edit left = streams.left[stream]
    edit right = streams.right[stream]
    middle = 8 * (history / 2)
    for group in 0..groups.size {
      invariant view.layout.gained_until(
        old groups,
        groups,
        view.skipped,
        view.skipped + rows,
        stream,
        group,
      )

      spec was = groups[group][stream]
      first = 8 * group_rows * group
      left_part = left[middle..middle + 8 * (tile_rows + 1)]
      right_part = right[first..first + 8 * (tile_rows + group_rows)]
      multiply(left_part, right_part, rows, edit groups[group][stream])
      proof dots_are_lag_sums(
        view.layout,
        was,
        groups[group][stream],
        left_part,
        right_part,
        stream,
        group,
        groups.size,
        view.skipped,
        rows,
      )
    }

    carry(edit left, history / 2, history, rows)
    carry(edit right, 0, history, rows)
  }

  streams.view = proof_only(next)
}

fn lane_sum(row: Row) -> i128 {
  claim result == sum_of(row)

  var sum: i128 = 0
  for lane in row { sum += lane }
  sum
}

fn TrackLanes.add_to(self, edit sums: TrackSums) {
  sums.total += lane_sum(@total)
  sums.energy += lane_sum(@energy[0]) + lane_sum(@energy[1])
}

// One level of Karatsuba's method: the terms of (a + bx)(c + dx), from ac, bd and (a + b)(c + d).
fn terms(low: i128, high: i128, both: i128) -> [i128; 3] { [low, both - low - high, high] }

// Turns the nine streams' sums at one lag into products at the seven delays around it.
fn products_at(group: GroupLanes, lag: Size) -> [i128; 7] {
  proved require lag < 9
  claim every i in 0..7 { result[i] == group_term(group, lag, i) }

  var sums = [i128(0); 9]
  for i, stream in group { sums[i] = lane_sum(stream[lag]) }
  low = terms(sums[0], sums[1], sums[4])
  high = terms(sums[2], sums[3], sums[5])
  both = terms(sums[6], sums[7], sums[8])
  var products = [i128(0); 7]
  for i in 0..3 {
    for j, term in terms(low[i], high[i], both[i]) { products[i + 2 * j] += term }
  }

  products
}

fn add_products(groups: [GroupLanes], edit sums: [i128]) {
  proved require groups.size >= 1, sums.size / 2 <= group_frames * groups.size
  claim has_terms(old sums, sums, groups, 8 * groups.size + 1, 0)

  for index, group in groups {
    for lag in min(index, 1)..9 {
      invariant has_terms(old sums, sums, groups, 8 * index + lag, 0)

      first = sums.size / 2 + 4 * (8 * index + lag) - group_frames * groups.size - 3
      for i, product in products_at(group, lag) {
        invariant has_terms(old sums, sums, groups, 8 * index + lag, i)

        if 0 <= first + i < sums.size { sums[first + i] += product }
      }
    }
  }
}

// Each sum had `count` terms, which took in all of both tracks, and zeros for the rest.
fn remove_bias(edit sums: Sums, count: Size) {
  (left, right) = (sums.left.total, sums.right.total)
  squares = i128(count) * bias * bias
  for edit product in sums.products { product += squares - (left + right) * bias }
  sums.left = TrackSums {
    total: left - count * bias,
    energy: sums.left.energy + squares - 2 * left * bias,
  }

  sums.right = TrackSums {
    total: right - count * bias,
    energy: sums.right.energy + squares - 2 * right * bias,
  }
}

// Adds a *section*, the rows from `first` up to but not including `end`, to the sums.
inline fn add_section<most_groups, size>(
  edit streams: Streams<size>,
  bytes: [u8],
  first: Size,
  end: Size,
  gap: Size,
  groups: Size,
  edit sums: Sums,
) {
  spec layout = layout_of(bytes, groups, gap / row_bytes)
  proved require bytes.size % 6 == 0,
    gap % row_bytes == 0,
    first <= end <= first + section_rows,
    groups <= most_groups
  proved require groups >= 1, first % 4 == 0, end % 4 == 0
  proved require are_ready(streams, layout, groups, first), layout.has_rows(sums, groups, first)
  claim sums.frames == old sums.frames and sums.products.size == old sums.products.size
  claim are_ready(streams, layout, groups, end), layout.has_rows(sums, groups, end)

  history = group_rows * groups
  var tracks = [TrackLanes {}; 2], lanes = [[[zeros; 9]; 9]; most_groups]
  for row in first..end by tile_rows {
    invariant are_ready(streams, layout, groups, min(row, end))
    invariant layout.tracks_gained(
      [TrackLanes {}; 2],
      tracks,
      8 * (history + first),
      min(row, end) - first,
    )

    // The groups' lanes have the section's rows so far.
    invariant layout.groups_hold(lanes[..groups], first, min(row, end))

    count = min(end - row, tile_rows)
    spec was = lanes[..groups]
    proof held_groups_have_room(layout, was, first, row, count)
    unpack_padded(edit streams, history, count, bytes, row * row_bytes, gap, edit tracks)
    multiply_tile(edit streams, count, edit lanes[..groups])
    proof groups_add_up(layout, was, lanes[..groups], first, row, row + count)
  }

  tracks[0].add_to(edit sums.left)
  tracks[1].add_to(edit sums.right)
  add_products(lanes[..groups], edit sums.products)
  proof products_add_up(layout, old sums.products, sums.products, lanes[..groups], first, end)
}

// Has room for `most_groups`, and streams of `size` words, all of which has to be zeroed first.
simd fn sum_groups<most_groups, size>(bytes: [u8], max_delay: MaxDelay) -> Sums {
  proved require bytes.size % 6 == 0, 1 <= max_delay <= group_frames * most_groups
  claim are_sums_of(result, bytes, :bits24, max_delay)

  simd512.enable()
  groups = if most_groups == 1 { 1 } else { max_delay.ceil_div(group_frames) }
  history = group_rows * groups
  frames = bytes.size / 6
  rows = (frames + 2 * group_frames * groups).ceil_div(row_frames).round_up(4)
  gap = rows * row_bytes

  spec layout = layout_of(bytes, groups, rows)
  var streams = Streams<size> {
    left: [[u64(0); size]; 9],
    right: [[u64(0); size]; 9],
    view: proof_only(layout.view(groups, 0)),
  }

  var uncounted = [TrackLanes {}; 2]
  for row in 0..history by group_rows {
    invariant layout.tracks_gained([TrackLanes {}; 2], uncounted, 0, min(row, history))

    from = (row - history) * row_bytes
    unpack_padded(edit streams, row, group_rows, bytes, from, gap, edit uncounted)
  }

  var sums = Sums(frames, max_delay)
  for section in 0..rows by section_rows {
    invariant are_ready(streams, layout, groups, min(section, rows))
    invariant layout.has_rows(sums, groups, min(section, rows))

    end = min(section + section_rows, rows)
    add_section<most_groups, size>(edit streams, bytes, section, end, gap, groups, edit sums)
  }

  proof quarters_make_track(layout, sums.left, layout.place.left)
  proof quarters_make_track(layout, sums.right, layout.place.right)
  proof biases_come_off(layout.place.left, layout.place.left, 0, 0, rows * row_frames)
  proof biases_come_off(layout.place.right, layout.place.right, 0, 0, rows * row_frames)
  prove every i in 0..sums.products.size {
    sums.products[i] == plain_with_bias(layout.place, i - max_delay, rows * row_frames)
  } by {
    product_is_plain(layout, groups, rows, i - max_delay)
  }

  remove_bias(edit sums, rows * row_frames)
  sums
}

// Puts each of eight frames in a lane, with its left sample at the bottom and its right at the top.
const by_frame = frame_order()

fn frame_order() -> [u8; 64] {
  var order = [u8(0); 64]
  for i in 0..64 { order[i] = u8(i / 8 * 6 + [0, 1, 2, 0, 0, 3, 4, 5][i % 8]) }
  order
}

// Returns the left and the right samples of eight frames, with their bias.
inline fn frames_at(bytes: [u8], at: Size) -> (Row, Row) {
  require at + 64 <= bytes.size
  claim every k in 0..8 { result.0[k] == biased_at(bytes, at + 6 * k) }
  claim every k in 0..8 { result.1[k] == biased_at(bytes, at + 6 * k + 3) }

  var raw = [u8(0); 64]
  for k in 0..64 { raw[k] = bytes[at + k] }
  frames = flipped(words_at(simd512.permute_u8x64(raw, by_frame), 0), 0x8000_0000_0080_0000)
  (sample_at(frames, 0), sample_at(frames, 40))
}

// Adds the sums at delay 0 alone, which need no streams, for a multiple of eight frames.
simd fn add_undelayed(bytes: [u8], rows: Size, edit sums: Sums, place: ProofOnly<Place>) {
  require rows <= section_rows, rows * row_bytes + overread <= bytes.size
  proved require place.is_start_of(bytes, :bits24, 8 * rows), has_undelayed(sums, place)
  claim has_undelayed(sums, place.after(8 * rows)) and sums.frames == old sums.frames

  var left_total = zeros, left_energy = zeros, right_total = zeros, right_energy = zeros
  var product = zeros
  for row in 0..rows {
    invariant has_total(left_total, place.left, place.frame, row)
    invariant has_total(right_total, place.right, place.frame, row)
    invariant has_products(left_energy, place.left, place.left, place.frame, row)
    invariant has_products(right_energy, place.right, place.right, place.frame, row)
    invariant has_products(product, place.left, place.right, place.frame, row)

    (left, right) = frames_at(bytes, row * row_bytes)
    proof rows_have_sums(left, right, bytes, place, row, rows)
    left_total = plus(left_total, left)
    right_total = plus(right_total, right)
    left_energy = add_dot(left_energy, left, left)
    right_energy = add_dot(right_energy, right, right)
    product = add_dot(product, left, right)
  }

  TrackLanes { total: left_total, energy: [left_energy, zeros] }.add_to(edit sums.left)
  TrackLanes { total: right_total, energy: [right_energy, zeros] }.add_to(edit sums.right)
  sums.products[0] += lane_sum(product)
}

fn sum_undelayed(bytes: [u8]) -> Sums {
  proved require bytes.size % 6 == 0
  claim are_sums_of(result, bytes, :bits24, 0)

  spec start = Place.start_of(bytes, :bits24)
  var sums = Sums(bytes.size / 6, 0)
  rows = max(bytes.size - overread, 0) / row_bytes
  for row in 0..rows by section_rows {
    count = min(rows - row, section_rows)
    add_undelayed(bytes[row * row_bytes..], count, edit sums, proof_only(start.after(8 * row)))
  }

  var rest = [u8(0); 2 * row_bytes + overread]
  copy_padded(bytes, rows * row_bytes, edit rest)
  add_undelayed(rest, 2, edit sums, proof_only(start.after(8 * rows)))
  proof biases_come_off(start.left, start.right, 0, 0, 8 * (rows + 2))
  proof biases_come_off(start.left, start.left, 0, 0, 8 * (rows + 2))
  proof biases_come_off(start.right, start.right, 0, 0, 8 * (rows + 2))
  remove_bias(edit sums, 8 * (rows + 2))
  sums
}

const one_group_size = 8 * (group_rows + tile_rows + 1)
const eight_groups_size = 8 * (8 * group_rows + tile_rows + 1)

pub fn sum_window(bytes: [u8], max_delay: MaxDelay) -> Sums {
  proved require bytes.size % 6 == 0
  claim are_sums_of(result, bytes, :bits24, max_delay)

  if max_delay == 0 {
    sum_undelayed(bytes)
  } else if max_delay <= group_frames {
    sum_groups<1, one_group_size>(bytes, max_delay)
  } else {
    sum_groups<8, eight_groups_size>(bytes, max_delay)
  }
}
