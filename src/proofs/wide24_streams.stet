// What the streams hold. Think of each as endless, with the rows before the window at its start.
// The arrays have the part of it that a tile needs.
part of wide24

// `place` is that of the streams' first block, and each quarter has `quarter` frames.
spec data Layout { place: Place, quarter: Int }

// The arrays start `skipped` rows into the streams. The left ones are only used from word
// `left_from` on.
spec data View { layout: Layout, skipped: Int, left_from: Int }

// The first frame of the block whose factors are at this word of the streams.
spec fn Layout.frame_at(self, word: Int) -> Int {
  lane = word.floor_mod(4)
  @place.frame + lane * @quarter + word - lane
}

spec fn factor(stream: Int, a: Int, b: Int, c: Int, d: Int) -> Int {
  match stream {
    0 => a
    1 => b
    2 => c
    3 => d
    4 => a + b
    5 => c + d
    6 => a + c
    7 => b + d
    else => a + b + c + d
  }
}

spec fn left_factor(track: [Int], stream: Int, frame: Int) -> Int {
  opaque

  factor(
    stream,
    biased(track, frame + 3),
    biased(track, frame + 2),
    biased(track, frame + 1),
    biased(track, frame),
  )
}

spec fn right_factor(track: [Int], stream: Int, frame: Int) -> Int {
  opaque

  factor(
    stream,
    biased(track, frame),
    biased(track, frame + 1),
    biased(track, frame + 2),
    biased(track, frame + 3),
  )
}

spec fn Layout.left_word(self, stream: Int, word: Int) -> Int {
  opaque

  left_factor(@place.left, stream, @frame_at(word))
}

spec fn Layout.right_word(self, stream: Int, word: Int) -> Int {
  opaque

  right_factor(@place.right, stream, @frame_at(word))
}

spec fn View.is_left(self, words: [u64], stream: Int, end: Int) -> Bool {
  0 <= @left_from and end <= words.size and every i in @left_from..end {
    words[i] < factor_limit and words[i] == @layout.left_word(stream, 8 * @skipped + i)
  }
}

spec fn View.is_right(self, words: [u64], stream: Int, end: Int) -> Bool {
  end <= words.size and every i in 0..end {
    words[i] < factor_limit and words[i] == @layout.right_word(stream, 8 * @skipped + i)
  }
}

// Whether the arrays have their part of the streams, up to row `rows`.
spec fn hold<size>(streams: Streams<size>, rows: Int) -> Bool {
  opaque

  every stream in 0..9 {
    streams.view.is_left(streams.left[stream], stream, 8 * rows)
      and streams.view.is_right(streams.right[stream], stream, 8 * rows)
  }
}

// Where a quarter's frames are, from this row of the arrays on.
spec fn View.quarter_at(self, lane: Int, row: Int) -> Place {
  @layout.place.after(lane * @layout.quarter + 8 * (@skipped + row))
}

spec fn has_quarter(bytes: [u8], at: Int, place: Place, rows: Int) -> Bool {
  opaque

  0 <= at and 0 <= rows and at + rows * row_bytes <= bytes.size and every i in 0..8 * rows {
    biased_at(bytes, at + 6 * i) == biased(place.left, place.frame + i)
      and biased_at(bytes, at + 6 * i + 3) == biased(place.right, place.frame + i)
  }
}

// Whether these bytes have the frames for `rows` rows of the arrays, from row `to` on.
spec fn View.is_in(self, bytes: [u8], gap: Int, to: Int, rows: Int) -> Bool {
  0 <= @skipped
    and every lane in 0..4 { has_quarter(bytes, lane * gap, @quarter_at(lane, to), rows) }
}

// Whether `size` bytes from `at` on are the window's from `from` on, with zeros around it.
spec fn is_copy(copied: [u8], at: Int, bytes: [u8], from: Int, size: Int) -> Bool {
  0 <= at
    and at + size <= copied.size
    and every i in at..at + size { copied[i] == (bytes.get(from + i - at) else 0) }
}

// Whether row `to` of the arrays is made from the window's byte `from`, with quarters `gap` apart.
spec fn View.is_at(self, bytes: [u8], from: Int, gap: Int, to: Int) -> Bool {
  0 <= @skipped
    and gap == 6 * @layout.quarter
    and from % 6 == 0
    and @quarter_at(0, to) == Place.start_of(bytes, :bits24).after(from / 6)
}

proof fn copy_has_quarters(
  view: View,
  bytes: [u8],
  from: Int,
  gap: Int,
  to: Int,
  rows: Int,
  copied: [u8],
  copied_gap: Int,
) {
  require bytes.size % 6 == 0, 0 <= rows, view.is_at(bytes, from, gap, to)
  require every i in 0..4 {
    is_copy(copied, i * copied_gap, bytes, from + i * gap, rows * row_bytes)
  }

  claim view.is_in(copied, copied_gap, to, rows)

  prove every i in 0..4 {
    has_quarter(copied, i * copied_gap, view.quarter_at(i, to), rows)
  }
}

// The one of four quarters that a lane has.
spec fn quarter_of<T: Exact>(lane: Int, a: [T], b: [T], c: [T], d: [T]) -> [T] {
  if lane % 4 == 0 { a } else if lane % 4 == 1 { b } else if lane % 4 == 2 { c } else { d }
}

proof fn words_have_samples(x: u64, y: u64, z: u64, bytes: [u8], at: Int) {
  require 0 <= at, at + 24 <= bytes.size
  require x == bytes.load_le64(at) ^ 0x0000_8000_0080_0000
  require y == bytes.load_le64(at + 8) ^ 0x0080_0000_8000_0080
  require z == bytes.load_le64(at + 16) ^ 0x8000_0080_0000_8000
  claim x & 0xff_ffff == biased_at(bytes, at)
  claim (x >> 24) & 0xff_ffff == biased_at(bytes, at + 3)
  claim ((x >> 48) | (y <<% 16)) & 0xff_ffff == biased_at(bytes, at + 6)
  claim (y >> 8) & 0xff_ffff == biased_at(bytes, at + 9)
  claim (y >> 32) & 0xff_ffff == biased_at(bytes, at + 12)
  claim ((y >> 56) | (z <<% 8)) & 0xff_ffff == biased_at(bytes, at + 15)
  claim (z >> 16) & 0xff_ffff == biased_at(bytes, at + 18)
  claim (z >> 40) & 0xff_ffff == biased_at(bytes, at + 21)
}

// Whether lane `k` of four rows has the samples of the block whose bytes start at `at`.
spec fn has_block(left: [Row; 4], right: [Row; 4], k: Int, bytes: [u8], at: Int) -> Bool {
  0 <= k < 8 and every j in 0..4 {
    left[j][k] == biased_at(bytes, at + 6 * (3 - j))
      and right[j][k] == biased_at(bytes, at + 6 * j + 3)
  }
}

// Whether four rows have the samples of the blocks at eight words of the streams.
spec fn Layout.are_blocks(self, left: [Row; 4], right: [Row; 4], word: Int) -> Bool {
  every k in 0..8 { @is_block(left, right, word, k) }
}

spec fn Layout.is_block(self, left: [Row; 4], right: [Row; 4], word: Int, k: Int) -> Bool {
  frame = @frame_at(word + k)
  0 <= k < 8 and every j in 0..4 {
    left[j][k] < 1 << 24
      and left[j][k] == biased(@place.left, frame + 3 - j)
      and right[j][k] < 1 << 24
      and right[j][k] == biased(@place.right, frame + j)
  }
}

proof fn rows_are_blocks(
  left: [Row; 4],
  right: [Row; 4],
  view: View,
  bytes: [u8],
  gap: Int,
  to: Int,
  row: Int,
  rows: Int,
) {
  require view.is_in(bytes, gap, to, rows), 0 <= to, 0 <= row < rows
  require every k in 0..8 {
    has_block(left, right, k, bytes, k % 4 * gap + row * row_bytes + k / 4 * 24)
  }

  claim view.layout.are_blocks(left, right, 8 * (view.skipped + to + row))

  word = 8 * (view.skipped + to + row)
  prove every k in 0..8 { view.layout.is_block(left, right, word, k) } by {
    prove (word + k).floor_mod(4) == k % 4
  }
}

// Whether a stream has a new row of factors at `at`, and is otherwise as it was.
spec fn has_factors(was: [u64], now: [u64], stream: Int, at: Int, samples: [Row; 4]) -> Bool {
  was.size == now.size and every i in 0..now.size {
    k = i - at
    if 0 <= k < 8 {
      now[i] == factor(stream, samples[0][k], samples[1][k], samples[2][k], samples[3][k])
    } else {
      now[i] == was[i]
    }
  }
}

proof fn streams_take_row<size>(
  was: Streams<size>,
  now: Streams<size>,
  left: [Row; 4],
  right: [Row; 4],
  row: Int,
) {
  require 0 <= row, 8 * row + 8 <= size, hold(was, row), now.view == was.view
  require was.view.layout.are_blocks(left, right, 8 * (was.view.skipped + row))
  require every stream in 0..9 {
    has_factors(was.left[stream], now.left[stream], stream, 8 * row, left)
  }

  require every stream in 0..9 {
    has_factors(was.right[stream], now.right[stream], stream, 8 * row, right)
  }

  claim hold(now, row + 1)

  prove every stream in 0..9 {
    now.view.is_left(now.left[stream], stream, 8 * row + 8)
      and now.view.is_right(now.right[stream], stream, 8 * row + 8)
  } by {
    prove every k in 0..8 {
      word = 8 * (was.view.skipped + row) + k
      now.left[stream][8 * row + k] == was.view.layout.left_word(stream, word)
        and now.right[stream][8 * row + k] == was.view.layout.right_word(stream, word)
    }
  }
}

// A track's sums over the four quarters, as far as this word of the streams.

spec fn Layout.total_until(self, track: [Int], word: Int) -> Int {
  opaque

  at = @place.frame + word
  biased_total(track, at)
    + biased_total(track, at + @quarter)
    + biased_total(track, at + 2 * @quarter)
    + biased_total(track, at + 3 * @quarter)
}

spec fn Layout.energy_until(self, track: [Int], word: Int) -> Int {
  opaque

  at = @place.frame + word
  biased_products(track, track, 0, at)
    + biased_products(track, track, 0, at + @quarter)
    + biased_products(track, track, 0, at + 2 * @quarter)
    + biased_products(track, track, 0, at + 3 * @quarter)
}

spec fn total_of(samples: [Row; 4]) -> Int {
  sum_of(samples[0]) + sum_of(samples[1]) + sum_of(samples[2]) + sum_of(samples[3])
}

spec fn energy_of(samples: [Row; 4]) -> Int {
  dot(samples[0], samples[0])
    + dot(samples[1], samples[1])
    + dot(samples[2], samples[2])
    + dot(samples[3], samples[3])
}

proof fn block_has_sums(track: [Int], frame: Int) {
  spec (a, b) = (biased(track, frame), biased(track, frame + 1))
  spec (c, d) = (biased(track, frame + 2), biased(track, frame + 3))
  claim biased_total(track, frame + 4) == biased_total(track, frame) + a + b + c + d
  claim biased_products(track, track, 0, frame + 4)
    == biased_products(track, track, 0, frame) + a * a + b * b + c * c + d * d

  // A block adds its four frames.
  biased_step(track, track, 0, frame)
  biased_step(track, track, 0, frame + 1)
  biased_step(track, track, 0, frame + 2)
  biased_step(track, track, 0, frame + 3)
}

proof fn blocks_have_sums(layout: Layout, left: [Row; 4], right: [Row; 4], word: Int) {
  require layout.are_blocks(left, right, word), word % 8 == 0, 0 <= word
  claim layout.are_sums_of(left, layout.place.left, word),
    layout.are_sums_of(right, layout.place.right, word)

  prove every k in 0..8 {
    has_block_sums(left, k, layout.place.left, layout.frame_at(word + k))
      and has_block_sums(right, k, layout.place.right, layout.frame_at(word + k))
  } by {
    block_has_sums(layout.place.left, layout.frame_at(word + k))
    block_has_sums(layout.place.right, layout.frame_at(word + k))
  }

  // The left rows are in the opposite order, which doesn't change their sums.
  rows_have_block_sums(layout, left, layout.place.left, word)
  rows_have_block_sums(layout, right, layout.place.right, word)
}

spec fn Layout.are_sums_of(self, samples: [Row; 4], track: [Int], word: Int) -> Bool {
  total_of(samples) == @total_until(track, word + 8) - @total_until(track, word)
    and energy_of(samples) == @energy_until(track, word + 8) - @energy_until(track, word)
}

// Whether lane `k` of four rows has the sums of the block at `frame`.
spec fn has_block_sums(samples: [Row; 4], k: Int, track: [Int], frame: Int) -> Bool {
  if k < 0 or k >= 8 { return false }
  (a, b, c, d) = (samples[0][k], samples[1][k], samples[2][k], samples[3][k])
  a + b + c + d == biased_total(track, frame + 4) - biased_total(track, frame)
    and a * a + b * b + c * c + d * d
      == biased_products(track, track, 0, frame + 4) - biased_products(track, track, 0, frame)
}

proof fn rows_have_block_sums(layout: Layout, samples: [Row; 4], track: [Int], word: Int) {
  require word % 8 == 0, 0 <= word
  require every k in 0..8 { has_block_sums(samples, k, track, layout.frame_at(word + k)) }
  claim layout.are_sums_of(samples, track, word)
}

// Whether no lane of a track has gained more than this many rows could add.
spec fn TrackLanes.is_near(self, was: TrackLanes, rows: Int) -> Bool {
  every k in 0..8 {
    @total[k] <= was.total[k] + rows * (1 << 26)
      and @energy[0][k] <= was.energy[0][k] + rows * (1 << 49)
      and @energy[1][k] <= was.energy[1][k] + rows * (1 << 49)
  }
}

spec fn TrackLanes.has_room_for(self, rows: Int) -> Bool {
  @is_near(TrackLanes {}, section_rows - rows)
}

spec fn TrackLanes.squares(self) -> Int { sum_of(@energy[0]) + sum_of(@energy[1]) }

// Whether a track's lanes have taken in `rows` more rows, from this word of the streams on.
spec fn Layout.track_gained(
  self,
  was: TrackLanes,
  now: TrackLanes,
  track: [Int],
  word: Int,
  rows: Int,
) -> Bool {
  end = word + 8 * rows
  now.is_near(was, rows)
    and sum_of(now.total) - sum_of(was.total)
      == @total_until(track, end) - @total_until(track, word)
    and now.squares() - was.squares() == @energy_until(track, end) - @energy_until(track, word)
}

spec fn Layout.tracks_gained(
  self,
  was: [TrackLanes; 2],
  now: [TrackLanes; 2],
  word: Int,
  rows: Int,
) -> Bool {
  @track_gained(was[0], now[0], @place.left, word, rows)
    and @track_gained(was[1], now[1], @place.right, word, rows)
}

spec fn layout_of(bytes: [u8], groups: Int, rows: Int) -> Layout {
  Layout {
    place: Place.start_of(bytes, :bits24).after(-8 * group_rows * groups),
    quarter: 8 * rows,
  }
}

// Where the arrays are, once `done` rows have been multiplied.
spec fn Layout.view(self, groups: Int, done: Int) -> View {
  View { layout: self, skipped: done, left_from: 4 * group_rows * groups }
}

// Whether a stream's rows from `first` up to `end` are now those that were `by` rows later.
spec fn is_carried(was: [u64], now: [u64], first: Int, end: Int, by: Int) -> Bool {
  was.size == now.size and 0 <= by and 8 * (end + by) <= was.size and every i in 0..now.size {
    now[i] == was[if 8 * first <= i < 8 * end { i + 8 * by } else { i }]
  }
}

// Whether these are the sums of a track, as far as this word of the streams.
spec fn Layout.has_track(self, sums: TrackSums, track: [Int], word: Int) -> Bool {
  first = -@place.frame
  sums.total == @total_until(track, word) - @total_until(track, first)
    and sums.energy == @energy_until(track, word) - @energy_until(track, first)
}

proof fn quarters_make_track(layout: Layout, sums: TrackSums, track: [Int]) {
  require layout.has_track(sums, track, layout.quarter - layout.place.frame)
  claim are_biased_sums(sums, track, 4 * layout.quarter)
}

// Whether the arrays have the rows that a tile needs from before it, after `done` rows.
spec fn are_ready<size>(streams: Streams<size>, layout: Layout, groups: Int, done: Int) -> Bool {
  streams.view == layout.view(groups, done) and hold(streams, group_rows * groups)
}

// Whether these are the sums of the first `done` rows.
spec fn Layout.has_rows(self, sums: Sums, groups: Int, done: Int) -> Bool {
  word = 8 * (group_rows * groups + done)
  @has_track(sums.left, @place.left, word)
    and @has_track(sums.right, @place.right, word)
    and @has_products(sums.products, groups, done)
}
