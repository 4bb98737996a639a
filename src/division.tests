import ./evidence { Alignment, Relation }
import ./plain_division { plain_divide }
import ./windows { Count, Window, divider_of, flipped, generated_reel, in_line, late, repeated }

fn runs_of(windows: [Window]) -> List<Run> { divider_of(windows).runs() }

// Takes each kind of window with its count, and gives each run's arrangement with its length.
fn divided(passages: [(Window, Int)]) -> List<(Arrangement, Int)> {
  runs_of(repeated(passages)).map(run => (run.arrangement, run.end - run.first))
}

test "a reel of one window is what that window shows" {
  expect divided([(:silence, 1)]) == [(:silent, 1)]
  expect divided([(:faint_left, 1)]) == [(:unclear, 1)]
  expect divided([(:late_mono, 1)]) == [(late, 1)]
  expect divided([(:left_only, 1)]) == [(:dead(:right), 1)]
}

test "each long passage is a run" {
  expect divided([(:mono, 40), (:stereo, 40), (:programs, 40), (:late_mono, 40), (:mono, 40)])
    == [(in_line, 40), (:stereo(:normal), 40), (:unrelated, 40), (late, 40), (in_line, 40)]
}

test "silence and faint sound join the run before them, or at the start, the first run" {
  pause = each(Window.silence, :faint_left)
  expect divided([(pause, 500), (:mono, 20), (pause, 500), (:programs, 20), (pause, 500)])
    == [(in_line, 1020), (:unrelated, 520)]
}

test "a reversed passage that fades in starts at its first faint window" {
  expect divided([(:mono, 20), (:silence, 5), (:faint_reversed, 3), (:reversed_mono, 20)])
    == [(in_line, 25), (flipped, 23)]
}

test "a brief change doesn't split a run" {
  expect divided([(:mono, 20), (each(Window.stereo, :left_only, :late_mono), 2), (:mono, 20)])
    == [(in_line, 42)]
  expect divided([(:stereo, 20), (each(Window.mono, :programs, :left_only), 8), (:stereo, 20)])
    == [(:stereo(:normal), 48)]
}

test "sound that's too soft to differ stays in stereo for two minutes, and in mono for good" {
  expect divided([(:stereo, 20), (:hissy_mono, 239), (:stereo, 20)]) == [(:stereo(:normal), 279)]
  expect divided([(:stereo, 20), (:hissy_mono, 241), (:stereo, 20)])
    == [(:stereo(:normal), 20), (in_line, 241), (:stereo(:normal), 20)]
  expect divided([(:mono, 20), (:hissy_mono, 1000), (:mono, 20)]) == [(in_line, 1040)]
}

test "even one window that would be spoiled is left alone" {
  expect divided([(:mono, 99), (each(Window.programs, :reversed_mono), 1), (:mono, 99)])
    == [(in_line, 99), (:unclear, 1), (in_line, 99)]
  expect divided([(:left_only, 99), (each(Window.faint_right, :programs), 1), (:left_only, 99)])
    == [(:dead(:right), 99), (:unclear, 1), (:dead(:right), 99)]
}

test "a window that straddles a change isn't mixed" {
  expect divided([(:mono, 20), (:stereo, 1), (:programs, 20), (:stereo, 1), (:mono, 20)])
    == [(in_line, 20), (:unrelated, 22), (in_line, 20)]
  expect divided([(:mono, 20), (:programs, 1), (:reversed_mono, 20)])
    == [(in_line, 20), (:unclear, 1), (flipped, 20)]
}

test "one of two programs may pause for 30 seconds, but half of mono for only 3" {
  expect divided([(:programs, 20), (:left_only, 59), (:programs, 20)]) == [(:unrelated, 99)]
  expect divided([(:programs, 20), (:left_only, 61), (:programs, 20)])
    == [(:unrelated, 20), (:dead(:right), 61), (:unrelated, 20)]
  expect divided([(:mono, 20), (:right_only, 5), (:mono, 20)]) == [(in_line, 45)]
  expect divided([(:mono, 20), (:right_only, 7), (:mono, 20)])
    == [(in_line, 20), (:dead(:left), 7), (in_line, 20)]
}

test "silence on both tracks adds nothing to the case for a dead track" {
  expect divided([(:programs, 20), (:left_only, 5), (:silence, 5000), (:programs, 20)])
    == [(:unrelated, 5045)]
}

test "a steady pitch of any length joins a run beside it that permits it" {
  count = each(1, 5000)
  expect divided([(:pitch, count), (:late_mono, 1), (:pitch, count)]) == [(late, 2 * count + 1)]
  expect divided([(:mono, 20), (:reversed_pitch, count), (:silence, 3), (:reversed_mono, 20)])
    == [(in_line, 20), (flipped, count + 23)]
  expect divided([(:left_only, 40), (:pitch, count), (:faint_left, 3), (:programs, 20)])
    == [(:dead(:right), 40), (:unrelated, count + 23)]
  expect divided([(:mono, 20), (:pitch, count), (:reversed_pitch, count), (:reversed_mono, 20)])
    == [(in_line, 20 + count), (flipped, count + 20)]
}

test "a steady pitch that no neighbor permits is unclear, with the pause after it" {
  expect divided([(:silence, 2), (:pitch, 5000), (:silence, 3)]) == [(:unclear, 5005)]
  expect divided([(:mono, 20), (:silence, 2), (:reversed_pitch, 9), (:silence, 3), (:mono, 20)])
    == [(in_line, 22), (:unclear, 12), (in_line, 20)]
  expect divided([(:left_only, 20), (:pitch, 9), (:faint_left, 3), (:pitch, 9), (:left_only, 1)])
    == [(:dead(:right), 20), (:unclear, 21), (:dead(:right), 1)]
}

// In each of these, another arrangement would permit the pitch, and explain the rest nearly as
// well.
test "a steady pitch doesn't sway the sound beside it" {
  expect divided([(:reversed_pitch, 20), (:mono, 1)]) == [(:unclear, 20), (in_line, 1)]
  expect divided([(:left_only, 1), (:pitch, 20)]) == [(:dead(:right), 1), (:unclear, 20)]
  expect divided([(:mono, 20), (:reversed_pitch, 20), (:hissy_mono, 20)])
    == [(in_line, 20), (:unclear, 20), (in_line, 20)]
}

test "a change of one frame starts a row once it lasts, even if hiss hides some of it" {
  expect divided([(:mono, 40), (:late_mono, 15), (:mono, 40)]) == [(in_line, 95)]
  expect divided([(:mono, 40), (:late_mono, 16), (:mono, 40)])
    == [(in_line, 40), (late, 16), (in_line, 40)]
  expect divided([(:late_mono, 12), (:mono, 40)]) == [(late, 12), (in_line, 40)]

  unsteady: List<(Window, Int)> = [(:late_mono, 7), (:mono, 1)]
  expect divided([(:mono, 40)] + unsteady + unsteady + unsteady + unsteady)
    == [(in_line, 40), (late, 32)]
}

test "shifted bass between a voice's words isn't wander, and doesn't move the voice" {
  phrase: List<(Window, Int)> = [(:mono, 2), (:late_bass, 7)]
  expect divided(List.filled(50, phrase).flat_map(passages => passages)) == [(in_line, 450)]
}

test "soft treble that each window leaves in doubt settles a long run's delay" {
  expect divided([(:soft_voice, 2)]) == [(late, 2)]
  expect divided([(:soft_voice, each(20, 5000))]).map(run => run.0) == [in_line]
  expect divided([(:soft_voice, 2), (:reversed_pitch, 9), (:voice, 2), (:soft_voice, 9)])
    == [(in_line, 2), (:unclear, 9), (in_line, 11)]
}

test "wander that one row would cancel isn't combined" {
  var divider = Divider(1)
  for i in 0..80 {
    at = i / 2 % 2
    divider.add(:related(Relation {
      likeness: :same,
      stereo_polarity: :normal,
      correlations: List.filled_by(3, delay => if delay == at { 999_000 } else { 0 }),
      peak_agreement: 999_000,
      mono_alignment: Alignment { polarity: :normal, delay: at - 1 },
    }))
  }

  expect divider.runs().map(run => run.arrangement) == [:stereo(:normal)]
}

type Weave = Window where it is :early_mono | :mono | :late_mono

test "any wander that repeats within four seconds is one row of mono" (
  first: Weave,
  more: List<Weave>,
) {
  var cycle: List<Window> = [first]
  for window in more.first_items(7) { cycle.push(window) }
  runs = runs_of(List.filled(50, cycle).flat_map(windows => windows))
  expect runs.size == 1 and runs[0].arrangement is :mono(_)
}

test "silence never changes how the sound is divided" (passages: List<(Window, Count, Bool)>) {
  var sound = List<Window>(), with_pauses = List<Window>(), positions = List<Int>()
  for (window, count, has_pauses) in passages {
    for _ in 0..count {
      if has_pauses or window is :silence { with_pauses.push(:silence) }
      if window is :silence { continue }
      sound.push(window)
      positions.push(with_pauses.size)
      with_pauses.push(window)
    }
  }

  if sound.is_empty() { return }
  expect runs_of(with_pauses).map(run => (run.arrangement, Int(run.first))) == runs_of(sound)
    .map(run => (run.arrangement, if run.first == 0 { 0 } else { positions[run.first] }))
}

// Short passages make many ties, and many runs that are the cheapest only for a while.
test "the runs match the plain version's" (passages: List<(Window, Count)>, last: Window) {
  for longest in [2, 8, 40] {
    windows = repeated(passages.map(((window, count)) => (window, count % longest + 1))) + [last]
    expect runs_of(windows) == plain_divide(windows.map(window => window.evidence()), 1)
  }
}

type Pitch = Window where it is :pitch | :reversed_pitch

test "around steady pitches, the runs match the plain version's, and no two in a row are alike" (
  passages: List<(Pitch?, Window, Count)>,
  last: Window,
) {
  for longest in [1, 3, 12] {
    var windows = List<Window>()
    for (pitch, window, count) in passages {
      if pitch is some(one) { windows.push(one) }
      windows.grow_by(count % longest + 1, window)
    }

    runs = runs_of(windows + [last])
    expect runs == plain_divide((windows + [last]).map(window => window.evidence()), 1)
    for i in 1..runs.size { expect runs[i - 1].arrangement != runs[i].arrangement }
  }
}

test "a divider for folding finds the same runs, and knows who permits any run" (
  passages: List<(Window, Count)>,
  last: Window,
  from: u16,
  length: u8,
) {
  windows = generated_reel(passages, last)
  divider = divider_of(windows, is_for_folding: true)
  expect divider.runs() == runs_of(windows)

  first = Int(from) % windows.size
  other = Run { first, end: min(first + length, windows.size), arrangement: :unclear }
  for run in divider.runs() + [other] {
    for arrangement in candidates(1) {
      expect divider.permits(arrangement, run)
        == windows[run.first..run.end].all(window => arrangement.permits(window.evidence()))
    }
  }
}
