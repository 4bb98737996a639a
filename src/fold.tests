import ./arrangement { Arrangement }
import ./plan { Stretch }
import ./windows { Count, Window, flipped, generated_reel, in_line, late, planned, repeated }

const stereo = Arrangement.stereo(:normal)

// Takes each kind of window with its count, and gives each row's arrangement with its windows.
fn folded(passages: [(Window, Int)], shortest: Size) -> List<(Arrangement, Int)> {
  planned(repeated(passages), shortest).map(row => (row.arrangement, (row.end - row.start) / 10))
}

test "a short stretch is folded into the one before it, but not one of exactly that length" {
  dropout: List<(Window, Int)> = [(:mono, 12), (:left_only, 8), (:mono, 12)]
  expect folded(dropout, 81) == [(in_line, 32)]
  expect folded(dropout, 80) == [(in_line, 12), (:dead(:right), 8), (in_line, 12)]
  expect folded([(:programs, 40), (:mono, 20), (:reversed_mono, 20), (:mono, 40)], 300)
    == [(:unrelated, 80), (in_line, 40)]
}

test "short stretches at the start are folded into the first that isn't short" {
  expect folded([(:mono, 20), (:programs, 20), (:stereo, 40), (:reversed_mono, 40)], 300)
    == [(stereo, 80), (flipped, 40)]
}

test "if all stretches are short, the plan stays" {
  expect folded([(:mono, 12), (:left_only, 8), (:mono, 12)], 121)
    == [(in_line, 12), (:dead(:right), 8), (in_line, 12)]
  expect folded([(:silence, 3)], each(1, 1000)) == [(:silent, 3)]
}

test "the frames that are left over count toward the last stretch" {
  windows = repeated([(:mono, 20), (:left_only, 8)])
  expect planned(windows, 83, left_over: 2).size == 1
  expect planned(windows, 83, left_over: 3).size == 2
}

test "a stretch stays if the plan before it would mix, cancel or drop its sound" {
  (around, inside) = each(
    (Window.mono, Window.programs),
    (:mono, :reversed_mono),
    (:mono, :reversed_stereo),
    (:mono, :faint_reversed),
    (:mono, :reversed_pitch),
    (:reversed_mono, :mono),
    (:left_only, :right_only),
    (:left_only, :faint_right),
    (:left_only, :programs),
    (:left_only, :stereo),
    (:left_only, :mono),
    (:left_only, :pitch),
  )

  passages = [(around, 40), (inside, each(1, 20)), (around, 40)]
  expect folded(passages, 300) == folded(passages, 0) and folded(passages, 0).size == 3
}

test "only mono and stereo keep a row for their flip, and only where both tracks are kept" {
  reversed = Arrangement.stereo(:reversed)
  expect folded([(:stereo, 40), (:reversed_stereo, 20)], 300) == [(stereo, 40), (reversed, 20)]
  expect folded([(:reversed_pitch, 40), (:mono, 20)], 300) == [(:unclear, 60)]
  expect folded([(:pitch, 40), (:reversed_mono, 20)], 300) == [(:unclear, 40), (flipped, 20)]
  expect folded([(:reversed_stereo, 40), (each(Window.programs, :left_only), 20)], 300)
    == [(reversed, 60)]
  expect folded([(:programs, 40), (:reversed_stereo, 20)], 300) == [(:unrelated, 60)]
}

test "what decides is a stretch's sound, and not what it's called" {
  expect folded([(:mono, 40), (:stereo, 20), (:mono, 40)], 300) == [(in_line, 100)]
  expect folded([(:mono, 40), (:late_mono, 30)], 400) == [(in_line, 70)]
  expect folded([(:mono, 40), (:late_mono, 30)], 0) == [(in_line, 40), (late, 30)]

  // One window of this stereo is two programs.
  expect folded([(:mono, 40), (:stereo, 10), (:programs, 1), (:stereo, 9), (:mono, 40)], 300)
    == [(in_line, 40), (stereo, 20), (in_line, 40)]
}

test "a stretch that stays takes no others, and shuts off those at the start" {
  expect folded([(:mono, 40), (:programs, 20), (:mono, 20), (:reversed_mono, 40)], 300)
    == [(in_line, 40), (:unrelated, 20), (in_line, 20), (flipped, 40)]
  expect folded([(:stereo, 20), (:reversed_mono, 20), (:left_only, 20), (:mono, 40)], 300)
    == [(stereo, 20), (flipped, 20), (in_line, 60)]
}

// The plain version, which gives each stretch its arrangement first, and then joins the rows.
fn plain_fold(stretches: [Stretch], windows: [Window], shortest: Size) -> List<Stretch> {
  are_short = stretches.map(stretch => stretch.end - stretch.start < shortest)
  first_long = are_short.find(false) else return copy stretches
  var arrangements = stretches.map(stretch => stretch.arrangement)
  for i, stretch in stretches {
    if i > first_long {
      latest_long = are_short[..i].find_last_where(is_short => not is_short) else first_long
      if arrangements[i - 1] != stretches[latest_long].arrangement { continue }
    }

    (host, taken) = if i <= first_long {
      (arrangements[first_long], windows[stretch.start / 10..stretches[first_long].end / 10])
    } else {
      (arrangements[i - 1], windows[stretch.start / 10..stretch.end / 10])
    }

    is_safe = taken.all(window => host.permits(window.evidence()))
    folded_too = if i <= first_long { stretches[i..first_long] } else { stretches[i..i + 1] }
    stays_in_phase = folded_too.all(one => match (one.arrangement, host) {
      (:mono(_) | :stereo(_), :stereo(:normal) | :unclear) => not one.plan.flip
      (:mono(_) | :stereo(_), :stereo(:reversed)) => one.plan.flip
      else => true
    })

    if are_short[i] and is_safe and stays_in_phase { arrangements[i] = host }
  }

  var rows = List<Stretch>()
  for i, arrangement in arrangements {
    if i > 0 and arrangements[i - 1] == arrangement {
      rows[rows.size - 1].end = stretches[i].end
    } else {
      rows.push(Stretch { ..stretches[i], arrangement, plan: plan_for(arrangement) })
    }
  }

  rows
}

type LeftOver = Int where 0 <= it < 10

test "the rows match the plain version's, at each length that matters" (
  passages: List<(Window, Count)>,
  last: Window,
  left_over: LeftOver,
) {
  windows = generated_reel(passages, last)
  stretches = planned(windows, 0, left_over)
  for stretch in stretches {
    for shortest in [stretch.end - stretch.start, stretch.end - stretch.start + 1] {
      expect planned(windows, shortest, left_over) == plain_fold(stretches, windows, shortest)
    }
  }
}
