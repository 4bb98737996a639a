// Line-up tones and other steady pitches.
import server/scenarios { run_command }
import ../main { with_tool }
import ../signals {
  bright_speech, delayed, encode, mixed, plain_correlation, scaled, sine_by_hertz,
}
import ./reels { FewWindows, Passage }
import ./runs { low_rate_options, planned, rows_of }

// The arrangement and the plan that are printed for each window of a reel.
fn verdicts(input: [u8]) -> List<Text> {
  var found = List<Text>()
  for row in rows_of(run_command("{low_rate_options} -", input)) {
    found.grow_to(row.end / 500, row.verdict)
  }

  found
}

// Whether a passage's plan would neither drop nor cancel these tracks.
fn is_safe(verdict: Str, left: [Int], right: [Int]) -> Bool {
  if not verdict.ends_with("combine") { return not verdict.starts_with("dead") }
  correlation = plain_correlation(left, right, if verdict.contains("1 earlier") { 1 } else { 0 })
  (if verdict.contains("flip") { -correlation } else { correlation }) >= 0.3
}

type Cycles = Int where 30 <= it <= 240  // in a window
type Degrees = Int where 0 <= it < 360

// At this rate, 208 Hz stands for a line-up tone of 10 kHz, and 21 Hz for one of 1 kHz.
test "a line-up tone joins the speech beside it, unless that would cancel it" with scenarios {
  (high, low, talk) = (sine_by_hertz(4000, 208), sine_by_hertz(4000, 21), bright_speech(4000, 1))
  late_high = sine_by_hertz(4000, 208, late: 0.3)
  late_talk = mixed(scaled(talk, 70), scaled(delayed(talk, 1), 30))
  (first_half, whole) = ("-,0,4000,0:00:00.0,0:00:04.0", "-,0,8000,0:00:00.0,0:00:08.0")
  cases: List<(List<Int>, List<Int>, List<Text>)> = [
    (high + talk, late_high + late_talk, ["{whole},mono,combine"]),
    (
      high + talk,
      scaled(late_high + late_talk, -100),
      ["{whole},reversed mono,flip right; combine"],
    ),
    (
      talk + high,
      delayed(late_talk + late_high, 1),
      ["{whole},mono,realign right 1 earlier; combine"],
    ),
    (high, late_high, ["{first_half},unclear,keep both"]),
    (
      high + talk,
      scaled(high, -100) + talk,
      ["{first_half},unclear,keep both", "-,4000,8000,0:00:04.0,0:00:08.0,mono,combine"],
    ),
    (low, scaled(low, -100), ["{first_half},reversed mono,flip right; combine"]),
    (
      low + high + talk,
      sine_by_hertz(4000, 21, late: 0.3) + late_high + late_talk,
      ["-,0,12000,0:00:00.0,0:00:12.0,mono,combine"],
    ),
  ]

  (left, right, rows) = cases[each(0..7)]
  with_tool(() => {
    expect run_command("{low_rate_options} -", encode(left, right)) == planned(rows)
  })
}

test "a steady pitch changes no plan around it, and joins a stretch that's safe for it" (
  cycles: Cycles,
  phase: Degrees,
  lengths: (FewWindows, FewWindows, FewWindows),
  before: Passage,
  after: Passage,
) with scenarios {
  late = F64(phase) / 360.0 * 500.0 / F64(cycles)
  (left, right) = (sine_by_hertz(500, 2 * cycles), sine_by_hertz(500, 2 * cycles, late))
  correlations = List.filled_by(17, i => plain_correlation(left, right, i - 8))
  if correlations.all(one => one < 0.901) or correlations.all(one => one > -0.901) { return }

  (head, tail) = (before.frames(lengths.0, 1), after.frames(lengths.2, 3))
  tone = List.filled(lengths.1, encode(left, right)).flat_map(window => window)
  (first, end) = (head.size / 2000, (head.size + tone.size) / 2000)
  with_tool(() => {
    found = verdicts(head + tone + tail)
    with_pause = verdicts(head + List.filled(tone.size, u8(0)) + tail)
    expect found[..first] == with_pause[..first] and found[end..] == with_pause[end..]

    neighbors = found[..first].last_items(1) + found[end..].first_items(1)
    safe = neighbors.filter(verdict => is_safe(verdict, left, right))
    for verdict in found[first..end] {
      expect if safe.is_empty() { verdict == "unclear,keep both" } else { safe.has(verdict) }
    }
  })
}
