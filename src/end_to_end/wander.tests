// Mono whose delay wanders, or changes for good.
import server/scenarios
import ../main { with_tool }
import ../signals {
  bright_speech, delayed, dull_speech, encode, mixed, noise, plain_correlation, scaled, wandering,
}
import ./reels { SmallDelay }
import ./runs { brief_rows, low_rate_options, mono_verdict }

type Tenths = Int where -3 <= it <= 3
type Swing = Int where 0 <= it <= 7             // in tenths of a frame
type QuickCycle = Int where 1500 <= it <= 4000  // in frames
type SlowCycle = Int where 4000 <= it <= 40_000

fn weaving(frames: Size, delay: Int, off: Int, swing: Int, period: Int) -> (List<Int>, List<Int>) {
  talk = dull_speech(frames, u64(period))
  (talk, wandering(talk, F64(delay) + F64(off) / 10.0, F64(swing) / 10.0, period))
}

// Half a second is so few frames here that the ends which a delay leaves unpaired can spoil it.
fn is_each_window_mono(left: [Int], right: [Int], delay: Int) -> Bool {
  List.filled_by(left.size / 500, i => 500 * i).all(at => {
    [delay - 1, delay, delay + 1].any(
      near => plain_correlation(left[at..at + 500], right[at..at + 500], near) >= 0.97
    )
  })
}

test "mono whose delay wanders is one row of mono" with scenarios {
  talk = dull_speech(16_000, 1)
  (middle, swing, delays) = each((0.5, 0.3, [0, 1]), (4.5, 0.3, [4, 5]), (2.0, 0.9, [2, 2]))
  with_tool(() => {
    rows = brief_rows(low_rate_options, encode(talk, wandering(talk, middle, swing, 4000)))
    expect delays.any(delay => rows == ["16000,{mono_verdict(delay)}"])
  })
}

test "quick wander is one row at its nearest delay, in either polarity, and even under hiss" (
  delay: SmallDelay,
  off: Tenths,
  swing: Swing,
  period: QuickCycle,
  is_reversed: Bool,
  is_soft: Bool,
) with scenarios {
  (left, right) = weaving(24_000, delay, off, swing, period)
  (percent, hiss_peak) = if is_soft { (10, 90) } else { (100, 0) }
  input = encode(
    mixed(scaled(left, percent), noise(24_000, hiss_peak, 1)),
    mixed(scaled(right, if is_reversed { -percent } else { percent }), noise(24_000, hiss_peak, 2)),
  )

  with_tool(() => {
    expect brief_rows(low_rate_options, input) == ["24000,{mono_verdict(delay, is_reversed)}"]
      or not is_each_window_mono(left, right, delay)
  })
}

test "slow wander is mono throughout" (
  delay: SmallDelay,
  off: Tenths,
  swing: Swing,
  period: SlowCycle,
) with scenarios {
  (left, right) = weaving(40_000, delay, off, swing + 3, period)
  with_tool(() => {
    expect brief_rows(low_rate_options, encode(left, right)).all(row => row.contains(",mono,"))
      or not is_each_window_mono(left, right, delay)
  })
}

test "a lasting change of delay starts a row" with scenarios {
  (talk, delay) = (dull_speech(30_000, 1), each(-1, 1, 2, 3))
  with_tool(() => {
    expect brief_rows(
      low_rate_options,
      encode(talk, talk[..15_000] + delayed(talk, delay)[15_000..]),
    ) == ["15000,mono,combine", "30000,{mono_verdict(delay)}"]
  })
}

test "a few seconds of loud, bright sound at another delay don't move a long voice" with scenarios {
  (talk, burst, delay) = (scaled(dull_speech(20_000, 1), 30), bright_speech(2000, 2), each(-1, 1))
  input = encode(talk + burst + talk, talk + delayed(burst, delay) + talk)
  with_tool(() => {
    expect brief_rows(low_rate_options, input) == ["42000,mono,combine"]
  })
}

test "a slip of one frame for four seconds is wander, and for twelve is a row" with scenarios {
  (frames, rows) = each<(Int, List<Text>)>(
    (4000, ["24000,mono,combine"]),
    (12_000, ["10000,mono,combine", "22000,{mono_verdict(1)}", "32000,mono,combine"]),
  )

  (talk, end) = (dull_speech(20_000 + frames, 1), 10_000 + frames)
  slipped = talk[..10_000] + delayed(talk, 1)[10_000..end] + talk[end..]
  with_tool(() => {
    expect brief_rows(low_rate_options, encode(talk, slipped)) == rows
  })
}
