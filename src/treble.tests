import ./signals {
  chord, delayed, encode, level, mixed, noise, plain_correlation, rolled_off, scaled, dull_speech,
}

const frames = 24_000

fn compared(left: [Int], right: [Int], width: Width = :narrow) -> Treble {
  correlations = List.filled_by(17, i => {
    Correlation((1e6 * plain_correlation(left, right, i - 8)).to_int_clamped(-perfect, perfect))
  })

  compare(encode(left, right), :bits16, correlations, width)
}

fn through_unlike_channels(sound: [Int]) -> Treble {
  compared(rolled_off(sound, 20), rolled_off(sound, 30))
}

test "the treble only differs where the bass has shifted" {
  song = mixed(chord(frames, [(60, 8000)]), scaled(dull_speech(frames, 1), 27))
  expect through_unlike_channels(song) is :differs(fit) and fit.correlations[8] == fit.best
  expect compared(song, delayed(song, each(-8, 0, 3, 8))) is :agrees(_)
}

type Swell = Int where 1 <= it <= 8

// The right track's last steps are its largest, and only a later delay pairs them.
test "identical tracks never differ, even if they swell at a window's end" (power: Swell) {
  swell = List.filled_by(
    500,
    i => (30_000.0 * (F64(i) / 500.0).powi(8 * power)).to_int_clamped(0, 30_000),
  )
  expect compared(swell, swell) is not :differs(_)
  bass = chord(1000, [(20 * power, 8000), (40 * power, 3200), (60 * power, 1200)])
  for start in 0..500 by 20 {
    expect compared(bass[start..start + 500], bass[start..start + 500]) is not :differs(_)
  }
}

test "a bass note has no treble, even with overtones" {
  expect through_unlike_channels(chord(frames, [(60, 8000), (120, each(0, 3000))])) is :missing(_)
}

test "hiss and clicks that the tracks don't share are no treble" (seed: u32) {
  bass = chord(frames, [(60, 8000)])
  clicks = noise(frames, 5000, seed).map(sample => if sample % 500 == 0 { sample } else { 0 })
  left = mixed(bass, mixed(clicks, noise(frames, 150, u64(seed) + 1)))
  expect compared(left, mixed(bass, noise(frames, 150, u64(seed) + 2))) is :missing(_)
}

// A third of a frame late, this note fits better at 5 frames, which is a cycle later.
test "a high whistle doesn't move a voice" {
  fine = chord(3 * frames + 1, [(3333, 500)])
  talk = dull_speech(frames, 1)
  left = mixed(talk, List.filled_by(frames, i => fine[3 * i + 1]))
  expect compared(left, mixed(talk, List.filled_by(frames, i => fine[3 * i]))) is :agrees(_)
}

test "neither an offset nor the vector code changes the treble" (offset: i8, width: Width) {
  song = mixed(chord(frames, [(60, 8000)]), scaled(dull_speech(frames, 1), 27))
  left = mixed(rolled_off(song, 20), level(frames, 100 * Int(offset)))
  expect compared(left, rolled_off(song, 30), width) == through_unlike_channels(song)
}

test "any window can be compared" (
  bytes: List<u8>,
  depth: Depth,
  some_correlations: List<Correlation>,
) {
  window = bytes[..bytes.size - bytes.size % depth.frame_bytes]
  correlations = some_correlations.first_items(128) + [perfect] + some_correlations.first_items(128)
  expect compare(window, depth, correlations, :narrow)
    == compare(window, depth, correlations, :wide)
}
