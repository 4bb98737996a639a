import ./signals { delayed, encode, level, mixed, noise, plain_correlation, scaled, sine_by_period }
import ./sums { MaxDelay, sum_window }

const frames = 2000
const silent_power = 10_000  // that of a noise that peaks at 173

fn judged(left: [Int], right: [Int]) -> Evidence { judged_within(left, right, 4) }

fn judged_within(
  left: [Int],
  right: [Int],
  max_delay: MaxDelay,
  quiet: Size = silent_power,
) -> Evidence {
  window = encode(left, right)
  judge(window, :bits16, sum_window(window, :bits16, max_delay, :narrow), quiet, :narrow)
}

fn relation(left: [Int], right: [Int]) -> Relation {
  :related(found) = judged(left, right) else panic("the channels should be related")
  found
}

fn program(seed: u64) -> List<Int> { noise(frames, 10_000, seed) }
fn hiss(seed: u64) -> List<Int> { noise(frames, 150, seed) }

test "zeros, hiss and a constant offset are silent, in any pairing" {
  quiet = [level(frames, 0), hiss(1), hiss(2), level(frames, -32_768)]
  expect judged(quiet[each(0..4)], quiet[each(0..4)]) == :silent
}

test "a track at exactly the level of silence is silent" {
  square = List.filled_by(frames, i => if i % 2 == 0 { 1 } else { -1 })
  expect judged(scaled(square, 10_000), level(frames, 0)) == :silent
  expect judged(scaled(square, 10_100), level(frames, 0)) == :one_sided(:left)
}

test "sound beside hiss is one-sided only if it's much louder" {
  expect judged(program(1), hiss(2)) == :one_sided(:left)
  expect judged(hiss(2), program(1)) == :one_sided(:right)
  expect judged(hiss(2), noise(frames, 400, 1)) is :faint(:right, _)
}

test "leakage isn't a track's own sound, but a soft program is" {
  leakage = scaled(program(1), 5)
  expect judged(program(1), mixed(leakage, hiss(2))) == :one_sided(:left)
  expect judged(program(1), scaled(program(2), 3)) == :unrelated
  expect relation(program(1), mixed(leakage, scaled(program(2), 3))).likeness == :similar
}

test "a shared offset doesn't relate two programs" {
  offset = level(frames, each(0, 20_000))
  expect judged(mixed(program(1), offset), mixed(program(2), offset)) == :unrelated
}

// These tones peak at the window's ends, where a delay leaves samples with no partner.
test "an offset doesn't relate two tones, or make the softer one a copy" {
  offset = level(frames, each(0, 1500, 3000, 20_000, -20_000))
  left = delayed(sine_by_period(frames + 250, each(200, 8000), 1000), -250)[..frames]
  right = delayed(sine_by_period(frames + 100, 200, 400), -100)[..frames]
  expect judged_within(mixed(left, offset), mixed(right, offset), 128) == :unrelated
}

test "an offset never changes the evidence" (
  pairs: List<(i8, i8)>,
  offsets: (i16, i16),
  max_delay: MaxDelay,
) {
  (left, right) = (pairs.map(pair => Int(pair.0)), pairs.map(pair => Int(pair.1)))
  moved_left = mixed(left, level(pairs.size, offsets.0 / 2))
  moved_right = mixed(right, level(pairs.size, offsets.1 / 2))
  expect judged_within(moved_left, moved_right, max_delay, 4)
    == judged_within(left, right, max_delay, 4)
}

test "one sound is found at each delay, polarity and balance" {
  delay = each(-4..=4)
  percent = each(100, 30, -100)
  right = mixed(scaled(delayed(program(1), delay), percent), level(frames, 5000))
  found = relation(mixed(program(1), level(frames, -9000)), right)
  alignment = Alignment { polarity: if percent > 0 { :normal } else { :reversed }, delay }
  expect found.likeness == :same
  expect found.mono_alignment == alignment
  expect found.agreement(alignment) == found.peak_agreement
  expect found.agreement(Alignment { ..alignment, delay: 5 }) == 0
}

test "correlations match the plain version's" (seed: u32, offset: i8, is_reversed: Bool) {
  left = mixed(program(seed), level(frames, 100 * Int(offset)))
  late = delayed(scaled(left, if is_reversed { -60 } else { 60 }), 2)
  right = mixed(late, mixed(program(u64(seed) + 1), sine_by_period(frames, 3000, 900)))
  for i, found in relation(left, right).correlations {
    expect (F64(found) - 1e6 * plain_correlation(left, right, i - 4)).abs() <= 1.01
  }
}

test "stereo is similar, in either polarity" {
  left = mixed(program(1), program(2))
  right = mixed(program(1), program(3))
  expect relation(left, right) is Relation { likeness: :similar, stereo_polarity: :normal, .. }
  expect relation(left, scaled(right, -100))
    is Relation { likeness: :similar, stereo_polarity: :reversed, .. }
}

test "soft mono under hiss isn't taken for stereo" {
  soft = noise(frames, 300, 1)
  expect relation(mixed(soft, noise(frames, 100, 2)), mixed(soft, noise(frames, 100, 3))).likeness
    == :close
}

// The polarity that two tones' correlations suggest, even if they're a steady pitch and it's
// unused.
fn polarity_of(left: [Int], right: [Int]) -> Polarity {
  if judged(left, right) is :steady_pitch(measured) { return stereo_polarity(measured) }
  relation(left, right).stereo_polarity
}

test "a high tone that's a little late isn't reversed" {
  high = sine_by_period(frames, 10_000, 7)
  late = mixed(delayed(high, 1), scaled(delayed(high, 0), 100))
  expect polarity_of(high, late) == :normal
}

test "a tone that's less than a quarter of a cycle late isn't reversed, at any pitch" {
  period = each(30, 32, 40, 48, 55, 64, 80, 160, 400)  // in tenths of a frame
  late = each(-24, -10, 0, 10, 24)                     // in hundredths of a cycle
  fine = sine_by_period(10 * frames + period, 10_000, period)
  shift = (period * late / 100).floor_mod(period)
  left = List.filled_by(frames, i => fine[10 * i])
  right = List.filled_by(frames, i => fine[10 * i + shift])
  expect polarity_of(left, right) == :normal
}

test "a steady pitch takes 0.9 at one delay, and -0.9 at another" {
  expect is_steady_pitch([-900_000, 0, 900_000])
  expect not is_steady_pitch([-899_999, 0, perfect])
  expect not is_steady_pitch([-perfect, 0, 899_999])
}

test "a tone is a steady pitch if the delays reach half its cycle, and both tracks have it" {
  (high, low) = (sine_by_period(frames, 10_000, 8), sine_by_period(frames, 10_000, 48))
  expect judged(high, scaled(high, each(100, -100, 20))) is :steady_pitch(_)
  expect judged(low, low) is :related(_)
  expect judged(high, scaled(high, 5)) == :one_sided(:left)
  expect judged(scaled(high, 2), scaled(high, 1)) is :faint(:left, _)
}

test "any samples can be judged" (pairs: List<(i16, i16)>, quiet: u8) {
  evidence = judged_within(pairs.map(pair => Int(pair.0)), pairs.map(pair => Int(pair.1)), 4, quiet)
  if pairs.size < 2 { expect evidence == :silent }
}
