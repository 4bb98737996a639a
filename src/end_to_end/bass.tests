// Mono goes by its treble's delay, though the channels shift its bass, and the voice comes and
// goes.
import server/scenarios
import ../main { with_tool }
import ../pcm { Depth }
import ../signals {
  chord, delayed, dull_speech, encode, encode_as_loud, level, mixed, noise, rolled_off, scaled,
  sine_by_hertz,
}
import ./reels { SmallDelay }
import ./runs { brief_rows, low_rate_options, mono_verdict }

type Bass = Int where 60 <= it <= 150
type LowNote = Int where 70 <= it <= 150
type Corner = Int where 20 <= it <= 30
type AnyCorner = Int where 15 <= it <= 30
type AnyDelay = Int where -8 <= it <= 8
type NearShift = Int where -2 <= it <= 2
type AnyShift = Int where -5 <= it <= 5
type HissPeak = Int where 0 <= it <= 100
type SoftLevel = Int where 0 <= it <= 50  // in percent
type HalfSeconds = Int where 0 <= it <= 3

// Two channels at 48 kHz, which roll off their bass at `corners` and have their own hiss.
type Machine {
  corners: (Int, Int),
  delay: Int,
  is_reversed: Bool = false,
  hiss_peak: Int = 57,
  depth: Depth = :bits16,
}

fn Machine.play(self, sound: [Int], seed: u64 = 1) -> List<u8> {
  late =
    scaled(delayed(rolled_off(sound, @corners.1), @delay), if @is_reversed { -100 } else { 100 })
  encode_as_loud(
    mixed(rolled_off(sound, @corners.0), noise(sound.size, @hiss_peak, seed + 1)),
    mixed(late, noise(sound.size, @hiss_peak, seed + 2)),
    @depth,
  )
}

// Half a second of a voice that's 18 dB under a bass note.
fn voice_under(bass: Int, seed: u64) -> List<Int> {
  mixed(chord(24_000, [(bass, 8000)]), scaled(dull_speech(24_000, seed), 27))
}

// The voice's level in each half second of a phrase, in percent.
const phrase: List<Int> = [100, 100, 50, 0]

// Two half seconds of the full voice, then some that are soft and some without it, from any start.
fn levels_of(soft_level: Int, soft: Size, off: Size, start: Size) -> List<Int> {
  levels = level(2, 100) + level(soft, soft_level) + level(off, 0)
  levels[start % levels.size..] + levels[..start % levels.size]
}

fn phrased(sound: [Int], levels: [Int], window_frames: Size) -> List<Int> {
  List.filled_by(sound.size, i => sound[i] * levels[i / window_frames % levels.size] / 100)
}

fn sung(frames: Size, levels: [Int]) -> List<Int> {
  notes = chord(24_000, [(440, 2000), (1000, 1000), (3000, 300)])
  phrased(List.filled_by(frames, i => notes[i % 24_000]), levels, 24_000)
}

// A soft voice for a second, and then nine seconds of the bass alone, twice over.
fn few_words(bass: Int, machine: Machine) -> List<u8> {
  low = chord(24_000, [(bass, 4000)])
  (words, pause) = (machine.play(mixed(low, sung(24_000, [50]))), machine.play(low))
  List.filled_by(40, i => i % 20).flat_map(i => if i < 2 { words } else { pause })
}

// At 1,000 frames a second, with the right track's bass `shift` frames later than its voice. The
// samples are so coarse that the bass has treble of its own, which is shifted with it.
fn coarse_song(
  frames: Size,
  levels: [Int],
  delay: Int,
  shift: Int,
  is_reversed: Bool = false,
) -> List<u8> {
  sign = if is_reversed { -1 } else { 1 }
  talk = scaled(phrased(dull_speech(frames, 1), levels, 500), 35)
  left = mixed(talk, scaled(sine_by_hertz(frames, 4), 77))
  right = mixed(delayed(talk, delay), scaled(sine_by_hertz(frames, 4, F64(delay + shift)), 77))
  encode(left.map(sample => sample.round_up(256)), right.map(sample => sign * sample.round_up(256)))
}

test "bass-heavy mono is realigned by its treble" with scenarios {
  (delay, plan) = each((0, "combine"), (3, "realign right 3 earlier; combine"))
  notes = chord(96_000, [(60, 8000), (440, 1000), (3000, 150)])
  words = scaled(dull_speech(96_000, 1), each(53, 27))  // 12 or 18 dB under the bass
  with_tool(() => {
    for sound in [notes, mixed(chord(96_000, [(60, 8000)]), words)] {
      input = Machine { corners: (20, 30), delay, hiss_peak: 0 }.play(sound)
      expect brief_rows("--rate 48000", input) == ["96000,mono,{plan}"]
    }
  })
}

test "mono is lined up by the treble that it shares, whatever the channels do to its bass" (
  bass: Bass,
  corners: (Corner, Corner),
  delay: AnyDelay,
  is_reversed: Bool,
  hiss_peak: HissPeak,
  depth: Depth,
  seed: u32,
) with scenarios {
  machine = Machine { corners, delay, is_reversed, hiss_peak, depth }
  input = machine.play(voice_under(bass, seed), seed)
  with_tool(() => {
    expect brief_rows("--bits {depth.bits}", input) == ["24000,{mono_verdict(delay, is_reversed)}"]
  })
}

test "hiss doesn't move sound that has no treble" (delay: AnyDelay, hiss_peak: HissPeak, seed: u32)
    with scenarios {
  low = chord(24_000, [(each(300, 500), 8000)])
  input = Machine { corners: (0, 0), delay, hiss_peak }.play(low, seed)
  with_tool(() => {
    expect brief_rows("", input) == ["24000,{mono_verdict(delay)}"]
  })
}

// The bass shifts the first of these to almost midway between two delays, and the second exactly.
test "a tie between two delays goes to the one that the treble fits" with scenarios {
  (bass, corners, delay, hiss_peak, seed) =
    each((127, (21, 25), 1, 0, 0), (87, (30, 26), -3, 48, 9))
  machine = Machine { corners, delay, hiss_peak, depth: :bits24 }
  input = machine.play(voice_under(bass, u64(seed)), u64(seed))
  with_tool(() => {
    expect brief_rows("--bits 24", input) == ["24000,{mono_verdict(delay)}"]
  })
}

test "a voice in hiss has its own delay, even if it's soft and dull" with scenarios {
  dull = chord(192_000, [(100, 4000), (400, 600), (800, 450), (1200, 300)])
  full = mixed(chord(24_000, [(70, 4000)]), sung(24_000, [100]))
  with_tool(() => {
    expect brief_rows("", Machine { corners: (20, 28), delay: 0, hiss_peak: 35 }.play(dull))
      == ["192000,mono,combine"]

    window = Machine { corners: (27, 15), delay: -8, hiss_peak: 92 }.play(full, 100)
    expect brief_rows("", window + window + window + window) == ["96000,{mono_verdict(-8)}"]
  })
}

test "a voice that pauses over bass keeps its own delay" with scenarios {
  (delay, is_reversed) = each((0, false), (3, false), (-2, true))
  sound = mixed(chord(384_000, [(100, 4000)]), sung(384_000, phrase))
  input = Machine { corners: (20, 24), delay, is_reversed }.play(sound)
  with_tool(() => {
    expect brief_rows("", input) == ["384000,{mono_verdict(delay, is_reversed)}"]
  })
}

test "a voice keeps its own delay where the bass in its pauses is two frames off" with scenarios {
  (delay, shift, is_reversed) = each((0, -2, false), (3, -2, false), (-2, 2, true))
  with_tool(() => {
    expect brief_rows(low_rate_options, coarse_song(8000, phrase, delay, shift, is_reversed))
      == ["8000,{mono_verdict(delay, is_reversed)}"]
  })
}

test "steady mono has its voice's delay, whatever the bass fits where the voice is soft or off" (
  bass: LowNote,
  corners: (AnyCorner, AnyCorner),
  delay: AnyDelay,
  is_reversed: Bool,
  hiss_peak: HissPeak,
  soft_level: SoftLevel,
  lengths: (HalfSeconds, HalfSeconds),
  start: u8,
  seed: u32,
) with scenarios {
  set_time_limit(120s)
  machine = Machine { corners, delay, is_reversed, hiss_peak }
  (low, high) = (chord(24_000, [(bass, 4000)]), sung(24_000, [100]))
  windows = Map.of([100, Int(soft_level), 0], percent => {
    (percent, machine.play(mixed(low, scaled(high, percent)), u64(seed) + u64(percent)))
  })

  levels = levels_of(soft_level, lengths.0, lengths.1, start)
  input = (levels + levels).flat_map(percent => windows.get(percent) else panic("it was played"))
  with_tool(() => {
    expect brief_rows("", input) == ["{input.size / 4},{mono_verdict(delay, is_reversed)}"]
  })
}

test "steady mono has its voice's delay, even if the bass in its pauses has some treble" (
  delay: SmallDelay,
  shift: NearShift,
  is_reversed: Bool,
  start: u8,
  phrases: u8,
) with scenarios {
  frames = 2000 * (2 + Int(phrases) % 8)
  input = coarse_song(frames, levels_of(50, 1, 1, start), delay, shift, is_reversed)
  with_tool(() => {
    expect brief_rows(low_rate_options, input) == ["{frames},{mono_verdict(delay, is_reversed)}"]
  })
}

test "a voice is still mono at its own delay if it's off for much of the time" (
  delay: SmallDelay,
  shift: AnyShift,
  is_reversed: Bool,
  off: HalfSeconds,
) with scenarios {
  input = coarse_song(12_000, levels_of(0, 0, off + 1, 0), delay, shift, is_reversed)
  with_tool(() => {
    expect brief_rows(low_rate_options, input) == ["12000,{mono_verdict(delay, is_reversed)}"]
  })
}

test "bass that's far off in a voice's pauses doesn't make it stereo" with scenarios {
  with_tool(() => {
    expect brief_rows(low_rate_options, coarse_song(12_000, [100, 100, 0, 0], 0, each(-3, 5)))
      == ["12000,mono,combine"]
  })
}

test "a second of a voice in every ten gives a bass line its delay" (
  bass: LowNote,
  corners: (AnyCorner, AnyCorner),
  delay: AnyDelay,
  is_reversed: Bool,
) with scenarios {
  set_time_limit(120s)
  input = few_words(bass, Machine { corners, delay, is_reversed })
  with_tool(() => {
    expect brief_rows("", input) == ["960000,{mono_verdict(delay, is_reversed)}"]
  })
}

test "a few words settle the delay over bright bass, and at the last delay" with scenarios {
  (bass, left_corner, delay) = each((144, 22, 3), (70, 19, -8))
  input = few_words(bass, Machine { corners: (left_corner, 15), delay, is_reversed: true })
  with_tool(() => {
    expect brief_rows("", input) == ["960000,{mono_verdict(delay, is_reversed: true)}"]
  })
}

test "a splice under a voice that pauses over bass has each side's delay" with scenarios {
  // A lull can't say which side it's on if its bass fits both, so the last splice is between words.
  (delay, levels) = each((1, phrase), (3, phrase), (-1, levels_of(50, 1, 1, 1)))
  input = coarse_song(16_000, levels, 0, -2) + coarse_song(16_000, levels, delay, -2)
  with_tool(() => {
    expect brief_rows(low_rate_options, input)
      == ["16000,mono,combine", "32000,{mono_verdict(delay)}"]
  })
}

test "a change of delay in bass alone starts a row where it happens, if it lasts" with scenarios {
  low = chord(24_000, [(100, 4000)])
  words = Machine { corners: (20, 20), delay: 0 }.play(mixed(low, sung(24_000, [100])))
  late = Machine { corners: (20, 20), delay: 5 }.play(low)
  with_tool(() => {
    expect brief_rows("", List.filled(10, words).join([]) + List.filled(50, late).join([]))
      == ["240000,mono,combine", "1440000,{mono_verdict(5)}"]
  })
}
