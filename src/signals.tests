// Made-up sound, for the tests.
import math { tau }
import random
import ./pcm { Depth }

// Lays out two tracks of the same length as raw frames.
pub fn encode(left: [Int], right: [Int], depth: Depth = :bits16) -> List<u8> {
  var bytes = List<u8>()
  for i in 0..left.size {
    for sample in [left[i], right[i]] {
      for shift in 0..depth.bits by 8 { bytes.push(u8.wrap(sample >> shift)) }
    }
  }

  bytes
}

// Lays out tracks of 16-bit samples so that they're as loud at any depth.
pub fn encode_as_loud(left: [Int], right: [Int], depth: Depth) -> List<u8> {
  percent = 100 << (depth.bits - 16)
  encode(scaled(left, percent), scaled(right, percent), depth)
}

// White noise. Noises with different seeds are unrelated.
pub fn noise(frames: Size, peak: Int, seed: u64) -> List<Int> {
  var rng = random.new(seed)
  List.filled_by(frames, _ => rng.between(-peak, peak))
}

fn rounded(sample: F64) -> Int { sample.round().to_int() else panic("a sample is finite") }

// A sine whose cycle is `period` frames long, at any rate.
pub fn sine_by_period(frames: Size, peak: Int, period: Int) -> List<Int> {
  List.filled_by(frames, i => rounded(F64(peak) * (tau * F64(i) / F64(period)).sin()))
}

// A sine that peaks at 10,000, for a reel of 1,000 frames a second. It may be late by part of a
// frame.
pub fn sine_by_hertz(frames: Size, hertz: Int, late: F64 = 0.0) -> List<Int> {
  List.filled_by(frames, i => {
    rounded(10_000.0 * (tau * F64(hertz) * (F64(i) - late) / 1000.0).sin())
  })
}

// Noise without its highs. Like speech, it still matches itself well when it's a frame late.
pub fn bright_speech(frames: Size, seed: u64) -> List<Int> {
  white = noise(frames + 8, 2000, seed)
  List.filled_by(frames, i => white[i..i + 8].sum())
}

// At 48 kHz, this is mostly below 3 kHz. Its level is about that of a sine of 3,800.
pub fn dull_speech(frames: Size, seed: u64) -> List<Int> {
  bright = bright_speech(frames + 8, seed)
  List.filled_by(frames, i => bright[i..i + 8].sum() / 8)
}

// Notes at 48 kHz, each given by its pitch in hertz and its amplitude.
pub fn chord(frames: Size, notes: [(Int, Int)]) -> List<Int> {
  List.filled_by(frames, i => {
    turns = tau * F64(i) / 48_000.0
    rounded(notes.sum(((hertz, peak)) => F64(peak) * (F64(hertz) * turns).sin()))
  })
}

// What's left at 48 kHz, after a channel whose bass rolls off at this many hertz.
pub fn rolled_off(samples: [Int], corner: Int) -> List<Int> {
  var low = 0.0, left = List<Int>()
  for sample in samples {
    low += (F64(sample) - low) * tau * F64(corner) / 48_000.0
    left.push(rounded(F64(sample) - low))
  }

  left
}

pub fn level(frames: Size, sample: Int) -> List<Int> { List.filled(frames, sample) }

pub fn mixed(a: [Int], b: [Int]) -> List<Int> { List.filled_by(a.size, i => a[i] + b[i]) }

pub fn scaled(samples: [Int], percent: Int) -> List<Int> {
  samples.map(sample => sample * percent / 100)
}

pub fn delayed(samples: [Int], delay: Int) -> List<Int> {
  List.filled_by(samples.size, i => samples.get(i - delay) else 0)
}

// Delays a sound by `middle` frames, give or take `swing`, in a cycle of `period` frames.
pub fn wandering(samples: [Int], middle: F64, swing: F64, period: Int) -> List<Int> {
  List.filled_by(samples.size, i => {
    at = F64(i) - middle - swing * (tau * F64(i) / F64(period)).sin()
    (before, part) = (rounded(at.floor()), at - at.floor())
    rounded(
      F64(samples.get(before) else 0) * (1.0 - part) + F64(samples.get(before + 1) else 0) * part
    )
  })
}

// The plain version, which takes the offsets off first and works in floats.
pub fn plain_correlation(left: [Int], right: [Int], delay: Int) -> F64 {
  (a, b) = (without_offset(left), without_offset(right))
  var shared = 0.0, a_energy = 0.0, b_energy = 0.0
  for i in 0..a.size {
    shared += a[i] * (b.get(i + delay) else 0.0)
    a_energy += a[i] * a[i]
    b_energy += b[i] * b[i]
  }

  shared / (a_energy * b_energy).sqrt()
}

fn without_offset(track: [Int]) -> List<F64> {
  mean = F64(track.sum()) / F64(track.size)
  track.map(value => F64(value) - mean)
}
