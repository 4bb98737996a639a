// Made-up reels and tracks that the tests of several subjects use.
import ../signals { bright_speech, delayed, encode, level, mixed, noise, scaled }

// The frames in a second, at the rate that `options` gives.
pub const second = 2000

pub fn program(seed: u64) -> List<Int> { noise(4 * second, 8000, seed) }
pub fn hiss(seed: u64) -> List<Int> { noise(4 * second, 50, seed) }

pub type SmallDelay = Int where -3 <= it <= 3

pub type Passage =
  | nothing
  | mono
  | late_mono
  | reversed_mono
  | stereo
  | reversed_stereo
  | programs
  | dead

pub type FewWindows = Int where 1 <= it <= 8

// At 1,000 frames a second.
pub fn Passage.frames(self, windows: FewWindows, seed: u64) -> List<u8> {
  // A dead track is given long enough to be a stretch of its own.
  frames = 500 * if self is :dead { windows + 6 } else { windows }
  (a, b) = (bright_speech(frames, seed), noise(frames, 3000, seed + 1))
  match self {
    :nothing => []
    :mono => encode(a, a)
    :late_mono => encode(a, delayed(a, 1))
    :reversed_mono => encode(a, scaled(a, -100))
    :stereo => encode(a, mixed(a, b))
    :reversed_stereo => encode(a, scaled(mixed(a, b), -100))
    :programs => encode(a, b)
    :dead => encode(a, level(frames, 0))
  }
}

// A reel at 1,000 frames a second, from each passage and its number of frames.
pub fn reel_of(passages: [(Passage, Int)]) -> List<u8> {
  var bytes = List<u8>()
  for i, (passage, frames) in passages {
    eight_windows = passage.frames(8, u64(2 * i))
    bytes += List.filled_by(4 * frames, at => eight_windows[at % 16_000])
  }

  bytes
}
