// What loudness and correlation mean, from a window's samples alone. This is only for claims. It
// takes each track's offset off first and multiplies afterward, where the code goes by its sums.
import ./evidence { Side }
import ./pcm { Depth }
import ./plain { products, sample, samples, total }

part proofs/tracks

// Each sample less the track's mean, times the number of frames so that it's a whole number.
pub spec fn centered(track: [Int]) -> [Int] {
  opaque

  claim result.size == track.size
  claim every i in 0..track.size {
    result[i] == track.size * track[i] - total(track, track.size)
  }

  track.map(value => track.size * value - total(track, track.size))
}

// This is positive if `b`, moved `delay` frames earlier, tends to add to `a`, and negative if it
// tends to cancel it.
pub spec fn covariance(a: [Int], b: [Int], delay: Int) -> Int {
  opaque

  products(centered(a), centered(b), delay, a.size)
}

pub spec data Tracks { left: List<Int>, right: List<Int> }

pub spec fn Tracks.of(window: [u8], depth: Depth) -> Tracks {
  Tracks { left: samples(window, depth, 0), right: samples(window, depth, 1) }
}

pub spec fn other(side: Side) -> Side {
  if side is :left { :right } else { :left }
}

// A track's variance, times the cube of the number of frames.
pub spec fn Tracks.loudness(self, side: Side) -> Int {
  if side is :left { covariance(@left, @left, 0) } else { covariance(@right, @right, 0) }
}

// The loudness of a track whose variance is `power`.
pub spec fn Tracks.loudness_at(self, power: Int) -> Int {
  power * @left.size * @left.size * @left.size
}

pub spec fn Tracks.sounds(self, side: Side, silent_power: Int) -> Bool {
  @loudness(side) > @loudness_at(silent_power)
}

pub spec fn Tracks.is_20_db_down(self, side: Side) -> Bool {
  100 * @loudness(side) <= @loudness(other(side))
}

// Whether the correlation at this delay, of either sign, is at least this many millionths.
pub spec fn Tracks.agree(self, delay: Int, millionths: Int) -> Bool {
  opaque

  shared = 1_000_000 * covariance(@left, @right, delay)
  shared * shared >= millionths * millionths * @loudness(:left) * @loudness(:right)
}

// Whether the correlation at this delay is at least this strong, and has this sign.
pub spec fn Tracks.correlate(self, delay: Int, millionths: Int) -> Bool {
  shared = covariance(@left, @right, delay)
  @agree(delay, millionths) and (millionths <= 0 or shared > 0) and (millionths >= 0 or shared < 0)
}

// Whether a track is silent once the best multiple of the other, at this delay, is taken from it.
// That leaves at most its own loudness, less the square of their covariance over the other's
// loudness.
pub spec fn Tracks.is_only_a_copy(self, side: Side, delay: Int, silent_power: Int) -> Bool {
  opaque

  (shared, source) = (covariance(@left, @right, delay), @loudness(other(side)))
  @loudness(side) * source - shared * shared <= @loudness_at(silent_power) * source
}

// Whether the correlation reaches 0.3 at any delay.
pub spec fn Tracks.are_related(self, max_delay: Int) -> Bool {
  any delay in -max_delay..=max_delay { @agree(delay, 300_000) }
}

// Whether the correlation is this strong and positive at one delay, and negative at another.
pub spec fn Tracks.agree_both_ways(self, max_delay: Int, millionths: Int) -> Bool {
  opaque

  (any delay in -max_delay..=max_delay { @correlate(delay, millionths) })
    and any delay in -max_delay..=max_delay { @correlate(delay, -millionths) }
}

// Whether a track is silent, or has only a copy of the other's sound.
pub spec fn Tracks.lacks_own_sound(self, side: Side, max_delay: Int, silent_power: Int) -> Bool {
  not @sounds(side, silent_power) or any delay in -max_delay..=max_delay {
    @agree(delay, 300_000) and @is_only_a_copy(side, delay, silent_power)
  }
}

// Rounding makes a correlation too small, but by less than 0.001 if this holds. It does for any two
// tracks that have 500 frames, and a variance of at least 1.
pub spec fn Tracks.are_measurable(self) -> Bool {
  min(@loudness(:left), @loudness(:right)) >= 100_000_000
}
