// What one window's sums say about the two channels.
import ./pcm { Depth }
import ./plain { are_sums, are_sums_of, total }
import ./sums { Delay, Sums, TrackSums, Width }
import ./tracks { Tracks, covariance, covariance_from_sums, no_pairs_no_covariance, other }
import ./treble { Treble, compare }

part proofs/evidence

pub type Side = left | right
pub type Polarity = normal | reversed

pub fn Polarity.sign(self) -> Int {
  if self is :normal { 1 } else { -1 }
}

// How the right channel lies against the left. It's `delay` frames late, or early if that's
// negative.
pub data Alignment { polarity: Polarity, delay: Delay }

// Correlations are kept in millionths.
pub const perfect = 1_000_000
pub type Correlation = Int where -perfect <= it <= perfect

pub const related_correlation = 300_000
const mono_correlation = 970_000
const pitch_correlation = 900_000

// A track has to have this many times the other's power, 20 dB, to suggest that the other is dead.
const dead_ratio = 100

pub type Likeness =
  | same     // one sound on both tracks
  | close    // they differ by no more than silence, which could be hiss or quiet stereo
  | similar  // they share some sound, and differ audibly

// How a window's related tracks lie against each other.
pub data Relation {
  likeness: Likeness,

  // There's one for each delay, in the order of `Sums.products`.
  correlations: List<Correlation>,

  // The strength of the strongest of them, whatever its sign.
  peak_agreement: Correlation,

  // The polarity that stereo goes by. It's slow to say reversed, so it may differ from the peak's.
  stereo_polarity: Polarity,

  // The alignment that mono goes by, which has the peak's polarity and usually its delay. If the
  // treble `:differs`, it has the treble's delay, and its agreement may be less than the peak's.
  mono_alignment: Alignment,

  treble: Treble = :unmeasured,  // only mono has its treble compared
  power: Size = 1,               // the louder track's variance, rounded up
  frames: Size = 0,
}

pub type Evidence =
  | silent
  | faint(Side, List<Correlation>)  // only this track sounds, and too softly to call the other dead
  | one_sided(Side)  // this track sounds, and the other has at most a weak copy of it
  | unrelated
  | related(Relation)
  | steady_pitch(List<Correlation>)  // related, but about as well in either polarity

// Whether each correlation has the true one's sign and delay. It's never stronger than the true
// one, and is hardly any weaker.
pub spec fn are_correlations_of(measured: [Correlation], both: Tracks) -> Bool {
  every i in 0..measured.size {
    delay = i - measured.size / 2
    both.correlate(delay, measured[i])
      and not (both.are_measurable() and both.agree(delay, measured[i].abs() + 1000))
  }
}

// What each kind of evidence says about a window's samples. The numbers are those in NOTES.md.
pub spec fn is_evidence_of(
  found: Evidence,
  both: Tracks,
  max_delay: Int,
  silent_power: Int,
) -> Bool {
  opaque

  (left_sounds, right_sounds) =
    (both.sounds(:left, silent_power), both.sounds(:right, silent_power))
  match found {
    :silent => not left_sounds and not right_sounds
    :faint(live, measured) => both.sounds(live, silent_power)
      and not both.sounds(other(live), silent_power)
      and not both.is_20_db_down(other(live))
      and measured.size == 2 * max_delay + 1
      and are_correlations_of(measured, both)
    :one_sided(live) => both.sounds(live, silent_power)
      and both.is_20_db_down(other(live))
      and both.lacks_own_sound(other(live), max_delay, silent_power)
    :unrelated => left_sounds and right_sounds and every delay in -max_delay..=max_delay {
      not (both.are_measurable() and both.agree(delay, 301_000))
    }
    :related(relation) => left_sounds
      and right_sounds
      and both.are_related(max_delay)
      and relation.correlations.size == 2 * max_delay + 1
      and are_correlations_of(relation.correlations, both)
      and not (both.are_measurable() and both.agree_both_ways(max_delay, 901_000))
    :steady_pitch(measured) => left_sounds
      and right_sounds
      and both.are_related(max_delay)
      and measured.size == 2 * max_delay + 1
      and are_correlations_of(measured, both)
      and both.agree_both_ways(max_delay, 900_000)
  }
}

// How well the channels agree once they're lined up this way, if that delay was measured.
pub fn Alignment.agreement(self, correlations: [Correlation]) -> Correlation? {
  correlation = try correlations.get(correlations.size / 2 + @delay)
  if @polarity is :normal { correlation } else { -correlation }
}

// A delay that wasn't measured has no agreement.
pub fn Relation.agreement(self, alignment: Alignment) -> Correlation {
  alignment.agreement(@correlations) else 0
}

spec fn is_strongest(agreement: Int, measured: [Correlation]) -> Bool {
  (any one in measured { one.abs() == agreement })
    and every one in measured { one.abs() <= agreement }
}

fn strongest(correlations: [Correlation]) -> Correlation {
  correlations.max_by(correlation => correlation.abs()) else panic("delay 0 is always measured")
}

// A track's variance, times the square of the number of frames so that it's a whole number. Unlike
// the energy, it leaves out the constant offset that a converter may add.
fn spread(track: TrackSums, frames: Size) -> i128 {
  track.energy * frames - track.total * track.total
}

// The sum of the products at one delay, with each track's offset taken off, times the square of the
// number of frames. `unpaired` has each track's total over the frames that have no partner.
fn covariance_at(sums: Sums, delay: Int, unpaired: (Int, Int)) -> i128 {
  (frames, left, right) = (sums.frames, sums.left.total, sums.right.total)
  product = sums.products[sums.products.size / 2 + delay]
  offsets = left * (right - unpaired.1) + right * (left - unpaired.0)
  (product * frames - offsets) * frames + left * right * (frames - delay.abs())
}

// The square root, rounded up. The float is only a first guess.
fn root(n: i128) -> i128 {
  require n > 0
  claim is_root(result, n)

  var guess: i128 = F64(n).sqrt().to_int_clamped(1)
  while guess * guess < n { guess += 1 }
  while (guess - 1) * (guess - 1) >= n { guess -= 1 }
  guess
}

// These are in whole numbers and round toward 0, so that the claims can follow them exactly.
fn correlations(window: [u8], depth: Depth, sums: Sums) -> List<Correlation> {
  spec both = Tracks.of(window, depth)
  proved require are_sums_of(sums, window, depth, sums.products.size / 2)
  claim result.size == sums.products.size and are_correlations_of(result, both)

  (frames, max_delay) = (sums.frames, sums.products.size / 2)
  proof spreads_are_loudness(sums, both)
  left_root = root(spread(sums.left, frames) * frames)
  right_root = root(spread(sums.right, frames) * frames)
  scale = left_root * right_root
  var found = List.filled(sums.products.size, Correlation(0))

  // Each track's total over as many of its first and last frames as the delay is long.
  var left_first = 0, right_first = 0, left_last = 0, right_last = 0
  for delay in 0..min(max_delay + 1, frames) {
    invariant are_ends(both.left, delay, left_first, left_last),
      are_ends(both.right, delay, right_first, right_last)

    // The correlations are filled in from delay 0 outward.
    invariant found.size == sums.products.size and are_found_within(found, delay, both, scale)

    late = covariance_at(sums, delay, (left_last, right_first))
    early = covariance_at(sums, -delay, (left_first, right_last))
    prove late == covariance(both.left, both.right, delay) by {
      covariance_from_sums(both.left, both.right, delay)
    }

    prove early == covariance(both.left, both.right, -delay) by {
      covariance_from_sums(both.left, both.right, -delay)
    }

    found[max_delay + delay] = correlation(late, scale)
    found[max_delay - delay] = correlation(early, scale)

    (first, last) = (depth.frame_at(window, delay), depth.frame_at(window, frames - 1 - delay))
    (left_first, right_first) = (left_first + first.0, right_first + first.1)
    (left_last, right_last) = (left_last + last.0, right_last + last.1)
  }

  proof all_are_found(found, min(max_delay + 1, frames), both, left_root, right_root)
  found
}

fn correlation(shared: i128, scale: i128) -> Correlation {
  require scale > 0
  claim is_ratio(result, shared, scale)

  Correlation(shared * perfect / scale)
}

// A sound with one strong pitch also matches itself upside down half a cycle later. So the polarity
// is only reversed if the channels oppose each other as they stand, too, or if they agree less than
// half as well at every delay.
fn stereo_polarity(correlations: [Correlation]) -> Polarity {
  best = strongest(correlations)
  is_opposed = correlations[correlations.size / 2] < 0
  is_unrivaled = correlations.all(correlation => 2 * correlation < -best)
  if best < 0 and (is_opposed or is_unrivaled) { :reversed } else { :normal }
}

fn mono_alignment(correlations: [Correlation], treble: Treble) -> Alignment {
  sign = strongest(correlations).sign()
  guide = if treble is :differs(fit) { fit.correlations[..] } else { correlations }
  at = guide.find_max_by(one => sign * one) else panic("delay 0 is always measured")
  Alignment { polarity: if sign < 0 { :reversed } else { :normal }, delay: at - guide.size / 2 }
}

// A high tone fits about as well upside down and half a cycle later, so it can't say which is
// right.
fn is_steady_pitch(correlations: [Correlation]) -> Bool {
  correlations.any(correlation => correlation >= pitch_correlation)
    and correlations.any(correlation => correlation <= -pitch_correlation)
}

// Whether a track is silent once the best copy of the other track is taken from it.
fn is_only_a_copy(track_spread: i128, agreement: Correlation, silent_spread: i128) -> Bool {
  track_spread * (perfect * perfect - agreement * agreement) <= silent_spread * (perfect * perfect)
}

// Whether `judge` looks at the products. It doesn't if both tracks are silent, or if one is silent
// and far softer than the other.
pub fn needs_products(sums: Sums, silent_power: Size) -> Bool {
  (left, right) = (spread(sums.left, sums.frames), spread(sums.right, sums.frames))
  (louder, softer) = (max(left, right), min(left, right))
  silent_spread = i128(silent_power) * sums.frames * sums.frames
  softer > silent_spread or silent_spread < louder < softer * dead_ratio
}

// What the claims mean by a track's loudness. It's kept apart from `spread`, which it checks.
spec fn loudness(track: TrackSums, frames: Int) -> Int {
  frames * track.energy - track.total * track.total
}

// Judges a window from its sums. A track is silent if its variance is at most `silent_power`.
pub fn judge(window: [u8], depth: Depth, sums: Sums, silent_power: Size, width: Width) -> Evidence {
  proved require are_sums_of(sums, window, depth, sums.products.size / 2)
  spec both = Tracks.of(window, depth)
  spec left_loudness = loudness(sums.left, sums.frames)
  spec right_loudness = loudness(sums.right, sums.frames)
  spec left_sounds = left_loudness > silent_power * sums.frames * sums.frames
  spec right_sounds = right_loudness > silent_power * sums.frames * sums.frames
  claim (result is :silent) == not (left_sounds or right_sounds)

  // It takes sound on one track, 20 dB above the other, to suggest that the other is dead.
  claim if result is :one_sided(:left) { left_sounds and left_loudness >= 100 * right_loudness }
  claim if result is :one_sided(:right) { right_sounds and right_loudness >= 100 * left_loudness }
  claim if result is :faint(:left, _) { not right_sounds }
  claim if result is :faint(:right, _) { not left_sounds }

  // The evidence is true of the samples.
  claim is_evidence_of(result, both, sums.products.size / 2, silent_power)

  // Mono takes a correlation of 0.97.
  claim if result is :related(relation) {
    measured = relation.correlations
    is_strongest(relation.peak_agreement, measured)
      and (relation.likeness is :same) == (relation.peak_agreement >= 970_000)
  }

  // Reversed channels oppose each other as they stand, or agree less than half as well unflipped.
  claim if result is :related(relation) and relation.stereo_polarity is :reversed {
    covariance(both.left, both.right, 0) < 0
      or every one in relation.correlations { 2 * one < relation.peak_agreement }
  }

  // In the polarity that's found, the tracks agree at some delay at least half as well as they can.
  claim if result is :related(relation) {
    any one in relation.correlations {
      2 * (if relation.stereo_polarity is :normal { one } else { -one }) >= relation.peak_agreement
    }
  }

  proof loudness_compares(sums, both, silent_power)
  left = spread(sums.left, sums.frames)
  right = spread(sums.right, sums.frames)
  silent_spread = i128(silent_power) * sums.frames * sums.frames
  (louder_side, louder, softer) = if left >= right {
    (Side.left, left, right)
  } else {
    (Side.right, right, left)
  }

  if louder <= silent_spread { return :silent }
  is_far_louder = louder >= softer * dead_ratio
  if softer <= silent_spread and is_far_louder { return :one_sided(louder_side) }

  measured = correlations(window, depth, sums)
  if softer <= silent_spread { return :faint(louder_side, measured) }
  agreement = strongest(measured).abs()
  proof strongest_decides(measured, agreement, both)
  if agreement < related_correlation { return :unrelated }

  // Sound leaks between a head's tracks, so even a dead one can have a weak copy of its neighbor.
  is_copy = is_only_a_copy(softer, agreement, silent_spread)
  if is_copy and is_far_louder {
    proof copy_lacks_own_sound(measured, agreement, both, other(louder_side), softer, silent_power)
    return :one_sided(louder_side)
  }

  proof extremes_decide(measured, both)
  if is_steady_pitch(measured) { return :steady_pitch(measured) }

  likeness: Likeness = if agreement >= mono_correlation {
    :same
  } else if is_copy {
    :close
  } else {
    :similar
  }

  treble: Treble = if likeness is :similar {
    :unmeasured
  } else {
    compare(window, depth, measured, width)
  }

  :related(Relation {
    likeness,
    stereo_polarity: stereo_polarity(measured),
    correlations: measured,
    peak_agreement: agreement,
    treble,
    mono_alignment: mono_alignment(measured, treble),
    power: Size(louder / sums.frames / sums.frames + 1),
    frames: sums.frames,
  })
}
