// Finds where a voice pauses or goes soft over bass.
//
// Bass with overtones has some treble of its own, and the channels may have shifted that too. It's
// only beside the voice that it shows up as too dull to say much about the delay.
import ./evidence { Relation }
import ./treble { Fit, bass_frames }

// A window's *brightness* is the share of its power that's in the treble of both tracks.
// A lull's is less than `bar`. `pause_left` counts down from a voice's last window.
pub type Lulls { bar: F64, pause_left: Size }

pub fn Lulls.new() -> Lulls { Lulls { bar: 0.0, pause_left: 0 } }

// What's left of the bar a window later. It halves in about five seconds.
const fading = 0.93

// Bass alone is a pause in the voice for this many windows after it. That's ten seconds.
const pause_windows = 20

// Takes the next related window, and says whether it's a lull, which counts as only bass. Treble
// that differs from its window's bass is the voice's, however soft it is.
pub fn Lulls.hear(edit self, relation: Relation) -> Bool {
  @pause_left = max(@pause_left - 1, 0)
  :agrees(fit) | :differs(fit) = relation.treble else return false
  brightness = F64(fit.power) * F64(fit.best) / F64(relation.power)
  is_dull = brightness < @bar
  is_pulled = relation.treble is :differs(_)

  // If the bass has pulled this window off its treble's delay, it will pull any that's duller.
  @bar = max(if is_pulled { brightness } else { brightness / 2.0 }, fading * @bar)
  if is_dull and not is_pulled and is_mostly_bass(relation) { return true }
  if is_pulled or is_voice(fit, relation.best.polarity.sign()) { @pause_left = pause_windows + 1 }

  false
}

pub fn Lulls.is_voice_recent(self) -> Bool { @pause_left > 0 }

// Dull sound that's hardly more than bass is no voice. A voice's treble loses 10% at some delay.
fn is_voice(fit: Fit, sign: Int) -> Bool {
  fit.correlations.any(one => fit.best - sign * one > 100_000 + fit.margin)
}

// A window is mostly bass if it loses no more than 8% within `bass_frames` of its delay.
const bass_loss = 80_000

fn is_mostly_bass(relation: Relation) -> Bool {
  at = relation.correlations.size / 2 + relation.best.delay
  (first, end) = (max(at - bass_frames, 0), min(at + bass_frames + 1, relation.correlations.size))
  relation.correlations[first..end].all(one => relation.best_agreement - one.abs() <= bass_loss)
}
