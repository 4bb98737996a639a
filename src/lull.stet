// Finds where a voice stops or goes soft over bass. This is step 1 in price.stet.
//
// Bass with overtones has some treble of its own, and the channels may have shifted that too. It's
// only beside the voice that it shows up as too dull to say much about the delay.
import ./evidence { Alignment, Relation }
import ./poll { Vote }
import ./treble { Fit, bass_frames }

// How a window counts. One that's only bass has no vote, and costs little at any delay.
pub table Heard | is_only_bass: Bool {
  in_full       | false  // it's none of the others
  bass          | true   // its treble is missing
  lull          | true   // it has some treble, but it's mostly bass, and duller than the voice
  interlude     | true   // its treble is missing soon after a voice, so it counts for even less
}

// A window's *brightness* is the share of its power that's in the treble of both tracks.
// It's *dull* if that's less than `bar`. The other two count down from the last voice, and from the
// last one that the bass pulled off its delay.
pub type Lulls { bar: F64 = 0.0, after_voice: Size = 0, after_pull: Size = 0 }

pub fn Lulls.new() -> Lulls { Lulls {} }

// What's left of the bar a window later. It halves in about five seconds.
const fading = 0.93

// An interlude lasts for up to ten seconds.
const interlude_windows = 20

// Takes the next related window.
pub fn Lulls.hear(edit self, relation: Relation) -> Heard {
  :agrees(fit) | :differs(fit) | :missing(fit) = relation.treble else return :in_full
  brightness = F64(fit.power) * F64(fit.best) / F64(relation.power)
  is_dull = brightness < @bar
  follows_voice = @after_pull > 0 or (is_dull and @after_voice > 0)
  (@after_voice, @after_pull) = (max(@after_voice - 1, 0), max(@after_pull - 1, 0))
  if relation.treble is :missing(_) {
    return if follows_voice and is_mostly_bass(relation) { :interlude } else { :bass }
  }

  // If the bass has pulled this window off its treble's delay, it will pull any that's duller.
  is_pulled = relation.treble is :differs(_) or is_outvoted(relation.mono_alignment, fit)
  @bar = max(if is_pulled { brightness } else { brightness / 2.0 }, fading * @bar)
  if is_dull and relation.treble is :agrees(_) and is_mostly_bass(relation) { return :lull }
  @after_voice = interlude_windows
  if is_pulled { @after_pull = interlude_windows }
  :in_full
}

// Whether a window's treble clearly votes for a delay beside its best.
fn is_outvoted(best: Alignment, fit: Fit) -> Bool {
  (at, sign) = (fit.correlations.size / 2 + best.delay, best.polarity.sign())
  (at > 0 and Vote(fit, at - 1, sign).reversed().is_clearly_later())
    or (at + 1 < fit.correlations.size and Vote(fit, at, sign).is_clearly_later())
}

// A window is mostly bass if it loses no more than 8% within reach of its delay. That lets in more
// than treble.stet's test for only bass, since here the window is also compared with the voice.
const mostly_bass_loss = 80_000

// The reach is 1/6000 of a second, of which a window has this many, or `bass_frames` if that's
// more. At a high rate, most of a voice would pass for bass within so few frames.
const reaches_in_a_window = 3000

fn is_mostly_bass(relation: Relation) -> Bool {
  at = relation.correlations.size / 2 + relation.mono_alignment.delay
  reach = max(relation.frames / reaches_in_a_window, bass_frames)
  (first, end) = (max(at - reach, 0), min(at + reach + 1, relation.correlations.size))
  least = relation.peak_agreement - mostly_bass_loss
  relation.correlations[first..end].all(one => one.abs() >= least)
}
