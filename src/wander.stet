// Lets a run of mono last while its delay wanders a frame either way, as when a tape weaves.
//
// A window that's a frame off costs very little, until the delay has stayed there for a while.
import ./arrangement { Arrangement, Cost, misalignment }
import ./evidence { Evidence }

// The windows for which a delay may stay a frame off. That's four seconds.
const patience = 8

// A window that's back on the delay makes up for this many, and not for all of them. Otherwise a
// stray one now and then, which hiss can cause, would hide a lasting change.
const return_weight = 4

// This is less than stereo pays for any window of mono, even a soft one.
const most_for_wander = 9

// The windows that have lately been a frame later than one arrangement's delay, or earlier if it's
// negative. It doesn't depend on where a run starts, so starting a new one gains nothing.
pub type Wander { drift: Int }

pub fn Wander.new() -> Wander { Wander { drift: 0 } }

// What this arrangement pays for the next window that it permits.
pub fn Wander.charge(edit self, arrangement: Arrangement, window: Evidence) -> Cost {
  cost = arrangement.cost(window)
  :mono(alignment) = arrangement else return cost
  :related(relation) = window else return cost
  offset = relation.mono_alignment.delay - alignment.delay
  is_near = relation.mono_alignment.polarity == alignment.polarity and offset.abs() <= 1
  if relation.likeness is :similar or not is_near { return cost }

  drift = if offset == 0 {
    @drift.sign() * max(@drift.abs() - return_weight, 0)
  } else if offset == @drift.sign() {
    offset * min(@drift.abs() + 1, patience + 1)
  } else {
    offset
  }

  // The channels may have shifted the bass, so it can't show that the delay has moved back.
  if relation.treble is not :missing(_) or drift.abs() > @drift.abs() { @drift = drift }
  if @drift.abs() > patience { return cost }

  // This still grows with the misalignment, so the delay that fits best overall is the cheapest.
  worse = misalignment(alignment, relation)
  (most_for_wander * worse).ceil_div(worse + 200)
}
