// Lets a run of mono last while its delay wanders a frame either way, as when a tape weaves. This
// is part of step 4 in price.stet.
//
// A window that's a frame off costs very little, until the delay has stayed there for a while.
import ./arrangement { Cost }
import ./evidence { Alignment, Relation }
import ./lull { Heard }

// The windows for which a delay may stay a frame off. That's four seconds.
const patience = 8

// A window that's back on the delay makes up for this many, and not for all of them. Otherwise a
// stray one now and then, which hiss can cause, would hide a lasting change.
const return_weight = 4

// The windows that have lately been a frame later than one alignment's delay, or earlier if it's
// negative. It doesn't depend on where a run starts, so starting a new one gains nothing.
pub type Wander { drift: Int }

pub fn Wander.new() -> Wander { Wander { drift: 0 } }

pub type Straying =
  | excused    // the window is on the delay, or is only wandering from it
  | unexcused  // it isn't mono within a frame of the delay, or it has been off for too long

// Takes the next window that this alignment permits.
pub fn Wander.follow(
  edit self,
  alignment: Alignment,
  relation: Relation,
  heard: Heard,
) -> Straying {
  offset = relation.mono_alignment.delay - alignment.delay
  is_near = relation.mono_alignment.polarity == alignment.polarity and offset.abs() <= 1
  if relation.likeness is :similar or not is_near { return :unexcused }

  drift = if offset == 0 {
    @drift.sign() * max(@drift.abs() - return_weight, 0)
  } else if offset == @drift.sign() {
    offset * min(@drift.abs() + 1, patience + 1)
  } else {
    offset
  }

  // The channels may have shifted the bass, so it can't show that the delay has moved back.
  if not heard.is_only_bass or drift.abs() > @drift.abs() { @drift = drift }
  if @drift.abs() > patience { :unexcused } else { :excused }
}

// This is less than stereo pays for any window of mono, even a soft one.
const most_for_wander = 9

// The cost levels off below that. It's halfway there at this misalignment, which is that of a delay
// that doubles the window's disagreement.
const halfway_misalignment = 200

// What an excused window costs. It still grows with the misalignment, so the delay that fits best
// overall is the cheapest.
pub fn wander_cost(misaligned: Size) -> Cost {
  (most_for_wander * misaligned).ceil_div(misaligned + halfway_misalignment)
}
