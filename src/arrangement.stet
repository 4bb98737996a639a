// The ways that a stretch's channels can be arranged, and how well each explains a window.
import ./evidence { Alignment, Evidence, Polarity, Side, related_correlation }
import ./sums { MaxDelay }

pub type Arrangement =
  | silent   // only a whole reel is ever called this
  | unclear  // too short or too faint to tell, or a steady pitch that no neighbor takes
  | stereo(Polarity)
  | unrelated
  | mono(Alignment)
  | dead(Side)

// Lists what a stretch with sound may be. Ties go to the earlier one, which changes the sound less.
pub fn candidates(max_delay: MaxDelay) -> List<Arrangement> {
  var all: List<Arrangement> = [:unclear, :stereo(:normal), :stereo(:reversed), :unrelated]
  for distance in 0..=max_delay {
    for polarity in Polarity.all {
      all.push(:mono(Alignment { polarity, delay: distance }))
      if distance > 0 { all.push(:mono(Alignment { polarity, delay: -distance })) }
    }
  }

  all + [:dead(:left), :dead(:right)]
}

// Whether a window may lie in a stretch with this arrangement at all. Mono is mixed and a dead
// track is dropped, which can't be undone, so no amount of evidence nearby outweighs this.
pub fn Arrangement.permits(self, window: Evidence) -> Bool {
  match (self, window) {
    (_, :silent) => true
    (:silent, _) => false
    (:unclear | :stereo(_) | :unrelated, _) => true
    (:mono(_), :unrelated) => false
    (:mono(alignment), :related(relation)) => relation.agreement(alignment) >= related_correlation
    (:mono(alignment), :steady_pitch(measured)) => {
      alignment.agreement(measured) is some(agreement) and agreement >= related_correlation
    }
    (:mono(alignment), :faint(_, measured)) => {
      alignment.agreement(measured) is some(agreement) and agreement > -related_correlation
    }
    (:mono(_), :one_sided(_)) => true
    (:dead(side), :faint(live, _) | :one_sided(live)) => side != live
    (:dead(_), :unrelated | :related(_) | :steady_pitch(_)) => false
  }
}

// Whether a window is a reason to believe in this arrangement. Each stretch needs one.
pub fn Arrangement.is_shown_by(self, window: Evidence) -> Bool {
  match self {
    :silent => window is :silent
    :unclear => window is not :silent
    :stereo(_) | :mono(_) => window is :related(_)
    :unrelated => window is :unrelated
    :dead(side) => window is :one_sided(live) and live != side
  }
}

pub type Cost = Int where 0 <= it <= 1000

// A stretch pays this for each end of it that meets another stretch. So a passage inside a stretch
// is split off once its windows have cost 2,400 more than they would on their own. An unclear
// stretch pays little here and much for each window, so it takes what's too short to be split off.
// It pays something so that a faint passage between two stretches joins one of them.
pub fn Arrangement.edge_cost(self) -> Cost {
  if self is :unclear { 1 } else { 600 }
}

// How badly this arrangement explains a window that it permits. With two windows a second, a cost
// of 400 splits off a passage of 3 seconds, 100 one of 12, and 40 one of 30.
//
// These costs are the same wherever the window lies. What a related window costs mono isn't, so
// that's in price.stet. The search gets both kinds from `Bill.charge`.
pub fn Arrangement.fixed_cost(self, window: Evidence) -> Cost {
  proved require not (self is :mono(_) and window is :related(_))

  match (self, window) {
    (_, :silent | :faint(_, _) | :steady_pitch(_)) | (:silent | :dead(_), _) => 0
    (:unclear, _) => 400
    (:mono(_), :related(_)) => never
    (:mono(_), :one_sided(_) | :unrelated) => 400
    (:stereo(polarity), :related(relation)) if polarity != relation.stereo_polarity => 600
    (:stereo(_), :related(relation)) => match relation.likeness {
      :same => 100
      :close => 10  // It takes two minutes to split this off, since it may be quiet stereo.
      :similar => 0
    }
    (:stereo(_), :one_sided(_)) => 80
    (:stereo(_), :unrelated) => 200
    (:unrelated, :related(relation)) => if relation.likeness is :same { 400 } else { 200 }
    (:unrelated, :one_sided(_)) => 40  // Either program may pause.
    (:unrelated, :unrelated) => 0
  }
}
