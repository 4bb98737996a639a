// The ways that a stretch's channels can be arranged, and how well each explains a window.
import ./evidence { Alignment, Evidence, Polarity, Relation, Side, perfect, related_correlation }
import ./sums { MaxDelay }

pub type Arrangement =
  | silent   // only a whole reel is ever called this
  | unclear  // too short or too faint to tell, or a steady pitch that no neighbor takes
  | stereo(Polarity)
  | unrelated
  | mono(Alignment)
  | dead(Side)

// Lists what a stretch with sound may be. Ties go to the earlier one, which changes the sound less.
pub fn candidates(max_delay: MaxDelay) -> List<Arrangement> {
  var all: List<Arrangement> = [:unclear, :stereo(:normal), :stereo(:reversed), :unrelated]
  for distance in 0..=max_delay {
    for polarity in Polarity.all {
      all.push(:mono(Alignment { polarity, delay: distance }))
      if distance > 0 { all.push(:mono(Alignment { polarity, delay: -distance })) }
    }
  }

  all + [:dead(:left), :dead(:right)]
}

// Whether a window may lie in a stretch with this arrangement at all. Mono is mixed and a dead
// track is dropped, which can't be undone, so no amount of evidence nearby outweighs this.
pub fn Arrangement.permits(self, window: Evidence) -> Bool {
  match (self, window) {
    (_, :silent) => true
    (:silent, _) => false
    (:unclear | :stereo(_) | :unrelated, _) => true
    (:mono(_), :unrelated) => false
    (:mono(alignment), :related(relation)) => relation.agreement(alignment) >= related_correlation
    (:mono(alignment), :steady_pitch(measured)) => {
      alignment.agreement(measured) is some(agreement) and agreement >= related_correlation
    }
    (:mono(alignment), :faint(_, measured)) => {
      alignment.agreement(measured) is some(agreement) and agreement > -related_correlation
    }
    (:mono(_), :one_sided(_)) => true
    (:dead(side), :faint(live, _) | :one_sided(live)) => side != live
    (:dead(_), :unrelated | :related(_) | :steady_pitch(_)) => false
  }
}

// Whether a window is a reason to believe in this arrangement. Each stretch needs one.
pub fn Arrangement.is_shown_by(self, window: Evidence) -> Bool {
  match self {
    :silent => window is :silent
    :unclear => window is not :silent
    :stereo(_) | :mono(_) => window is :related(_)
    :unrelated => window is :unrelated
    :dead(side) => window is :one_sided(live) and live != side
  }
}

pub type Cost = Int where 0 <= it <= 1000

// A stretch pays this for each end of it that meets another stretch. So a passage inside a stretch
// is split off once its windows have cost 2,400 more than they would on their own. An unclear
// stretch pays little here and much for each window, so it takes what's too short to be split off.
// It pays something so that a faint passage between two stretches joins one of them.
pub fn Arrangement.edge_cost(self) -> Cost {
  if self is :unclear { 1 } else { 600 }
}

// How badly this arrangement explains a window that it permits. With two windows a second, a cost
// of 400 splits off a passage of 3 seconds, 100 one of 12, and 40 one of 30.
pub fn Arrangement.cost(self, window: Evidence) -> Cost {
  match (self, window) {
    (_, :silent | :faint(_, _) | :steady_pitch(_)) | (:silent | :dead(_), _) => 0
    (:unclear, _) => 400
    (:mono(alignment), :related(relation)) => mono_cost(alignment, relation)
    (:mono(_), :one_sided(_) | :unrelated) => 400
    (:stereo(polarity), :related(relation)) if polarity != relation.stereo_polarity => 600
    (:stereo(_), :related(relation)) => match relation.likeness {
      :same => 100
      :close => 10  // It takes two minutes to split this off, since it may be quiet stereo.
      :similar => 0
    }
    (:stereo(_), :one_sided(_)) => 80
    (:stereo(_), :unrelated) => 200
    (:unrelated, :related(relation)) => if relation.likeness is :same { 400 } else { 200 }
    (:unrelated, :one_sided(_)) => 40  // Either program may pause.
    (:unrelated, :unrelated) => 0
  }
}

// Mono at the best alignment explains related tracks better than any other kind of arrangement,
// unless they differ audibly. Then stereo explains them better than mono does.
pub proof fn likeness_decides(relation: Relation, best: Alignment, rival: Arrangement) {
  spec window = Evidence.related(relation)
  spec mono = Arrangement.mono(best)

  require if relation.treble is :differs(fit) {
    best.agreement(fit.correlations) == fit.best
  } else {
    relation.agreement(best) == relation.peak_agreement
  }

  require rival.permits(window), rival is not :mono(_)

  claim if relation.likeness is :similar {
    Arrangement.stereo(relation.stereo_polarity).cost(window) < mono.cost(window)
  } else {
    mono.cost(window) < rival.cost(window)
  }
}

// Bass alone costs this at most, so that a row can last while the voice over a bass line pauses.
const most_for_bass = 60

// Low or noisy sound agrees almost as well at any small delay, and then says little about which is
// right. So a worse alignment is measured against the disagreement that's left at the best one.
pub fn misalignment(alignment: Alignment, relation: Relation) -> Size {
  if relation.treble is :differs(fit) {
    agreement = alignment.agreement(fit.correlations) else 0
    return 100 * max(fit.best - agreement, 0) / fit.margin
  }

  best = relation.peak_agreement
  worse = 200 * (best - relation.agreement(alignment)) / (perfect - best + 1000)
  if relation.treble is :missing(_) { return min(worse, most_for_bass) }

  // The treble was only compared with the best delay, so another that comes close mustn't tie.
  if relation.likeness is :same and alignment != relation.mono_alignment {
    max(worse, 1)
  } else {
    worse
  }
}

fn mono_cost(alignment: Alignment, relation: Relation) -> Cost {
  min(misalignment(alignment, relation), 300) + if relation.likeness is :similar { 500 } else { 0 }
}
