// What to do with each stretch of a reel to make its listening copy.
import ./arrangement { Arrangement }
import ./division { Divider, Run }
import ./evidence { Evidence, Relation, Side }
import ./fold { changes_flip, fold, is_kept_in }

pub type Output =
  | keep  // both channels, side by side
  | keep_only(Side)
  | combine   // their average
  | separate  // each as its own copy

// The right channel is flipped, and moved `advance` frames earlier, before the output is made.
pub data Plan { flip: Bool = false, advance: Int = 0, output: Output }

pub spec fn Plan.needs_related_tracks(self) -> Bool {
  @flip or @advance != 0 or @output is :combine
}

// Stereo is never realigned, since its delay may be the spacing of the microphones.
pub fn plan_for(arrangement: Arrangement) -> Plan {
  match arrangement {
    :silent | :unclear => Plan { output: :keep }
    :stereo(polarity) => Plan { flip: polarity is :reversed, output: :keep }
    :unrelated => Plan { output: :separate }
    :mono(alignment) => Plan {
      flip: alignment.polarity is :reversed,
      advance: alignment.delay,
      output: :combine,
    }
    :dead(:left) => Plan { output: :keep_only(:right) }
    :dead(:right) => Plan { output: :keep_only(:left) }
  }
}

// A reel whose windows have all been added to a divider. A window has `window_frames` frames, apart
// from the last, which also takes those that are left over.
pub data Survey { frames: Size, window_frames: Size, divider: Divider }
  where window_frames > 0, frames > 0, divider.count == max(frames / window_frames, 1)

// The frame at which a window starts, or the reel's end for the one after the last.
fn Survey.boundary(self, window: Size) -> Size {
  if window < @divider.count { window * @window_frames } else { @frames }
}

pub fn Survey.frames_in(self, run: Run) -> Int { @boundary(run.end) - @boundary(run.first) }

// The frames from `start` up to but not including `end`.
pub data Stretch { start: Size, end: Size, arrangement: Arrangement, plan: Plan }

fn Survey.stretch_of(self, run: Run) -> Stretch {
  Stretch {
    start: @boundary(run.first),
    end: @boundary(run.end),
    arrangement: run.arrangement,
    plan: plan_for(run.arrangement),
  }
}

// Whether any frame of a window lies in a stretch.
pub spec fn overlaps(stretch: Stretch, survey: Survey, window: Int) -> Bool {
  start = window * survey.window_frames
  end = if window + 1 < survey.divider.count { start + survey.window_frames } else { survey.frames }
  start < stretch.end and stretch.start < end
}

// Whether following a plan would lose or garble a window's sound.
pub spec fn spoils(plan: Plan, window: Evidence) -> Bool {
  match (plan.output, window) {
    (:keep | :separate, _) | (_, :silent) => false
    (:keep_only(kept), :faint(live, _) | :one_sided(live)) => kept != live
    (:keep_only(_), :unrelated | :related(_) | :steady_pitch(_)) => true
    (:combine, :unrelated) => true
    (:combine, :one_sided(_)) => false
    (:combine, :faint(_, measured)) => {
      correlation = measured.get(measured.size / 2 + plan.advance) else return true
      if plan.flip { correlation >= 300_000 } else { correlation <= -300_000 }
    }
    (:combine, :related(Relation { correlations: measured, .. }) | :steady_pitch(measured)) => {
      correlation = measured.get(measured.size / 2 + plan.advance) else return true
      if plan.flip { correlation > -300_000 } else { correlation < 300_000 }
    }
  }
}

// Whether folding has added no boundary, kept each stretch of at least `shortest` frames, and put
// no sound out of phase.
pub spec fn is_folded_from(stretches: [Stretch], unfolded: [Stretch], shortest: Int) -> Bool {
  (shortest > 0 or stretches == unfolded)
    and (every stretch in stretches {
      any was in unfolded { was.start == stretch.start }
    })
    and every was in unfolded {
      was.end - was.start < shortest or any stretch in stretches { contains(stretch, was) }
    }
    and every was in unfolded {
      every stretch in stretches { keeps_flip(stretch, was) }
    }
}

// Mono or stereo whose tracks end up side by side is flipped just if it was before any folding.
spec fn keeps_flip(stretch: Stretch, was: Stretch) -> Bool {
  if stretch.start < was.end
      and was.start < stretch.end
      and was.arrangement is :mono(_) | :stereo(_)
      and stretch.plan.output is :keep {
    stretch.plan.flip == was.plan.flip
  }
}

spec fn contains(stretch: Stretch, was: Stretch) -> Bool {
  stretch.start <= was.start
    and was.end <= stretch.end
    and stretch.arrangement == was.arrangement
    and stretch.plan == was.plan
}

proof fn flip_is_kept(survey: Survey, row: Run, run: Run) {
  require row.first < row.end <= survey.divider.count, run.first < run.end <= survey.divider.count
  require row.end <= run.first or run.end <= row.first or not changes_flip(row, run)
  claim keeps_flip(survey.stretch_of(row), survey.stretch_of(run))
}

// Stretches with fewer than `shortest` frames are folded, which takes a divider that's for folding.
pub fn plan_reel(survey: Survey, shortest: Size) -> List<Stretch> {
  // Every frame is in exactly one stretch.
  claim result.size > 0 and result[0].start == 0 and result[result.size - 1].end == survey.frames
  claim every i in 1..result.size { result[i - 1].end == result[i].start }
  claim every stretch in result { stretch.start < stretch.end }

  // Unrelated channels aren't mixed, sound isn't canceled, and a track that sounds isn't dropped.
  // That goes for a steady pitch too.
  claim every stretch in result {
    every i in 0..survey.divider.count {
      if overlaps(stretch, survey, i) { not spoils(stretch.plan, survey.divider.windows[i]) }
    }
  }

  // A stretch that's called unrelated is separated, and only a track that's called dead is dropped.
  claim every stretch in result {
    (stretch.arrangement is :unrelated) == (stretch.plan.output is :separate)
  }

  claim every stretch in result {
    if stretch.plan.output is :keep_only(kept) {
      stretch.arrangement is :dead(side) and side != kept
    }
  }

  // Tracks that are separated are neither flipped nor moved.
  claim every stretch in result {
    if stretch.plan.output is :separate { not stretch.plan.flip and stretch.plan.advance == 0 }
  }

  // Each stretch after the first starts at a window with sound.
  claim every stretch in result {
    stretch.start == 0 or any i in 0..survey.divider.count {
      stretch.start == i * survey.window_frames and survey.divider.windows[i] is not :silent
    }
  }

  // A track is only called dead in a stretch where the other was heard without it.
  claim every stretch in result {
    if stretch.arrangement is :dead(side) {
      any i in 0..survey.divider.count {
        overlaps(stretch, survey, i)
          and survey.divider.windows[i] is :one_sided(live)
          and live != side
      }
    }
  }

  // A stretch is only flipped, realigned or combined where its tracks were heard to be related,
  // which a steady pitch doesn't show.
  claim every stretch in result {
    if stretch.plan.needs_related_tracks() {
      any i in 0..survey.divider.count {
        overlaps(stretch, survey, i) and survey.divider.windows[i] is :related(_)
      }
    }
  }

  // Folding adds no boundary, only changes short stretches, and puts no sound out of phase.
  claim if survey.divider.runs() returns found {
    is_folded_from(result, found.map(run => survey.stretch_of(run)), shortest)
  }

  found = survey.divider.runs()
  runs = fold(found, survey, shortest)
  prove every run in runs {
    every i in 0..survey.divider.count {
      overlaps(survey.stretch_of(run), survey, i) == (run.first <= i < run.end)
    }
  }

  stretches = runs.map(run => survey.stretch_of(run))
  spec unfolded = found.map(run => survey.stretch_of(run))
  prove every i in 0..runs.size {
    every j in 0..found.size {
      (runs[i].first != found[j].first or stretches[i].start == unfolded[j].start)
        and (not is_kept_in(found[j], runs[i]) or contains(stretches[i], unfolded[j]))
    }
  }

  prove every i in 0..runs.size {
    every j in 0..found.size { keeps_flip(stretches[i], unfolded[j]) }
  } by {
    flip_is_kept(survey, runs[i], found[j])
  }

  stretches
}
