part of rules

// What rules 4, 5 and 9 need from each window's evidence.
proof fn windows_show_their_sound(survey: Survey, reel: [u8], method: Method) {
  spec (windows, quiet) = (survey.divider.windows, method.silent_power)

  require method.is_survey_of(survey, reel)

  claim every i in 0..survey.divider.count {
    both = tracks_at(method, reel, i)
    windows[i] is :silent or both.sounds(:left, quiet) or both.sounds(:right, quiet)
  }

  claim every i in 0..survey.divider.count {
    both = tracks_at(method, reel, i)
    if windows[i] is :one_sided(live) {
      both.sounds(live, quiet) and both.is_20_db_down(other(live))
    }
  }

  claim every i in 0..survey.divider.count {
    if windows[i] is :related(_) { shows_alignment(tracks_at(method, reel, i), method) }
  }
}

proof fn unspoiled_windows_are_unharmed(survey: Survey, reel: [u8], method: Method) {
  require method.is_survey_of(survey, reel)
  claim every plan: Plan {
    every i in 0..survey.divider.count {
      spoils(plan, survey.divider.windows[i])
        or harms_nothing(plan, tracks_at(method, reel, i), method)
    }
  } by {
    unspoiled_is_unharmed(plan, survey.divider.windows[i], tracks_at(method, reel, i), method)
  }
}

proof fn unspoiled_is_unharmed(plan: Plan, found: Evidence, both: Tracks, method: Method) {
  require is_evidence_of(found, both, method.max_delay, method.silent_power)
  claim spoils(plan, found) or harms_nothing(plan, both, method)

  if found is :related(relation) and plan.output is :combine and not spoils(plan, found) {
    measured = relation.correlations[method.max_delay + plan.advance]
    agreement_weakens(both, plan.advance, if plan.flip { -300_000 } else { 300_000 }, measured)
  }

  if found is :faint(_, correlations) and plan.output is :combine and not spoils(plan, found) {
    measured = correlations[method.max_delay + plan.advance]
    if both.are_measurable() and measured.abs() < 300_000 {
      agreement_weakens(
        both,
        plan.advance,
        measured.abs() + 1000,
        if plan.flip { 301_000 } else { -301_000 },
      )
    }
  }
}

proof fn long_stretches_are_kept(survey: Survey, method: Method) {
  claim if plan_reel(survey, method.shortest_frames()) returns stretches {
    only_folds_short(stretches, survey, method)
  }
}
