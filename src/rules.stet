// The rules in NOTES.md about plans, stated from a reel's bytes. planner.stet proves them of its
// stretches, batch.stet claims them of those that it prints, and copies.stet of those that it
// copies.
//
// The other rules are claimed elsewhere:
// - Rule 1, about the sums, is in sums.stet.
// - Those about reading are rule 8 in reel.stet, and rule 13 in main.stet.
// - That a steady pitch isn't cancelled or dropped, which is part of rule 9, is in plan.stet.
// - copy_rules.stet states what rules 3 and 11 say about a copy's samples. copies.stet claims that
//   of each copy, and that none is too short.
// - Rule 10 is mostly only tested. drafts.stet claims that a copy is synced before it's named.
import ./evidence { Evidence, agreement_weakens, is_evidence_of }
import ./plan { Plan, Stretch, Survey, is_folded_from, overlaps, plan_reel, spoils }
import ./reel { Method }
import ./tracks { Tracks, other }

part proofs/rules

spec fn tracks_at(method: Method, reel: [u8], window: Int) -> Tracks {
  Tracks.of(method.window_of(reel, window), method.depth)
}

// 3. Where both tracks sound and are unrelated at every delay, both are kept, and aren't mixed.
spec fn keeps_unrelated_apart(plan: Plan, both: Tracks, method: Method) -> Bool {
  plan.output is :keep | :separate
    or not do_both_sound(both, method)
    or both.are_related(method.max_delay)
}

// 6. A track that's dropped is silent, or has only a copy of the other, at least 20 dB down.
spec fn drops_no_sound(plan: Plan, both: Tracks, method: Method) -> Bool {
  :keep_only(kept) = plan.output else return true
  dropped = other(kept)
  both.lacks_own_sound(dropped, method.max_delay, method.silent_power)
    and (not both.sounds(dropped, method.silent_power) or both.is_20_db_down(dropped))
}

// 7. Two tracks that sound are only combined if one is at least 20 dB down, or if they correlate by
// 0.3 or more once the right one has been flipped and moved as the plan says.
spec fn cancels_no_sound(plan: Plan, both: Tracks, method: Method) -> Bool {
  plan.output is not :combine
    or not do_both_sound(both, method)
    or both.is_20_db_down(:left)
    or both.is_20_db_down(:right)
    or both.correlate(plan.advance, if plan.flip { -300_000 } else { 300_000 })
}

// 7. Nor is a track that sounds combined with one that opposes it, even a silent one, unless that's
// at least 20 dB down.
spec fn is_never_opposed(plan: Plan, both: Tracks, method: Method) -> Bool {
  plan.output is not :combine
    or not (both.sounds(:left, method.silent_power) or both.sounds(:right, method.silent_power))
    or both.is_20_db_down(:left)
    or both.is_20_db_down(:right)
    or not both.are_measurable()
    or not both.correlate(plan.advance, if plan.flip { 301_000 } else { -301_000 })
}

spec fn do_both_sound(both: Tracks, method: Method) -> Bool {
  both.sounds(:left, method.silent_power) and both.sounds(:right, method.silent_power)
}

spec fn harms_nothing(plan: Plan, both: Tracks, method: Method) -> Bool {
  opaque

  keeps_unrelated_apart(plan, both, method)
    and drops_no_sound(plan, both, method)
    and cancels_no_sound(plan, both, method)
    and is_never_opposed(plan, both, method)
}

// 2. The stretches run from the reel's first byte to its last, with no gap or overlap.
pub spec fn cover(stretches: [Stretch], reel: [u8], method: Method) -> Bool {
  stretches.size > 0
    and stretches[0].start == 0
    and stretches[stretches.size - 1].end * method.depth.frame_bytes == reel.size
    and (every stretch in stretches { stretch.start < stretch.end })
    and every i in 1..stretches.size { stretches[i - 1].end == stretches[i].start }
}

// 4. A stretch starts at the reel's start, or at a window in which a track sounds.
spec fn starts_at_sound(stretch: Stretch, reel: [u8], method: Method) -> Bool {
  stretch.start == 0 or any i in 0..method.window_count(reel) {
    both = tracks_at(method, reel, i)
    stretch.start == i * (method.rate / 2)
      and (both.sounds(:left, method.silent_power) or both.sounds(:right, method.silent_power))
  }
}

// 5. A track is only called dead in a stretch where the other sounds, at least 20 dB above it.
spec fn is_dead_beside_sound(stretch: Stretch, survey: Survey, reel: [u8], method: Method) -> Bool {
  :dead(side) = stretch.arrangement else return true
  any i in 0..method.window_count(reel) {
    both = tracks_at(method, reel, i)
    overlaps(stretch, survey, i)
      and both.sounds(other(side), method.silent_power)
      and both.is_20_db_down(side)
  }
}

// 9. A stretch is only flipped, realigned or combined if its tracks are related in a window that
// isn't a steady pitch.
spec fn rests_on_more_than_pitch(
  stretch: Stretch,
  survey: Survey,
  reel: [u8],
  method: Method,
) -> Bool {
  not stretch.plan.needs_related_tracks() or any i in 0..method.window_count(reel) {
    overlaps(stretch, survey, i) and shows_alignment(tracks_at(method, reel, i), method)
  }
}

spec fn shows_alignment(both: Tracks, method: Method) -> Bool {
  do_both_sound(both, method)
    and both.are_related(method.max_delay)
    and not (both.are_measurable() and both.agree_both_ways(method.max_delay, 901_000))
}

// 12. Folding never adds or moves a boundary, and a stretch that isn't short keeps its arrangement
// and plan. Without `--shortest`, nothing is folded. Nor does it add or remove the flip of mono or
// stereo whose tracks are kept side by side.
spec fn only_folds_short(stretches: [Stretch], survey: Survey, method: Method) -> Bool {
  opaque

  if plan_reel(survey, 0) returns unfolded {
    is_folded_from(stretches, unfolded, method.shortest * method.rate)
  }
}

pub spec fn are_kept(stretches: [Stretch], survey: Survey, reel: [u8], method: Method) -> Bool {
  cover(stretches, reel, method)
    and only_folds_short(stretches, survey, method)
    and every stretch in stretches {
      starts_at_sound(stretch, reel, method)
        and is_dead_beside_sound(stretch, survey, reel, method)
        and rests_on_more_than_pitch(stretch, survey, reel, method)
        and every i in 0..method.window_count(reel) {
          not overlaps(stretch, survey, i)
            or harms_nothing(stretch.plan, tracks_at(method, reel, i), method)
        }
    }
}

pub proof fn plans_keep_them(survey: Survey, reel: [u8], method: Method) {
  require method.is_survey_of(survey, reel)
  claim if plan_reel(survey, method.shortest_frames()) returns stretches {
    are_kept(stretches, survey, reel, method)
  }

  unspoiled_windows_are_unharmed(survey, reel, method)
  long_stretches_are_kept(survey, method)

  // Without this, the proof needs a long search.
  windows_show_their_sound(survey, reel, method)
}
