// Plans a surveyed reel. Checking and copying both get their stretches here, where the rules are
// proved of them.
import ./plan { Stretch, Survey, plan_reel }
import ./reel { Method }
import ./rules

pub fn stretches(survey: Survey, method: Method) -> List<Stretch> {
  // The stretches keep the rules, for the reel that was surveyed.
  claim every bytes: List<u8> {
    if method.is_survey_of(survey, bytes) { rules.are_kept(result, survey, bytes, method) }
  } by {
    rules.plans_keep_them(survey, bytes, method)
  }

  plan_reel(survey, method.shortest_frames())
}
