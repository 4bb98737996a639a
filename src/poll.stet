// Asks the treble of many windows which of two neighboring delays is right. The votes are step 5 in
// price.stet, and their polls are part of step 6.
//
// Hiss can hide the answer in any one window, and then the bass decides that window's delay. But
// hiss evens out over a run, while the bass keeps pulling the same way.
import ./treble { Fit }

// `lean` is positive if a window's treble favors the later delay, and negative for the earlier.
// Hiss hardly ever makes its square as large as `doubt`.
pub type Vote { lean: F64, doubt: F64 }

// One window settles a vote alone once its lead is this many of its fit's margins. A margin is what
// hiss could do to one difference, and a lead adds up two, so it takes a little more than one.
const clear_lead = 1.2

// The vote between the fit's delay at index `at` and the next one. `sign` is the window's polarity.
pub fn Vote.new(fit: Fit, at: Size, sign: Int) -> Vote {
  require at + 1 < fit.correlations.size

  // One more delay on each side lets dull treble show through hiss, and bright treble from afar.
  // At the last delay there's no such pair, and hiss sways the lead about half as much without it.
  var lead = fit.correlations[at + 1] - fit.correlations[at]
  if 0 < at < fit.correlations.size - 2 {
    lead += fit.correlations[at + 2] - fit.correlations[at - 1]
  } else {
    lead *= 2
  }

  // Louder treble counts for more, but the root keeps a short burst from outvoting a long voice.
  weight = (F64(lead.abs()) * F64(fit.power)).sqrt()
  doubt = clear_lead * F64(fit.margin) * F64(fit.power)
  Vote { lean: F64(sign * lead.sign()) * weight, doubt }
}

pub fn Vote.reversed(self) -> Vote { Vote { ..self, lean: -@lean } }

// Whether this vote alone settles it for the later delay.
pub fn Vote.is_clearly_later(self) -> Bool { @lean > 0.0 and @lean * @lean > @doubt }

// The votes between a run's own delay and a rival, which a positive `lean` favors.
pub type Poll {
  own_weight: F64 = 0.0,
  rival_weight: F64 = 0.0,
  doubt: F64 = 0.0,
  pub readonly votes: Size = 0,
  pub readonly rival_votes: Size = 0,
}

pub fn Poll.new() -> Poll { Poll {} }

pub fn Poll.add(edit self, vote: Vote) {
  @votes += 1
  @doubt += vote.doubt
  if vote.lean > 0.0 {
    @rival_weight += vote.lean
    @rival_votes += 1
  } else {
    @own_weight -= vote.lean
  }
}

pub type Outcome =
  | won
  | drawn
  | lost(F64)  // from 0 if it only just lost, to 1 if every vote was for the rival

// A delay has to win by two to one, so that wander between the two is a draw. It also has to lead
// by more than hiss would give it.
pub fn Poll.outcome(self) -> Outcome {
  lead = (@own_weight - @rival_weight).abs()
  spare = lead - min(@own_weight, @rival_weight)
  if spare <= 0.0 or lead * lead <= @doubt { return :drawn }
  if @own_weight > @rival_weight { :won } else { :lost(spare / (@own_weight + @rival_weight)) }
}
