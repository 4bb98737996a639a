// Adds up what a run costs, so that mono gets the delay that the treble of the whole run fits.
// This is the last of the steps in price.stet.
//
// The windows' own costs can't settle that. Wander is nearly free, so a delay between a voice's and
// that of shifted bass is cheap for both, though it fits neither. So a run of mono also polls its
// treble against the delay on each side. If it loses, it pays extra. If it wins, it pays hardly
// more than the loser would have, so that what was cheap enough to be one row of mono still is.
import ./arrangement { Arrangement, Cost }
import ./evidence { Evidence }
import ./poll { Poll, Vote }
import ./price { Prices }

// The delay a frame to one side of a run's, and what it would have paid for the same windows.
type Rival { paid: Int = 0, poll: Poll = Poll() }

fn Rival.add(edit self, cost: Cost, vote: Vote?) {
  @paid += cost
  if vote is some(one) { @poll.add(one) }
}

// The most that a lost poll costs for each vote. It's less than stereo pays for a window of mono.
const most_for_losing = 90

// A winner adds this to what the loser would have paid, for each vote that the loser got. Otherwise
// it could run on past a lasting change for nothing.
const dissent_cost = 5

// One run's related windows so far. `charged` is what they've come to, with the polls.
pub type Bill {
  charged: Int = 0,
  paid: Int = 0,
  earlier: Rival = Rival {},
  later: Rival = Rival {},
}

pub fn Bill.new() -> Bill { Bill {} }

fn Bill.total(self) -> Int {
  var least = @paid, extra = 0
  for rival in [@earlier, @later] {
    match rival.poll.outcome() {
      // A tie would start this run again and again, while the loser's run lasts past a change.
      :won => least = min(least, rival.paid - 1 + dissent_cost * rival.poll.rival_votes)
      :drawn => {}
      // This starts from nothing, so a poll that's only just lost for a while can't split a run.
      :lost(share) => extra += (share * F64(most_for_losing * rival.poll.votes)).to_int_clamped(0)
    }
  }

  least + extra
}

// What the window that `prices` has just taken adds to a run's cost. That's negative if it makes
// the run's earlier windows cheaper.
pub fn Bill.charge(edit self, arrangement: Arrangement, window: Evidence, prices: Prices) -> Int {
  claim if window is :steady_pitch(_) { result == 0 }

  (:mono(alignment), :related(_)) = (arrangement, window) else return arrangement.fixed_cost(window)
  at = prices.position(alignment)
  own = prices.all[at]
  @paid += own.cost
  if alignment.delay < prices.max_delay { @later.add(prices.all[at + 1].cost, own.vote) }
  if alignment.delay > -prices.max_delay {
    earlier = prices.all[at - 1]
    @earlier.add(earlier.cost, earlier.vote?.reversed())
  }

  before = replace(edit @charged, @total())
  @charged - before
}
