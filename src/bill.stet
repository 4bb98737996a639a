// Adds up what a run costs, so that mono gets the delay that the treble of the whole run fits.
//
// The windows' own costs can't settle that. Wander is nearly free, so a delay between a voice's and
// that of shifted bass is cheap for both, though it fits neither. So a run of mono also polls its
// treble against the delay on each side. If it loses, it pays extra. If it wins, it pays hardly
// more than the loser would have, so that what was cheap enough to be one row of mono still is.
import ./arrangement { Arrangement, Cost }
import ./evidence { Alignment, Evidence, Polarity, Relation }
import ./lull { Lulls }
import ./poll { Poll, Vote }
import ./sums { MaxDelay }
import ./wander { Wander }

// What the latest related window costs one alignment, and its vote between that delay and the next.
type Price { alignment: Alignment, wander: Wander, cost: Cost = 0, vote: Vote? = none }

// Every alignment's price, by polarity and then by delay. None depends on where a run starts.
pub type Prices { max_delay: MaxDelay, all: List<Price>, lulls: Lulls }

pub fn Prices.new(max_delay: MaxDelay) -> Prices {
  var all = List<Price>()
  for polarity in Polarity.all {
    for delay in -max_delay..=max_delay {
      all.push(Price { alignment: Alignment { polarity, delay }, wander: Wander() })
    }
  }

  Prices { max_delay, all, lulls: Lulls() }
}

fn Prices.position(self, alignment: Alignment) -> Int {
  Int(alignment.polarity) * (2 * @max_delay + 1) + @max_delay + alignment.delay
}

// No run pays this itself, but it's what a rival would have paid for a window that it would spoil.
const spoiling_cost = 1000

// Bass costs this many times less in a voice's pause, so that even a few words outweigh it.
const pause_discount = 10

pub fn Prices.advance(edit self, window: Evidence) {
  :related(relation) = window else return
  heard = @lulls.hear(relation)
  if heard is :lull and relation.treble is :agrees(fit) {
    @set(:related(Relation { ..relation, treble: :missing(fit) }), is_pause: false)
  } else {
    @set(window, is_pause: heard is :pause)
  }
}

fn Prices.set(edit self, window: Evidence, is_pause: Bool) {
  for edit price in @all {
    mono = Arrangement.mono(price.alignment)
    price.cost = if not mono.permits(window) {
      spoiling_cost
    } else if is_pause {
      mono.cost(window).ceil_div(pause_discount)
    } else {
      price.wander.charge(mono, window)
    }

    price.vote = vote(window, price.alignment, @max_delay)
  }
}

fn vote(window: Evidence, alignment: Alignment, max_delay: MaxDelay) -> Vote? {
  :related(relation) = window else return none
  if alignment.polarity != relation.mono_alignment.polarity or alignment.delay == max_delay {
    return none
  }

  :agrees(fit) | :differs(fit) = relation.treble else return none
  Vote(fit, max_delay + alignment.delay, alignment.polarity.sign())
}

// The delay a frame to one side of a run's, and what it would have paid for the same windows.
type Rival { paid: Int = 0, poll: Poll = Poll() }

fn Rival.add(edit self, cost: Cost, vote: Vote?) {
  @paid += cost
  if vote is some(one) { @poll.add(one) }
}

// The most that a lost poll costs for each vote. It's less than stereo pays for a window of mono.
const most_for_losing = 90

// A winner adds this to what the loser would have paid, for each vote that the loser got. Otherwise
// it could run on past a lasting change for nothing.
const dissent_cost = 5

// One run's related windows so far. `charged` is what they've come to, with the polls.
pub type Bill {
  charged: Int = 0,
  paid: Int = 0,
  earlier: Rival = Rival {},
  later: Rival = Rival {},
}

pub fn Bill.new() -> Bill { Bill {} }

fn Bill.total(self) -> Int {
  var least = @paid, extra = 0
  for rival in [@earlier, @later] {
    match rival.poll.outcome() {
      // A tie would start this run again and again, while the loser's run lasts past a change.
      :won => least = min(least, rival.paid - 1 + dissent_cost * rival.poll.rival_votes)
      :drawn => {}
      // This starts from nothing, so a poll that's only just lost for a while can't split a run.
      :lost(share) => extra += (share * F64(most_for_losing * rival.poll.votes)).to_int_clamped(0)
    }
  }

  least + extra
}

// What the window that `prices` has just taken adds to a run's cost. That's negative if it makes
// the run's earlier windows cheaper.
pub fn Bill.charge(edit self, arrangement: Arrangement, window: Evidence, prices: Prices) -> Int {
  claim if window is :steady_pitch(_) { result == 0 }

  (:mono(alignment), :related(_)) = (arrangement, window) else return arrangement.cost(window)
  at = prices.position(alignment)
  own = prices.all[at]
  @paid += own.cost
  if alignment.delay < prices.max_delay { @later.add(prices.all[at + 1].cost, own.vote) }
  if alignment.delay > -prices.max_delay {
    earlier = prices.all[at - 1]
    @earlier.add(earlier.cost, earlier.vote?.reversed())
  }

  before = replace(edit @charged, @total())
  @charged - before
}
