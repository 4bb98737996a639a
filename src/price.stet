// What a related window costs mono. These are the steps, in order.
//
// 1. `Lulls.hear`, in lull.stet, says whether the window counts as only bass.
// 2. `misalignment` measures how much worse than its best each alignment fits the window.
// 3. `base_cost` turns that into what the window would cost if it stood alone.
// 4. `Price.next_cost` lowers that for bass soon after a voice, or for what wander.stet excuses.
// 5. `vote` has the window's treble choose between each delay and the next, as poll.stet says.
// 6. `Bill.charge`, in bill.stet, adds up a run's costs and corrects the total by its votes.
//
// The first five don't depend on where a run starts, so `Prices.advance` takes them once for all
// the runs. The search only goes by the last.
import ./arrangement { Arrangement, Cost }
import ./evidence { Alignment, Evidence, Likeness, Polarity, Relation, perfect }
import ./lull { Heard, Lulls }
import ./poll { Vote }
import ./sums { MaxDelay }
import ./wander { Wander, wander_cost }

// What the latest related window costs one alignment, and its vote between that delay and the next.
pub type Price {
  alignment: Alignment,
  wander: Wander,
  pub readonly cost: Cost = 0,
  pub readonly vote: Vote? = none,
}

// Every alignment's price, by polarity and then by delay.
pub type Prices { pub readonly max_delay: MaxDelay, pub readonly all: List<Price>, lulls: Lulls }

pub fn Prices.new(max_delay: MaxDelay) -> Prices {
  var all = List<Price>()
  for polarity in Polarity.all {
    for delay in -max_delay..=max_delay {
      all.push(Price { alignment: Alignment { polarity, delay }, wander: Wander() })
    }
  }

  Prices { max_delay, all, lulls: Lulls() }
}

pub fn Prices.position(self, alignment: Alignment) -> Int {
  Int(alignment.polarity) * (2 * @max_delay + 1) + @max_delay + alignment.delay
}

// No run pays this itself, but it's what a rival would have paid for a window that it would spoil.
const spoiling_cost = 1000

// Takes the reel's next window.
pub fn Prices.advance(edit self, window: Evidence) {
  :related(relation) = window else return
  heard = @lulls.hear(relation)
  for edit price in @all {
    is_permitted = Arrangement.mono(price.alignment).permits(window)
    price.cost = if is_permitted { price.next_cost(relation, heard) } else { spoiling_cost }
    price.vote = vote(price.alignment, relation, heard, @max_delay)
  }
}

// Bass costs this many times less in an interlude, so that even a few words outweigh it.
const interlude_discount = 10

fn Price.next_cost(edit self, relation: Relation, heard: Heard) -> Cost {
  misaligned = misalignment(@alignment, relation, heard)
  if heard is :interlude {
    base_cost(misaligned, relation.likeness).ceil_div(interlude_discount)
  } else if @wander.follow(@alignment, relation, heard) is :excused {
    wander_cost(misaligned)
  } else {
    base_cost(misaligned, relation.likeness)
  }
}

// Where the treble clearly fits another delay, it's the measure, in units of what hiss could do to
// it. An alignment that it fits worse by one margin is misaligned by this much.
const per_treble_margin = 100

// Otherwise the measure is the disagreement that's left at the peak, since low or noisy sound
// agrees almost as well at any small delay. An alignment that doubles it is misaligned by this
// much.
const per_doubled_disagreement = 200

// This correlation of 0.001 is added to what's left at the peak, which may be nothing at all.
const least_disagreement = 1000

// Bass alone is misaligned by this at most, so that a row can last between a voice's phrases.
const most_for_bass = 60

// How much worse this alignment fits a window than its best one does, in the units of a Cost.
pub fn misalignment(alignment: Alignment, relation: Relation, heard: Heard) -> Size {
  if relation.treble is :differs(fit) {
    agreement = alignment.agreement(fit.correlations) else 0
    return per_treble_margin * max(fit.best - agreement, 0) / fit.margin
  }

  shortfall = relation.peak_agreement - relation.agreement(alignment)
  disagreement = perfect - relation.peak_agreement + least_disagreement
  worse = per_doubled_disagreement * shortfall / disagreement
  if heard.is_only_bass { return min(worse, most_for_bass) }

  // The treble was only compared with the best delay, so another that comes close mustn't tie.
  must_pay = relation.likeness is :same and alignment != relation.mono_alignment
  if must_pay { max(worse, 1) } else { worse }
}

// An unclear stretch pays 400 for a window. Mono pays less than that at any delay that it permits,
// and more than that if the tracks differ audibly.
const most_for_misalignment = 300
const audible_difference_cost = 500

pub fn base_cost(misaligned: Size, likeness: Likeness) -> Cost {
  difference_cost = if likeness is :similar { audible_difference_cost } else { 0 }
  min(misaligned, most_for_misalignment) + difference_cost
}

// By its base cost, mono at the best alignment explains related tracks better than any other kind
// of arrangement, unless they differ audibly. Then stereo explains them better than mono does. This
// says nothing of a run's total, which steps 4 to 6 also go into.
pub proof fn likeness_decides_base_cost(
  relation: Relation,
  heard: Heard,
  best: Alignment,
  rival: Arrangement,
) {
  spec window = Evidence.related(relation)

  require if relation.treble is :differs(fit) {
    best.agreement(fit.correlations) == fit.best
  } else {
    relation.agreement(best) == relation.peak_agreement
  }

  require rival.permits(window), rival is not :mono(_)

  claim if relation.likeness is :similar {
    Arrangement.stereo(relation.stereo_polarity).fixed_cost(window)
      < base_cost(misalignment(best, relation, heard), relation.likeness)
  } else {
    base_cost(misalignment(best, relation, heard), relation.likeness) < rival.fixed_cost(window)
  }
}

// A window only votes if it has treble that counts, and only within its own polarity.
fn vote(alignment: Alignment, relation: Relation, heard: Heard, max_delay: MaxDelay) -> Vote? {
  is_same_polarity = alignment.polarity == relation.mono_alignment.polarity
  if heard.is_only_bass or not is_same_polarity or alignment.delay == max_delay { return none }
  :agrees(fit) | :differs(fit) = relation.treble else return none
  Vote(fit, max_delay + alignment.delay, alignment.polarity.sign())
}
