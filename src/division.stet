// Divides a reel's windows into runs with one arrangement each.
//
// Single windows are often misleading, so this looks for a division that's cheap as a whole, by
// the Viterbi algorithm. For each arrangement it keeps the cheapest division so far whose last run
// has that arrangement.
//
// A steady pitch is no evidence, so the search weighs it as it does a pause. But if a run doesn't
// permit it, it cuts that run in two at no cost. What's cut out goes to the next run as far as that
// permits it, and the rest is unclear.
//
// What a window costs mono also depends on the windows before it, as price.stet says.
import bitset { BitSet }
import ./arrangement { Arrangement, candidates }
import ./bill { Bill }
import ./evidence { Evidence }
import ./price { Prices }
import ./sums { MaxDelay }

// The windows from `first` up to but not including `end`.
pub data Run { first: Size, end: Size, arrangement: Arrangement }

pub spec fn permits_all(run: Run, windows: [Evidence]) -> Bool {
  run.first <= run.end <= windows.size
    and every i in run.first..run.end { run.arrangement.permits(windows[i]) }
}

spec fn starts_at_sound(run: Run, windows: [Evidence]) -> Bool {
  run.first == 0 or (run.first < windows.size and windows[run.first] is not :silent)
}

spec fn has_evidence(run: Run, windows: [Evidence]) -> Bool {
  run.end <= windows.size
    and any i in run.first..run.end { run.arrangement.is_shown_by(windows[i]) }
}

pub spec fn is_justified(run: Run, windows: [Evidence]) -> Bool {
  run.first < run.end
    and permits_all(run, windows)
    and starts_at_sound(run, windows)
    and has_evidence(run, windows)
}

pub spec fn covers(runs: [Run], size: Int) -> Bool {
  runs.size > 0
    and runs[0].first == 0
    and runs[runs.size - 1].end == size
    and every i in 1..runs.size { runs[i - 1].end == runs[i].first }
}

// A run that's over, and the one before it. Any windows between the two are unclear.
type ClosedRun { run: Run, before: Run? }

// The last run of a division, which may still grow, and the one before it.
// `cost` is that of the whole division.
// `is_shown` says whether any window of this run has been evidence for its arrangement.
type OpenRun { run: Run, before: ClosedRun?, cost: Int, is_shown: Bool = false }

// One arrangement's part of the search. A run of it that lasts until now can start at `earliest`.
// `bill` is the open run's, with any parts of it before a steady pitch.
type Slot { arrangement: Arrangement, earliest: Size, open: OpenRun?, bill: Bill }

spec fn sounds_at(at: Int, windows: [Evidence]) -> Bool {
  0 <= at < windows.size and windows[at] is not :silent
}

// Whether a run may start at `first`. If it's the first one, any windows before it have some sound.
spec fn may_follow(before: Run?, first: Int, windows: [Evidence]) -> Bool {
  match before {
    some(run) => run.end <= first
    none => first == 0 or any i in 0..first { sounds_at(i, windows) }
  }
}

spec fn is_closed(closed: ClosedRun, windows: [Evidence]) -> Bool {
  is_justified(closed.run, windows)
    and sounds_at(closed.run.end, windows)
    and may_follow(closed.before, closed.run.first, windows)
}

spec fn are_closed(ended: Map<Run, ClosedRun>, windows: [Evidence]) -> Bool {
  every run, closed in ended { closed.run == run and is_closed(closed, windows) }
}

// What holds of an open run, if there is one, when `done` windows have been taken.
spec fn is_open_at(open: OpenRun?, windows: [Evidence], done: Int) -> Bool {
  one = open else return true
  one.run.end == done
    and permits_all(one.run, windows)
    and (one.run.first == done or starts_at_sound(one.run, windows))
    and (not one.is_shown or has_evidence(one.run, windows))
    and may_follow(one.before?.run, one.run.first, windows)
    and (one.before is not some(closed) or is_closed(closed, windows))
}

spec fn Slot.is_at(self, windows: [Evidence], done: Int) -> Bool {
  @earliest <= done <= windows.size
    and (every i in @earliest..done { @arrangement.permits(windows[i]) })
    and (@earliest == 0 or @earliest == done or sounds_at(@earliest, windows))
    and may_follow(none, @earliest, windows)
    and is_open_at(@open, windows, done)
    and (@open is not some(one)
      or (one.run.arrangement == @arrangement
        and one.run.first == max(@earliest, one.before?.run.end else 0)))
}

// A division may end once its last run is shown, or the part of it before a steady pitch was.
fn OpenRun.may_end(self) -> Bool { @is_shown or @before?.run.arrangement == @run.arrangement }

// The last run that was shown, if this division ends here.
fn OpenRun.close(self) -> ClosedRun? {
  if @is_shown { ClosedRun { run: @run, before: @before?.run } } else { @before }
}

fn OpenRun.closing_cost(self) -> Int { @cost + @run.arrangement.edge_cost() }

fn OpenRun.extend(edit self, window: Evidence, cost: Int) {
  @run.end += 1
  @cost += cost
  @is_shown = @is_shown or @run.arrangement.is_shown_by(window)
}

// Finds the cheapest division that may end here. The reel's own end has no edge to pay for.
fn cheapest(slots: [Slot], is_reel_end: Bool) -> OpenRun? {
  claim if result is some(one) {
    one.may_end() and any slot in slots { slot.open == result }
  }

  var best: Size? = none, best_cost = 0
  for i, slot in slots {
    if slot.open is some(one) and one.may_end() {
      cost = if is_reel_end { one.cost } else { one.closing_cost() }
      if best is none or cost < best_cost { (best, best_cost) = (i, cost) }
    }
  }

  slots[try best].open
}

// Starts a run that has all the windows that it can, up to `end`.
fn Slot.start(edit self, before: ClosedRun?, cost: Int, end: Size) {
  first = max(@earliest, before?.run.end else 0)
  @open = OpenRun { run: Run { first, end, arrangement: @arrangement }, before, cost }
}

// Takes the window at `at` into this arrangement's run. If that's no dearer, it starts a new run
// after `rival` instead, so a stretch lasts until there's evidence for the next.
inline fn Slot.advance(
  edit self,
  rival: OpenRun?,
  window: Evidence,
  at: Size,
  prices: Prices,
  edit ended: Map<Run, ClosedRun>,
  windows: ProofOnly<List<Evidence>>,
) {
  proved require windows.size == at + 1 and identical(windows[at], window)
  proved require @is_at(windows, at), is_open_at(rival, windows, at), are_closed(ended, windows)
  claim @is_at(windows, at + 1), are_closed(ended, windows)

  // A steady pitch neither rules out a division nor adds to its cost.
  claim if window is :steady_pitch(_) { @open?.cost == (old @open)?.cost }

  // A pause right after a window that's left out is left out too, so that a run starts at sound.
  is_ignored = window is :silent | :steady_pitch(_)
  if not @arrangement.permits(window) or (window is :silent and 0 < @earliest == at) {
    @earliest = at + 1
    if is_ignored and @open is some(one) {
      if one.is_shown and one.before is some(closed) { ended[closed.run] = closed }
      @start(one.close(), one.cost, at + 1)
    } else {
      @open = none
    }

    return
  }

  if not is_ignored and rival is some(before) and before.run.arrangement != @arrangement {
    cost = before.closing_cost() + @arrangement.edge_cost()
    if @open is not some(kept) or cost <= kept.cost {
      @start(before.close(), cost, at)
      @bill = Bill()
    }
  }

  charge = @bill.charge(@arrangement, window, prices)
  if edit @open is some(one) { one.extend(window, charge) }
}

// The windows that an arrangement doesn't permit.
type Vetoes { arrangement: Arrangement, windows: BitSet }

spec fn Vetoes.are_of(self, windows: [Evidence]) -> Bool {
  every i: Size {
    @windows.has(i) == (i < windows.size and not @arrangement.permits(windows[i]))
  }
}

// Divides a reel as its windows are added, and keeps none of them. `ended` has the runs that a
// division may have before its last two. `vetoes` is empty unless the runs are to be folded.
pub type Divider {
  slots: List<Slot>,
  prices: Prices,
  vetoes: List<Vetoes> = [],
  ended: Map<Run, ClosedRun> = Map(),
  has_sound: Bool = false,
  pub readonly count: Size = 0,
  pub readonly windows: ProofOnly<List<Evidence>> = proof_only([]),
}
  claim @windows.size == @count
  claim @has_sound or every window in @windows { window is :silent }
  claim every i in 0..@slots.size { @slots[i].is_at(@windows, @count) }
  claim are_closed(@ended, @windows)
  claim every i in 0..@vetoes.size { @vetoes[i].are_of(@windows) }

pub fn Divider.new(max_delay: MaxDelay, is_for_folding: Bool = false) -> Divider {
  claim result.count == 0

  slots = candidates(max_delay).map(arrangement => {
    open = OpenRun { run: Run { first: 0, end: 0, arrangement }, before: none, cost: 0 }
    Slot { arrangement, earliest: 0, open, bill: Bill() }
  })

  prices = Prices(max_delay)
  if not is_for_folding { return Divider { slots, prices } }
  vetoes = slots.map(slot => Vetoes { arrangement: slot.arrangement, windows: BitSet() })
  Divider { slots, prices, vetoes }
}

pub fn Divider.add(edit self, window: Evidence) {
  claim @windows == old @windows + [window]

  // One more window changes nothing that holds of the earlier ones.
  prove every i in 0..@slots.size { @slots[i].is_at(@windows + [window], @count) }

  @windows = proof_only(@windows + [window])
  @prices.advance(window)
  best = cheapest(@slots, is_reel_end: false)
  if best?.before is some(closed) { @ended[closed.run] = closed }
  for i in 0..@slots.size {
    // The slots before `i` have taken the new window, and the rest haven't yet.
    invariant every j in 0..i { @slots[j].is_at(@windows, @count + 1) }
    invariant every j in i..@slots.size { @slots[j].is_at(@windows, @count) }

    @slots[i].advance(best, window, @count, @prices, edit @ended, @windows)
  }

  for i, edit vetoes in @vetoes {
    invariant every j in 0..i { @vetoes[j].are_of(@windows) }
    invariant every j in i..@vetoes.size { @vetoes[j].are_of(old @windows) }

    if not vetoes.arrangement.permits(window) { vetoes.windows.add(@count) }
  }

  @has_sound = @has_sound or window is not :silent
  @count += 1
}

// Whether every window of a run may lie in a stretch with this arrangement.
pub fn Divider.permits(self, arrangement: Arrangement, run: Run) -> Bool {
  require run.first <= run.end <= @count
  claim result == permits_all(Run { ..run, arrangement }, @windows)

  vetoes = @vetoes.first_where(one => one.arrangement == arrangement)
    else panic("a divider for folding has the vetoes of each arrangement with sound")
  for i in run.first..run.end {
    if vetoes.windows.has(i) { return false }
  }

  true
}

pub fn Divider.runs(self) -> List<Run> {
  require @count > 0
  claim covers(result, @count)
  claim every run in result { is_justified(run, @windows) }

  if not @has_sound { return [Run { first: 0, end: @count, arrangement: :silent }] }
  last = cheapest(@slots, is_reel_end: true) else panic("any sound may be called unclear")

  // These go backward from the reel's end to `first`.
  var runs = List<Run>(), first = @count, next = last.before
  if last.is_shown {
    runs.push(last.run)
    first = last.run.first
  }

  while next is some(closed) {
    invariant first <= @count and may_follow(next?.run, first, @windows)
    invariant next is not some(one) or is_closed(one, @windows)
    invariant if runs.size == 0 {
      first == @count
    } else {
      runs[0].end == @count and runs[runs.size - 1].first == first
    }

    invariant every i in 1..runs.size { runs[i].end == runs[i - 1].first }
    invariant every run in runs { is_justified(run, @windows) }
    decreases first

    if closed.run.end < first {
      runs.push(Run { first: closed.run.end, end: first, arrangement: :unclear })
    }

    runs.push(closed.run)
    first = closed.run.first
    next = closed.before.map(run => @ended.get(run) else panic("a run only follows one that ended"))
  }

  if first > 0 {
    runs.push(Run { first: 0, end: first, arrangement: :unclear })
  }

  runs.reversed()
}
