// Divides a reel's windows into runs with one arrangement each.
//
// Single windows are often misleading, so this looks for a division that's cheap as a whole, by
// the Viterbi algorithm. For each arrangement it keeps the cheapest division so far whose last run
// has that arrangement.
import ./arrangement { Arrangement, candidates }
import ./evidence { Evidence }
import ./sums { MaxDelay }

// The windows from `first` up to but not including `end`.
pub data Run { first: Size, end: Size, arrangement: Arrangement }

spec fn permits_all(run: Run, windows: [Evidence]) -> Bool {
  run.first <= run.end <= windows.size
    and every i in run.first..run.end { run.arrangement.permits(windows[i]) }
}

spec fn starts_at_sound(run: Run, windows: [Evidence]) -> Bool {
  run.first == 0 or (run.first < windows.size and windows[run.first] is not :silent)
}

spec fn has_evidence(run: Run, windows: [Evidence]) -> Bool {
  run.end <= windows.size
    and any i in run.first..run.end { run.arrangement.is_shown_by(windows[i]) }
}

pub spec fn is_justified(run: Run, windows: [Evidence]) -> Bool {
  run.first < run.end
    and permits_all(run, windows)
    and starts_at_sound(run, windows)
    and has_evidence(run, windows)
}

pub spec fn covers(runs: [Run], size: Int) -> Bool {
  runs.size > 0
    and runs[0].first == 0
    and runs[runs.size - 1].end == size
    and every i in 1..runs.size { runs[i - 1].end == runs[i].first }
}

// The last run of a division, which may still grow, and the one before it.
// `cost` is that of the whole division.
// `is_shown` says whether any window of this run has been evidence for its arrangement.
type OpenRun { run: Run, before: Run?, cost: Int, is_shown: Bool }

spec fn is_closed_at(slot: Run?, windows: [Evidence], done: Int) -> Bool {
  run = slot else return true
  run.end == done and is_justified(run, windows)
}

// What holds of an open run, if there is one, when `done` windows have been taken.
spec fn is_open_at(slot: OpenRun?, windows: [Evidence], done: Int) -> Bool {
  one = slot else return true
  one.run.end == done
    and permits_all(one.run, windows)
    and starts_at_sound(one.run, windows)
    and (not one.is_shown or has_evidence(one.run, windows))
    and is_closed_at(one.before, windows, one.run.first)
}

fn OpenRun.new(arrangement: Arrangement, before: Run?, cost: Int) -> OpenRun {
  first = before?.end else 0
  OpenRun { run: Run { first, end: first, arrangement }, before, cost, is_shown: false }
}

fn OpenRun.closing_cost(self) -> Int { @cost + @run.arrangement.edge_cost() }

fn OpenRun.extend(edit self, window: Evidence) {
  @run.end += 1
  @cost += @run.arrangement.cost(window)
  @is_shown = @is_shown or @run.arrangement.is_shown_by(window)
}

// Finds the cheapest division that may end here. The reel's own end has no edge to pay for.
fn cheapest(open: [OpenRun?], is_reel_end: Bool) -> OpenRun? {
  claim if result is some(one) { one.is_shown and open.has(result) }

  var best: Size? = none, best_cost = 0
  for i, slot in open {
    if slot is some(one) and one.is_shown {
      cost = if is_reel_end { one.cost } else { one.closing_cost() }
      if best is none or cost < best_cost { (best, best_cost) = (i, cost) }
    }
  }

  open[try best]
}

// Takes one more window into an arrangement's run. If that's no dearer, it starts a new run after
// `closed` instead, so a stretch lasts until there's evidence for the next.
inline fn advance(
  edit slot: OpenRun?,
  arrangement: Arrangement,
  closed: OpenRun?,
  window: Evidence,
  windows: ProofOnly<List<Evidence>>,
) {
  proved require windows.size > 0 and identical(windows[windows.size - 1], window)
  proved require is_open_at(slot, windows, windows.size - 1)
  proved require is_closed_at(closed?.run, windows, windows.size - 1)
  proved require if slot is some(one) { one.run.arrangement == arrangement }
  claim is_open_at(slot, windows, windows.size)
  claim if slot is some(one) { one.run.arrangement == arrangement }

  if not arrangement.permits(window) {
    slot = none
    return
  }

  if window is not :silent and closed is some(before) and before.run.arrangement != arrangement {
    cost = before.closing_cost() + arrangement.edge_cost()
    if slot is not some(kept) or cost <= kept.cost { slot = OpenRun(arrangement, before.run, cost) }
  }

  if edit slot is some(one) { one.extend(window) }
}

// Divides a reel as its windows are added, and keeps none of them. `ending_at` has the runs that a
// division may have before its last two, by their ends.
pub type Divider {
  arrangements: List<Arrangement>,
  open: List<OpenRun?>,
  ending_at: Map<Size, Run> = Map(),
  has_sound: Bool = false,
  pub readonly count: Size = 0,
  pub readonly windows: ProofOnly<List<Evidence>> = proof_only([]),
}
  claim @windows.size == @count and @open.size == @arrangements.size
  claim @has_sound or every window in @windows { window is :silent }
  claim every i in 0..@open.size { is_open_at(@open[i], @windows, @count) }
  claim every i in 0..@open.size {
    if @open[i] is some(one) { one.run.arrangement == @arrangements[i] }
  }

  claim every end, run in @ending_at { is_closed_at(run, @windows, end) }

pub fn Divider.new(max_delay: MaxDelay) -> Divider {
  claim result.count == 0

  arrangements = candidates(max_delay)
  open = List.filled_by(arrangements.size, i => some(OpenRun(arrangements[i], none, 0)))
  Divider { arrangements, open }
}

pub fn Divider.add(edit self, window: Evidence) {
  claim @windows == old @windows + [window]

  // One more window changes nothing that holds of the earlier ones.
  prove every i in 0..@open.size { is_open_at(@open[i], @windows + [window], @count) }

  @windows = proof_only(@windows + [window])
  closed = cheapest(@open, is_reel_end: false)
  if closed?.before is some(run) { @ending_at[run.end] = run }
  for i in 0..@open.size {
    // The runs before `i` have taken the new window, and the rest haven't yet.
    invariant @open.size == @arrangements.size
    invariant every j in 0..i { is_open_at(@open[j], @windows, @count + 1) }
    invariant every j in i..@open.size { is_open_at(@open[j], @windows, @count) }
    invariant every j in 0..@open.size {
      if @open[j] is some(one) { one.run.arrangement == @arrangements[j] }
    }

    advance(edit @open[i], @arrangements[i], closed, window, @windows)
  }

  @has_sound = @has_sound or window is not :silent
  @count += 1
}

pub fn Divider.runs(self) -> List<Run> {
  require @count > 0
  claim covers(result, @count)
  claim every run in result { is_justified(run, @windows) }

  if not @has_sound { return [Run { first: 0, end: @count, arrangement: :silent }] }
  last = cheapest(@open, is_reel_end: true) else panic("any sound may be called unclear")
  var runs: List<Run> = [last.run], first = last.run.first
  if last.before is some(run) {
    runs.push(run)
    first = run.first
  }

  while first > 0 {
    invariant runs.size > 0 and runs[0] == last.run and runs[runs.size - 1].first == first
    invariant every i in 1..runs.size { runs[i].end == runs[i - 1].first }
    invariant every run in runs { is_justified(run, @windows) }
    decreases first

    run = @ending_at.get(first) else panic("a run only starts where another has closed")
    runs.push(run)
    first = run.first
  }

  runs.reversed()
}
