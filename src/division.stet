// Divides a reel's windows into runs with one arrangement each.
//
// Single windows are often misleading, so this looks for a division that's cheap as a whole, by
// the Viterbi algorithm. For each arrangement it keeps the cheapest division so far whose last run
// has that arrangement.
import ./arrangement { Arrangement, candidates }
import ./evidence { Evidence }
import ./sums { MaxDelay }

// The windows from `first` up to but not including `end`.
pub data Run { first: Size, end: Size, arrangement: Arrangement }

spec fn permits_all(run: Run, windows: [Evidence]) -> Bool {
  run.first <= run.end <= windows.size
    and every i in run.first..run.end { run.arrangement.permits(windows[i]) }
}

spec fn starts_at_sound(run: Run, windows: [Evidence]) -> Bool {
  run.first == 0 or (run.first < windows.size and windows[run.first] is not :silent)
}

spec fn has_evidence(run: Run, windows: [Evidence]) -> Bool {
  run.end <= windows.size
    and any i in run.first..run.end { run.arrangement.is_shown_by(windows[i]) }
}

pub spec fn is_justified(run: Run, windows: [Evidence]) -> Bool {
  run.first < run.end
    and permits_all(run, windows)
    and starts_at_sound(run, windows)
    and has_evidence(run, windows)
}

pub spec fn covers(runs: [Run], size: Int) -> Bool {
  runs.size > 0
    and runs[0].first == 0
    and runs[runs.size - 1].end == size
    and every i in 1..runs.size { runs[i - 1].end == runs[i].first }
}

// The last run of a division, which may still grow. `cost` is that of the whole division.
// `is_shown` says whether any window of this run has been evidence for its arrangement.
type OpenRun { run: Run, cost: Int, is_shown: Bool }

// What holds of an open run, if there is one, when `done` windows have been taken.
spec fn is_open_at(slot: OpenRun?, windows: [Evidence], done: Int) -> Bool {
  one = slot else return true
  one.run.end == done
    and permits_all(one.run, windows)
    and starts_at_sound(one.run, windows)
    and (not one.is_shown or has_evidence(one.run, windows))
}

spec fn is_closed_at(slot: Run?, windows: [Evidence], done: Int) -> Bool {
  run = slot else return true
  run.end == done and is_justified(run, windows)
}

fn OpenRun.new(arrangement: Arrangement, first: Size, cost: Int) -> OpenRun {
  OpenRun { run: Run { first, end: first, arrangement }, cost, is_shown: false }
}

fn OpenRun.closing_cost(self) -> Int { @cost + @run.arrangement.edge_cost() }

fn OpenRun.extended(self, window: Evidence) -> OpenRun {
  OpenRun {
    run: Run { ..@run, end: @run.end + 1 },
    cost: @cost + @run.arrangement.cost(window),
    is_shown: @is_shown or @run.arrangement.is_shown_by(window),
  }
}

// Finds the cheapest division that may end here. The reel's own end has no edge to pay for.
fn cheapest(open: [OpenRun?], is_reel_end: Bool) -> OpenRun? {
  claim if result is some(one) { one.is_shown and open.has(result) }

  var best: OpenRun? = none, best_cost = 0
  for slot in open {
    if slot is some(one) and one.is_shown {
      cost = if is_reel_end { one.cost } else { one.closing_cost() }
      if best is none or cost < best_cost { (best, best_cost) = (one, cost) }
    }
  }

  best
}

// Takes one more window into an arrangement's run. If that's no dearer, it starts a new run after
// `closed` instead, so a stretch lasts until there's evidence for the next.
fn advance(
  arrangement: Arrangement,
  current: OpenRun?,
  closed: OpenRun?,
  windows: [Evidence],
  at: Size,
) -> OpenRun? {
  require at < windows.size
  proved require is_open_at(current, windows, at), is_closed_at(closed?.run, windows, at)
  proved require if current is some(one) { one.run.arrangement == arrangement }
  claim is_open_at(result, windows, at + 1)
  claim if result is some(one) { one.run.arrangement == arrangement }

  window = windows[at]
  if not arrangement.permits(window) { return none }
  if window is not :silent and closed is some(before) and before.run.arrangement != arrangement {
    fresh = OpenRun(arrangement, before.run.end, before.closing_cost() + arrangement.edge_cost())
    if current is not some(kept) or fresh.cost <= kept.cost { return fresh.extended(window) }
  }

  (try current).extended(window)
}

pub fn divide(windows: [Evidence], max_delay: MaxDelay) -> List<Run> {
  require not windows.is_empty()
  claim covers(result, windows.size)
  claim every run in result { is_justified(run, windows) }

  if windows.all(window => window is :silent) {
    return [Run { first: 0, end: windows.size, arrangement: :silent }]
  }

  arrangements = candidates(max_delay)
  var open = List.filled_by(arrangements.size, i => some(OpenRun(arrangements[i], 0, 0)))

  // A run that starts at window `i` comes after `run_before[i]`.
  var run_before = List<Run?>()
  for at in 0..windows.size {
    invariant open.size == arrangements.size and run_before.size == at
    invariant every i in 0..open.size { is_open_at(open[i], windows, at) }
    invariant every i in 0..open.size {
      if open[i] is some(one) { one.run.arrangement == arrangements[i] }
    }

    invariant every i in 0..at { is_closed_at(run_before[i], windows, i) }

    closed = cheapest(open, is_reel_end: false)
    run_before.push(closed?.run)
    open = List.filled_by(open.size, i => advance(arrangements[i], open[i], closed, windows, at))
  }

  last = cheapest(open, is_reel_end: true) else panic("any sound may be called unclear")
  trace_back(last.run, run_before)
}

fn trace_back(last: Run, run_before: [Run?]) -> List<Run> {
  proved require every i in 0..run_before.size {
    if run_before[i] is some(run) { run.first < run.end and run.end == i }
  }

  claim covers(result, last.end)
  claim every run in result { run == last or run_before.has(run) }

  var runs: List<Run> = [last], first = last.first
  while first > 0 {
    invariant runs.size > 0 and runs[0] == last and runs[runs.size - 1].first == first
    invariant every i in 1..runs.size { runs[i].end == runs[i - 1].first }
    decreases first

    run = run_before[first] else panic("a run only starts where another has closed")
    runs.push(run)
    first = run.first
  }

  runs.reversed()
}
