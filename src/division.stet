// Divides a reel's windows into runs with one arrangement each.
//
// Single windows are often misleading, so this looks for a division that's cheap as a whole, by
// the Viterbi algorithm. For each arrangement it keeps the cheapest division so far whose last run
// has that arrangement.
import ./arrangement { Arrangement, candidates }
import ./evidence { Evidence }
import ./sums { MaxDelay }

// The windows from `first` up to but not including `end`.
pub data Run { first: Size, end: Size, arrangement: Arrangement }

// The last run of a division, which may still grow. `cost` is that of the whole division.
// `is_shown` says whether any window of this run has been evidence for its arrangement.
type OpenRun { run: Run, cost: Int, is_shown: Bool }

fn OpenRun.new(arrangement: Arrangement, first: Size, cost: Int) -> OpenRun {
  OpenRun { run: Run { first, end: first, arrangement }, cost, is_shown: false }
}

fn OpenRun.closing_cost(self) -> Int { @cost + @run.arrangement.edge_cost() }

fn OpenRun.extended(self, window: Evidence) -> OpenRun {
  OpenRun {
    run: Run { ..@run, end: @run.end + 1 },
    cost: @cost + @run.arrangement.cost(window),
    is_shown: @is_shown or @run.arrangement.is_shown_by(window),
  }
}

// Finds the cheapest division that may end here. The reel's own end has no edge to pay for.
fn cheapest(open: [OpenRun?], is_reel_end: Bool) -> OpenRun? {
  var best: OpenRun? = none, best_cost = 0
  for slot in open {
    if slot is some(one) and one.is_shown {
      cost = if is_reel_end { one.cost } else { one.closing_cost() }
      if best is none or cost < best_cost { (best, best_cost) = (one, cost) }
    }
  }

  best
}

// Takes one more window into an arrangement's run. If that's no dearer, it starts a new run after
// `closed` instead, so a stretch lasts until there's evidence for the next.
fn advance(
  arrangement: Arrangement,
  current: OpenRun?,
  closed: OpenRun?,
  window: Evidence,
) -> OpenRun? {
  if not arrangement.permits(window) { return none }
  if window is not :silent and closed is some(before) and before.run.arrangement != arrangement {
    fresh = OpenRun(arrangement, before.run.end, before.closing_cost() + arrangement.edge_cost())
    if current is not some(kept) or fresh.cost <= kept.cost { return fresh.extended(window) }
  }

  (try current).extended(window)
}

pub fn divide(windows: [Evidence], max_delay: MaxDelay) -> List<Run> {
  require not windows.is_empty()

  if windows.all(window => window is :silent) {
    return [Run { first: 0, end: windows.size, arrangement: :silent }]
  }

  arrangements = candidates(max_delay)
  var open = List.filled_by(arrangements.size, i => some(OpenRun(arrangements[i], 0, 0)))

  // A run that starts at window `i` comes after `run_before[i]`.
  var run_before = List<Run?>()
  for window in windows {
    closed = cheapest(open, is_reel_end: false)
    run_before.push(closed?.run)
    open = List.filled_by(open.size, i => advance(arrangements[i], open[i], closed, window))
  }

  last = cheapest(open, is_reel_end: true) else panic("any sound may be called unclear")
  trace_back(last.run, run_before)
}

fn trace_back(last: Run, run_before: [Run?]) -> List<Run> {
  var runs: List<Run> = [last], first = last.first
  while first > 0 {
    run = run_before[first] else panic("a run only starts where another has closed")
    runs.push(run)
    first = run.first
  }

  runs.reversed()
}
