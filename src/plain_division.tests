// The plain version of the division, which keeps every window, and the run that closed at each.
// It takes the program's word for what each window costs, which plain_bill.tests checks.
import ./arrangement { Arrangement, candidates }
import ./bill { Bill }
import ./division { Run }
import ./evidence { Evidence }
import ./price { Prices }
import ./sums { MaxDelay }

type OpenRun { run: Run, cost: Int, is_shown: Bool, bill: Bill }

fn OpenRun.new(arrangement: Arrangement, first: Size, cost: Int) -> OpenRun {
  OpenRun { run: Run { first, end: first, arrangement }, cost, is_shown: false, bill: Bill() }
}

fn OpenRun.closing_cost(self) -> Int { @cost + @run.arrangement.edge_cost() }

fn OpenRun.extended(self, window: Evidence, prices: Prices) -> OpenRun {
  var bill = @bill
  cost = bill.charge(@run.arrangement, window, prices)
  OpenRun {
    run: Run { ..@run, end: @run.end + 1 },
    cost: @cost + cost,
    is_shown: @is_shown or @run.arrangement.is_shown_by(window),
    bill,
  }
}

fn cheapest(open: [OpenRun?], is_reel_end: Bool) -> OpenRun? {
  var best: OpenRun? = none, best_cost = 0
  for slot in open {
    if slot is some(one) and one.is_shown {
      cost = if is_reel_end { one.cost } else { one.closing_cost() }
      if best is none or cost < best_cost { (best, best_cost) = (one, cost) }
    }
  }

  best
}

fn advance(
  arrangement: Arrangement,
  current: OpenRun?,
  closed: OpenRun?,
  windows: [Evidence],
  prices: Prices,
  at: Size,
) -> OpenRun? {
  require at < windows.size

  window = windows[at]
  if not arrangement.permits(window) { return none }
  if window is not :silent and closed is some(before) and before.run.arrangement != arrangement {
    fresh = OpenRun(arrangement, before.run.end, before.closing_cost() + arrangement.edge_cost())
    if current is not some(kept) or fresh.cost <= kept.cost {
      return fresh.extended(window, prices)
    }
  }

  (try current).extended(window, prices)
}

// Divides the reel as if each steady pitch were a pause, and only then finds the pitches a place.
pub fn plain_divide(windows: [Evidence], max_delay: MaxDelay) -> List<Run> {
  require not windows.is_empty()

  paused = windows.map(window => if window is :steady_pitch(_) { Evidence.silent } else { window })
  var kept = search(paused, max_delay)
    .flat_map(run => keep_shown(run.arrangement, windows[run.first..run.end]))

  // What's left joins the run after it, as far as that permits it.
  for i in reverse 0..windows.size - 1 {
    if kept[i] is none and kept[i + 1] is some(next) and next.permits(windows[i]) { kept[i] = next }
  }

  var runs = List<Run>()
  for i, window in windows {
    arrangement = kept[i] else :unclear
    if edit runs.last() is some(run) and (window is :silent or run.arrangement == arrangement) {
      run.end += 1
    } else {
      runs.push(Run { first: i, end: i + 1, arrangement })
    }
  }

  runs
}

// A run keeps each passage of windows that it permits, if one of them is evidence for it.
fn keep_shown(arrangement: Arrangement, windows: [Evidence]) -> List<Arrangement?> {
  if arrangement is :silent and windows.any(window => window is not :silent) {
    return List.filled(windows.size, none)
  }

  var kept = List<Arrangement?>()
  for passage in windows.chunks_by(window => arrangement.permits(window)) {
    is_kept = passage.any(window => arrangement.is_shown_by(window))
    kept.grow_by(passage.size, if is_kept { arrangement } else { none })
  }

  kept
}

fn search(windows: [Evidence], max_delay: MaxDelay) -> List<Run> {
  if windows.all(window => window is :silent) {
    return [Run { first: 0, end: windows.size, arrangement: :silent }]
  }

  arrangements = candidates(max_delay)
  var prices = Prices(max_delay)
  var open = List.filled_by(arrangements.size, i => some(OpenRun(arrangements[i], 0, 0)))

  // A run that starts at window `i` comes after `run_before[i]`.
  var run_before = List<Run?>()
  for at in 0..windows.size {
    closed = cheapest(open, is_reel_end: false)
    run_before.push(closed?.run)
    prices.advance(windows[at])
    open =
      List.filled_by(open.size, i => advance(arrangements[i], open[i], closed, windows, prices, at))
  }

  last = cheapest(open, is_reel_end: true) else panic("any sound may be called unclear")
  trace_back(last.run, run_before)
}

fn trace_back(last: Run, run_before: [Run?]) -> List<Run> {
  var runs: List<Run> = [last], first = last.first
  while first > 0 {
    run = run_before[first] else panic("a run only starts where another has closed")
    runs.push(run)
    first = run.first
  }

  runs.reversed()
}
