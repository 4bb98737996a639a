// Folds a reel's short runs into their neighbors, for a plan with fewer rows.
//
// Fewer rows are never worth losing sound for. So a run is only folded into one whose arrangement
// permits all of its windows and leaves it in phase, and otherwise it stays, however short it is.
// That arrangement has to be its *host's*, so that a short run never spreads. Its host is the
// latest run before it that isn't short. At a reel's start there's none, so it's the first such run
// after it.
//
// Here a *run* is what there is before folding, and a *row* is what there is after.
import ./division { Run, covers, is_justified, permits_all }
import ./plan { Survey, plan_for }

spec fn is_short(run: Run, survey: Survey, shortest: Int) -> Bool {
  end = if run.end < survey.divider.count { run.end * survey.window_frames } else { survey.frames }
  end - run.first * survey.window_frames < shortest
}

// Whether a row starts where one of the runs did.
spec fn starts_at_one_of(row: Run, runs: [Run]) -> Bool {
  any run in runs { run.first == row.first }
}

// Whether all of a run lies in a row, and has its own arrangement there.
pub spec fn is_kept_in(run: Run, row: Run) -> Bool {
  row.first <= run.first and run.end <= row.end and row.arrangement == run.arrangement
}

// Whether `host` is the latest run before `at` that isn't short, or else the first one after it.
spec fn is_host(host: Int, at: Int, runs: [Run], survey: Survey, shortest: Int) -> Bool {
  0 <= host < runs.size
    and at <= runs.size
    and not is_short(runs[host], survey, shortest)
    and if host < at {
      every i in host + 1..at { is_short(runs[i], survey, shortest) }
    } else {
      every i in 0..host { is_short(runs[i], survey, shortest) }
    }
}

// Whether a row that has this run gives it its own arrangement or its host's.
spec fn is_hosted(at: Int, row: Run, runs: [Run], survey: Survey, shortest: Int) -> Bool {
  0 <= at < runs.size
    and if row.first <= runs[at].first < row.end {
      row.arrangement == runs[at].arrangement or any host in 0..runs.size {
        is_host(host, at, runs, survey, shortest) and row.arrangement == runs[host].arrangement
      }
    }
}

spec fn is_in_phase(row: Run, runs: [Run]) -> Bool {
  every run in runs {
    row.end <= run.first or run.end <= row.first or not changes_flip(row, run)
  }
}

spec fn would_spoil(row: Run, run: Run, survey: Survey) -> Bool {
  not permits_all(Run { ..run, arrangement: row.arrangement }, survey.divider.windows)
    or changes_flip(row, run)
}

// Whether a row would leave mono or stereo side by side, but not flipped as its own plan says.
pub fn changes_flip(row: Run, run: Run) -> Bool {
  plan = plan_for(row.arrangement)
  run.arrangement is :mono(_) | :stereo(_)
    and plan.output is :keep
    and plan.flip != plan_for(run.arrangement).flip
}

fn may_take(row: Run, run: Run, survey: Survey) -> Bool {
  not changes_flip(row, run) and survey.divider.permits(row.arrangement, run)
}

// Whether the run at `at` can't be folded into the row before it. There are three reasons: it isn't
// short, that row would spoil it, or that row doesn't have its host's arrangement.
spec fn cannot_join(at: Int, before: Run, runs: [Run], survey: Survey, shortest: Int) -> Bool {
  0 <= at < runs.size
    and (not is_short(runs[at], survey, shortest)
      or would_spoil(before, runs[at], survey)
      or any host in 0..at {
        is_host(host, at, runs, survey, shortest) and runs[host].arrangement != before.arrangement
      })
}

// Whether there's a reason for a new row after `before`. It has to differ from that one, and start
// with a run that has kept its arrangement because it can't join that one.
spec fn is_needed(row: Run, before: Run, runs: [Run], survey: Survey, shortest: Int) -> Bool {
  row.arrangement != before.arrangement and any at in 0..runs.size {
    runs[at].first == row.first
      and runs[at].arrangement == row.arrangement
      and cannot_join(at, before, runs, survey, shortest)
  }
}

// Whether all that can be folded has been. The rows are then in three groups, of which the first
// and the last may be empty.
spec fn is_folded_after(
  staying: Int,
  rows: [Run],
  runs: [Run],
  survey: Survey,
  shortest: Int,
) -> Bool {
  0 <= staying < min(rows.size, runs.size)
    // First come `staying` short runs, as they were, since the next row would spoil the last of
    // them.
    and (every i in 0..staying { rows[i] == runs[i] and is_short(runs[i], survey, shortest) })
    and (staying == 0 or would_spoil(rows[staying], runs[staying - 1], survey))
    // That next row has a run that isn't short.
    and (any run in runs {
      not is_short(run, survey, shortest) and is_kept_in(run, rows[staying])
    })
    // There's a reason for each row after it.
    and every i in staying + 1..rows.size {
      is_needed(rows[i], rows[i - 1], runs, survey, shortest)
    }
}

proof fn runs_are_in_order(runs: [Run], at: Int) {
  require 0 <= at < runs.size, every run in runs { run.first < run.end }
  require every i in 1..runs.size { runs[i - 1].end == runs[i].first }
  decreases at
  claim every i in 0..at { runs[i].end <= runs[at].first }

  if at > 0 { runs_are_in_order(runs, at - 1) }
}

// A run is short if it has fewer than `shortest` frames.
pub fn fold(runs: [Run], survey: Survey, shortest: Size) -> List<Run> {
  spec windows = survey.divider.windows

  proved require covers(runs, windows.size) and every run in runs { is_justified(run, windows) }

  // The rows keep every rule that the runs do.
  claim covers(result, windows.size) and every row in result { is_justified(row, windows) }

  // No boundary is added or moved, and a run that isn't short keeps its arrangement.
  claim every row in result { starts_at_one_of(row, runs) }
  claim every run in runs {
    is_short(run, survey, shortest) or any row in result { is_kept_in(run, row) }
  }

  // A short run never passes its arrangement on to another.
  claim every row in result {
    every at in 0..runs.size { is_hosted(at, row, runs, survey, shortest) }
  }

  // No run is put out of phase.
  claim every row in result { is_in_phase(row, runs) }

  // Whatever can be folded is, unless all of the runs are short.
  claim if shortest == 0 or every run in runs { is_short(run, survey, shortest) } {
    result == runs
  } else {
    any staying in 0..result.size { is_folded_after(staying, result, runs, survey, shortest) }
  }

  prove every i in 0..runs.size {
    every j in 0..i { runs[j].end <= runs[i].first }
  } by {
    runs_are_in_order(runs, i)
  }

  if shortest == 0 { return copy runs }
  first_long = runs.find_where(run => survey.frames_in(run) >= shortest) else return copy runs

  // The runs before that one are folded into it, as far back as it permits.
  var row = runs[first_long], staying = first_long
  while staying > 0 and may_take(row, runs[staying - 1], survey) {
    invariant staying <= first_long and row.first == runs[staying].first
    invariant row.end == runs[first_long].end and is_kept_in(runs[first_long], row)
    invariant is_justified(row, windows) and is_in_phase(row, runs)

    staying -= 1
    row.first = runs[staying].first
  }

  var rows = copy runs[..staying], host = first_long
  for i in first_long + 1..runs.size {
    invariant covers(rows + [row], runs[i - 1].end)
    invariant is_justified(row, windows) and every done in rows { is_justified(done, windows) }
    invariant starts_at_one_of(row, runs) and every done in rows { starts_at_one_of(done, runs) }
    invariant every j in 0..i {
      is_short(runs[j], survey, shortest)
        or is_kept_in(runs[j], row)
        or any done in rows { is_kept_in(runs[j], done) }
    }

    invariant host < i and is_host(host, i, runs, survey, shortest)
    invariant every done in rows + [row] {
      done.end <= runs[i - 1].end
        and every at in 0..runs.size { is_hosted(at, done, runs, survey, shortest) }
    }

    invariant is_in_phase(row, runs) and every done in rows { is_in_phase(done, runs) }
    invariant is_folded_after(staying, rows + [row], runs, survey, shortest)

    run = runs[i]
    if survey.frames_in(run) >= shortest { host = i }
    is_folded = row.arrangement == runs[host].arrangement and may_take(row, run, survey)
    if is_folded or run.arrangement == row.arrangement {
      row.end = run.end
    } else {
      rows.push(row)
      row = run
    }
  }

  rows + [row]
}
