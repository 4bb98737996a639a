// Folds a reel's short runs into their neighbors, for a plan with fewer rows.
//
// Fewer rows are never worth losing sound for. So a run is only folded into one whose arrangement
// permits all of its windows, and otherwise it stays, however short it is.
import ./division { Run }
import ./plan { Survey }

// A run is short if it has fewer than `shortest` frames.
pub fn fold(runs: [Run], survey: Survey, shortest: Size) -> List<Run> {
  first_long = runs.find_where(run => survey.frames_in(run) >= shortest) else return copy runs

  // The runs before that one are folded into it, as far back as it permits.
  var row = runs[first_long], staying = first_long
  while staying > 0 and survey.divider.permits(row.arrangement, runs[staying - 1]) {
    staying -= 1
    row.first = runs[staying].first
  }

  var rows = copy runs[..staying]
  for run in runs[first_long + 1..] {
    is_folded = survey.frames_in(run) < shortest and survey.divider.permits(row.arrangement, run)
    if is_folded or run.arrangement == row.arrangement {
      row.end = run.end
    } else {
      rows.push(row)
      row = run
    }
  }

  rows + [row]
}
