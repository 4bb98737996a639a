import ./lull { Lulls }
import ./price { base_cost, misalignment }
import ./windows { Window, flipped, in_line, late }

// What a window would cost if it stood alone.
fn cost_alone(arrangement: Arrangement, window: Evidence) -> Cost {
  (:mono(alignment), :related(relation)) =
    (arrangement, window) else return arrangement.fixed_cost(window)
  var lulls = Lulls()
  base_cost(misalignment(alignment, relation, lulls.hear(relation)), relation.likeness)
}

fn best_for(window: Window) -> Arrangement? {
  found = window.evidence()
  candidates(1)
    .filter(one => one.permits(found) and one.is_shown_by(found))
    .min_by(one => cost_alone(one, found))
}

test "each kind of window is best explained by its own arrangement" {
  expect best_for(:mono) == in_line
  expect best_for(:late_mono) == late
  expect best_for(:reversed_mono) == flipped
  expect best_for(:stereo) == :stereo(:normal)
  expect best_for(:reversed_stereo) == :stereo(:reversed)
  expect best_for(:programs) == :unrelated
  expect best_for(:left_only) == :dead(:right)
  expect best_for(:right_only) == :dead(:left)
  expect best_for(:faint_left) == :unclear
  expect best_for(each(Window.pitch, :reversed_pitch)) == :unclear
  expect best_for(:silence) is none
}

test "mono never takes a window that mixing would spoil" {
  expect not in_line.permits(
    each(Window.programs, :reversed_mono, :reversed_stereo, :reversed_pitch).evidence()
  )
}

test "a track that sounds isn't dead" {
  expect Arrangement.dead(:left).permits(each(Window.silence, :faint_right, :right_only).evidence())
  expect not Arrangement.dead(:left)
    .permits(each(Window.faint_left, :left_only, :programs, :mono, :pitch).evidence())
}
