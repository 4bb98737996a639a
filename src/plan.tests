import ./windows { Count, Window, generated_reel, planned }

fn plan_of(window: Window) -> Plan { planned([window], left_over: 3)[0].plan }

test "each kind of reel has its plan" {
  expect plan_of(:silence) == Plan { output: :keep }
  expect plan_of(:faint_left) == Plan { output: :keep }
  expect plan_of(:pitch) == Plan { output: :keep }
  expect plan_of(:stereo) == Plan { output: :keep }
  expect plan_of(:reversed_stereo) == Plan { flip: true, output: :keep }
  expect plan_of(:mono) == Plan { output: :combine }
  expect plan_of(:late_mono) == Plan { advance: 1, output: :combine }
  expect plan_of(:reversed_mono) == Plan { flip: true, output: :combine }
  expect plan_of(:programs) == Plan { output: :separate }
  expect plan_of(:left_only) == Plan { output: :keep_only(:left) }
  expect plan_of(:right_only) == Plan { output: :keep_only(:right) }
}

test "stretches cover the reel, and their plans spoil no window, folded or not" (
  passages: List<(Window, Count)>,
  last: Window,
) {
  shortest = each(0, 50, 300)
  windows = generated_reel(passages, last)
  var covered = 0
  for stretch in planned(windows, shortest, left_over: 3) {
    expect stretch.start == covered and stretch.end > covered
    covered = stretch.end
    inside = windows[stretch.start / 10..stretch.end / 10]
    if stretch.start > 0 { expect inside[0] != :silence }
    spoiled: List<Window> = match (stretch.plan.output, stretch.plan.flip) {
      (:combine, false) => [:programs, :reversed_mono, :reversed_stereo, :faint_reversed]
      (:combine, true) => [
        :programs,
        :mono,
        :hissy_mono,
        :early_mono,
        :late_mono,
        :late_bass,
        :voice,
        :soft_voice,
        :stereo,
      ]
      (:keep_only(:left), _) =>
        Window.all.filter(w => w is not (:silence | :faint_left | :faint_reversed | :left_only))
      (:keep_only(:right), _) =>
        Window.all.filter(w => w is not (:silence | :faint_right | :right_only))
      (:keep | :separate, _) => []
    }

    expect not inside.any(window => spoiled.has(window))
    if stretch.plan.output is :combine {
      is_inverted = stretch.plan.flip != (stretch.plan.advance == -1)
      expect not inside.has(if is_inverted { :pitch } else { :reversed_pitch })
    }
  }

  expect covered == windows.size * 10 + 3
}
