// Carries out a plan on the frames of a stretch.
import ./copy_rules { follows_plan, planned }
import ./evidence { Side }
import ./pcm { Depth }
import ./plain { decoded }
import ./plan { Plan }

// Fills `into` with the copy of a stretch's frames from `first` on. `side` is the track that this
// copy gets if the stretch is separated.
pub fn render(stretch: [u8], first: Size, plan: Plan, side: Side, depth: Depth, edit into: [u8]) {
  claim follows_plan(into, first, stretch, plan, side, depth)

  frames = stretch.size / depth.frame_bytes
  for i in 0..into.size / depth.frame_bytes {
    invariant every done in 0..i {
      decoded(into, depth, 0, done) == planned(stretch, plan, side, depth, 0, first + done)
        and decoded(into, depth, 1, done) == planned(stretch, plan, side, depth, 1, first + done)
    }

    left = depth.frame_at(stretch, first + i).0
    moved = first + i + plan.advance
    var right = left
    if 0 <= moved < frames {
      right = depth.frame_at(stretch, moved).1
      if plan.flip { right = min(-right, depth.most_positive()) }
    }

    (to_left, to_right) = match plan.output {
      :keep => (left, right)
      :keep_only(kept) => on_both(kept, left, right)
      :combine => ((left + right) >> 1, (left + right) >> 1)
      :separate => on_both(side, left, right)
    }

    depth.set_frame(edit into, i, to_left, to_right)
  }
}

fn on_both(track: Side, left: Int, right: Int) -> (Int, Int) {
  if track is :left { (left, left) } else { (right, right) }
}
