// Rules 12 and 13 in NOTES.md: what a copy has to hold, stated from its reel's bytes. This is only
// for claims, and shares no code with what makes the copies.
import ./evidence { Side }
import ./pcm { Depth }
import ./plain { decoded, frame_count }
import ./plan { Plan, Stretch }

spec fn flipped(sample: Int, depth: Depth) -> Int {
  match (depth, sample) {
    (:bits16, -32_768) => 32_767
    (:bits24, -8_388_608) => 8_388_607
    else => -sample
  }
}

// One sample of the copy of a stretch, given just that stretch's bytes. `channel` is 0 for the left
// and 1 for the right, and `side` is the track that this copy gets if the stretch is separated.
pub spec fn planned(
  stretch: [u8],
  plan: Plan,
  side: Side,
  depth: Depth,
  channel: Int,
  frame: Int,
) -> Int {
  left = decoded(stretch, depth, 0, frame)
  moved = decoded(stretch, depth, 1, frame + plan.advance)
  has_right = 0 <= frame + plan.advance < frame_count(stretch, depth)
  right = if not has_right { left } else if plan.flip { flipped(moved, depth) } else { moved }
  match plan.output {
    :keep => if channel == 0 { left } else { right }
    :keep_only(:left) => left
    :keep_only(:right) => right
    :combine => (left + right).floor_div(2)
    :separate => if side is :left { left } else { right }
  }
}

// Whether `copied` has whole frames of the copy of a stretch, from its frame `first` on.
pub spec fn follows_plan(
  copied: [u8],
  first: Int,
  stretch: [u8],
  plan: Plan,
  side: Side,
  depth: Depth,
) -> Bool {
  every i in 0..frame_count(copied, depth) {
    decoded(copied, depth, 0, i) == planned(stretch, plan, side, depth, 0, first + i)
      and decoded(copied, depth, 1, i) == planned(stretch, plan, side, depth, 1, first + i)
  }
}
