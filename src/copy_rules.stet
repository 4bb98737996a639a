// Rules 3 and 11 in NOTES.md: what a copy has to hold, stated from its reel's bytes. This is only
// for claims, and shares no code with what makes the copies.
import ./evidence { Side }
import ./pcm { Depth }
import ./plain { decoded, frame_count }
import ./plan { Plan, Stretch, Survey, plan_reel }
import ./reel { Method }
import ./wav

part proofs/copy_rules

spec fn flipped(sample: Int, depth: Depth) -> Int {
  match (depth, sample) {
    (:bits16, -32_768) => 32_767
    (:bits24, -8_388_608) => 8_388_607
    else => -sample
  }
}

// One sample of the copy of a stretch, given just that stretch's bytes. `channel` is 0 for the left
// and 1 for the right, and `side` is the track that this copy gets if the stretch is separated.
pub spec fn planned(
  stretch: [u8],
  plan: Plan,
  side: Side,
  depth: Depth,
  channel: Int,
  frame: Int,
) -> Int {
  left = decoded(stretch, depth, 0, frame)
  moved = decoded(stretch, depth, 1, frame + plan.advance)
  has_right = 0 <= frame + plan.advance < frame_count(stretch, depth)
  right = if not has_right { left } else if plan.flip { flipped(moved, depth) } else { moved }
  match plan.output {
    :keep => if channel == 0 { left } else { right }
    :keep_only(:left) => left
    :keep_only(:right) => right
    :combine => (left + right).floor_div(2)
    :separate => if side is :left { left } else { right }
  }
}

// Whether `copied` has whole frames of the copy of a stretch, from its frame `first` on.
pub spec fn follows_plan(
  copied: [u8],
  first: Int,
  stretch: [u8],
  plan: Plan,
  side: Side,
  depth: Depth,
) -> Bool {
  every i in 0..frame_count(copied, depth) {
    decoded(copied, depth, 0, i) == planned(stretch, plan, side, depth, 0, first + i)
      and decoded(copied, depth, 1, i) == planned(stretch, plan, side, depth, 1, first + i)
  }
}

pub spec fn bytes_of(stretch: Stretch, frames: [u8], depth: Depth) -> [u8] {
  (start, end) = (stretch.start * depth.frame_bytes, stretch.end * depth.frame_bytes)
  if start <= end <= frames.size { frames[start..end] } else { [] }
}

// Whether `copied` is all of a stretch's copy. No frame outside the stretch has any part in it.
pub spec fn is_copy_of_stretch(
  copied: [u8],
  stretch: Stretch,
  reel: [u8],
  side: Side,
  depth: Depth,
) -> Bool {
  copied.size == (stretch.end - stretch.start) * depth.frame_bytes
    and follows_plan(copied, 0, bytes_of(stretch, reel, depth), stretch.plan, side, depth)
}

// 11. A copy has as many frames as its reel, and each is what its stretch's plan says.
pub spec fn is_copy(
  copied: [u8],
  stretches: [Stretch],
  reel: [u8],
  side: Side,
  depth: Depth,
) -> Bool {
  copied.size == reel.size and every stretch in stretches {
    is_copy_of_stretch(bytes_of(stretch, copied, depth), stretch, reel, side, depth)
  }
}

// Whether a file is the header for a reel, and then its copy.
pub spec fn is_wav_copy(
  file: [u8],
  stretches: [Stretch],
  reel: [u8],
  side: Side,
  method: Method,
) -> Bool {
  start = file.size - reel.size
  frames = Size.of(frame_count(reel, method.depth)) else return false
  start >= 0
    and (if wav.header(frames, method.rate, method.depth) returns header {
      file[..start] == header
    })
    and is_copy(file[start..], stretches, reel, side, method.depth)
}

// 3. Where a reel's plan separates its tracks, both channels of a copy are one track as it was.
pub proof fn separated_tracks_are_unmixed(
  survey: Survey,
  shortest: Size,
  copied: [u8],
  reel: [u8],
  side: Side,
  depth: Depth,
) {
  spec track = if side is :left { 0 } else { 1 }

  claim if plan_reel(survey, shortest) returns stretches {
    every stretch in stretches {
      if stretch.plan.output is :separate and is_copy(copied, stretches, reel, side, depth) {
        is_one_track(bytes_of(stretch, copied, depth), bytes_of(stretch, reel, depth), track, depth)
      }
    }
  }
}

spec fn is_one_track(copied: [u8], stretch: [u8], track: Int, depth: Depth) -> Bool {
  copied.size == stretch.size and every i in 0..frame_count(stretch, depth) {
    decoded(copied, depth, 0, i) == decoded(stretch, depth, track, i)
      and decoded(copied, depth, 1, i) == decoded(stretch, depth, track, i)
  }
}
