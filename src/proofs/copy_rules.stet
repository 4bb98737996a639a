part of copy_rules

// A piece of a stretch can be copied from its own frames, and those that a realignment reaches.
pub proof fn piece_needs_only_its_reach(
  piece: [u8],
  from: Int,
  first: Int,
  end: Int,
  stretch: [u8],
  plan: Plan,
  side: Side,
  depth: Depth,
) {
  require from >= 0, from + frame_count(piece, depth) <= frame_count(stretch, depth)
  require first == max(from - plan.advance.abs(), 0)
  require end
    == min(from + frame_count(piece, depth) + plan.advance.abs(), frame_count(stretch, depth))
  require follows_plan(
    piece,
    from - first,
    stretch[first * depth.frame_bytes..end * depth.frame_bytes],
    plan,
    side,
    depth,
  )
  claim follows_plan(piece, from, stretch, plan, side, depth)
}

pub proof fn pieces_join(
  done: [u8],
  piece: [u8],
  stretch: [u8],
  plan: Plan,
  side: Side,
  depth: Depth,
) {
  require done.size % depth.frame_bytes == 0
  require follows_plan(done, 0, stretch, plan, side, depth)
  require follows_plan(piece, frame_count(done, depth), stretch, plan, side, depth)
  claim follows_plan(done + piece, 0, stretch, plan, side, depth)
}

spec fn follow_each_other(stretches: [Stretch]) -> Bool {
  (every stretch in stretches { stretch.start < stretch.end })
    and every i in 1..stretches.size { stretches[i - 1].end == stretches[i].start }
}

pub proof fn stretches_are_in_order(stretches: [Stretch], earlier: Int, later: Int) {
  require follow_each_other(stretches), 0 <= earlier <= later < stretches.size
  decreases later
  claim stretches[earlier].end <= stretches[later].end

  if earlier < later { stretches_are_in_order(stretches, earlier, later - 1) }
}

// Whether `copied` is the copy of a reel's first `count` stretches.
pub spec fn has_copied(
  copied: [u8],
  count: Int,
  stretches: [Stretch],
  reel: [u8],
  side: Side,
  depth: Depth,
) -> Bool {
  0 <= count <= stretches.size
    and copied.size == (if count == 0 { 0 } else { stretches[count - 1].end * depth.frame_bytes })
    and every i in 0..count {
      stretches[i].end * depth.frame_bytes <= copied.size
        and is_copy_of_stretch(
          bytes_of(stretches[i], copied, depth),
          stretches[i],
          reel,
          side,
          depth,
        )
    }
}

pub proof fn stretches_join(
  done: [u8],
  next: [u8],
  count: Int,
  stretches: [Stretch],
  reel: [u8],
  side: Side,
  depth: Depth,
) {
  require follow_each_other(stretches), 0 <= count < stretches.size, stretches[0].start == 0
  require has_copied(done, count, stretches, reel, side, depth)
  require is_copy_of_stretch(next, stretches[count], reel, side, depth)
  require next.size == (stretches[count].end - stretches[count].start) * depth.frame_bytes
  claim has_copied(done + next, count + 1, stretches, reel, side, depth)

  prove every i in 0..count {
    bytes_of(stretches[i], done + next, depth) == bytes_of(stretches[i], done, depth)
  }
}
