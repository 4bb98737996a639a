part of copies

// Whether a draft that had `before` now also has the copy of a stretch, up to frame `upto`.
spec fn has_pieces(
  draft: Draft,
  before: [u8],
  upto: Int,
  source: Source,
  stretch: Stretch,
  depth: Depth,
) -> Bool {
  before.is_prefix_of(draft.contents)
    and draft.contents.size == before.size + (upto - stretch.start) * depth.frame_bytes
    and every reel: List<u8> {
      if io.holds(source.file.name, reel) and stretch.end * depth.frame_bytes <= reel.size {
        starts_copy(draft.contents[before.size..], stretch, reel, draft.kind.side, depth)
      }
    }
}

spec fn starts_copy(copied: [u8], stretch: Stretch, reel: [u8], side: Side, depth: Depth) -> Bool {
  follows_plan(copied, 0, bytes_of(stretch, reel, depth), stretch.plan, side, depth)
}

// The next piece of a stretch's copy can be made from `input`, which is its own frames of the reel
// and those that a realignment reaches.
proof fn piece_is_next(
  done: [u8],
  input: [u8],
  piece: [u8],
  stretch: Stretch,
  side: Side,
  depth: Depth,
) {
  spec from = stretch.start + done.size / depth.frame_bytes
  spec to = from + piece.size / depth.frame_bytes
  spec first = max(from - stretch.plan.advance.abs(), stretch.start)
  spec end = min(to + stretch.plan.advance.abs(), stretch.end)

  require done.size % depth.frame_bytes == 0, to <= stretch.end
  require follows_plan(piece, from - first, input, stretch.plan, side, depth)

  claim every reel: List<u8> {
    if stretch.end * depth.frame_bytes <= reel.size
        and input == reel[first * depth.frame_bytes..end * depth.frame_bytes]
        and starts_copy(done, stretch, reel, side, depth) {
      starts_copy(done + piece, stretch, reel, side, depth)
    }
  } by {
    copy_rules.piece_needs_only_its_reach(
      piece,
      from - stretch.start,
      first - stretch.start,
      end - stretch.start,
      bytes_of(stretch, reel, depth),
      stretch.plan,
      side,
      depth,
    )

    // So the piece is right for the whole stretch, and it follows on from what's done.
    copy_rules.pieces_join(done, piece, bytes_of(stretch, reel, depth), stretch.plan, side, depth)
  }
}

// Whether a draft is a header, and then the copy of a reel's first `count` stretches.
spec fn has_stretches(
  draft: Draft,
  header: [u8],
  count: Int,
  source: Source,
  stretches: [Stretch],
  method: Method,
) -> Bool {
  depth = method.depth
  0 <= count <= stretches.size
    and header.is_prefix_of(draft.contents)
    and draft.contents.size
      == header.size + (if count == 0 { 0 } else { stretches[count - 1].end }) * depth.frame_bytes
    and every reel: List<u8> {
      if io.holds(source.file.name, reel) and rules.cover(stretches, reel, method) {
        has_copied(draft.contents[header.size..], count, stretches, reel, draft.kind.side, depth)
      }
    }
}

// A draft that had a header and `count` stretches, and has gained the next, has one more.
proof fn stretch_is_next(
  draft: Draft,
  before: [u8],
  header: [u8],
  count: Int,
  stretches: [Stretch],
  method: Method,
) {
  spec (side, depth) = (draft.kind.side, method.depth)
  spec (done, next) = (before[header.size..], draft.contents[before.size..])

  require header.size <= before.size,
    before.is_prefix_of(draft.contents),
    0 <= count < stretches.size

  claim every reel: List<u8> {
    if rules.cover(stretches, reel, method) {
      stretches[count].end * depth.frame_bytes <= reel.size
    }
  } by {
    // No stretch ends after the last, which ends with the reel.
    if rules.cover(stretches, reel, method) {
      copy_rules.stretches_are_in_order(stretches, count, stretches.size - 1)
    }
  }

  claim every reel: List<u8> {
    if rules.cover(stretches, reel, method)
        and has_copied(done, count, stretches, reel, side, depth)
        and is_copy_of_stretch(next, stretches[count], reel, side, depth) {
      has_copied(draft.contents[header.size..], count + 1, stretches, reel, side, depth)
    }
  } by {
    // Adding a stretch leaves the earlier ones as they were.
    copy_rules.stretches_join(done, next, count, stretches, reel, side, depth)
  }
}
