import ./by_hand
import ./plan { Output, Stretch }
import ./report
import ./signals { encode, level }

fn rendered(left: [Int], right: [Int], plan: Plan, depth: Depth = :bits16) -> List<u8> {
  var frames = List.filled(left.size * depth.frame_bytes, u8(0))
  render(encode(left, right, depth), 0, plan, :left, depth, edit frames)
  frames
}

test "a flipped and moved track is averaged, and the left stands in where it ends" {
  (left, right) = (level(10, 0) + [-100, 0, 0, 7, -9], level(12, 0) + [103, 0, 0])
  both = level(10, 0) + [-102, 0, 0, 7, -9]
  expect rendered(left, right, Plan { flip: true, advance: 2, output: :combine })
    == encode(both, both)
}

test "the right track moves either way, and even out of a short stretch" {
  (advance, moved) = each((1, [20, 30, 3]), (-1, [1, 10, 20]), (5, [1, 2, 3]), (-5, [1, 2, 3]))
  expect rendered([1, 2, 3], [10, 20, 30], Plan { advance, output: :keep })
    == encode([1, 2, 3], moved)
}

test "the most negative sample is flipped to the most positive" {
  (depth, top) = each((Depth.bits16, 32_767), (Depth.bits24, 8_388_607))
  (left, right) = ([top, -top - 1], [-top - 1, top])
  expect rendered(left, right, Plan { flip: true, output: :keep }, depth)
    == encode(left, [top, -top], depth)
  expect rendered(left, right, Plan { flip: true, output: :combine }, depth)
    == encode(left, left, depth)
}

fn printed(plan: Plan) -> Text {
  row = report.rows("x", [Stretch { start: 0, end: 1, arrangement: :unclear, plan }], 1000)
  row.utf8_lossy().trim().split(',').last() else panic("a row ends with its plan")
}

type SmallDelay = Int where -9 <= it <= 9

test "any frames of a stretch are what its printed plan gives by hand" (
  frames: List<(i32, i32)>,
  skipped: u8,
  flip: Bool,
  advance: SmallDelay,
  output: Output,
  side: Side,
  depth: Depth,
) {
  plan = Plan { flip, advance, output }
  left = frames.map(frame => Int(frame.0) >> (32 - depth.bits))
  right = frames.map(frame => Int(frame.1) >> (32 - depth.bits))
  first = skipped % (frames.size + 1)
  expected = by_hand.follow(printed(plan), left, right, side, depth)[first * depth.frame_bytes..]
  var found = List.filled(expected.size, u8(0xaa))
  render(encode(left, right, depth), first, plan, side, depth, edit found)
  expect found == expected
}
