// Follows a plan as it's printed, a step at a time on whole tracks, as someone would in an editor.
import ./evidence { Side }
import ./pcm { Depth }
import ./signals { encode }

// Returns the frames of one stretch's copy.
pub fn follow(
  steps: Str,
  left: [Int],
  right: [Int],
  side: Side,
  depth: Depth = :bits16,
) -> List<u8> {
  lowest = -(1 << (depth.bits - 1))
  var a = copy left, b = copy right
  for step in steps.split(';') {
    match step.words().list() {
      ["flip", "right"] => b = b.map(sample => if sample == lowest { -lowest - 1 } else { -sample })
      ["realign", "right", count, direction] => {
        gap = min(count.to_int() else panic("a delay is a number"), a.size)
        b = if direction == "earlier" {
          b[gap..] + a.last_items(gap)
        } else {
          a.first_items(gap) + b[..b.size - gap]
        }
      }
      ["combine"] => {
        a = List.filled_by(a.size, i => (a[i] + b[i]).floor_div(2))
        b = a
      }
      ["keep", "both"] => {}
      ["keep", "left"] => b = a
      ["keep", "right"] => a = b
      ["separate"] => if side is :left { b = a } else { a = b }
      else => panic("no plan has the step {step}")
    }
  }

  encode(a, b, depth)
}
