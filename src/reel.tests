import ./signals { delayed, encode_as_loud, level, mixed, noise }

const frames = 640

// A glance reads every 20th frame here. So it takes `seen` for louder than it is, and misses
// `unseen` altogether.
fn tracks(peak: Int, seed: u64) -> List<List<Int>> {
  sound = noise(frames, peak, seed)
  seen = List.filled_by(frames, i => if i % 20 == 0 { sound[i] } else { 0 })
  unseen = List.filled_by(frames, i => sound[i] - seen[i])
  [sound, seen, unseen, mixed(delayed(sound, 2), level(frames, 3000))]
}

test "skipping the products never changes the evidence" (
  left_peak: u8,
  right_peak: u8,
  is_shared: Bool,
  depth: Depth,
  width: Width,
) {
  method = Method { rate: 1000, depth, max_delay: 3, silent_power: depth.power_at(-50), width }
  for left in tracks(Int(left_peak).pow(2) / 4, 1) {
    for right in tracks(Int(right_peak).pow(2) / 4, if is_shared { 1 } else { 2 }) {
      window = encode_as_loud(left, right, depth)
      expect method.judge(window)
        == judge(window, depth, sum_window(window, depth, 3, width), method.silent_power, width)
    }
  }
}
