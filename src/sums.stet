// Exact integer sums over a window of frames, by whichever vector code suits the processor.
import ./narrow
import ./pcm { Depth }
import ./plain { are_sums_of }
import ./wide16
import ./wide24

// Which vector code to run. The wide code is very slow on a processor without AVX-512.
pub type Width = narrow | wide

const delay_limit = 128

// How many frames one track may be ahead of the other.
pub type MaxDelay = Int where 0 <= it <= delay_limit
pub type Delay = Int where -delay_limit <= it <= delay_limit

pub data TrackSums { total: i128 = 0, energy: i128 = 0 }

// `products[max_delay + delay]` is the sum of `left[i] * right[i + delay]`, for each delay from
// `-max_delay` to `max_delay`. Only pairs that lie wholly inside the window count.
pub data Sums { frames: Size, left: TrackSums, right: TrackSums, products: List<i128> }

// Sums that nothing has been added to yet.
pub fn Sums.new(frames: Size, max_delay: MaxDelay) -> Sums {
  products = List.filled(2 * max_delay + 1, i128(0))
  Sums { frames, left: TrackSums {}, right: TrackSums {}, products }
}

const glance_frames = 32

// The sums at delay 0 of just a few frames from all over a window, as a cheap guess at its levels.
pub fn glance(bytes: [u8], depth: Depth) -> Sums {
  require bytes.size >= depth.frame_bytes

  frames = bytes.size / depth.frame_bytes
  var left_total = 0, left_energy = 0, right_total = 0, right_energy = 0, product = 0
  for i in 0..glance_frames {
    (left, right) = depth.frame_at(bytes, i * frames / glance_frames)
    left_total += left
    left_energy += left * left
    right_total += right
    right_energy += right * right
    product += left * right
  }

  Sums {
    frames: glance_frames,
    left: TrackSums { total: left_total, energy: left_energy },
    right: TrackSums { total: right_total, energy: right_energy },
    products: [product],
  }
}

pub fn sum_window(bytes: [u8], depth: Depth, max_delay: MaxDelay, width: Width) -> Sums {
  require bytes.size % depth.frame_bytes == 0

  // The sums are exactly the plain version's, at any `width`.
  claim are_sums_of(result, bytes, depth, max_delay)

  match (width, depth) {
    (:wide, :bits16) => wide16.sum_window(bytes, max_delay)
    (:wide, :bits24) => wide24.sum_window(bytes, max_delay)
    (:narrow, _) => narrow.sum_window(bytes, depth, max_delay)
  }
}
