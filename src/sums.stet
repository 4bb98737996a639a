// Exact integer sums over a window of frames, by whichever vector code suits the processor.
import chip { VectorWidth }
import ./narrow
import ./pcm { Depth }
import ./wide16
import ./wide24

const delay_limit = 128

// How many frames one track may be ahead of the other.
pub type MaxDelay = Int where 0 <= it <= delay_limit
pub type Delay = Int where -delay_limit <= it <= delay_limit

pub data TrackSums { total: i128 = 0, energy: i128 = 0 }

// `products[max_delay + delay]` is the sum of `left[i] * right[i + delay]`, for each delay from
// `-max_delay` to `max_delay`. Only pairs that lie wholly inside the window count.
pub data Sums { frames: Size, left: TrackSums, right: TrackSums, products: List<i128> }

// The sums are the same at any `width`.
pub fn sum_window(bytes: [u8], depth: Depth, max_delay: MaxDelay, width: VectorWidth) -> Sums {
  require bytes.size % depth.frame_bytes == 0

  match (width, depth) {
    (:bytes64, :bits16) => wide16.sum_window(bytes, max_delay)
    (:bytes64, :bits24) => wide24.sum_window(bytes, max_delay)
    else => narrow.sum_window(bytes, depth, max_delay)
  }
}
