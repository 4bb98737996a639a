part of reel

// Whether a divider has just the windows before this byte of a reel.
spec fn Method.has_read(self, divider: Divider, reel: [u8], position: Int) -> Bool {
  @are_windows_of(divider.windows, reel, 0)
    and reel.size > 0
    and @is_boundary(position, reel, divider.count)
}

// Whether a window starts at this byte, or if it's the one after the last, whether the reel ends
// there.
spec fn Method.is_boundary(self, position: Int, reel: [u8], window: Int) -> Bool {
  if window < @window_count(reel) {
    position == window * @window_size() and position < reel.size
  } else {
    position == reel.size
  }
}

spec fn Method.is_next(self, window: [u8], reel: [u8], count: Int, position: Int) -> Bool {
  count < @window_count(reel)
    and window == @window_of(reel, count)
    and @is_boundary(position + window.size, reel, count + 1)
}

proof fn window_is_next(method: Method, window: [u8], reel: [u8], divider: Divider, position: Int) {
  spec rest = reel.size - position

  require method.has_read(divider, reel, position),
    window.size > 0,
    0 <= position,
    window.size <= rest
  require window == reel[position..position + window.size]
  require window.size == if rest >= 2 * method.window_size() { method.window_size() } else { rest }

  claim method.is_next(window, reel, divider.count, position)
}
