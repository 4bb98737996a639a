// Reads a reel, a window at a time, and gathers the evidence.
import chip { VectorWidth }
import io
import ./evidence { Evidence, judge }
import ./pcm { Depth }
import ./plan { Survey }
import ./sums { MaxDelay, sum_window }

// Frames a second.
pub type Rate = Int where 1000 <= it <= 768_000

pub data Method {
  rate: Rate,
  depth: Depth,
  max_delay: MaxDelay,
  silent_power: Size,
  width: VectorWidth,
}

pub table Flaw | message: Str {
  empty        | "there are no samples"
  cut_short    | "the last frame is incomplete: check --bits, and that the file is whole"
  has_header   | "this is a WAV file, and only raw samples can be read"
}

// A header would be read as sound, and could put every frame after it out of step.
fn is_wav(start: [u8]) -> Bool {
  ["RIFF", "RF64", "BW64"].any(tag => start.starts_with(tag)) and start.slice(8, 12) == "WAVE".bytes
}

pub fn survey(take input: io.Reader, method: Method) -> Survey {
  if input.fill(12) == 0 { fail Flaw.empty }
  if is_wav(input.buffered()) { fail Flaw.has_header }

  window_frames = method.rate / 2
  window_bytes = window_frames * method.depth.frame_bytes
  var windows = List<Evidence>(), frames = 0
  while input.fill(2 * window_bytes) > 0 {
    // A few frames can look like anything, so the last window takes whatever is left over.
    available = input.buffered().size
    size = if available >= 2 * window_bytes { window_bytes } else { available }
    if size % method.depth.frame_bytes != 0 { fail Flaw.cut_short }

    sums = sum_window(input.buffered()[..size], method.depth, method.max_delay, method.width)
    windows.push(judge(sums, method.silent_power))
    frames += sums.frames
    input.skip(size)
  }

  Survey { frames, window_frames, windows }
}
