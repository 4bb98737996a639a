// Reads a reel, a window at a time, and gathers the evidence.
import io
import system
import ./division { Divider }
import ./evidence { Evidence, is_evidence_of, judge, needs_products }
import ./pcm { Depth }
import ./plan { Survey }
import ./sums { MaxDelay, Width, glance, sum_window }
import ./tracks { Tracks }

part proofs/reel

// Frames a second.
pub type Rate = Int where 1000 <= it <= 768_000

// The seconds that a stretch has to last, or else it's folded into a neighbor.
pub type Shortest = Int where 0 <= it <= 3600

pub data Method {
  rate: Rate,
  depth: Depth,
  max_delay: MaxDelay,
  silent_power: Size,
  width: Width,
  shortest: Shortest = 0,
}

pub fn Method.shortest_frames(self) -> Size { @shortest * @rate }

pub fn Method.new_divider(self) -> Divider { Divider(@max_delay, is_for_folding: @shortest > 0) }

pub fn Method.window_frames(self) -> Size { @rate / 2 }

fn Method.window_bytes(self) -> Size {
  claim result == @window_size()

  @window_frames() * @depth.frame_bytes
}

pub spec fn Method.is_evidence(self, found: Evidence, window: [u8]) -> Bool {
  is_evidence_of(found, Tracks.of(window, @depth), @max_delay, @silent_power)
}

// What the claims mean by a reel's windows. Each is half a second long, but the last also takes
// the frames that are left over.
pub spec fn Method.window_size(self) -> Int {
  claim result >= 2000

  @rate / 2 * if @depth is :bits16 { 4 } else { 6 }
}

pub spec fn Method.window_count(self, reel: [u8]) -> Int { max(reel.size / @window_size(), 1) }

pub spec fn Method.window_of(self, reel: [u8], window: Int) -> [u8] {
  opaque

  start = window * @window_size()
  end = if window + 1 < @window_count(reel) { start + @window_size() } else { reel.size }
  if 0 <= start <= end <= reel.size { reel[start..end] } else { [] }
}

// Whether this is the evidence of a reel's windows from `first` on, each once and in order.
pub spec fn Method.are_windows_of(self, found: [Evidence], reel: [u8], first: Int) -> Bool {
  first + found.size <= @window_count(reel)
    and every i in 0..found.size { @is_evidence(found[i], @window_of(reel, first + i)) }
}

// Whether a survey has all of a reel's frames and windows.
pub spec fn Method.is_survey_of(self, survey: Survey, reel: [u8]) -> Bool {
  survey.frames * (if @depth is :bits16 { 4 } else { 6 }) == reel.size
    and survey.window_frames == @rate / 2
    and survey.divider.count == @window_count(reel)
    and @are_windows_of(survey.divider.windows, reel, 0)
}

// The delayed products are most of the work, and a pause or a dead track seldom needs them.
// A glance only chooses which sums to try first, so a wrong guess costs nothing but time.
fn Method.judge(self, window: [u8]) -> Evidence {
  claim @is_evidence(result, window)

  // Skipping the delayed products never changes the evidence.
  claim if sum_window(window, @depth, @max_delay, @width) returns all {
    if judge(window, @depth, all, @silent_power, @width) returns unskipped { result == unskipped }
  }

  if not needs_products(glance(window, @depth), @silent_power) {
    undelayed = sum_window(window, @depth, 0, @width)
    if not needs_products(undelayed, @silent_power) {
      return judge(window, @depth, undelayed, @silent_power, @width)
    }
  }

  judge(window, @depth, sum_window(window, @depth, @max_delay, @width), @silent_power, @width)
}

pub table Flaw | message: Str {
  empty        | "there are no samples"
  cut_short    | "the last frame is incomplete: check --bits, and that the file is whole"
  ends_early   | "reading it gave fewer bytes than its size"
  wav          | "this is a WAV file, and only raw samples can be read"
  aiff         | "this is an AIFF file, and only raw samples can be read"
  flac         | "this is a FLAC file, and only raw samples can be read"
}

const header_bytes = 12

// Wave64 starts with a GUID, where the other forms of WAV have a tag and a size.
const wave64_start: [u8] = ['r', 'i', 'f', 'f', 0x2e, 0x91, 0xcf, 0x11, 0xa5, 0xd6, 0x28, 0xdb]

fn is_wav(start: [u8]) -> Bool {
  has_tag = ["RIFF", "RIFX", "RF64", "BW64"].any(tag => start.starts_with(tag))
  (has_tag and start.slice(8, 12) == "WAVE".bytes) or start.starts_with(wave64_start)
}

fn is_aiff(start: [u8]) -> Bool {
  start.starts_with("FORM") and ["AIFF", "AIFC"].any(form => start.slice(8, 12) == form.bytes)
}

// A header would be read as sound, and could put every frame after it out of step.
fn header_flaw(start: [u8]) -> Flaw? {
  if is_wav(start) { return :wav }
  if is_aiff(start) { return :aiff }
  if start.starts_with("fLaC") { return :flac }
  none
}

// A faulty disk or share can report the end of a file too soon.
inline fn fill(edit input: io.Reader, wanted: Size, least_bytes: Int) -> Int {
  available = input.fill(wanted)
  if available < wanted and input.position() + available < least_bytes { fail Flaw.ends_early }
  available
}

// Reads any reel, from start to end. `least_bytes` is its size if that's known, and otherwise 0.
pub fn survey(take input: io.Reader, least_bytes: Int, method: Method) -> Survey {
  proved require input.position() == 0 and input.end == system.no_limit
  claim never uses files except [files.read]
  claim if succeeds { result.frames * method.depth.frame_bytes >= least_bytes }
  claim every reel: List<u8> {
    if succeeds and io.holds((old input).name, reel) {
      method.is_survey_of(result, reel) and header_flaw(reel) is none
    }
  }

  if fill(edit input, header_bytes, least_bytes) == 0 { fail Flaw.empty }
  if header_flaw(input.buffered()) is some(flaw) { fail flaw }

  window_bytes = method.window_bytes()
  var divider = method.new_divider(), frames = 0
  while fill(edit input, 2 * window_bytes, least_bytes) > 0 {
    invariant input.name == (old input).name and input.end == system.no_limit
    invariant input.position() == frames * method.depth.frame_bytes
    invariant every reel: List<u8> {
      if io.holds(input.name, reel) { method.has_read(divider, reel, input.position()) }
    }

    // A few frames can look like anything, so the last window takes whatever is left over.
    available = input.buffered().size
    size = if available >= 2 * window_bytes { window_bytes } else { available }
    if size % method.depth.frame_bytes != 0 { fail Flaw.cut_short }

    window = input.buffered()[..size]
    found = method.judge(window)
    prove every reel: List<u8> {
      if io.holds(input.name, reel) {
        method.is_next(window, reel, divider.count, input.position())
      }
    } by {
      window_is_next(method, window, reel, divider, input.position())
    }

    divider.add(found)
    frames += size / method.depth.frame_bytes
    input.skip(size)
  }

  Survey { frames, window_frames: method.window_frames(), divider }
}

// A reel in an ordinary file, whose windows can be read in any order and by any core.
pub type ReelFile { file: io.File, size: Size, pub readonly windows: Size }

pub spec fn ReelFile.name(self) -> Str { @file.name }

// Whether this was opened for a reel of this size.
pub spec fn ReelFile.fits(self, reel: [u8], method: Method) -> Bool {
  @size == reel.size
    and @size % method.depth.frame_bytes == 0
    and @windows == method.window_count(reel)
}

// Returns none unless this is an ordinary file, with several windows and no flaw. Any other reel is
// for `survey`, which also says what's wrong with it.
pub fn open(path: Path, method: Method) -> ReelFile? {
  claim never uses files except [files.read]
  claim if result is some(file) { file.name() == path.display() and file.windows >= 2 }
  claim every reel: List<u8> {
    if result is some(file) and io.holds(path.display(), reel) {
      file.fits(reel, method) and header_flaw(reel) is none
    }
  }

  {
    // Opening a named pipe and closing it again would end its writer.
    stat = try io.stat(path)
    if stat.kind is not :file or stat.size < 2 * method.window_bytes() { return none }
    file = io.open(path)
    size = file.size()
    windows = size / method.window_bytes()
    if windows < 2 or size % method.depth.frame_bytes != 0 { return none }
    if header_flaw(try file.read_exact(0, header_bytes)) is not none { return none }
    some(ReelFile { file, size, windows })
  } catch _ {
    none
  }
}

// What was found in a reel's windows from `first` on. `reel_frames` counts those of the whole reel.
pub data Findings { reel_frames: Size, first: Size, windows: List<Evidence> }

pub spec fn Findings.are_of(self, reel: [u8], method: Method) -> Bool {
  @reel_frames * method.depth.frame_bytes == reel.size
    and method.are_windows_of(@windows, reel, @first)
}

// A reel's parts have to be added each once, and in order.
pub fn Findings.add_to(self, edit divider: Divider) {
  require @first == divider.count
  claim divider.windows == old divider.windows + @windows

  for window in @windows { divider.add(window) }
}

// Below this size, a read costs more in overhead than in copying.
const least_read_bytes = 64 * 1024

// Reads the windows from `first` up to but not including `end`.
pub fn ReelFile.read(self, first: Size, end: Size, method: Method) -> Findings {
  require first <= end <= @windows
  claim never uses files except [files.read]
  claim if succeeds { result.first == first and result.windows.size == end - first }
  claim every reel: List<u8> {
    if succeeds and io.holds(@name(), reel) and @fits(reel, method) { result.are_of(reel, method) }
  }

  step = least_read_bytes.ceil_div(method.window_bytes())
  var buffer = List<u8>(), windows = List<Evidence>()
  for from in first..end by step {
    invariant windows.size == min(from, end) - first
    invariant every reel: List<u8> {
      if io.holds(@name(), reel) and @fits(reel, method) {
        method.are_windows_of(windows, reel, first)
      }
    }

    to = min(from + step, end)
    at = @boundary(from, method)
    size = @boundary(to, method) - at
    buffer.grow_to(size, 0)

    // A file that has become shorter is busy, as it is for a Reader.
    if @file.read_at(at, edit buffer[..size]) < size { fail @file.error(:busy) }
    for i in from..to {
      invariant windows.size == i - first
      invariant every reel: List<u8> {
        if io.holds(@name(), reel) and @fits(reel, method) {
          method.are_windows_of(windows, reel, first)
        }
      }

      window = buffer[@boundary(i, method) - at..@boundary(i + 1, method) - at]
      prove every reel: List<u8> {
        if io.holds(@name(), reel) and @fits(reel, method) { window == method.window_of(reel, i) }
      }

      windows.push(method.judge(window))
    }
  }

  Findings { reel_frames: @size / method.depth.frame_bytes, first, windows }
}

// The byte at which a window starts, or the file's end for the one after the last.
fn ReelFile.boundary(self, window: Size, method: Method) -> Size {
  if window < @windows { window * method.window_bytes() } else { @size }
}
