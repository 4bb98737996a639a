// Checks a mono window's delay against its treble.
//
// Two channels seldom roll off their bass alike, and that can shift the bass by many frames. Loud
// bass then decides the whole window's correlation, though a wrong delay only cancels treble. The
// *treble* here is the steps between nearby samples, which favor a sound by 6 dB an octave.
import ./evidence { Correlation, perfect }
import ./pcm { Depth }
import ./sums { MaxDelay, Width, sum_window }

// The treble's correlation at each delay, and the best of them in the window's polarity. Sound that
// the tracks don't share, such as hiss, hardly ever parts two of them by as much as `margin`.
// `power` is the mean square of the louder track's steps, rounded up.
pub data Fit { correlations: List<Correlation>, best: Correlation, margin: Margin, power: Size }

type Margin = Int where it > 0

pub type Treble =
  | unmeasured
  | agrees(Fit)   // it has nothing against the delay that fits the whole window
  | differs(Fit)  // it clearly fits another
  | missing(Fit)  // the window has only bass, which says little about the delay

// The whole window's best delay is at index `at` of its `correlations`. `sign` is its polarity.
type Whole { correlations: [Correlation], at: Size, sign: Int }

// A step spans this many frames. Against white hiss, that shows a voice 6 dB better than one does.
const step_frames = 2

// Most windows are settled by a sample of about this many of their steps.
const sample_frames = 768

pub fn compare(window: [u8], depth: Depth, correlations: [Correlation], width: Width) -> Treble {
  at = correlations.find_max_by(one => one.abs()) else panic("delay 0 is always measured")
  whole = Whole { correlations, at, sign: correlations[at].sign() }
  max_delay = correlations.size / 2
  paired = window.size / depth.frame_bytes - step_frames - 2 * max_delay
  if max_delay == 0 or paired <= 0 { return :unmeasured }

  if paired > 4 * sample_frames {
    block = max(64, 2 * max_delay)
    fit = Steps(window, depth, max_delay, sample_frames / block, block).fit(whole.sign, width)

    // A sample's margin is wide, so a lead of much less is worth a look at all of the steps.
    if 5 * whole.lead(fit) <= 3 * fit.margin { return whole.verdict(fit) }
  }

  whole.verdict(Steps(window, depth, max_delay, 1, paired).fit(whole.sign, width))
}

// A window's steps, in blocks from all over it. Each has `paired` frames of the left track, and
// `max_delay` more of the right on either side of them. So every delay pairs as many steps, and
// none pairs two blocks.
type Steps { bytes: List<u8>, depth: Depth, max_delay: MaxDelay, blocks: Size, paired: Size }

fn Steps.new(window: [u8], depth: Depth, max_delay: MaxDelay, blocks: Size, paired: Size) -> Steps {
  size = paired + 2 * max_delay
  spare = window.size / depth.frame_bytes - step_frames - size
  var bytes = List.filled(blocks * size * depth.frame_bytes, u8(0))
  for block in 0..blocks {
    first = spare * (2 * block + 1) / (2 * blocks)
    edit into = bytes[block * size * depth.frame_bytes..(block + 1) * size * depth.frame_bytes]
    halve_steps(window[first * depth.frame_bytes..], depth, edit into)
    for i in 0..max_delay {
      for frame in [i, size - 1 - i] {
        depth.set_frame(edit into, frame, 0, depth.frame_at(into, frame).1)
      }
    }
  }

  Steps { bytes, depth, max_delay, blocks, paired }
}

// A whole step might not fit in a sample.
simd fn halve_steps(frames: [u8], depth: Depth, edit into: [u8]) {
  require into.size + step_frames * depth.frame_bytes <= frames.size

  match depth {
    :bits16 => for i in 0..into.size / 2 {
      (before, after) = (frames.load_le16(2 * i), frames.load_le16(2 * i + 4 * step_frames))
      into.store_le16(2 * i, u16.wrap((i32(i16.wrap(after)) - i32(i16.wrap(before))) >> 1))
    }
    :bits24 => for i in 0..into.size / 6 {
      before = Depth.bits24.frame_at(frames, i)
      after = Depth.bits24.frame_at(frames, i + step_frames)
      Depth.bits24.set_frame(edit into, i, (after.0 - before.0) >> 1, (after.1 - before.1) >> 1)
    }
  }
}

// The right track's energy at this frame of each block.
fn Steps.right_energy_at(self, frame: Size) -> Int {
  var energy = 0
  for block in 0..@blocks {
    right = @depth.frame_at(@bytes, block * (@paired + 2 * @max_delay) + frame).1
    energy += right * right
  }

  energy
}

// Each delay is measured against just the steps that it pairs, or else swelling sound would seem
// late.
fn Steps.fit(self, sign: Int, width: Width) -> Fit {
  sums = sum_window(@bytes, @depth, @max_delay, width)
  tails = List.filled_by(2 * @max_delay, i => @right_energy_at(@paired + i))
  var right_energy = sums.right.energy - tails.sum(), correlations = List<Correlation>()
  for i, product in sums.products {
    if i > 0 { right_energy += tails[i - 1] - @right_energy_at(i - 1) }
    scale = (F64(sums.left.energy) * F64(right_energy) + 1.0).sqrt()
    correlations.push((F64(perfect) * F64(product) / scale).to_int_clamped(-perfect, perfect))
  }

  // The margin is about five standard deviations of white hiss, and at least 0.001.
  best = correlations.map(one => sign * one).max() else panic("delay 0 is always measured")
  margin = 10 * (perfect - best) / (@blocks * @paired).isqrt() + 1000
  power = Size(max(sums.left.energy, right_energy) / (@blocks * @paired) + 1)
  Fit { correlations, best, margin, power }
}

// How much better the treble fits its own best delay than the whole window's.
fn Whole.lead(self, fit: Fit) -> Int {
  here = @sign * fit.correlations[@at]
  if 0 < @at < fit.correlations.size - 1 {
    // A high note peaks between two frames, and a cycle later it may happen to peak nearer to one.
    (before, after) = (@sign * fit.correlations[@at - 1], @sign * fit.correlations[@at + 1])
    if here >= max(before, after) { return fit.best - here - (before - after).abs() / 2 }
  }

  fit.best - here
}

// A window has only bass if neither it nor its treble loses 3% within 8 frames of its delay.
pub const bass_frames = 8
const only_bass_loss = 30_000

fn Whole.verdict(self, fit: Fit) -> Treble {
  var is_bass = true
  for i in max(@at - bass_frames, 0)..min(@at + bass_frames + 1, @correlations.size) {
    is_bass = is_bass
      and @sign * (@correlations[@at] - @correlations[i]) <= only_bass_loss
      and fit.best - @sign * fit.correlations[i] <= only_bass_loss + fit.margin
  }

  if is_bass {
    :missing(fit)
  } else if @lead(fit) > fit.margin {
    :differs(fit)
  } else {
    :agrees(fit)
  }
}
