// What to do with each stretch of a reel to make its listening copy.
import ./arrangement { Arrangement }
import ./division { divide }
import ./evidence { Evidence, Side }
import ./sums { MaxDelay }

pub type Output =
  | keep  // both channels, side by side
  | keep_only(Side)
  | combine   // their average
  | separate  // each as its own copy

// The right channel is flipped, and moved `advance` frames earlier, before the output is made.
pub data Plan { flip: Bool = false, advance: Int = 0, output: Output }

// Stereo is never realigned, since its delay may be the spacing of the microphones.
pub fn plan_for(arrangement: Arrangement) -> Plan {
  match arrangement {
    :silent | :unclear => Plan { output: :keep }
    :stereo(polarity) => Plan { flip: polarity is :reversed, output: :keep }
    :unrelated => Plan { output: :separate }
    :mono(alignment) => Plan {
      flip: alignment.polarity is :reversed,
      advance: alignment.delay,
      output: :combine,
    }
    :dead(:left) => Plan { output: :keep_only(:right) }
    :dead(:right) => Plan { output: :keep_only(:left) }
  }
}

// The evidence of each window of a reel. A window has `window_frames` frames, apart from the last,
// which runs to the reel's end.
pub data Survey { frames: Size, window_frames: Size, windows: List<Evidence> }
  where window_frames > 0, windows.size > 0, (windows.size - 1) * window_frames < frames

// The frame at which a window starts, or the reel's end for the one after the last.
fn Survey.boundary(self, window: Size) -> Size {
  if window < @windows.size { window * @window_frames } else { @frames }
}

// The frames from `start` up to but not including `end`.
pub data Stretch { start: Size, end: Size, arrangement: Arrangement, plan: Plan }

pub fn plan_reel(survey: Survey, max_delay: MaxDelay) -> List<Stretch> {
  divide(survey.windows, max_delay).map(run => Stretch {
    start: survey.boundary(run.first),
    end: survey.boundary(run.end),
    arrangement: run.arrangement,
    plan: plan_for(run.arrangement),
  })
}
