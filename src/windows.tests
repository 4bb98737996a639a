// Made-up evidence, and reels of it, for the tests. Its delays run from -1 to 1.
import ./arrangement { Arrangement }
import ./division { Divider }
import ./evidence { Alignment, Correlation, Evidence, Likeness, Polarity, Relation }
import ./plan { Stretch, Survey, plan_reel }
import ./treble { Fit, Treble }

pub const in_line = Arrangement.mono(Alignment { polarity: :normal, delay: 0 })
pub const late = Arrangement.mono(Alignment { polarity: :normal, delay: 1 })
pub const flipped = Arrangement.mono(Alignment { polarity: :reversed, delay: 0 })

pub type Window =
  | silence
  | faint_left
  | faint_right
  | faint_reversed  // Only the left track sounds.
  | left_only
  | right_only
  | programs
  | mono
  | hissy_mono
  | early_mono
  | late_mono
  | late_bass
  | voice
  | soft_voice  // It has no delay, but the bass under it is late.
  | reversed_mono
  | stereo
  | reversed_stereo
  | pitch
  | reversed_pitch

pub fn Window.evidence(self) -> Evidence {
  match self {
    :silence => :silent
    :faint_left => :faint(:left, [0, 0, 0])
    :faint_right => :faint(:right, [0, 0, 0])
    :faint_reversed => :faint(:left, [-900_000, -999_000, -900_000])
    :left_only => :one_sided(:left)
    :right_only => :one_sided(:right)
    :programs => :unrelated
    :mono => related(:same, [900, 999, 900])
    :hissy_mono => related(:close, [700, 800, 700])
    :early_mono => related(:same, [999, 900, 700])
    :late_mono => related(:same, [700, 900, 999])
    :late_bass => related(:same, [990, 993, 995], treble: :missing(fit([500, 500, 500], 100)))
    :voice => related(:same, [997, 999, 997], treble: :agrees(fit([700, 900, 700], 1000)))
    :soft_voice => related(:same, [990, 993, 995], treble: :agrees(fit([480, 500, 490], 250)))
    :reversed_mono => related(:same, [-900, -999, -900])
    :stereo => related(:similar, [200, 600, 500])
    :reversed_stereo => related(:similar, [-200, -600, -500])
    :pitch => :steady_pitch([-990_000, 920_000, 300_000])
    :reversed_pitch => :steady_pitch([990_000, -920_000, -300_000])
  }
}

fn fit(thousandths: [Int], power: Size) -> Fit {
  correlations: List<Correlation> = List.filled_by(3, i => thousandths[i] * 1000)
  Fit { correlations, best: correlations[1], margin: 60_000, power }
}

fn related(likeness: Likeness, thousandths: [Int], take treble: Treble = :unmeasured) -> Evidence {
  polarity: Polarity = if thousandths[1] < 0 { :reversed } else { :normal }
  :related(Relation {
    likeness,
    stereo_polarity: polarity,
    treble,
    mono_alignment: Alignment {
      polarity,
      delay: (thousandths.find_max_by(n => n.abs()) else 1) - 1,
    },
    correlations: List.filled_by(3, i => thousandths[i] * 1000),
    peak_agreement: 1000 * (thousandths.map(n => n.abs()).max() else 0),
  })
}

// Spells out passages, each of which is a kind of window with its count.
pub fn repeated(passages: [(Window, Int)]) -> List<Window> {
  passages.flat_map(((window, count)) => List.filled(count, window))
}

// The windows in a generated passage.
pub type Count = Int where 1 <= it <= 40

// Spells out generated passages. There may be none, so the reel always has one more window.
pub fn generated_reel(passages: [(Window, Count)], last: Window) -> List<Window> {
  repeated(passages.map(((window, count)) => (window, Int(count)))) + [last]
}

pub fn divider_of(windows: [Window], is_for_folding: Bool = false) -> Divider {
  var divider = Divider(1, is_for_folding)
  for window in windows { divider.add(window.evidence()) }
  divider
}

// Each window has 10 frames, and the last has `left_over` more.
pub fn planned(windows: [Window], shortest: Size = 0, left_over: Size = 0) -> List<Stretch> {
  divider = divider_of(windows, is_for_folding: shortest > 0)
  plan_reel(Survey { frames: windows.size * 10 + left_over, window_frames: 10, divider }, shortest)
}
