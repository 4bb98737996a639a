import ./evidence { Correlation }
import ./treble { Treble }

type Sound = voice | pulled_voice | soft_voice | duller_voice | bass

// `edge` is the whole window's correlation 32 frames off, and `frames` is its length.
fn Sound.relation(self, edge: Correlation, frames: Size) -> Relation {
  power = match self {
    :voice | :pulled_voice => 1000
    :soft_voice => 700
    :duller_voice | :bass => 100
  }

  fit = Fit { correlations: [900_000], best: 900_000, margin: 10_000, power }
  treble: Treble = match self {
    :pulled_voice => :differs(fit)
    :bass => :missing(fit)
    :voice | :soft_voice | :duller_voice => :agrees(fit)
  }

  Relation {
    likeness: :same,
    stereo_polarity: :normal,
    correlations: List.filled_by(65, i => if i == 0 { edge } else { 999_000 }),
    peak_agreement: 999_000,
    mono_alignment: Alignment { polarity: :normal, delay: 0 },
    treble,
    frames,
  }
}

fn last_heard(sounds: [Sound], edge: Correlation = 999_000, frames: Size = 24_000) -> Heard {
  var lulls = Lulls(), heard = Heard.in_full
  for sound in sounds { heard = lulls.hear(sound.relation(edge, frames)) }
  heard
}

test "a lull is half as bright as the voice, or just duller than one that the bass pulled" {
  expect last_heard([:duller_voice]) == :in_full
  expect last_heard([:voice, :duller_voice]) == :lull
  expect last_heard([:voice, :soft_voice]) == :in_full
  expect last_heard([:pulled_voice, :soft_voice]) == :lull
  expect last_heard([Sound.voice] + List.filled(40, Sound.duller_voice)) == :in_full
}

test "bass alone is an interlude for ten seconds after a voice" {
  first = each(Sound.voice, :pulled_voice)
  expect last_heard([:bass]) == :bass
  expect last_heard([first] + List.filled(20, Sound.bass)) == :interlude
  expect last_heard([first] + List.filled(21, Sound.bass)) == :bass
}

test "at a high rate, a dull voice isn't taken for bass" {
  (sound, low_rate, high_rate) =
    each((Sound.duller_voice, Heard.lull, Heard.in_full), (:bass, :interlude, :bass))
  expect last_heard([:voice, sound], edge: 800_000, frames: 24_000) == low_rate
  expect last_heard([:voice, sound], edge: 800_000, frames: 96_000) == high_rate
}
