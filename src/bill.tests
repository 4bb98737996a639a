import random { Rng }
import ./evidence { Alignment, Correlation, Likeness, Polarity, Relation }
import ./plain_bill { plain_totals }
import ./treble { Fit, Treble }

// This is more than the 8 frames within which bass is judged at 48 kHz.
const longest_delay = 10

// Correlations that peak at `top` near `best`, and lose about `fall` for each frame away from it.
fn peak(edit rng: Rng, best: Alignment, top: Int, fall: Int) -> List<Correlation> {
  List.filled_by(2 * longest_delay + 1, i => {
    distance = (i - longest_delay - best.delay).abs()
    loss = if distance == 0 { 0 } else { distance * fall + rng.between(0, fall) }
    Correlation(best.polarity.sign() * max(top - loss, -top))
  })
}

fn one_of<T: Copy>(edit rng: Rng, items: [T]) -> T { items[rng.below(items.size)] }

fn moved(edit rng: Rng, alignment: Alignment, most: Int) -> Alignment {
  delay = (alignment.delay + rng.between(-most, most)).clamp(-longest_delay, longest_delay)
  Alignment { ..alignment, delay }
}

// A related window of any kind, whose best alignment is near this one.
fn any_relation(edit rng: Rng, near: Alignment, frames: Size) -> Relation {
  whole = moved(edit rng, near, one_of(edit rng, [1, 1, 3]))
  voice = moved(edit rng, whole, one_of(edit rng, [0, 0, 1]))
  top = one_of(edit rng, [999_900, 995_000, 980_000, 980_000, 800_000])
  likeness: Likeness = if top > 970_000 { :same } else { one_of(edit rng, [:close, :similar]) }
  fit = Fit {
    correlations: peak(edit rng, voice, 700_000, rng.between(1, 30_000)),
    best: 700_000,
    margin: rng.between(1000, 40_000),
    power: Size(rng.between(10, 40).pow(2)),
  }

  treble: Treble = if likeness is :similar {
    :unmeasured
  } else {
    one_of(edit rng, [:agrees(fit), :agrees(fit), :differs(fit), :missing(fit), :missing(fit)])
  }

  fall = one_of(edit rng, [5, 1000, 7000, 9000, 200_000])
  Relation {
    likeness,
    stereo_polarity: whole.polarity,
    correlations: peak(edit rng, whole, top, fall),
    peak_agreement: top,
    treble,
    mono_alignment: if treble is :differs(_) { voice } else { whole },
    power: Size(rng.between(1000, 2000)),
    frames,
  }
}

// Passages of like windows, some of which outlast the waits for wander and after a voice.
fn any_reel(edit rng: Rng, near: Alignment) -> List<Relation> {
  frames = one_of<Size>(edit rng, [500, 24_000, 27_000, 96_000])
  var windows = List<Relation>()
  while windows.size < 60 {
    polarity = if rng.chance(0.1) { one_of(edit rng, Polarity.all) } else { near.polarity }
    window = any_relation(edit rng, Alignment { ..near, polarity }, frames)
    windows.grow_by(one_of<Size>(edit rng, [1, 1, 1, 2, 3, 10, 22]), window)
  }

  windows
}

fn totals(windows: [Relation], first: Size, alignment: Alignment) -> List<Int> {
  var prices = Prices(longest_delay), bill = Bill(), total = 0, found = List<Int>()
  for i, relation in windows {
    // Other windows come in between, and change nothing.
    for window in [Evidence.silent, :related(relation)] {
      prices.advance(window)
      if i >= first { total += bill.charge(:mono(alignment), window, prices) }
    }

    if i >= first { found.push(total) }
  }

  found
}

test "a run of mono is charged what the plain version says, after each window" (seed: u64) {
  var rng = random.new(seed)
  for _ in 0..10 {
    middle = Alignment { polarity: one_of(edit rng, Polarity.all), delay: 0 }
    alignment = moved(edit rng, middle, longest_delay + 2)
    windows = any_reel(edit rng, alignment)
    first = Size(rng.below(30))
    expect totals(windows, first, alignment) == plain_totals(windows, first, alignment)
  }
}
