// The plain version of what a run of mono is charged. It follows one alignment at a time through a
// whole reel, and shares neither code nor constants with the program, so it notices a slip there.
import ./evidence { Alignment, Correlation, Relation }
import ./treble { Fit }

fn fit_of(window: Relation) -> Fit? {
  :agrees(fit) | :differs(fit) | :missing(fit) = window.treble else return none
  fit
}

// The correlation `later` frames after an alignment's delay, in its polarity, if that was tried.
fn at(correlations: [Correlation], alignment: Alignment, later: Int = 0) -> Int? {
  correlation = try correlations.get(correlations.size / 2 + alignment.delay + later)
  if alignment.polarity is :normal { correlation } else { -correlation }
}

// How much better the treble fits one frame to this side of an alignment, if that was tried.
fn lead(fit: Fit, alignment: Alignment, side: Int) -> Int? {
  step = (try at(fit.correlations, alignment, side)) - (try at(fit.correlations, alignment))
  behind = at(fit.correlations, alignment, -side) else return 2 * step
  beyond = at(fit.correlations, alignment, 2 * side) else return 2 * step
  step + beyond - behind
}

fn weight(fit: Fit, ahead: Int) -> F64 { (F64(ahead.abs()) * F64(fit.power)).sqrt() }
fn doubt(fit: Fit) -> F64 { 1.2 * F64(fit.margin) * F64(fit.power) }

fn is_pulled(window: Relation, fit: Fit) -> Bool {
  window.treble is :differs(_) or [-1, 1].any(side => {
    lead(fit, window.mono_alignment, side) is some(ahead)
      and ahead > 0
      and weight(fit, ahead) * weight(fit, ahead) > doubt(fit)
  })
}

fn is_mostly_bass(window: Relation) -> Bool {
  reach = max(2 * window.frames / 6000, 8)
  every later in -reach..=reach {
    at(window.correlations, window.mono_alignment, later) is not some(one)
      or one.abs() >= window.peak_agreement - 80_000
  }
}

// A window, whether it counts as only bass, and whether that's soon after a voice.
data Marked { window: Relation, is_bass: Bool, is_after_voice: Bool = false }

fn marked(windows: [Relation]) -> List<Marked> {
  var all = List<Marked>(), bar = 0.0, last_voice = -100, last_pull = -100, now = 0
  for window in windows {
    var one = Marked { window, is_bass: window.treble is :missing(_) }
    if fit_of(window) is some(fit) {
      now += 1
      brightness = F64(fit.power) * F64(fit.best) / F64(window.power)
      is_dull = brightness < bar
      if one.is_bass {
        one.is_after_voice =
          is_mostly_bass(window) and (now - last_pull <= 20 or (is_dull and now - last_voice <= 20))
      } else {
        bar = max(0.93 * bar, brightness * if is_pulled(window, fit) { 1.0 } else { 0.5 })
        one.is_bass = is_dull and window.treble is :agrees(_) and is_mostly_bass(window)
        if not one.is_bass { last_voice = now }
        if not one.is_bass and is_pulled(window, fit) { last_pull = now }
      }
    }

    all.push(one)
  }

  all
}

fn misfit(one: Marked, alignment: Alignment, here: Int) -> Int {
  window = one.window
  if window.treble is :differs(fit) {
    treble = at(fit.correlations, alignment) else panic("the treble has each delay")
    return max(100 * (fit.best - treble) / fit.margin, 0)
  }

  worse = 200 * (window.peak_agreement - here) / (1_001_000 - window.peak_agreement)
  if one.is_bass { return min(worse, 60) }
  if worse == 0 and window.likeness is :same and alignment != window.mono_alignment {
    1
  } else {
    worse
  }
}

// What each window costs an alignment, before any poll.
fn prices(all: [Marked], alignment: Alignment) -> List<Int> {
  var found = List<Int>(), side = 0, count = 0
  for one in all {
    here = at(one.window.correlations, alignment) else panic("the window has each delay")
    worse = misfit(one, alignment, here)
    off = one.window.mono_alignment.delay - alignment.delay
    if here < 300_000 {
      found.push(1000)
    } else if one.window.likeness is :similar {
      found.push(min(worse, 300) + 500)
    } else if one.is_after_voice {
      found.push(min(worse, 300).ceil_div(10))
    } else if one.window.mono_alignment.polarity != alignment.polarity or off.abs() > 1 {
      found.push(min(worse, 300))
    } else {
      if off != 0 and (count == 0 or off == side) {
        (side, count) = (off, min(count + 1, 9))
      } else if not one.is_bass {
        (side, count) = if off == 0 { (side, max(count - 4, 0)) } else { (off, 1) }
      }

      found.push(if count == 9 { min(worse, 300) } else { (9 * worse).ceil_div(worse + 200) })
    }
  }

  found
}

// The weight of the votes for a run's delay and for a rival's, and how many the rival had.
data Tally { own: F64 = 0.0, rival: F64 = 0.0, doubt: F64 = 0.0, votes: Int = 0, against: Int = 0 }

fn tally(run: [Marked], alignment: Alignment, side: Int) -> Tally {
  var sum = Tally {}
  for one in run {
    if one.is_bass or one.window.mono_alignment.polarity != alignment.polarity { continue }
    fit = fit_of(one.window) else continue
    ahead = lead(fit, alignment, side) else continue
    (sum.votes, sum.doubt) = (sum.votes + 1, sum.doubt + doubt(fit))
    if ahead > 0 {
      (sum.rival, sum.against) = (sum.rival + weight(fit, ahead), sum.against + 1)
    } else {
      sum.own += weight(fit, ahead)
    }
  }

  sum
}

// What a run that starts at window `first` has been charged in all, after each of its windows.
pub fn plain_totals(windows: [Relation], first: Size, alignment: Alignment) -> List<Int> {
  all = marked(windows)
  own_prices = prices(all, alignment)
  rivals = [-1, 1]
    .filter(side => at(windows[0].correlations, alignment, side) is not none)
    .map(side => (side, prices(all, Alignment { ..alignment, delay: alignment.delay + side })))

  var totals = List<Int>()
  for end in first + 1..=windows.size {
    var least = own_prices[first..end].sum(), extra = 0
    for (side, rival_prices) in rivals {
      sum = tally(all[first..end], alignment, side)
      (gap, smaller) = ((sum.own - sum.rival).abs(), min(sum.own, sum.rival))
      if gap <= smaller or gap * gap <= sum.doubt { continue }
      if sum.own > sum.rival {
        least = min(least, rival_prices[first..end].sum() + 5 * sum.against - 1)
      } else {
        extra += ((gap - smaller) / (sum.own + sum.rival) * F64(90 * sum.votes)).to_int_clamped(0)
      }
    }

    totals.push(least + extra)
  }

  totals
}
