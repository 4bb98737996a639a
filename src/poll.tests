// Each window is given by how much its treble favors the rival, in margins, and by its power.
fn outcome_of(passages: [(F64, Size, Size)]) -> Outcome {
  var poll = Poll()
  for (lead, power, count) in passages {
    rival = 500_000 + (5000.0 * lead).to_int_clamped(-500_000, 500_000)
    fit = Fit {
      correlations: [0, 500_000, rival],
      best: max(500_000, rival),
      margin: 10_000,
      power,
    }

    for _ in 0..count { poll.add(Vote(fit, 1, 1)) }
  }

  poll.outcome()
}

test "a lead that hiss could give one window is clear once many windows show it" {
  expect outcome_of([]) == :drawn
  expect outcome_of([(each(-0.2, 0.2), 100, 5)]) == :drawn
  expect outcome_of([(-0.2, 100, 7)]) == :won
  expect outcome_of([(0.2, 100, 7)]) == :lost(1.0)
}

test "wander between two delays is a draw, however long it lasts" {
  expect outcome_of([(10.0, 100, 6000), (-10.0, 100, 4000)]) == :drawn
}

test "a voice outvotes longer sound that's much softer, and a short burst that's louder" {
  expect outcome_of([(-10.0, 10_000, 10), (10.0, 100, 30)]) == :won
  expect outcome_of([(-10.0, 100, 120), (10.0, 10_000, 4)]) == :won
}
