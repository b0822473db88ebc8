import ./measurement { Unmeasured }

// Returns a result whose change and error are given in percent.
pub fn percent(change: F64, error: F64) -> Measurement {
  :measured(Match { change: change / 100.0, quality: 0.9, error: error / 100.0 })
}

pub fn doubted(reason: Doubt) -> Measurement {
  :unmeasured(Unmeasured { reason, quality: if reason is :no_windows { none } else { 0.4 } })
}

// Whether the figure has this change and error, in percent and to six places.
pub fn reads(figure: Figure, change: F64, error: F64) -> Bool {
  figure.outcome is :measured(found)
    and (100.0 * found.change).is_near(change, 5e-7)
    and (100.0 * found.error).is_near(error, 5e-7)
}

fn exactly(change: F64, error: F64) -> Measurement {
  :measured(Match { change, quality: 1.0, error })
}

test "pairs that agree narrow the error, and pairs that disagree widen it" {
  (first, second) = (percent(-0.10, 0.01), percent(-0.12, 0.02))
  expect reads(figure_of([first, second, percent(-0.11, 0.02)], 2), -0.105, 0.008165)
  expect reads(figure_of([first, second, percent(0.04, 0.02)], 2), -0.08, 0.038297)
}

test "one pair alone keeps its own change and error" {
  (change, error) = (each(-0.5, 0.0013, 0.5), each(1e-6, 0.00037, F64.max_value()))
  expect figure_of([exactly(change, error)], 1).outcome == :measured(Estimate { change, error })
}

test "rounding doesn't take the mean of equal changes away from them" {
  (change, count, error) = (each(0.1, -0.1, 0.0007), each(2..12), each(0.001, 0.003))
  results = List.filled_by(count, i => exactly(change, error * F64(1 + i / 3)))
  expect figure_of(results, 1).outcome is :measured(found) and found.change == change
}

test "huge errors still weigh as they should" {
  expect figure_of([exactly(0.1, 3e300), exactly(0.35, 4e300)], 2).outcome is :measured(both)
    and both.change.is_near(0.19, 1e-15)
    and both.error.is_near(2.4e300, 1e286)
  expect figure_of([exactly(0.1, F64.max_value()), exactly(0.002, 1e-6)], 2).outcome
    == :measured(Estimate { change: 0.002, error: 1e-6 })
}

test "pairs at the search limit outvote as many measured ones, before too few are noticed" {
  (measured, at_limit, min_pairs) = (each(0..4), each(0..4), each(1..5))
  results = List.filled(measured, percent(-0.1, 0.01))
    + List.filled(at_limit, doubted(:at_search_limit))
    + [doubted(:poor_match), doubted(:too_uncertain), doubted(:no_windows)]
  outcome = figure_of(results, min_pairs).outcome
  if at_limit >= max(measured, 1) {
    expect outcome == :unmeasured(:at_search_limit)
  } else if measured < min_pairs {
    expect outcome == :unmeasured(:too_few_pairs)
  } else {
    expect outcome is :measured(_)
  }
}

test "each pair is counted once, under its reason" {
  var results: List<Measurement> = [percent(-0.1, 0.01)]
  for i, reason in Doubt.all { results.grow_by(i + 2, doubted(reason)) }
  expect figure_of(results, 1).pairs == PairCounts {
    offered: 21,
    measured: 1,
    no_windows: 2,
    poor_match: 3,
    at_search_limit: 4,
    too_uncertain: 5,
    no_coda: 6,
  }
}

test "a figure is what the plain formulas give, whatever unmeasured pairs lie between" (
  draws: List<(i16, u8, Bool)>,
) {
  if draws.size < 2 { return }

  var results = List<Measurement>(), pairs = List<(F64, F64)>()
  for (amount, doubt, is_followed) in draws {
    (change, error) = (F64(amount) / 65536.0, 1e-6 * F64(1.06).powi(Int(doubt)))
    pairs.push((change, 1.0 / (error * error)))
    results.push(exactly(change, error))
    if is_followed { results.push(doubted(:too_uncertain)) }
  }

  var total = 0.0, mean = 0.0, squares = 0.0
  for (_, weight) in pairs { total += weight }
  for (change, weight) in pairs { mean += weight * change / total }
  for (change, weight) in pairs { squares += weight * (change - mean) * (change - mean) }
  error = max((1.0 / total).sqrt(), (squares / (F64(pairs.size - 1) * total)).sqrt())

  for order in [results, results.reversed()] {
    expect figure_of(order, 2).outcome is :measured(found)
      and found.change.is_near(mean, 1e-14)
      and found.error.is_near(error, 1e-9 * error)
  }
}
