import ./figures { PairCounts, doubted, percent, reads }
import ./measurement { Doubt, Match }

fn pair(first: Int, second: Int, measurement: Measurement) -> PairResult {
  PairResult { first, second, measurement }
}

// Returns a morning's results for five stations, of which the last is in no pair.
fn morning(
  at_station_3: [Doubt; 3] = [:poor_match, :no_windows, :too_uncertain],
) -> List<PairResult> {
  [
    pair(0, 1, percent(-0.10, 0.01)),
    pair(0, 2, percent(-0.12, 0.02)),
    pair(1, 2, percent(-0.11, 0.02)),
    pair(0, 3, doubted(at_station_3[0])),
    pair(1, 3, doubted(at_station_3[1])),
    pair(2, 3, doubted(at_station_3[2])),
  ]
}

fn expect_usual_stations(summary: Summary) {
  expect reads(summary.stations[0], -0.104, 0.008944)
  expect reads(summary.stations[1], -0.102, 0.008944)
  expect reads(summary.stations[2], -0.115, 0.014142)
}

const nothing = Figure { pairs: PairCounts { offered: 0 }, outcome: :unmeasured(:too_few_pairs) }

test "the network and each station get a figure, however the list is written" {
  var flipped = morning()
  flipped[1] = pair(2, 0, flipped[1].measurement)
  summary = summarize(5, 2, each(morning(), morning().reversed(), flipped))
  expect reads(summary.network, -0.105, 0.008165)
  expect summary.network.pairs
    == PairCounts { offered: 6, measured: 3, no_windows: 1, poor_match: 1, too_uncertain: 1 }

  expect_usual_stations(summary)
  expect summary.stations.map(figure => figure.pairs) == [
    PairCounts { offered: 3, measured: 2, poor_match: 1 },
    PairCounts { offered: 3, measured: 2, no_windows: 1 },
    PairCounts { offered: 3, measured: 2, too_uncertain: 1 },
    PairCounts { offered: 3, no_windows: 1, poor_match: 1, too_uncertain: 1 },
    PairCounts { offered: 0 },
  ]
  expect summary.stations[3].outcome == :unmeasured(:too_few_pairs)
    and summary.stations[4] == nothing
}

test "a pair that disagrees widens the figures that it's in, and no other" {
  var results = morning()
  results[2].measurement = percent(0.04, 0.02)
  summary = summarize(5, 2, results)
  expect reads(summary.network, -0.08, 0.038297)
  expect reads(summary.stations[1], -0.072, 0.056) and reads(summary.stations[2], -0.04, 0.08)
  expect summary.stations[0] == summarize(5, 2, morning()).stations[0]
}

test "with as many pairs at the search limit as measured, a figure is at the limit" {
  results = morning([:at_search_limit, :at_search_limit, :at_search_limit])
  summary = summarize(5, each(2, 4), results)
  expect summary.network.outcome == :unmeasured(:at_search_limit)
  expect summary.stations[3].outcome == :unmeasured(:at_search_limit)
  expect_usual_stations(summarize(5, 2, results))

  fewer = morning([:at_search_limit, :at_search_limit, :poor_match])
  expect reads(summarize(5, 2, fewer).network, -0.105, 0.008165)
}

test "pairs with no coda don't side with one at the search limit" {
  var results = morning([:no_coda, :no_coda, :no_coda])
  results[1].measurement = percent(-0.10, 0.01)
  results[2].measurement = doubted(:at_search_limit)
  network = summarize(4, 2, results).network
  expect network.pairs == PairCounts { offered: 6, measured: 2, at_search_limit: 1, no_coda: 3 }
  expect reads(network, -0.1, 0.007071)
}

test "a figure needs the least number of pairs" {
  summary = summarize(5, 3, morning())
  expect summary.network == summarize(5, 2, morning()).network
  expect summary.stations.all(figure => figure.outcome == :unmeasured(:too_few_pairs))

  alone = summarize(5, 1, morning()[..1])
  expect [alone.network, alone.stations[0], alone.stations[1]].all(
    figure => reads(figure, -0.10, 0.01)
  )
}

test "an empty list has too few pairs everywhere" {
  count = each(2, 5, 100_000)
  expect summarize(count, each(1, 2, Int.max_value()), [])
    == Summary { network: nothing, stations: List.filled(count, nothing) }
}

test "a bad number of stations or of pairs is refused" {
  expect summarize(each(1, 0, -1, 100_001, Int.max_value()), 2, []) fails :bad_station_count
  expect summarize(5, each(0, Int.min_value()), morning()) fails :bad_min_pairs
}

test "an impossible or repeated pair is refused, measured or not" {
  (first, second, problem) = each(
    (0, 5, Problem.unknown_station),
    (5, 0, Problem.unknown_station),
    (-1, 4, Problem.unknown_station),
    (4, Int.min_value(), Problem.unknown_station),
    (4, 4, Problem.self_pair),
    (0, 1, Problem.repeated_pair),
    (1, 0, Problem.repeated_pair),
    (3, 0, Problem.repeated_pair),
  )
  further = pair(first, second, each(percent(-0.1, 0.01), doubted(:poor_match)))
  expect problem_with(morning() + [further]) == problem
}

fn problem_with(results: [PairResult]) -> Problem? {
  _ = summarize(5, 2, results) catch problem { return problem }
  none
}

fn with_first(change: F64, error: F64) -> List<PairResult> {
  var results = morning()
  results[0].measurement = :measured(Match { change, quality: 0.9, error })
  results
}

test "an impossible change or error is refused, and those at the ends aren't" {
  for change in [F64.nan(), F64.infinity(), 0.5000001, -0.5000001] {
    expect problem_with(with_first(change, 0.0001)) == :bad_change
  }

  for error in [0.0, -0.0001, 0.9999999e-6, F64.nan(), F64.infinity()] {
    expect problem_with(with_first(-0.001, error)) == :bad_error
  }

  expect problem_with(with_first(each(-0.5, 0.5), each(1e-6, F64.max_value()))) is none
}

test "a list with several faults is refused for the same one, whatever its order" {
  faults = [
    (pair(0, 5, doubted(:no_windows)), Problem.unknown_station),
    (pair(4, 4, doubted(:no_windows)), Problem.self_pair),
    (pair(1, 0, doubted(:no_windows)), Problem.repeated_pair),
    (pair(0, 4, percent(60.0, 0.01)), Problem.bad_change),
    (pair(1, 4, percent(0.1, 0.0)), Problem.bad_error),
  ]
  first = each(0..5)
  results = morning() + faults[first..].map(fault => fault.0)
  expect problem_with(results) == faults[first].1
    and problem_with(results.reversed()) == faults[first].1
}

test "any list that's accepted gives finite figures" (measurements: List<Measurement>) {
  results = List.filled_by(measurements.size, i => pair(0, i + 1, measurements[i]))
  summary = summarize(results.size + 2, 1, results) catch :bad_change | :bad_error { return }
  for figure in summary.stations + [summary.network] {
    if figure.outcome is :measured(found) {
      expect found.change.abs() <= 0.5 and found.error.is_finite() and found.error > 0.0
    }
  }
}
