// Turns a day's results into a figure for the whole network, and one for each station.

import ./figures { Figure, figure_of, is_believable }
import ./problems { Problem }
import ./scatter { min_error }
import ./measurement { Measurement }

// What `measure` gave for a pair. Stations count from 0, and the two may be in either order.
pub data PairResult { first: Int, second: Int, measurement: Measurement }

pub data Summary {
  // From all the pairs.
  network: Figure,
  // One for each station, by its number, from the pairs that include it.
  stations: List<Figure>,
}

const max_stations = 100_000

// Returns the figures for a network of `station_count` stations. A figure needs at least
// `min_pairs` measured pairs. The results may be in any order, and needn't cover every pair.
export fn summarize(station_count: Int, min_pairs: Int, results: [PairResult]) -> Summary
    fails Problem {
  claim succeeds
    == (2 <= station_count <= 100_000
      and min_pairs >= 1
      and are_distinct(results)
      and every pair in results { is_possible(pair, station_count) })

  // The network's figure is from every pair, and a station's is from just the pairs that include
  // it.
  claim if succeeds {
    identical(result.network, figure_of(results.map(pair => pair.measurement), min_pairs))
  }

  claim if succeeds {
    result.stations.size == station_count and every station, figure in result.stations {
      identical(figure, figure_of(results_at(station, results), min_pairs))
    }
  }

  if not 2 <= station_count <= max_stations { fail :bad_station_count }
  if min_pairs < 1 { fail :bad_min_pairs }
  check_pairs(station_count, results)
  Summary {
    network: figure_of(results.map(pair => pair.measurement), min_pairs),
    stations: by_station(station_count, results).map(own => figure_of(own, min_pairs)),
  }
}

spec fn is_possible(pair: PairResult, station_count: Int) -> Bool {
  0 <= pair.first < station_count
    and 0 <= pair.second < station_count
    and pair.first != pair.second
    and is_believable(pair.measurement)
}

spec fn are_distinct(results: [PairResult]) -> Bool {
  every i in 0..results.size {
    every j in 0..i { not is_same_pair(results[i], results[j]) }
  }
}

spec fn is_same_pair(a: PairResult, b: PairResult) -> Bool {
  (a.first == b.first and a.second == b.second) or (a.first == b.second and a.second == b.first)
}

spec fn results_at(station: Int, results: [PairResult]) -> [Measurement] {
  results
    .filter(pair => pair.first == station or pair.second == station)
    .map(pair => pair.measurement)
}

// Each fault is looked for in the whole list, so that its order doesn't change the problem.
fn check_pairs(station_count: Int, results: [PairResult]) fails Problem {
  if not results.all(pair => 0 <= pair.first < station_count and 0 <= pair.second < station_count) {
    fail :unknown_station
  }

  if results.any(pair => pair.first == pair.second) { fail :self_pair }
  if has_repeat(results) { fail :repeated_pair }
  if results.any(pair => pair.measurement is :measured(found) and not found.change.abs() <= 0.5) {
    fail :bad_change
  }

  if results.any(
    pair => pair.measurement is :measured(found)
      and not (found.error.is_finite() and found.error >= min_error)
  ) {
    fail :bad_error
  }
}

fn has_repeat(results: [PairResult]) -> Bool {
  claim result == not are_distinct(results)

  var seen = Set<(Int, Int)>()
  for at, pair in results {
    invariant every key: (Int, Int) {
      seen.has(key) == any i in 0..at { results[i].key() == key }
    }

    if seen.has(pair.key()) { return true }
    _ = seen.add(pair.key())
  }

  false
}

fn PairResult.key(self) -> (Int, Int) { (min(@first, @second), max(@first, @second)) }

fn by_station(station_count: Size, results: [PairResult]) -> List<List<Measurement>> {
  proved require every pair in results { is_possible(pair, station_count) }

  claim result.size == station_count
  claim every station, own in result { identical(own, results_at(station, results)) }
  claim every own in result {
    every item in own { is_believable(item) }
  }

  var lists = List.filled(station_count, List<Measurement>())
  for at, pair in results {
    invariant every station, own in lists { identical(own, results_at(station, results[..at])) }

    lists[pair.first].push(pair.measurement)
    lists[pair.second].push(pair.measurement)
  }

  lists
}
