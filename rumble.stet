// Measures tiny changes in seismic wave speed from background noise.
//
// Make a Day, add each station's recording to it, and correlate the pairs. Then measure each pair's
// stack against a reference, which `combine` makes from earlier days, and summarize the results.

import ./src/network
import ./src/problems { Problem }
import ./src/settings { Layout, Settings }
import ./src/spectra { Analyzer, SpectrumPair }
import ./src/stacks { Stack }
import ./src/stretch
import ./src/tally { Tally }
import ./src/windows { Reason, Recording, Window }

// One day at a network of stations, which share a sample rate. Each starts at the same time by its
// own clock.
pub type Day { analyzer: Analyzer, stations: List<List<Window>> }
  claim every station in @stations { station.size == @analyzer.layout.window_count() }

// Begins a day on which each station has `sample_count` samples.
export fn Day.new(settings: Settings, sample_count: Int) -> Day fails Problem {
  claim if succeeds {
    result.stations.is_empty()
      and result.analyzer.layout.day_size == sample_count
      and identical(result.analyzer.layout.settings, settings)
      and (settings.window_seconds * settings.sample_rate).round().to_int()
        == result.analyzer.layout.window_size
  }

  Day { analyzer: Analyzer.new(Layout.new(settings, sample_count)), stations: [] }
}

// Adds a station, and returns its number, counting from 0. Only the spectra of its quiet windows
// are kept, so the caller can use the same buffer for the next station.
export fn Day.add_station(edit self, recording: Recording) -> Int fails Problem {
  // A station's windows are the ones that its own recording gives, and no other station changes.
  claim if succeeds {
    result == old @stations.size
      and identical(@stations, old @stations + [windows.screen(@analyzer, recording)])
  }

  claim succeeds == (windows.screen(@analyzer, recording) succeeds)
  claim if fails { identical(@stations, old @stations) }
  claim identical(@analyzer, old @analyzer)

  @stations.push(windows.screen(@analyzer, recording))
  @stations.size - 1
}

// Averages the correlations of the windows that were quiet at both stations. The two may be the
// same, for the counts, but such a stack can't show a change and is never measured.
export fn Day.correlate(self, first: Int, second: Int) -> Stack fails Problem {
  claim succeeds == (0 <= first < @stations.size and 0 <= second < @stations.size)

  // Every window of the day is offered, and is either used or rejected.
  claim if succeeds {
    result.windows.offered == @analyzer.layout.day_size / @analyzer.layout.window_size
      and result.windows.adds_up()
  }

  // A window counts as a gap if either station has one, or else as an earthquake if either has one.
  claim if succeeds {
    (a, b, counts) = (@stations[first], @stations[second], result.windows)
    counts.rejected.gap == gaps_among(a, b, counts.offered)
      and counts.rejected.earthquake == earthquakes_among(a, b, counts.offered)
  }

  // The average is of the windows that are quiet at both stations, and of nothing else.
  claim if succeeds {
    quiet = quiet_pairs(@stations[first], @stations[second], result.windows.offered)
    result.windows.used == quiet.size
      and if quiet.is_empty() {
        result.values.is_empty()
      } else {
        identical(result.values, @analyzer.mean_correlation(quiet))
      }
  }

  first_windows = @stations.get(first) else fail :unknown_station
  second_windows = @stations.get(second) else fail :unknown_station
  (pairs, counts) = pair_up(first_windows, second_windows)
  Stack {
    windows: counts,
    band: @analyzer.layout.settings.band,
    lag_step_seconds: @analyzer.layout.lag_step_seconds,
    values: if pairs.is_empty() { [] } else { @analyzer.mean_correlation(pairs) },
  }
}

// The spectra of those of the first `count` windows that are quiet at both stations.
spec fn quiet_pairs(first: [Window], second: [Window], count: Int) -> [SpectrumPair] {
  if count <= 0 { return [] }

  earlier = quiet_pairs(first, second, count - 1)
  if first.get(count - 1) is some(:quiet(a)) and second.get(count - 1) is some(:quiet(b)) {
    earlier + [SpectrumPair { first: a, second: b }]
  } else {
    earlier
  }
}

spec fn gaps_among(first: [Window], second: [Window], count: Int) -> Int {
  range_list(0, count).count(i => either_has(first, second, i, :gap))
}

spec fn earthquakes_among(first: [Window], second: [Window], count: Int) -> Int {
  range_list(0, count).count(i => {
    either_has(first, second, i, :earthquake) and not either_has(first, second, i, :gap)
  })
}

spec fn either_has(first: [Window], second: [Window], index: Int, reason: Reason) -> Bool {
  (first.get(index) is some(:rejected(a)) and a == reason)
    or (second.get(index) is some(:rejected(b)) and b == reason)
}

fn pair_up(first: [Window], second: [Window]) -> (List<SpectrumPair>, Tally) {
  require first.size == second.size

  var pairs = List<SpectrumPair>(), counts = Tally { offered: first.size }
  for i in 0..first.size {
    invariant identical(pairs, quiet_pairs(first, second, i)) and counts.used == pairs.size
    invariant counts.rejected.gap == gaps_among(first, second, i)
    invariant counts.rejected.earthquake == earthquakes_among(first, second, i)
    invariant Tally { ..counts, offered: i }.adds_up()

    if first[i] is :quiet(a) and second[i] is :quiet(b) {
      pairs.push(SpectrumPair { first: a, second: b })
      counts.used += 1
    } else {
      counts.rejected.add_one(leading_reason(first[i], second[i]))
    }
  }

  (pairs, counts)
}

// At least one of the windows was rejected.
fn leading_reason(a: Window, b: Window) -> Reason {
  if a is :rejected(:gap) or b is :rejected(:gap) { return :gap }
  if a is :rejected(:earthquake) or b is :rejected(:earthquake) { :earthquake } else { :flat }
}
