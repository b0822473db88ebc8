// Measures tiny changes in seismic wave speed from background noise.
//
// Make a Day, add each station's recording to it, and correlate the pairs. Then measure each pair's
// stack against a reference, which `combine` makes from earlier days.

import ./src/problems { Problem }
import ./src/settings { Layout, Settings }
import ./src/spectra { Analyzer, SpectrumPair }
import ./src/stacks { Stack }
import ./src/stretch
import ./src/tally { Tally }
import ./src/windows { Reason, Recording, Window }

// One day at a network of stations, which all start at the same moment and share a sample rate.
pub type Day { analyzer: Analyzer, stations: List<List<Window>> }

// Begins a day on which each station has `sample_count` samples.
export fn Day.new(settings: Settings, sample_count: Int) -> Day fails Problem {
  Day { analyzer: Analyzer.new(Layout.new(settings, sample_count)), stations: [] }
}

// Adds a station, and returns its number, counting from 0. Only the spectra of its quiet windows
// are kept, so the caller can use the same buffer for the next station.
export fn Day.add_station(edit self, recording: Recording) -> Int fails Problem {
  @stations.push(windows.screen(@analyzer, recording))
  @stations.size - 1
}

// Averages the correlations of the windows that were quiet at both stations. The two may be the
// same.
export fn Day.correlate(self, first: Int, second: Int) -> Stack fails Problem {
  first_windows = @stations.get(first) else fail :unknown_station
  second_windows = @stations.get(second) else fail :unknown_station
  (pairs, counts) = pair_up(first_windows, second_windows)
  Stack {
    windows: counts,
    band: @analyzer.layout.settings.band,
    lag_step_seconds: @analyzer.layout.lag_step_seconds,
    values: if pairs.is_empty() { [] } else { @analyzer.mean_correlation(pairs) },
  }
}

fn pair_up(first: [Window], second: [Window]) -> (List<SpectrumPair>, Tally) {
  require first.size == second.size

  var pairs = List<SpectrumPair>(), counts = Tally { offered: first.size }
  for i in 0..first.size {
    if first[i] is :quiet(a) and second[i] is :quiet(b) {
      pairs.push(SpectrumPair { first: a, second: b })
      counts.used += 1
    } else {
      counts.rejected.add_one(leading_reason(first[i], second[i]))
    }
  }

  (pairs, counts)
}

// At least one of the windows was rejected.
fn leading_reason(a: Window, b: Window) -> Reason {
  if a is :rejected(:gap) or b is :rejected(:gap) { return :gap }
  if a is :rejected(:earthquake) or b is :rejected(:earthquake) { :earthquake } else { :flat }
}
