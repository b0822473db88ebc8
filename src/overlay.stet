// Two codas laid over each other, which is what a change's error is worked out from.

import ./passband { Passband }

// The two stacks' values at one lag of the coda, once the current one is stretched to match.
pub data Point { lag: Int, reference: F64, current: F64 }

// The points are from the most negative lag to the most positive, and their noise fills the band.
pub data Overlay { points: List<Point>, band: Passband }

pub fn Overlay.of(lags: [Int], reference: [F64], current: [F64], band: Passband) -> Overlay {
  points = List.filled_by(lags.size, i => {
    Point { lag: lags[i], reference: reference[i], current: current[i] }
  })

  Overlay { points, band }
}

pub fn Overlay.independent_values(self) -> F64 { @band.independent_values(@points.size) }

// What the two stacks share counts as signal if it's this many standard deviations above what noise
// gives.
const significance = 5.0

pub fn margin_over_chance(shared: F64, chance_variance: F64) -> F64 {
  shared - significance * chance_variance.sqrt()
}
