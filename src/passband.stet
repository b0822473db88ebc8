// The band as measuring sees it. Callers give it in hertz, and from here on it's in lag steps.

import ./stacks { Stack }

pub data Passband {
  // Its ends, in cycles for each lag step.
  low: F64,
  high: F64,
  // Its share of all the frequencies that the lag step can hold, which end at half a cycle.
  share: F64,
}

pub fn Passband.of(stack: Stack) -> Passband {
  (band, step) = (stack.band, stack.lag_step_seconds)
  Passband {
    low: band.low_hz * step,
    high: band.high_hz * step,
    share: 2.0 * (band.high_hz - band.low_hz) * step,
  }
}

pub fn Passband.between(low: F64, high: F64) -> Passband {
  Passband { low, high, share: 2.0 * (high - low) }
}

pub fn Passband.width(self) -> F64 { @high - @low }

// Returns how many values a wave in this band is free to choose, over this many lags. The others
// follow from those.
pub fn Passband.independent_values(self, lags: Size) -> F64 { F64(lags) * @share }

// Returns the band with the same top that has `fewer` independent values over this many lags.
pub fn Passband.narrowed(self, fewer: Size, lags: Size) -> Passband {
  share = @share - F64(fewer) / F64(lags)
  Passband { low: @high - share / 2.0, high: @high, share }
}
