// Small made-up recordings, for the tests of other modules.

import math { tau }
import random

import ./settings { Band, Settings }

pub const window_size = 512

// With these, a correlation has 4 points for each sample, and 256 on each side of zero.
pub const small = Settings {
  sample_rate: 4.0,
  window_seconds: 128.0,
  band: Band { low_hz: 0.4, high_hz: 1.0 },
  max_lag_seconds: 16.0,
  quake_ratio: 10.0,
}

// Returns white noise whose RMS is 1.
pub fn noise(seed: Int, size: Size) -> List<F32> {
  var rng = random.new(seed)
  List.filled_by(size, _ => F32(rng.normal()))
}

// Returns steady noise that fades above a fifth of the sample rate, as it's heard `delay` samples
// late. That may have a fraction, since the noise is a sum of smooth bumps.
pub fn surf(size: Size, delay: F64) -> List<F32> {
  margin = 40_000
  heights = noise(99, size + 2 * margin)
  whole = delay.floor().to_int(10 - margin, margin - 10) else panic("the delay is in the margin")
  bump = List.filled_by(19, k => (-((F64(k - 9) - (delay - F64(whole))) / 2.0).powi(2)).exp())
  List.filled_by(size, i => {
    var sum = 0.0
    for k, weight in bump { sum += weight * F64(heights[margin + i - whole - (k - 9)]) }
    F32(sum)
  })
}

// Adds a steady tone, at the sample rate of `small`.
pub fn add_tone(edit samples: [F32], hz: F64, amplitude: F64) {
  for i in 0..samples.size {
    samples[i] += F32(amplitude * (tau * hz * F64(i) / small.sample_rate).sin())
  }
}

// Adds a tone that swells to `amplitude` at the sample `at`, and dies away over about `seconds` on
// each side.
pub fn add_burst(edit samples: [F32], at: Int, hz: F64, seconds: F64, amplitude: F64) {
  for i in 0..samples.size {
    time = F64(i - at) / small.sample_rate
    samples[i] += F32(amplitude * (-(time / seconds).powi(2)).exp() * (tau * hz * time).cos())
  }
}
