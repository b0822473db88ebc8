// Finds true time in the samples of a station whose clock is wrong.

import math { tau }

import ./fft { Complex }
import ./settings { Layout }

pub const max_error_seconds = 3600.0

// How far a station's clock is ahead of true time, in samples.
pub data Lead {
  // The sample that was recorded nearest to the day's true start. It may be outside the recording.
  whole: Int,
  // What's left over, which is at most half a sample either way.
  fraction: F64,
}

pub fn Lead.new(layout: Layout, error_seconds: F64) -> Lead {
  claim if error_seconds == 0.0 { result.whole == 0 and result.fraction == 0.0 }

  // Cutting at the whole sample is at most half a sample off, and the fraction is the rest.
  claim if (error_seconds * layout.settings.sample_rate).abs() <= min(F64(layout.day_size), 1e9) {
    result.fraction.abs() <= 0.500001
      and (F64(result.whole) + result.fraction - error_seconds * layout.settings.sample_rate).abs()
        <= 1e-6
  }

  exact = error_seconds * layout.settings.sample_rate
  nearest = exact.round()
  prove if error_seconds == 0.0 { exact == 0.0 }
  prove if error_seconds == 0.0 { exact - nearest == 0.0 }

  // At a high enough rate, this wouldn't fit in an Int. But a clock that's out by a day or more has
  // none of the day's samples, however much more it is.
  whole = nearest.to_int_clamped(-layout.day_size, layout.day_size)
  Lead { whole, fraction: exact - nearest }
}

// Returns a window's spectrum with every wave moved earlier by a fraction of a sample. Turning the
// phases does that exactly, where interpolating the samples would blur the top of the band.
pub fn advanced(layout: Layout, take spectrum: List<Complex>, fraction: F64) -> List<Complex> {
  if fraction == 0.0 { return spectrum }

  angle_per_bin = tau * fraction / F64(layout.padded_size)
  List.filled_by(spectrum.size, i => spectrum[i].rotated(angle_per_bin * F64(layout.first_bin + i)))
}
