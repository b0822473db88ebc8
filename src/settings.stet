// What the caller chooses, and the sizes that follow from it.

import ./fft
import ./problems { Problem }

// The frequencies to keep.
pub data Band { low_hz: F64, high_hz: F64 }

// How to turn a day's samples into correlations.
pub data Settings {
  // Samples per second, at every station.
  sample_rate: F64,
  // The day is cut into windows of this length, to the nearest sample. They don't overlap.
  window_seconds: F64,
  band: Band,
  // A correlation reaches at least this far on each side of zero.
  max_lag_seconds: F64,
  // Shaking that peaks above this many times a station's background is a large earthquake. That's
  // its median RMS over a few seconds. Plain noise peaks at 5 to 7, so 10 is a good start.
  quake_ratio: F64,
}

// A correlation has at least this many points in a cycle of its highest frequency, whatever the
// sample rate is. That's enough for a cubic to follow it when it's stretched.
pub const points_per_cycle = 16.0

// No machine holds more samples than this, and the sizes that follow from it can't overflow.
const max_day_size = 1 << 40

// Settings that have been checked.
pub type Layout {
  pub readonly settings: Settings,
  pub readonly day_size: Size,
  pub readonly window_size: Size,
  // A window is padded to this size, so that no lag that's kept wraps around.
  pub readonly padded_size: Size,
  // The bins of a padded window's spectrum that are in the band.
  pub readonly first_bin: Size,
  pub readonly bin_count: Size,
  // The size of the transform that turns those bins into a correlation.
  pub readonly correlation_size: Size,
  pub readonly lag_step_seconds: F64,
  // A correlation has this many lags on each side of zero.
  pub readonly lag_count: Size,
} where 1 <= window_size <= day_size
  claim @settings.sample_rate.is_finite()

pub fn Layout.new(settings: Settings, day_size: Int) -> Layout fails Problem {
  claim if succeeds {
    identical(result.settings, settings)
      and result.day_size == day_size
      and (settings.window_seconds * settings.sample_rate).round().to_int() == result.window_size
  }

  if not 1 <= day_size <= max_day_size { fail :bad_day_size }

  (rate, band) = (settings.sample_rate, settings.band)
  if not (rate.is_finite() and rate > 0.0) { fail :bad_sample_rate }

  window_size = (settings.window_seconds * rate).round().to_int() else fail :bad_window
  if not 1 <= window_size <= day_size { fail :bad_window }

  // From here on, frequencies are in cycles per sample, and times are in samples.
  (low, high, max_lag) = (band.low_hz / rate, band.high_hz / rate, settings.max_lag_seconds * rate)
  if not (low * F64(window_size) >= 1.0 and low < high <= 0.5) { fail :bad_band }
  if (high - low) * F64(window_size) < 1.0 { fail :narrow_band }
  if not 0.0 < max_lag <= F64(window_size) / 2.0 { fail :bad_max_lag }
  if not (settings.quake_ratio.is_finite() and settings.quake_ratio > 1.0) { fail :bad_quake_ratio }

  padded_size = fft.size_for(window_size + round_up(max_lag))
  first_bin = round_up(low * F64(padded_size))
  correlation_size = fft.size_for(round_up(points_per_cycle * high * F64(padded_size)))
  lag_step = F64(padded_size) / F64(correlation_size)
  Layout {
    settings,
    day_size,
    window_size,
    padded_size,
    first_bin,
    bin_count: round_up(high * F64(padded_size)) - first_bin,
    correlation_size,
    lag_step_seconds: lag_step / rate,
    lag_count: round_up(max_lag / lag_step),
  }
}

// Samples after the last whole window aren't used.
pub fn Layout.window_count(self) -> Size { @day_size / @window_size }

fn round_up(x: F64) -> Size { x.ceil().to_int() else panic("the settings were checked") }
