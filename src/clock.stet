// Finds true time in the samples of a station whose clock is wrong.

import ./settings { Layout }

pub const max_error_seconds = 3600.0

// Returns how far ahead a clock is, to the nearest sample. That's the number of the sample that was
// recorded at the day's true start, which may be outside the recording.
pub fn whole_samples(layout: Layout, error_seconds: F64) -> Int {
  // At a high enough rate, this wouldn't fit in an Int. But a clock that's out by a day or more has
  // none of the day's samples, however much more it is.
  (error_seconds * layout.settings.sample_rate).round()
    .to_int_clamped(-layout.day_size, layout.day_size)
}
