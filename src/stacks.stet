// A stack is the average of a pair's correlations.

import ./settings { Band }
import ./tally { Tally }

// The average correlation of a pair's quiet windows. It's plain data, so the caller can save it.
pub data Stack {
  windows: Tally,
  band: Band,
  lag_step_seconds: F64,
  // Each is from -1 to 1. The middle one is lag 0, and those after it are for waves that reach the
  // second station later. There are none if no window was used.
  values: List<F64>,
}
