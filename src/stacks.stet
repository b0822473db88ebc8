// A stack is the average of a pair's correlations.

import ./problems { Problem }
import ./settings { Band }
import ./tally { Tally }

// The average correlation of a pair's quiet windows. It's plain data, so the caller can save it.
pub data Stack {
  windows: Tally,
  band: Band,
  lag_step_seconds: F64,
  // Each is from -1 to 1. The middle one is lag 0, and those after it are for waves that reach the
  // second station later. There are none if no window was used.
  values: List<F64>,
}

// This is 1, with room for rounding.
const about_one = 1.000001

// The caller may have loaded a stack from anywhere, so each one is checked as it comes in.
pub fn Stack.is_valid(self) -> Bool {
  @windows.is_valid()
    and 0.0 < @band.low_hz < @band.high_hz
    and 0.0 < @lag_step_seconds * @band.high_hz * settings.points_per_cycle <= about_one
    and (if @windows.used == 0 { @values.is_empty() } else { @values.size % 2 == 1 })
    and @values.all(value => value.abs() <= about_one)
}

// Whether the two stacks' values mean the same thing, lag for lag.
pub fn Stack.is_like(self, other: Stack) -> Bool {
  @band == other.band
    and @lag_step_seconds == other.lag_step_seconds
    and (@values.is_empty() or other.values.is_empty() or @values.size == other.values.size)
}

// Returns the value at a lag, which is counted in lag steps.
pub fn Stack.at(self, lag: Int) -> F64 { @values[@values.size / 2 + lag] }

// Whether this is one recording against itself, at any gain. Only that has all its phases in step
// at lag 0. Whitening leaves nothing but phases, so such a stack is the same whatever the rock
// does.
pub fn Stack.is_echo(self) -> Bool { not @at(0).abs() < 0.999 }

// Averages one pair's stacks from several days, to make a reference or a steadier result. Each used
// window counts the same, and the counts are added up.
export fn combine(stacks: [Stack]) -> Stack fails Problem {
  // No day's windows are lost or counted twice.
  claim if succeeds {
    result.windows.adds_up()
      and result.windows.offered == stacks.sum(stack => stack.windows.offered)
      and result.windows.used == stacks.sum(stack => stack.windows.used)
      and result.windows.rejected.gap == stacks.sum(stack => stack.windows.rejected.gap)
      and result.windows.rejected.earthquake
        == stacks.sum(stack => stack.windows.rejected.earthquake)
  }

  // Valid stacks are combined if they're all alike, and their windows can be counted.
  claim succeeds
    == (not stacks.is_empty()
      and stacks.all(stack => stack.is_valid())
      and stacks.all(a => stacks.all(b => a.is_like(b)))
      and stacks.sum(stack => stack.windows.offered) <= Int.max_value())

  if not stacks.all(stack => stack.is_valid()) { fail :bad_stack }
  longest = stacks.max_by(stack => stack.values.size) else fail :no_stacks
  if not stacks.all(stack => stack.is_like(longest)) { fail :mismatched_stacks }

  windows = total_windows(stacks) else fail :too_many_windows
  var values = List.filled(longest.values.size, 0.0)
  for stack in stacks {
    share = F64(stack.windows.used) / F64(windows.used)
    for i, value in stack.values { values[i] += share * value }
  }

  Stack { windows, band: longest.band, lag_step_seconds: longest.lag_step_seconds, values }
}

fn total_windows(stacks: [Stack]) -> Tally? {
  var total = Tally { offered: 0 }
  for stack in stacks { total = try total.plus(stack.windows) }
  total
}
