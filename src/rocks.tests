// Made-up stacks, for the tests of measuring. Each is a sum of tones, so it's exact at every
// stretch, and shares no interpolation with the library.

import math { tau }
import random

import ./settings { Band }
import ./stacks { Stack }
import ./measurement { Match }
import ./stretch { Search, measure }
import ./tally { Tally }

pub const lag_step = 1.0 / 16.0

data Tone { hz: F64, phase: F64 }

// Returns the mean of the tones, which are from `low_hz` to 1 Hz, for rock whose speed has changed
// by `change`.
fn stack_of(
  tones: [Tone],
  low_hz: F64,
  change: F64,
  reach_seconds: F64,
  decay_seconds: F64 = F64.infinity(),
) -> Stack {
  side = (reach_seconds / lag_step).to_int() else panic("the reach is finite")
  values = List.filled_by(2 * side + 1, i => {
    seconds = F64(i - side) * lag_step * (1.0 + change)
    sum = math.sum_of(tones, tone => (tau * tone.hz * seconds + tone.phase).cos())
    (-seconds.abs() / decay_seconds).exp() * sum / F64(tones.size)
  })

  Stack {
    windows: Tally { offered: 1, used: 1 },
    band: Band { low_hz, high_hz: 1.0 },
    lag_step_seconds: lag_step,
    values,
  }
}

fn even_tones(count: Size, low_hz: F64) -> List<Tone> {
  List.filled_by(count, k => Tone {
    hz: low_hz + (1.0 - low_hz) * F64(k) / F64(count - 1),
    phase: F64(k * k),
  })
}

// Returns a stack of 12 tones that the seed draws.
pub fn rock(seed: Int, change: F64, reach_seconds: Size = 40, low_hz: F64 = 0.4) -> Stack {
  var rng = random.new(seed)
  tones = List.filled_by(12, _ => Tone {
    hz: low_hz + (1.0 - low_hz) * rng.float(),
    phase: tau * rng.float(),
  })

  stack_of(tones, low_hz, change, F64(reach_seconds))
}

// Returns a stack of 11 tones from 0.75 Hz. In a coda from 60 to 80 s, it nearly repeats when it's
// stretched by 1.6%.
pub fn chord(change: F64, reach_seconds: F64 = 90.0) -> Stack {
  stack_of(even_tones(11, 0.75), 0.75, change, reach_seconds)
}

// Returns a stack of 61 tones, which die away.
pub fn dying(
  change: F64,
  decay_seconds: F64 = 25.0,
  reach_seconds: Size = 60,
  low_hz: F64 = 0.4,
) -> Stack {
  stack_of(even_tones(61, low_hz), low_hz, change, F64(reach_seconds), decay_seconds)
}

// Returns a stack of 61 tones from 0.4 Hz, each 0.01 high, which don't die away.
pub fn steady(change: F64) -> Stack {
  scaled(stack_of(even_tones(61, 0.4), 0.4, change, 60.0), 0.61)
}

// Returns `share` of the second stack, and the rest of the first.
pub fn blend(a: Stack, b: Stack, share: F64) -> Stack {
  values = List.filled_by(a.values.size, i => (1.0 - share) * a.values[i] + share * b.values[i])
  Stack { ..a, values }
}

pub fn scaled(stack: Stack, gain: F64) -> Stack {
  Stack { ..stack, values: stack.values.map(value => gain * value) }
}

pub fn with_no_windows(stack: Stack) -> Stack {
  Stack { ..stack, windows: Tally { offered: 0 }, values: [] }
}

pub fn measured(reference: Stack, current: Stack, search: Search) -> Match {
  :measured(found) = measure(reference, current, search) else panic("it wasn't measured")
  found
}
