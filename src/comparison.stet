// What every stage of measuring works on.

import ./coda { Coda }
import ./stacks { Stack }

// Two stacks that are alike and have windows, with the caller's terms for comparing them.
pub data Comparison {
  reference: read Stack,
  current: read Stack,
  coda: Coda,
  max_change: F64,
  min_quality: F64,
}

// A stretch that was tried, and how well it matched.
pub data Trial { change: F64, quality: F64 }

pub fn Comparison.quality(self, change: F64) -> F64 {
  @coda.quality(@reference.values, @current.values, change)
}

pub fn Comparison.trial(self, change: F64) -> Trial { Trial { change, quality: @quality(change) } }
