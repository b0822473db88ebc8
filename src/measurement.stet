// What measuring a pair gives.

pub data Match {
  // The change in speed since the reference (dv/v), as a fraction. It's positive if waves got
  // faster.
  change: F64,
  // The correlation coefficient at that stretch, apart from any ringing or hum that was left out. A
  // perfect match is 1.
  quality: F64,
  // One standard deviation of the change, as a fraction, from the noise in both stacks. It's
  // finite, and at least one part in a million.
  error: F64,
}

// `no_windows` means that one of the stacks has no used window. A match that's poor inside the
// search is `at_search_limit` if a stretch beyond the limit is good. `no_coda` means that the
// stacks match only by something that can't show a change. A result is `too_uncertain` only if no
// other reason applies. C sees these as numbers, so a new one goes last.
pub type Doubt = no_windows | poor_match | at_search_limit | too_uncertain | no_coda

pub data Unmeasured {
  reason: Doubt,
  // The best quality that was found inside the search. There's none for `no_windows`.
  quality: F64?,
}

// An unmeasured result holds no change, so none can be read by mistake.
pub type Measurement = measured(Match) | unmeasured(Unmeasured)
