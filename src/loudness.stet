// Tells an earthquake from the background, by how loud it is.

import math
import sorted

// How much the ground moved in one window.
pub data Loudness {
  // The largest swing.
  peak: F64,
  // The RMS of the window's median block, which shaking in under half of the blocks can't raise.
  typical: F64,
}

const blocks_per_window = 32

pub fn Loudness.of(motion: [F64]) -> Loudness {
  require not motion.is_empty()

  levels = motion.chunks(motion.size.ceil_div(blocks_per_window)).map(block => rms(block))
  Loudness { peak: peak_of(motion), typical: lower_median(levels) }
}

// Returns the loudness of a wave that has this envelope. Its RMS is its amplitude over root 2.
pub fn Loudness.of_envelope(envelope: [F64]) -> Loudness {
  require not envelope.is_empty()

  whole = Loudness.of(envelope)
  Loudness { ..whole, typical: whole.typical * F64(0.5).sqrt() }
}

// Returns the highest peak that isn't an earthquake, on a day with these windows.
pub fn quake_threshold(day: [Loudness], quake_ratio: F64) -> F64 {
  require not day.is_empty()

  quake_ratio * lower_median(day.map(window => window.typical))
}

fn peak_of(motion: [F64]) -> F64 {
  claim every x in motion { not x.abs() > result }

  var peak = 0.0
  for x in motion {
    if x.abs() > peak { peak = x.abs() }
  }

  peak
}

fn rms(motion: [F64]) -> F64 { (math.dot(motion, motion) / F64(motion.size)).sqrt() }

// Of two middle values this takes the lower, since the mean of a quiet window and a shaken one
// isn't quiet.
fn lower_median(take levels: List<F64>) -> F64 {
  require not levels.is_empty()

  middle = (levels.size - 1) / 2
  sorted.select_nth(edit levels, middle, (a, b) => a < b)
  levels[middle]
}
