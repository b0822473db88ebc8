// Tells an earthquake from the background, by how loud it is.

import math

// How much the ground moved in one window.
pub data Loudness {
  // The largest swing.
  peak: F64,
  // The RMS of the window's median block, which shaking in under half of the blocks can't raise.
  typical: F64,
}

const blocks_per_window = 32

// The middle level, or the lower of the middle two.
pub spec fn median(levels: [F64]) -> F64 {
  // It's one of the levels, with under half of them below it, and at most half above.
  claim if not levels.is_empty() {
    levels.any(level => identical(level, result))
      and 2 * levels.count(level => level < result) < levels.size
      and 2 * levels.count(level => level > result) <= levels.size
  }

  levels.sorted_by(level => level).get((levels.size - 1) / 2) else 0.0
}

pub spec fn stays_under(motion: [F64], highest: F64) -> Bool {
  highest >= 0.0 and every x in motion { not x.abs() > highest }
}

pub fn Loudness.of(motion: [F64]) -> Loudness {
  require not motion.is_empty()

  levels = motion.chunks(motion.size.ceil_div(blocks_per_window)).map(block => rms(block))
  Loudness { peak: peak_of(motion), typical: lower_median(levels) }
}

// Returns the loudness of a wave that has this envelope. Its RMS is its amplitude over root 2.
pub fn Loudness.of_envelope(envelope: [F64]) -> Loudness {
  require not envelope.is_empty()

  whole = Loudness.of(envelope)
  Loudness { ..whole, typical: whole.typical * F64(0.5).sqrt() }
}

// Returns the highest peak that isn't an earthquake, on a day with these windows.
pub fn quake_threshold(day: [Loudness], quake_ratio: F64) -> F64 {
  require not day.is_empty()
  claim identical(result, quake_ratio * median(day.map(window => window.typical)))

  quake_ratio * lower_median(day.map(window => window.typical))
}

fn peak_of(motion: [F64]) -> F64 {
  claim every x in motion { not x.abs() > result }
  claim result == 0.0 or motion.any(x => x.abs() == result)
  claim result >= 0.0

  var peak = 0.0
  for x in motion {
    if x.abs() > peak { peak = x.abs() }
  }

  peak
}

fn rms(motion: [F64]) -> F64 { (math.dot(motion, motion) / F64(motion.size)).sqrt() }

// Of two middle values this takes the lower, since the mean of a quiet window and a shaken one
// isn't quiet.
fn lower_median(take levels: List<F64>) -> F64 {
  require not levels.is_empty()

  claim identical(result, median(old levels))

  levels.sort_by(level => level)
  levels[(levels.size - 1) / 2]
}
