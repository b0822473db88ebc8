// Tells an earthquake from the background, by how loud it is.

import math

// How much the ground moved in one window.
pub data Loudness {
  // The largest swing.
  peak: F64,
  // The RMS of each of the window's blocks.
  levels: List<F64>,
}

// A block is a 32nd of a window, but no longer than a short earthquake. One that's shaken for a
// moment is loud as a whole, so a swarm could make every long block loud.
const blocks_per_window = 32
const max_block_seconds = 4.0

// The middle level, or the lower of the middle two.
pub spec fn median(levels: [F64]) -> F64 {
  // It's one of the levels, with under half of them below it, and at most half above.
  claim if not levels.is_empty() {
    levels.any(level => identical(level, result))
      and 2 * levels.count(level => level < result) < levels.size
      and 2 * levels.count(level => level > result) <= levels.size
  }

  levels.sorted_by(level => level).get((levels.size - 1) / 2) else 0.0
}

pub spec fn stays_under(motion: [F64], highest: F64) -> Bool {
  highest >= 0.0 and every x in motion { not x.abs() > highest }
}

// Returns the loudness of motion that lasts for `seconds`.
pub fn Loudness.of(motion: [F64], seconds: F64) -> Loudness {
  require not motion.is_empty()
  claim every highest: F64 { (result.peak <= highest) == stays_under(motion, highest) }

  longest = F64(motion.size) * max_block_seconds / seconds
  block_size = longest.to_int_clamped(1, motion.size.ceil_div(blocks_per_window))
  Loudness { peak: peak_of(motion), levels: motion.chunks(block_size).map(block => rms(block)) }
}

// Returns the loudness of a wave that has this envelope. Its RMS is its amplitude over root 2.
pub fn Loudness.of_envelope(envelope: [F64], seconds: F64) -> Loudness {
  require not envelope.is_empty()
  claim every highest: F64 { (result.peak <= highest) == stays_under(envelope, highest) }

  whole = Loudness.of(envelope, seconds)
  Loudness { peak: whole.peak, levels: whole.levels.map(level => level * F64(0.5).sqrt()) }
}

// Returns the highest peak that isn't an earthquake, on a day whose blocks have these levels.
// Shaking in under half of them can't become the background, however it's spread.
pub fn quake_threshold(take levels: List<F64>, quake_ratio: F64) -> F64 {
  claim identical(result, quake_ratio * median(old levels))

  // A day with no levels has no window to compare with this.
  quake_ratio * if levels.is_empty() { 0.0 } else { lower_median(levels) }
}

fn peak_of(motion: [F64]) -> F64 {
  claim every x in motion { not x.abs() > result }
  claim result == 0.0 or motion.any(x => x.abs() == result)
  claim result >= 0.0

  var peak = 0.0
  for x in motion {
    if x.abs() > peak { peak = x.abs() }
  }

  peak
}

fn rms(motion: [F64]) -> F64 { (math.dot(motion, motion) / F64(motion.size)).sqrt() }

// Of two middle values this takes the lower, since the mean of a quiet block and a shaken one
// isn't quiet.
fn lower_median(take levels: List<F64>) -> F64 {
  require not levels.is_empty()

  claim identical(result, median(old levels))

  levels.sort_by(level => level)
  levels[(levels.size - 1) / 2]
}
