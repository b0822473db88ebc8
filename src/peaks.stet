// Searches for the stretches at which the quality peaks, inside the search limit and beyond it.

import ./coda { Coda }
import ./comparison { Comparison, Trial }
import ./stacks { Stack }

// Returns the best stretch, which is a limit itself unless one inside the range beats both limits.
// It comes with the range's other peaks.
pub fn best_match(comparison: Comparison) -> (Trial, List<Trial>) {
  limit = comparison.max_change
  (slowest, fastest) = (comparison.trial(-limit), comparison.trial(limit))
  peak = best_peak(comparison, -limit, limit)
  inside = comparison.trial(peak.change)
  if not peak.is_at_end and inside.quality > slowest.quality and inside.quality > fastest.quality {
    return (inside, peak.rivals)
  }

  (if slowest.quality > fastest.quality { slowest } else { fastest }, peak.rivals)
}

// The look beyond the limit ends at 5% faster, and at this: 5% slower, or the slowest that the
// current stack is long enough for.
pub spec fn slowest_look(coda: Coda, current: Stack) -> F64 {
  max(-0.05, coda.slowest_change(current.values.size / 2))
}

// Whether both ends of the look match worse than this. A search of 5% or more has no look.
pub spec fn ends_are_below(comparison: Comparison, quality: F64) -> Bool {
  comparison.max_change >= 0.05
    or (quality > comparison.quality(0.05)
      and quality > comparison.quality(slowest_look(comparison.coda, comparison.current)))
}

// How far to look on each side for a stretch that the search limit would hide.
const farthest_look = 0.05

// Whether a stretch beyond the search limit has this quality or better. A large change can match a
// whole cycle off, and would then pass for a small one.
pub fn is_matched_beyond(comparison: Comparison, quality: F64) -> Bool {
  claim result or ends_are_below(comparison, quality)

  limit = comparison.max_change
  if limit >= farthest_look { return false }

  // Faster rock is read at shorter lags, so only the slow side can run out of them.
  slowest = max(-farthest_look, comparison.coda.slowest_change(comparison.current.values.size / 2))
  [
    slowest,
    best_peak(comparison, slowest, -limit).change,
    best_peak(comparison, limit, farthest_look).change,
    farthest_look,
  ].any(change => not quality > comparison.quality(change))
}

// The top of a peak in quality. It's at an end of its range if that's the nearest step. Its rivals
// are the tops of the range's other peaks.
data Peak { change: F64, is_at_end: Bool, rivals: List<Trial> }

// The fewest stretches that are tried on each side of a range's middle.
const min_steps = 50

// Quality rises and falls with each cycle that's skipped, so climbing from the middle could stop at
// the wrong peak. This tries the whole range, in steps that move no lag by more than one lag step.
fn best_peak(comparison: Comparison, low: F64, high: F64) -> Peak {
  (middle, radius) = ((low + high) / 2.0, (high - low) / 2.0)
  farthest_move = F64(comparison.coda.last) * radius / (1.0 + low).powi(2)
  steps = max(min_steps, farthest_move.ceil().to_int() else panic("the coda is within the stack"))
  changes = List.filled_by(2 * steps + 1, i => middle + radius * (F64(i - steps) / F64(steps)))
  qualities = changes.map(change => comparison.quality(change))

  // A step can miss a peak's top by 2% in quality, and in a narrow band the next peak is nearly as
  // high. So the peaks are compared by their tops.
  peaks = peaks_of(qualities)
  tops = peaks.map(peak => {
    comparison.trial(middle + radius * (top_of(qualities, peak) / F64(steps) - 1.0))
  })

  best = tops.find_max_by(top => top.quality) else panic("the highest quality is a peak")

  // A lopsided peak isn't quite a parabola, so its top is found again from closer points. They stay
  // in the range, since the stacks may end with it.
  fine_step = radius / F64(8 * steps)
  rough = tops[best].change.clamp(low + fine_step, high - fine_step)
  nearby = [-fine_step, 0.0, fine_step].map(move => comparison.quality(rough + move))
  Peak {
    change: rough + (top_of(nearby, 1) - 1.0) * fine_step,
    is_at_end: peaks[best] == 0 or peaks[best] == 2 * steps,
    rivals: tops[..best] + tops[best + 1..],
  }
}

// Returns the positions where the values stop rising, which may be at either end.
fn peaks_of(values: [F64]) -> List<Int> {
  List.filled_by(values.size, i => i).filter(i => {
    (i == 0 or values[i] > values[i - 1]) and (i == values.size - 1 or values[i] >= values[i + 1])
  })
}

// Returns where a peak has its top, between the values and no farther out than their ends.
fn top_of(values: [F64], peak: Int) -> F64 {
  middle = peak.clamp(1, values.size - 2)
  offset = peak_offset(values[middle - 1], values[middle], values[middle + 1])
  F64(middle) + offset.clamp(-1.0, 1.0)
}

// Returns how many steps from the middle point a parabola through the three has its top.
fn peak_offset(before: F64, middle: F64, after: F64) -> F64 {
  (rise, fall) = (middle - before, middle - after)
  if rise + fall > 0.0 { 0.5 * (rise - fall) / (rise + fall) } else { 0.0 }
}
