// Finds the stretch that best matches a reference, and decides whether to believe it.

import ./coda { Coda }
import ./hums
import ./passband { Passband }
import ./problems { Problem }
import ./ringing
import ./scatter { Trial }
import ./settings { Band }
import ./stacks { Stack }

// Where to compare two stacks, and what to accept.
pub data Search {
  // The lags to compare, on both sides of zero. They usually start after the pair's direct wave.
  coda_start_seconds: F64,
  coda_end_seconds: F64,
  // The search limit, as a fraction. With 0.01, changes from -1% to +1% are tried. A change in the
  // last hundredth of that, beyond about 0.99%, may count as at the limit. So does any match, if a
  // stretch beyond the limit is as good. Those are tried out to 5%, or as far as the stacks reach.
  max_change: F64,
  // A match whose quality is below this is poor.
  min_quality: F64,
  // A change whose error is above this fraction is too uncertain. Without one, any error passes.
  max_error: F64? = none,
}

pub data Match {
  // The change in speed since the reference (dv/v), as a fraction. It's positive if waves got
  // faster.
  change: F64,
  // The correlation coefficient at that stretch, apart from any ringing or hum that was left out. A
  // perfect match is 1.
  quality: F64,
  // One standard deviation of the change, as a fraction, from the noise in both stacks. It's
  // finite, and at least one part in a million.
  error: F64,
}

// `no_windows` means that one of the stacks has no used window. A match that's poor inside the
// search is `at_search_limit` if a stretch beyond the limit is good. `no_coda` means that the
// stacks match only by something that can't show a change. A result is `too_uncertain` only if no
// other reason applies. C sees these as numbers, so a new one goes last.
pub type Doubt = no_windows | poor_match | at_search_limit | too_uncertain | no_coda

pub data Unmeasured {
  reason: Doubt,
  // The best quality that was found inside the search. There's none for `no_windows`.
  quality: F64?,
}

// An unmeasured result holds no change, so none can be read by mistake.
pub type Measurement = measured(Match) | unmeasured(Unmeasured)

// Measures how the speed has changed between `reference` and `current`, which are stacks of the
// same pair, in the same order, with the same settings.
export fn measure(reference: Stack, current: Stack, search: Search) -> Measurement fails Problem {
  // Two valid stacks that are alike are compared by any sensible search whose coda they reach.
  claim succeeds
    == (reference.is_valid()
      and current.is_valid()
      and current.is_like(reference)
      and is_sensible(search, reference.band)
      and lags_asked_for(search, reference) is some(coda)
      and (reference.windows.used == 0
        or current.windows.used == 0
        or not coda.reach(search.max_change) > F64(current.values.size / 2)))

  // A change is given only for a good match, and with the quality of that very stretch. Here and
  // below, `quality_at` leaves out what was found not to move with the rock.
  claim if succeeds and result is :measured(found) {
    found.quality >= search.min_quality
      and found.quality == quality_at(reference, current, search, found.change)
  }

  // It's inside the search limits, and it matches better than either limit does.
  claim if succeeds and result is :measured(found) {
    found.change.abs() < search.max_change
      and found.quality > quality_at(reference, current, search, -search.max_change)
      and found.quality > quality_at(reference, current, search, search.max_change)
  }

  // It matches better than 5% faster does, and than 5% slower or the slowest that can be tried.
  claim if succeeds and result is :measured(found) and search.max_change < 0.05 {
    found.quality > quality_at(reference, current, search, 0.05)
      and found.quality > quality_at(reference, current, search, slowest_look(reference, search))
  }

  // Leaving part of the coda out never gives a change where the whole coda gave none.
  claim if succeeds and result is :measured(_) {
    lags_asked_for(search, reference) is some(coda)
      and judge(coda, reference, current, search.max_change, search.min_quality) is :measured(_)
  }

  // A recording against itself is never measured. Its stack is 1 at lag 0, or -1 if it's upside
  // down.
  claim if succeeds and result is :measured(_) {
    every stack in [reference, current] { -0.999 < stack.values[stack.values.size / 2] < 0.999 }
  }

  // Its error is finite, and at least one part in a million.
  claim if succeeds and result is :measured(found) {
    found.error.is_finite() and found.error >= 1e-6
  }

  // No change is reported with an error above the caller's limit.
  claim if succeeds and result is :measured(found) and search.max_error is some(limit) {
    found.error <= limit
  }

  // A good match isn't called poor, and a stack with windows isn't called empty.
  claim if succeeds and result is :unmeasured(why) {
    (why.reason is :no_windows) == (reference.windows.used == 0 or current.windows.used == 0)
      and if why.quality is some(quality) and not quality >= search.min_quality {
        why.reason is :poor_match | :at_search_limit | :no_coda
      } else {
        why.reason is not :poor_match
      }
  }

  // Nor is a pair called poor if it matches well at either far end of the look beyond the limit.
  claim if succeeds
      and result is :unmeasured(why)
      and why.reason is :poor_match
      and search.max_change < 0.05 {
    lags_asked_for(search, reference) is some(coda)
      and coda.quality(reference.values, current.values, 0.05) < search.min_quality
      and coda.quality(reference.values, current.values, slowest_look(reference, search))
        < search.min_quality
  }

  if not (reference.is_valid() and current.is_valid()) { fail :bad_stack }
  if not current.is_like(reference) { fail :mismatched_stacks }
  if not 0.0 < search.max_change <= 0.5 { fail :bad_max_change }
  if not 0.0 < search.min_quality <= 1.0 { fail :bad_min_quality }
  if search.max_error is some(limit) and not (limit.is_finite() and limit > 0.0) {
    fail :bad_max_error
  }

  coda = coda_of(search, reference) else fail :bad_coda
  if reference.values.is_empty() or current.values.is_empty() {
    return :unmeasured(Unmeasured { reason: :no_windows, quality: none })
  }

  if coda.reach(search.max_change) > F64(current.values.size / 2) { fail :coda_out_of_reach }
  prove identical(
    slowest_look(reference, search),
    max(-0.05, coda.slowest_change(current.values.size / 2)),
  )
  measurement = judge_twice(coda, reference, current, search.max_change, search.min_quality)
  if measurement is :measured(found) and search.max_error is some(limit) and found.error > limit {
    return :unmeasured(Unmeasured { reason: :too_uncertain, quality: found.quality })
  }

  measurement
}

// All that a `max_error` does is to withhold the changes whose errors are above it.
pub proof fn max_error_only_withholds(reference: Stack, current: Stack, search: Search) {
  spec unlimited = Search { ..search, max_error: none }

  claim if measure(reference, current, search) succeeds {
    (plain, limited) = (measure(reference, current, unlimited), measure(reference, current, search))
    if plain is :measured(found) and search.max_error is some(limit) and found.error > limit {
      limited is :unmeasured(why) and why.reason is :too_uncertain and why.quality == found.quality
    } else {
      identical(limited, plain)
        and not (limited is :unmeasured(why) and why.reason is :too_uncertain)
    }
  }
}

// The lags from the first at or after the caller's start, to the last at or before the end.
spec fn lags_asked_for(search: Search, stack: Stack) -> Coda? {
  step = stack.lag_step_seconds
  first = try (search.coda_start_seconds / step).ceil().to_int()
  last = try (search.coda_end_seconds / step).floor().to_int()
  Coda { first: try Size.of(first), last: try Size.of(last), band: Passband.of(stack) }
}

spec fn is_sensible(search: Search, band: Band) -> Bool {
  seconds = search.coda_end_seconds - search.coda_start_seconds
  0.0 < search.max_change <= 0.5
    and 0.0 < search.min_quality <= 1.0
    and 0.0 < (search.max_error else 1.0) < F64.infinity()
    and search.coda_start_seconds >= 0.0
    and seconds * min(band.low_hz, band.high_hz - band.low_hz) >= 1.0
}

spec fn quality_at(reference: Stack, current: Stack, search: Search, change: F64) -> F64 {
  coda = lags_asked_for(search, reference) else return F64.nan()
  (whole, _) = best_match(coda, reference.values, current.values, search.max_change)
  moving_part(coda, reference, current, whole.change, search.max_change)
    .quality(reference.values, current.values, change)
}

spec fn slowest_look(stack: Stack, search: Search) -> F64 {
  coda = lags_asked_for(search, stack) else return F64.nan()
  max(-0.05, coda.slowest_change(stack.values.size / 2))
}

spec fn is_best(
  coda: Coda,
  reference: [F64],
  current: [F64],
  max_change: F64,
  found: Match,
) -> Bool {
  found.quality == coda.quality(reference, current, found.change)
    and found.change.abs() < max_change
    and found.quality > coda.quality(reference, current, -max_change)
    and found.quality > coda.quality(reference, current, max_change)
    and (max_change >= 0.05 or ends_are_below(coda, reference, current, found.quality))
}

spec fn ends_are_below(coda: Coda, reference: [F64], current: [F64], quality: F64) -> Bool {
  quality > coda.quality(reference, current, 0.05)
    and quality
      > coda.quality(reference, current, max(-0.05, coda.slowest_change(current.size / 2)))
}

// A coda would match almost anything if it were shorter than one cycle, or than one beat between
// the band's ends, so that gives none.
fn coda_of(search: Search, stack: Stack) -> Coda? {
  (start, end) = (search.coda_start_seconds, search.coda_end_seconds)
  slowest_hz = min(stack.band.low_hz, stack.band.high_hz - stack.band.low_hz)
  if not (start >= 0.0 and (end - start) * slowest_hz >= 1.0) { return none }

  Coda {
    first: try Size.of(try (start / stack.lag_step_seconds).ceil().to_int()),
    last: try Size.of(try (end / stack.lag_step_seconds).floor().to_int()),
    band: Passband.of(stack),
  }
}

// What doesn't move with the rock matches whatever the rock does. So if the coda has any of that, a
// change that's found in the whole coda is measured again without it.
fn judge_twice(
  coda: Coda,
  reference: Stack,
  current: Stack,
  max_change: F64,
  min_quality: F64,
) -> Measurement {
  claim if result is :measured(found) {
    (whole, _) = best_match(coda, reference.values, current.values, max_change)
    rest = moving_part(coda, reference, current, whole.change, max_change)
    found.quality >= min_quality
      and is_best(rest, reference.values, current.values, max_change, found)
  }

  claim if result is :unmeasured(why) and why.reason is :poor_match and max_change < 0.05 {
    ends_are_below(coda, reference.values, current.values, min_quality)
  }

  first = judge(coda, reference, current, max_change, min_quality)
  if reference.is_echo() or current.is_echo() { return as_no_coda(first) }

  :measured(whole) = first else return first
  rest = moving_part(coda, reference, current, whole.change, max_change)
  if rest.left_out.is_empty() { return first }
  if not rest.has_room() or rest.is_drowned(reference.values) { return as_no_coda(first) }

  second = judge(rest, reference, current, max_change, min_quality)
  match second {
    :measured(found) => :measured(Match {
      ..found,
      error: scatter.error_after(found.change - whole.change, found.error),
    })
    :unmeasured(why) => if why.reason is :poor_match { as_no_coda(second) } else { second }
  }
}

// Returns the coda without what doesn't move with the rock. `change` is the best for all of it.
fn moving_part(
  take coda: Coda,
  reference: Stack,
  current: Stack,
  change: F64,
  max_change: F64,
) -> Coda {
  claim result.first == (old coda).first and result.last == (old coda).last

  ringing.leave_out(edit coda, reference)
  hums.leave_out(edit coda, reference, current, change, max_change)
  coda
}

fn as_no_coda(measurement: Measurement) -> Measurement {
  quality: F64? = match measurement {
    :measured(found) => found.quality
    :unmeasured(why) => why.quality
  }

  :unmeasured(Unmeasured { reason: :no_coda, quality })
}

fn judge(
  coda: Coda,
  reference: Stack,
  current: Stack,
  max_change: F64,
  min_quality: F64,
) -> Measurement {
  claim if result is :measured(found) {
    identical(found.change, best_match(coda, reference.values, current.values, max_change).0.change)
      and found.quality >= min_quality
      and is_best(coda, reference.values, current.values, max_change, found)
  }

  claim if result is :unmeasured(why) and why.reason is :poor_match and max_change < 0.05 {
    ends_are_below(coda, reference.values, current.values, min_quality)
  }

  (best, rivals) = best_match(coda, reference.values, current.values, max_change)
  if not best.quality >= min_quality {
    // A large change matches poorly inside the search, and a figure has to hear of it.
    is_beyond = is_matched_beyond(coda, reference.values, current.values, max_change, min_quality)
    reason: Doubt = if is_beyond { :at_search_limit } else { :poor_match }
    :unmeasured(Unmeasured { reason, quality: best.quality })
  } else if not best.change.abs() < max_change
      or is_matched_beyond(coda, reference.values, current.values, max_change, best.quality) {
    :unmeasured(Unmeasured { reason: :at_search_limit, quality: best.quality })
  } else {
    overlay = coda.overlay(reference.values, current.values, best.change)
    error = scatter.error_of(overlay, best, rivals)
    :measured(Match { change: best.change, quality: best.quality, error })
  }
}

// Returns the best stretch, which is a limit itself unless one inside the range beats both limits.
// It comes with the range's other peaks.
fn best_match(
  coda: Coda,
  reference: [F64],
  current: [F64],
  max_change: F64,
) -> (Trial, List<Trial>) {
  slowest = match_at(coda, reference, current, -max_change)
  fastest = match_at(coda, reference, current, max_change)
  peak = best_peak(coda, reference, current, -max_change, max_change)
  inside = match_at(coda, reference, current, peak.change)
  if not peak.is_at_end and inside.quality > slowest.quality and inside.quality > fastest.quality {
    return (inside, peak.rivals)
  }

  (if slowest.quality > fastest.quality { slowest } else { fastest }, peak.rivals)
}

fn match_at(coda: Coda, reference: [F64], current: [F64], change: F64) -> Trial {
  Trial { change, quality: coda.quality(reference, current, change) }
}

// How far to look on each side for a stretch that the search limit would hide.
const farthest_look = 0.05

// Whether a stretch beyond the search limit has this quality or better. A large change can match a
// whole cycle off, and would then pass for a small one.
fn is_matched_beyond(
  coda: Coda,
  reference: [F64],
  current: [F64],
  max_change: F64,
  quality: F64,
) -> Bool {
  claim if not result and max_change < 0.05 { ends_are_below(coda, reference, current, quality) }

  if max_change >= farthest_look { return false }

  // Faster rock is read at shorter lags, so only the slow side can run out of them.
  slowest = max(-farthest_look, coda.slowest_change(current.size / 2))
  [
    slowest,
    best_peak(coda, reference, current, slowest, -max_change).change,
    best_peak(coda, reference, current, max_change, farthest_look).change,
    farthest_look,
  ].any(change => not quality > coda.quality(reference, current, change))
}

// The top of a peak in quality. It's at an end of its range if that's the nearest step. Its rivals
// are the tops of the range's other peaks.
data Peak { change: F64, is_at_end: Bool, rivals: List<Trial> }

// The fewest stretches that are tried on each side of a range's middle.
const min_steps = 50

// Quality rises and falls with each cycle that's skipped, so climbing from the middle could stop at
// the wrong peak. This tries the whole range, in steps that move no lag by more than one lag step.
fn best_peak(coda: Coda, reference: [F64], current: [F64], low: F64, high: F64) -> Peak {
  (middle, radius) = ((low + high) / 2.0, (high - low) / 2.0)
  farthest_move = F64(coda.last) * radius / (1.0 + low).powi(2)
  steps = max(min_steps, farthest_move.ceil().to_int() else panic("the coda is within the stack"))
  changes = List.filled_by(2 * steps + 1, i => middle + radius * (F64(i - steps) / F64(steps)))
  qualities = changes.map(change => coda.quality(reference, current, change))

  // A step can miss a peak's top by 2% in quality, and in a narrow band the next peak is nearly as
  // high. So the peaks are compared by their tops.
  peaks = peaks_of(qualities)
  tops = peaks.map(peak => {
    match_at(
      coda,
      reference,
      current,
      middle + radius * (top_of(qualities, peak) / F64(steps) - 1.0),
    )
  })

  best = tops.find_max_by(top => top.quality) else panic("the highest quality is a peak")

  // A lopsided peak isn't quite a parabola, so its top is found again from closer points. They stay
  // in the range, since the stacks may end with it.
  fine_step = radius / F64(8 * steps)
  rough = tops[best].change.clamp(low + fine_step, high - fine_step)
  nearby = [-fine_step, 0.0, fine_step].map(move => coda.quality(reference, current, rough + move))
  Peak {
    change: rough + (top_of(nearby, 1) - 1.0) * fine_step,
    is_at_end: peaks[best] == 0 or peaks[best] == 2 * steps,
    rivals: tops[..best] + tops[best + 1..],
  }
}

// Returns the positions where the values stop rising, which may be at either end.
fn peaks_of(values: [F64]) -> List<Int> {
  List.filled_by(values.size, i => i).filter(i => {
    (i == 0 or values[i] > values[i - 1]) and (i == values.size - 1 or values[i] >= values[i + 1])
  })
}

// Returns where a peak has its top, between the values and no farther out than their ends.
fn top_of(values: [F64], peak: Int) -> F64 {
  middle = peak.clamp(1, values.size - 2)
  offset = peak_offset(values[middle - 1], values[middle], values[middle + 1])
  F64(middle) + offset.clamp(-1.0, 1.0)
}

// Returns how many steps from the middle point a parabola through the three has its top.
fn peak_offset(before: F64, middle: F64, after: F64) -> F64 {
  (rise, fall) = (middle - before, middle - after)
  if rise + fall > 0.0 { 0.5 * (rise - fall) / (rise + fall) } else { 0.0 }
}
