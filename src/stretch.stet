// The call that measures a pair: what it accepts, and what it promises. The work is in
// verdict.stet.

import ./coda { Coda }
import ./comparison { Comparison }
import ./measurement { Measurement, Unmeasured }
import ./passband { Passband }
import ./peaks { best_match, slowest_look }
import ./problems { Problem }
import ./settings { Band }
import ./stacks { Stack }
import ./verdict { judge, moving_part }

// Where to compare two stacks, and what to accept.
pub data Search {
  // The lags to compare, on both sides of zero. They usually start after the pair's direct wave.
  coda_start_seconds: F64,
  coda_end_seconds: F64,
  // The search limit, as a fraction. With 0.01, changes from -1% to +1% are tried. A change in the
  // last hundredth of that, beyond about 0.99%, may count as at the limit. So does any match, if a
  // stretch beyond the limit is as good. Those are tried out to 5%, or as far as the stacks reach.
  max_change: F64,
  // A match whose quality is below this is poor.
  min_quality: F64,
  // A change whose error is above this fraction is too uncertain. Without one, any error passes.
  max_error: F64? = none,
}

// Measures how the speed has changed between `reference` and `current`, which are stacks of the
// same pair, in the same order, with the same settings.
export fn measure(reference: Stack, current: Stack, search: Search) -> Measurement fails Problem {
  // Two valid stacks that are alike are compared by any sensible search whose coda they reach.
  claim succeeds
    == (reference.is_valid()
      and current.is_valid()
      and current.is_like(reference)
      and is_sensible(search, reference.band)
      and lags_asked_for(search, reference) is some(coda)
      and (reference.windows.used == 0
        or current.windows.used == 0
        or not coda.reach(search.max_change) > F64(current.values.size / 2)))

  // A change is given only for a good match, and with the quality of that very stretch. Here and
  // below, `quality_at` leaves out what was found not to move with the rock.
  claim if succeeds and result is :measured(found) {
    found.quality >= search.min_quality
      and found.quality == quality_at(reference, current, search, found.change)
  }

  // It's inside the search limits, and it matches better than either limit does.
  claim if succeeds and result is :measured(found) {
    found.change.abs() < search.max_change
      and found.quality > quality_at(reference, current, search, -search.max_change)
      and found.quality > quality_at(reference, current, search, search.max_change)
  }

  // It matches better than 5% faster does, and than 5% slower or the slowest that can be tried.
  claim if succeeds and result is :measured(found) and search.max_change < 0.05 {
    lags_asked_for(search, reference) is some(coda)
      and found.quality > quality_at(reference, current, search, 0.05)
      and found.quality > quality_at(reference, current, search, slowest_look(coda, current))
  }

  // Leaving part of the coda out never gives a change where the whole coda gave none.
  claim if succeeds and result is :measured(_) {
    comparison_asked_for(reference, current, search) is some(whole) and judge(whole) is :measured(_)
  }

  // A recording against itself is never measured. Its stack is 1 at lag 0, or -1 if it's upside
  // down.
  claim if succeeds and result is :measured(_) {
    every stack in [reference, current] { -0.999 < stack.values[stack.values.size / 2] < 0.999 }
  }

  // Its error is finite, and at least one part in a million.
  claim if succeeds and result is :measured(found) {
    found.error.is_finite() and found.error >= 1e-6
  }

  // No change is reported with an error above the caller's limit.
  claim if succeeds and result is :measured(found) and search.max_error is some(limit) {
    found.error <= limit
  }

  // A good match isn't called poor, and a stack with windows isn't called empty.
  claim if succeeds and result is :unmeasured(why) {
    (why.reason is :no_windows) == (reference.windows.used == 0 or current.windows.used == 0)
      and if why.quality is some(quality) and not quality >= search.min_quality {
        why.reason is :poor_match | :at_search_limit | :no_coda
      } else {
        why.reason is not :poor_match
      }
  }

  // Nor is a pair called poor if it matches well at either far end of the look beyond the limit.
  claim if succeeds
      and result is :unmeasured(why)
      and why.reason is :poor_match
      and search.max_change < 0.05 {
    lags_asked_for(search, reference) is some(coda)
      and coda.quality(reference.values, current.values, 0.05) < search.min_quality
      and coda.quality(reference.values, current.values, slowest_look(coda, current))
        < search.min_quality
  }

  if not (reference.is_valid() and current.is_valid()) { fail :bad_stack }
  if not current.is_like(reference) { fail :mismatched_stacks }
  if not 0.0 < search.max_change <= 0.5 { fail :bad_max_change }
  if not 0.0 < search.min_quality <= 1.0 { fail :bad_min_quality }
  if search.max_error is some(limit) and not (limit.is_finite() and limit > 0.0) {
    fail :bad_max_error
  }

  coda = coda_of(search, reference) else fail :bad_coda
  if reference.values.is_empty() or current.values.is_empty() {
    return :unmeasured(Unmeasured { reason: :no_windows, quality: none })
  }

  if coda.reach(search.max_change) > F64(current.values.size / 2) { fail :coda_out_of_reach }

  (max_change, min_quality) = (search.max_change, search.min_quality)
  measurement = verdict.of(Comparison { reference, current, coda, max_change, min_quality })
  if measurement is :measured(found) and search.max_error is some(limit) and found.error > limit {
    return :unmeasured(Unmeasured { reason: :too_uncertain, quality: found.quality })
  }

  measurement
}

// All that a `max_error` does is to withhold the changes whose errors are above it.
pub proof fn max_error_only_withholds(reference: Stack, current: Stack, search: Search) {
  spec unlimited = Search { ..search, max_error: none }

  claim if measure(reference, current, search) succeeds {
    (plain, limited) = (measure(reference, current, unlimited), measure(reference, current, search))
    if plain is :measured(found) and search.max_error is some(limit) and found.error > limit {
      limited is :unmeasured(why) and why.reason is :too_uncertain and why.quality == found.quality
    } else {
      identical(limited, plain)
        and not (limited is :unmeasured(why) and why.reason is :too_uncertain)
    }
  }
}

// The lags from the first at or after the caller's start, to the last at or before the end.
spec fn lags_asked_for(search: Search, stack: Stack) -> Coda? {
  step = stack.lag_step_seconds
  first = try (search.coda_start_seconds / step).ceil().to_int()
  last = try (search.coda_end_seconds / step).floor().to_int()
  Coda { first: try Size.of(first), last: try Size.of(last), band: Passband.of(stack) }
}

spec fn is_sensible(search: Search, band: Band) -> Bool {
  seconds = search.coda_end_seconds - search.coda_start_seconds
  0.0 < search.max_change <= 0.5
    and 0.0 < search.min_quality <= 1.0
    and 0.0 < (search.max_error else 1.0) < F64.infinity()
    and search.coda_start_seconds >= 0.0
    and seconds * min(band.low_hz, band.high_hz - band.low_hz) >= 1.0
}

spec fn comparison_asked_for(reference: Stack, current: Stack, search: Search) -> Comparison? {
  Comparison {
    reference,
    current,
    coda: try lags_asked_for(search, reference),
    max_change: search.max_change,
    min_quality: search.min_quality,
  }
}

spec fn quality_at(reference: Stack, current: Stack, search: Search, change: F64) -> F64 {
  whole = comparison_asked_for(reference, current, search) else return F64.nan()
  (best, _) = best_match(whole)
  moving_part(whole, best.change).quality(reference.values, current.values, change)
}

// A coda would match almost anything if it were shorter than one cycle, or than one beat between
// the band's ends, so that gives none.
fn coda_of(search: Search, stack: Stack) -> Coda? {
  (start, end) = (search.coda_start_seconds, search.coda_end_seconds)
  slowest_hz = min(stack.band.low_hz, stack.band.high_hz - stack.band.low_hz)
  if not (start >= 0.0 and (end - start) * slowest_hz >= 1.0) { return none }

  Coda {
    first: try Size.of(try (start / stack.lag_step_seconds).ceil().to_int()),
    last: try Size.of(try (end / stack.lag_step_seconds).floor().to_int()),
    band: Passband.of(stack),
  }
}
