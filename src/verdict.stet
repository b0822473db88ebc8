// Decides whether to believe the best stretch, and says why not.

import ./coda { Coda }
import ./comparison { Comparison }
import ./hums
import ./measurement { Doubt, Match, Measurement, Unmeasured }
import ./peaks { best_match, ends_are_below, is_matched_beyond }
import ./ringing
import ./scatter

// Whether the match is good, inside the search limits, and better than both of them and both ends
// of the look beyond them.
spec fn is_convincing(comparison: Comparison, found: Match) -> Bool {
  limit = comparison.max_change
  found.quality == comparison.quality(found.change)
    and found.quality >= comparison.min_quality
    and found.change.abs() < limit
    and found.quality > comparison.quality(-limit)
    and found.quality > comparison.quality(limit)
    and ends_are_below(comparison, found.quality)
}

// A change has to show in the whole coda, and again in the part of it that moves with the rock.
// A recording against itself has no such part, so it's `no_coda` however well or badly it matches.
pub fn of(whole: Comparison) -> Measurement {
  claim if result is :measured(found) {
    (best, _) = best_match(whole)
    is_convincing(Comparison { ..whole, coda: moving_part(whole, best.change) }, found)
  }

  claim if result is :unmeasured(why) and why.reason is :poor_match {
    ends_are_below(whole, whole.min_quality)
  }

  first = judge(whole)
  if whole.reference.is_echo() or whole.current.is_echo() { return as_no_coda(first) }
  if first is :measured(found) { judge_moving_part(whole, found) } else { first }
}

// What doesn't move with the rock matches whatever the rock does. So if the coda has any of that,
// the match that was `first` found in all of it is measured again without it.
fn judge_moving_part(whole: Comparison, first: Match) -> Measurement {
  claim if result is :measured(found) and is_convincing(whole, first) {
    is_convincing(Comparison { ..whole, coda: moving_part(whole, first.change) }, found)
  }

  rest = moving_part(whole, first.change)
  if rest.left_out.is_empty() { return :measured(first) }
  if not rest.has_room() or rest.is_drowned(whole.reference.values) {
    return as_no_coda(:measured(first))
  }

  second = judge(Comparison { ..whole, coda: rest })
  match second {
    :measured(found) => :measured(Match {
      ..found,
      error: scatter.error_after(found.change - first.change, found.error),
    })
    :unmeasured(why) => if why.reason is :poor_match { as_no_coda(second) } else { second }
  }
}

// Returns the coda without what doesn't move with the rock. `change` is the best for all of it.
pub fn moving_part(take comparison: Comparison, change: F64) -> Coda {
  claim result.is_part_of((old comparison).coda)

  ringing.leave_out(edit comparison.coda, comparison.reference)
  hums.leave_out(edit comparison, change)
  comparison.coda
}

fn as_no_coda(measurement: Measurement) -> Measurement {
  quality: F64? = match measurement {
    :measured(found) => found.quality
    :unmeasured(why) => why.quality
  }

  :unmeasured(Unmeasured { reason: :no_coda, quality })
}

// Judges the coda as it's given, by its best stretch and the search limit.
pub fn judge(comparison: Comparison) -> Measurement {
  claim if result is :measured(found) {
    identical(found.change, best_match(comparison).0.change) and is_convincing(comparison, found)
  }

  claim if result is :unmeasured(why) and why.reason is :poor_match {
    ends_are_below(comparison, comparison.min_quality)
  }

  (best, rivals) = best_match(comparison)
  if not best.quality >= comparison.min_quality {
    // A large change matches poorly inside the search, and a figure has to hear of it.
    is_beyond = is_matched_beyond(comparison, comparison.min_quality)
    reason: Doubt = if is_beyond { :at_search_limit } else { :poor_match }
    :unmeasured(Unmeasured { reason, quality: best.quality })
  } else if not best.change.abs() < comparison.max_change
      or is_matched_beyond(comparison, best.quality) {
    :unmeasured(Unmeasured { reason: :at_search_limit, quality: best.quality })
  } else {
    overlay =
      comparison.coda.overlay(comparison.reference.values, comparison.current.values, best.change)
    error = scatter.error_of(overlay, best, rivals)
    :measured(Match { change: best.change, quality: best.quality, error })
  }
}
