// Sums up several pairs' results in one figure.

import ./measurement { Doubt, Match, Measurement }

// The measured pairs, and those unmeasured for each reason, add up to the number offered.
pub data PairCounts {
  offered: Int,
  measured: Int = 0,
  no_windows: Int = 0,
  poor_match: Int = 0,
  at_search_limit: Int = 0,
  too_uncertain: Int = 0,
  no_coda: Int = 0,
}

pub data Estimate {
  // The mean of the measured changes, each with a weight of 1 over the square of its error.
  change: F64,
  // One standard deviation, from the pairs' errors or from their disagreement, whichever is larger.
  error: F64,
}

// `at_search_limit` means that some pairs are at the limit, and at least as many as were measured.
// It comes before `too_few_pairs`.
pub type FigureDoubt = at_search_limit | too_few_pairs

// An unmeasured figure holds no change or error, so neither can be read by mistake.
pub type Outcome = measured(Estimate) | unmeasured(FigureDoubt)

pub data Figure { pairs: PairCounts, outcome: Outcome }

pub spec fn is_believable(result: Measurement) -> Bool {
  :measured(found) = result else return true
  is_in_range(found)
}

spec fn is_in_range(found: Match) -> Bool {
  -0.5 <= found.change <= 0.5 and 1e-6 <= found.error < F64.infinity()
}

spec fn PairCounts.total(self) -> Int {
  @measured + @no_windows + @poor_match + @at_search_limit + @too_uncertain + @no_coda
}

// Whether every result is counted once, under its own heading.
pub spec fn PairCounts.are_of(self, results: [Measurement]) -> Bool {
  @offered == results.size
    and @measured == results.count(result => result is :measured(_))
    and @no_windows
      == results.count(result => result is :unmeasured(why) and why.reason is :no_windows)
    and @poor_match
      == results.count(result => result is :unmeasured(why) and why.reason is :poor_match)
    and @at_search_limit
      == results.count(result => result is :unmeasured(why) and why.reason is :at_search_limit)
    and @too_uncertain
      == results.count(result => result is :unmeasured(why) and why.reason is :too_uncertain)
    and @no_coda == results.count(result => result is :unmeasured(why) and why.reason is :no_coda)
}

spec fn matches_among(results: [Measurement]) -> [Match] {
  results.filter_map(result => if result is :measured(found) { found } else { none })
}

// Returns the figure for results whose changes and errors have been checked.
pub fn figure_of(results: [Measurement], min_pairs: Int) -> Figure {
  proved require min_pairs >= 1 and every item in results { is_believable(item) }

  // No pair is lost or counted twice.
  claim result.pairs.are_of(results)
  claim result.pairs.offered == result.pairs.total()

  // It's unmeasured exactly when the pairs at the limit outvote the measured ones, or those are
  // few.
  claim (result.outcome is :unmeasured(:at_search_limit))
    == (result.pairs.at_search_limit >= max(result.pairs.measured, 1))
  claim (result.outcome is :measured(_))
    == (result.pairs.measured > result.pairs.at_search_limit and result.pairs.measured >= min_pairs)

  // Its change and error come from the measured pairs, all of them and nothing else.
  claim if result.outcome is :measured(estimate) {
    identical(estimate, estimate_of(matches_among(results)))
  }

  // It never says that the rock changed more, or less, than every pair says.
  claim if result.outcome is :measured(estimate) {
    results.any(item => item is :measured(found) and found.change <= estimate.change)
      and results.any(item => item is :measured(found) and found.change >= estimate.change)
  }

  var pairs = PairCounts { offered: results.size }, matches = List<Match>()
  for at, item in results {
    invariant identical(matches, matches_among(results[..at]))
    invariant pairs.offered == results.size
      and PairCounts { ..pairs, offered: at }.are_of(results[..at])
    invariant at == pairs.total()

    match item {
      :measured(found) => {
        matches.push(found)
        pairs.measured += 1
      }
      :unmeasured(why) => pairs.add_one(why.reason)
    }
  }

  // Without the first test, the pairs that changed least would speak for rock that changed a lot.
  outcome: Outcome = if pairs.at_search_limit > 0 and pairs.at_search_limit >= pairs.measured {
    :unmeasured(:at_search_limit)
  } else if pairs.measured < min_pairs {
    :unmeasured(:too_few_pairs)
  } else {
    :measured(estimate_of(matches))
  }

  Figure { pairs, outcome }
}

fn PairCounts.add_one(edit self, reason: Doubt) {
  match reason {
    :no_windows => @no_windows += 1
    :poor_match => @poor_match += 1
    :at_search_limit => @at_search_limit += 1
    :too_uncertain => @too_uncertain += 1
    :no_coda => @no_coda += 1
  }
}

fn estimate_of(matches: [Match]) -> Estimate {
  require not matches.is_empty()
  proved require every found in matches { is_in_range(found) }

  claim matches.any(found => found.change <= result.change)
  claim matches.any(found => found.change >= result.change)

  lowest = matches.min_by(found => found.change) else panic("there's a match")
  highest = matches.max_by(found => found.change) else panic("there's a match")
  surest = matches.min_by(found => found.error) else panic("there's a match")
  if matches.size == 1 {
    return Estimate { change: surest.change, error: surest.error }
  }

  var total = 0.0, weighted = 0.0
  for at, found in matches {
    invariant 0.0 <= total <= 2.0 * F64(at) and weighted.abs() <= F64(at)
    invariant total >= 1.0 or matches[..at].all(item => item.error != surest.error)

    weight = weight_of(found.error, surest.error)
    total += weight
    weighted += weight * found.change
  }

  // Rounding alone can take a mean past the ends, as it does for three changes of 0.1.
  change = (weighted / total).clamp(lowest.change, highest.change)
  var squares = 0.0
  for found in matches {
    squares += weight_of(found.error, surest.error) * (found.change - change).powi(2)
  }

  disagreement = (squares / (F64(matches.size - 1) * total)).sqrt()
  Estimate { change, error: max(surest.error / total.sqrt(), disagreement) }
}

// Weights are scaled so that the largest is 1, since a huge error's square would overflow.
fn weight_of(error: F64, least_error: F64) -> F64 {
  claim if 1e-6 <= least_error <= error < F64.infinity() {
    0.0 <= result <= 1.0 and (result == 1.0 or error != least_error)
  }

  ratio = least_error / error
  ratio * ratio
}
