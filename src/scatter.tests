import math { tau }
import random

import ./overlay { Point }
import ./passband { Passband }
import ./rocks { dying, lag_step, measured, scaled, with_no_windows }
import ./settings { Band }
import ./stacks { Stack }
import ./measurement { Doubt, Match, Unmeasured }
import ./stretch { Search, measure }

const truth = -0.001

const usual = Search {
  coda_start_seconds: 10.0,
  coda_end_seconds: 50.0,
  max_change: 0.01,
  min_quality: 0.5,
}

// Adds 200 cosines in the band, whose sum has an RMS of `size`.
fn noisy(stack: Stack, size: F64, edit rng: random.Rng) -> Stack {
  if size == 0.0 { return stack }

  var values = stack.values
  for _ in 0..200 {
    hz = stack.band.low_hz + (stack.band.high_hz - stack.band.low_hz) * rng.float()
    (turn, phase) = (tau * hz * lag_step, tau * rng.float())

    // Each of a cosine's values follows from the two before, which is far quicker than `cos`.
    factor = 2.0 * turn.cos()
    var last = size / 10.0 * (phase - turn).cos(), next = size / 10.0 * phase.cos()
    for edit value in values {
      value += next
      (last, next) = (next, factor * next - last)
    }
  }

  Stack { ..stack, values }
}

// Returns the RMS of how far the changes are from the truth, and of that over their errors. It
// draws noise of these sizes in the reference and the current stack.
fn spread(
  reference: Stack,
  current: Stack,
  search: Search,
  sizes: (F64, F64),
  draws: Size,
) -> (F64, F64) {
  var rng = random.new(1), misses = 0.0, ratios = 0.0
  for _ in 0..draws {
    before = noisy(reference, sizes.0, edit rng)
    found = measured(before, noisy(current, sizes.1, edit rng), search)
    misses += (found.change - truth).powi(2)
    ratios += ((found.change - truth) / found.error).powi(2)
  }

  ((misses / F64(draws)).sqrt(), (ratios / F64(draws)).sqrt())
}

test "with no noise, the error is about one part in a million" {
  found = measured(dying(0.0), dying(truth), usual)
  expect found.change.is_near(truth, 1e-6) and 1e-6 <= found.error <= 1e-5
  expect measured(dying(0.0), dying(0.0), usual).error == 1e-6
}

test "the error is the real scatter, for a long coda or a short one" {
  (end, size, expected) =
    each((50.0, 0.003, 0.00009), (50.0, 0.02, 0.0006), (20.0, 0.003, 0.00019), (20.0, 0.02, 0.0012))
  search = Search { ..usual, coda_end_seconds: end }
  (miss, ratio) = spread(dying(0.0), dying(truth), search, (0.0, size), 200)
  expect 0.67 <= ratio <= 1.5

  // The expected figures are rough, and the RMS of 200 draws itself varies by 5%.
  expect miss.is_near(expected, 0.2 * expected)
}

test "the error covers the reference's noise too" {
  (end, size) = (each(50.0, 20.0), each(0.003, 0.02))
  search = Search { ..usual, coda_end_seconds: end }
  (_, ratio) = spread(dying(0.0), dying(truth), search, (size, size), 200)

  // Leaving out one stack's noise would give 1.41, so this asks for more than a factor of 1.5.
  expect 0.8 <= ratio <= 1.25
}

test "the error is honest for a coda that's mostly dead, whichever stacks have noise" {
  sizes = each((0.006, 0.006), (0.0, 0.006), (0.006, 0.0))
  search = Search { ..usual, coda_start_seconds: 2.0, coda_end_seconds: 55.0, max_change: 0.03 }
  (_, ratio) = spread(dying(0.0, 5.0), dying(truth, 5.0), search, sizes, 100)
  expect 0.67 <= ratio <= 1.5
}

test "the error is honest for the shortest coda" {
  start = each(5.0, 10.0, 15.0)
  search = Search { ..usual, coda_start_seconds: start, coda_end_seconds: start + 2.5 }
  (_, ratio) = spread(dying(0.0, 25.0, 20), dying(truth, 25.0, 20), search, (0.003, 0.003), 200)
  expect 0.67 <= ratio <= 1.5
}

test "the error covers the chance that noise has put the match a whole cycle off" {
  // A cycle is about 0.9% here, and the peaks on each side are nearly as high as the true one.
  (before, after) = (dying(0.0, 1000.0, 140, 0.9), dying(truth, 1000.0, 140, 0.9))
  search = Search { ..usual, coda_start_seconds: 100.0, coda_end_seconds: 130.0, max_change: 0.02 }
  var rng = random.new(1), matches = List<Match>()
  for _ in 0..200 {
    result = measure(noisy(before, 0.05, edit rng), noisy(after, 0.05, edit rng), search)
    if result is :measured(found) { matches.push(found) }
  }

  expect matches.size > 150 and matches.count(found => (found.change - truth).abs() > 0.005) > 20
  ratios = math.sum_of(matches, found => ((found.change - truth) / found.error).powi(2))
  expect 0.67 <= (ratios / F64(matches.size)).sqrt() <= 1.5
}

test "a rival that ties is as likely as the best, and a poor or backward one counts for nothing" {
  best = Trial { change: 0.001, quality: each(0.9, 1.0) }
  expect skip_between_peaks(best, [Trial { ..best, change: 0.011 }], 50.0)
    .is_near(0.01 / F64(2.0).sqrt(), 1e-12)
  expect skip_between_peaks(best, [Trial { change: 0.011, quality: each(0.3, -0.95) }], 50.0)
    < 1e-12
}

test "the error doesn't depend on how strong either stack is, or on the units of time" {
  var rng = random.new(1)
  (before, after) = (noisy(dying(0.0), 0.01, edit rng), noisy(dying(truth), 0.01, edit rng))
  (gain, other_gain) = each((1e-100, 1.0), (1.0, 1e-100), (1e-9, 1e-3))
  quicker = Stack {
    ..before,
    band: Band { low_hz: 1.6, high_hz: 4.0 },
    lag_step_seconds: 1.0 / 64.0,
  }

  found = measured(
    scaled(quicker, gain),
    scaled(Stack { ..quicker, values: after.values }, other_gain),
    Search { ..usual, coda_start_seconds: 2.5, coda_end_seconds: 12.5 },
  )
  expect found.error.is_near(measured(before, after, usual).error, 1e-9)
}

test "stacks that a stretch doesn't move, or moves apart, say nothing of the change" {
  slope = each(0.0, 0.01)
  points = List.filled_by(50, lag => {
    Point { lag, reference: 1.0 + slope * F64(lag), current: 1.0 - slope * F64(lag) }
  })

  overlay = Overlay { points, band: Passband.between(0.025, 0.0625) }
  expect error_of(overlay, Trial { change: 0.0, quality: each(0.9, 1.0) }, []) == 1.0
}

// Returns the current stack for a change, with one draw of noise of this size.
fn noisy_day(size: F64, change: F64 = truth) -> Stack {
  var rng = random.new(1)
  noisy(dying(change), size, edit rng)
}

test "a change whose error is above max_error is too uncertain, and keeps its quality" {
  (before, after, search) = (dying(0.0), dying(truth), Search { ..usual, max_error: 0.00025 })
  var rng = random.new(1), mean_quality = 0.0
  for _ in 0..50 {
    (calm, loud) = (noisy(after, 0.003, edit rng), noisy(after, 0.02, edit rng))
    expect measured(before, calm, search) == measured(before, calm, usual)

    quality = measured(before, loud, usual).quality
    expect measure(before, loud, search)
      == :unmeasured(Unmeasured { reason: :too_uncertain, quality })
    mean_quality += quality / 50.0
  }

  expect mean_quality.is_near(0.85, 0.01)
}

test "an error of exactly max_error passes, and the next one up doesn't" {
  (before, after) = (dying(0.0), noisy_day(each(0.0, 0.003, 0.02)))
  found = measured(before, after, usual)
  expect measured(before, after, Search { ..usual, max_error: found.error }) == found
  expect measure(before, after, Search { ..usual, max_error: found.error.nextafter(0.0) })
    == :unmeasured(Unmeasured { reason: :too_uncertain, quality: found.quality })
}

test "at_search_limit, poor_match and no_windows come before too_uncertain" {
  (after, reason) = each(
    (dying(-0.012), Doubt.at_search_limit),
    (noisy_day(0.2), Doubt.poor_match),
    (with_no_windows(dying(0.0)), Doubt.no_windows),
  )
  expect measure(dying(0.0), after, Search { ..usual, max_error: 1e-7 }) is :unmeasured(why)
    and why.reason == reason
}

test "a max_error that isn't finite and above 0 is refused, even with no windows" {
  search = Search { ..usual, max_error: each(0.0, -1.0, F64.nan(), F64.infinity()) }
  empty = with_no_windows(dying(0.0))
  expect measure(dying(0.0), dying(truth), search) fails :bad_max_error
  expect measure(dying(0.0), empty, search) fails :bad_max_error
}
