import math { tau }

import ./measurement { Doubt }
import ./rocks { blend, chord, lag_step, measured, rock, scaled, steady, with_no_windows }

const usual = Search {
  coda_start_seconds: 5.0,
  coda_end_seconds: 25.0,
  max_change: 0.01,
  min_quality: 0.7,
}

const reference = rock(1, 0.0)

fn doubt(current: Stack, search: Search = usual) -> Doubt? {
  if measure(reference, current, search) is :unmeasured(why) { why.reason } else { none }
}

test "a change is found to one part in a million" {
  change = each(0.0, 0.000013, -0.00037, 0.001, -0.0051, 0.0098, -0.0098)
  found = measured(reference, rock(1, change), usual)
  expect found.change.is_near(change, 1e-6) and found.quality.is_near(1.0, 1e-6)
}

test "any change is found that closely, in any rock" (seed: u8, amount: i16) {
  change = 0.00989 * F64(amount) / 32768.0
  expect measure(rock(Int(seed), 0.0), rock(Int(seed), change), usual) is :measured(found)
    and found.change.is_near(change, 1e-6)
}

test "the shortest coda is less exact" {
  change = each(-0.0071, 0.0004, 0.0093)
  search = Search { ..usual, coda_start_seconds: 0.0, coda_end_seconds: 2.5 }
  expect measured(reference, rock(1, change), search).change.is_near(change, 1e-5)
}

test "a long coda's narrow peak isn't stepped over" {
  (limit, change) = each((0.01, 0.00431), (0.1, -0.0731), (0.1, 0.0507))
  search = Search { ..usual, coda_start_seconds: 280.0, coda_end_seconds: 300.0, max_change: limit }
  expect measure(rock(1, 0.0, 340), rock(1, change, 340), search) is :measured(found)
    and found.change.is_near(change, 1e-6)
}

test "in a narrow band, the best peak isn't mistaken for the one a cycle away" {
  search = Search { ..usual, coda_start_seconds: 400.0, coda_end_seconds: 425.0 }
  before = rock(3, 0.0, 440, 0.95)
  expect measure(before, rock(3, 0.0005, 440, 0.95), search) is :measured(found)
    and found.change.is_near(0.0005, 1e-6)
}

test "a best peak at the search limit isn't passed over for the one a cycle away" {
  search = Search { ..usual, coda_start_seconds: 400.0, coda_end_seconds: 425.0 }
  expect measure(rock(3, 0.0, 440, 0.95), rock(3, 0.00994, 440, 0.95), search) is :unmeasured(why)
    and why.reason is :at_search_limit
}

test "the true stretch is found, whatever the band and the coda" (
  seed: u8,
  delay: u8,
  amount: i16,
) {
  (low_hz, seconds) = each((0.4, 20.0), (0.9, 20.0), (0.95, 21.0))
  start = 5 + 2 * Int(delay)
  search = Search {
    ..usual,
    coda_start_seconds: F64(start),
    coda_end_seconds: F64(start) + seconds,
  }

  before = rock(Int(seed), 0.0, start + 30, low_hz)

  // One change is anywhere inside the search, and the other is in its last hundredth.
  share = F64(amount) / 32768.0
  for change in [0.00989 * share, (if amount < 0 { -0.0099 } else { 0.0099 }) + 0.0001 * share] {
    match measure(before, rock(Int(seed), change, start + 30, low_hz), search) {
      :measured(found) => expect found.change.is_near(change, 1e-6)
      :unmeasured(why) => expect why.reason is :at_search_limit and change.abs() > 0.00989
    }
  }
}

test "a lopsided peak's top is found to one part in a million" {
  search = Search { ..usual, coda_start_seconds: 211.0, coda_end_seconds: 231.0 }
  stack = rock(217, 0.0, 241, 0.9)
  expect measure(stack, stack, search) is :measured(found) and found.change.is_near(0.0, 1e-6)
}

test "of two stretches that both match, the better is reported" {
  (stronger, weaker) = each((0.09, -0.06), (-0.06, 0.09), (-0.1, 0.0))
  mixed = blend(rock(1, stronger), rock(1, weaker), 0.45)
  search = Search { ..usual, max_change: 0.12, min_quality: 0.3 }
  expect measured(reference, mixed, search).change.is_near(stronger, 0.002)
}

test "a change in the last hundredth of the search counts as at the limit" {
  (limit, side) = (each(0.0005, 0.01, 0.1), each(-1.0, 1.0))
  search = Search { ..usual, max_change: limit }
  expect doubt(rock(1, side * 0.989 * limit), search) is none
  expect doubt(rock(1, side * each(0.991, 0.9987) * limit), search) == :at_search_limit
}

test "no change past the search limit is reported as a smaller one" (amount: i16) {
  past = 0.2 * F64(amount) / 32768.0
  expect doubt(rock(1, if amount < 0 { past - 0.01 } else { past + 0.01 })) is not none
}

test "a wide search finds a change that skips whole cycles" {
  change = each(-0.083, 0.127)
  expect measured(reference, rock(1, change), Search { ..usual, max_change: 0.3 }).change
    .is_near(change, 2e-5)
}

test "a change at or past the search limit is unmeasured, however good the match" {
  expect doubt(rock(1, each(0.01, 0.0101, 0.013, -0.01, -0.0101, -0.013))) == :at_search_limit
}

test "a change far past the search limit is unmeasured" {
  expect doubt(rock(1, each(0.02, 0.05, 0.1, -0.02, -0.05, -0.1))) is not none
}

const late = Search {
  coda_start_seconds: 60.0,
  coda_end_seconds: 80.0,
  max_change: 0.01,
  min_quality: 0.6,
}

test "a large change that matches a cycle off isn't reported as nearly none" {
  (change, reason, quality) = each(
    (-0.016, Doubt.at_search_limit, "0.72"),
    (0.018, Doubt.at_search_limit, "0.70"),
    (-0.032, Doubt.at_search_limit, "0.26"),
  )
  expect measure(chord(0.0), chord(change), late) is :unmeasured(why)
    and why.reason == reason
    and why.quality?.to_fixed(2) == quality
}

test "a change inside the search is measured, though it also matches a cycle off" {
  (change, max_change) = each((0.0005, 0.01), (-0.009, 0.01), (-0.016, 0.03))
  expect measure(chord(0.0), chord(change), Search { ..late, max_change }) is :measured(found)
    and found.change.is_near(change, 1e-6)
    and found.quality.to_fixed(2) == "1.00"
}

test "stacks that are too short for the whole look are still compared" {
  before = chord(0.0, 81.5)
  expect measure(before, chord(0.018, 81.5), late) is :unmeasured(why)
    and why.reason is :at_search_limit
  expect measure(before, chord(0.0005, 81.5), late) is :measured(found)
    and found.change.is_near(0.0005, 1e-6)
}

test "no change of up to 5% is reported as another, whatever the band, coda and search" (
  seed: u8,
  delay: u8,
  amount: i16,
) {
  (low_hz, max_change) = (each(0.5, 0.75, 0.9), each(0.002, 0.01, 0.03))
  (start, change) = (20 + Int(delay) / 2, 0.05 * F64(amount) / 32768.0)
  search = Search {
    coda_start_seconds: F64(start),
    coda_end_seconds: F64(start + 20),
    max_change,
    min_quality: 0.1,
  }

  (before, after) =
    (rock(Int(seed), 0.0, start + 30, low_hz), rock(Int(seed), change, start + 30, low_hz))
  match measure(before, after, search) {
    :measured(found) => expect found.change.is_near(change, 1e-6)
    :unmeasured(_) => expect change.abs() > 0.989 * max_change
  }
}

// Returns the lags that `late` compares, at 16 to the second.
fn late_coda(stack: Stack) -> Coda {
  Coda { first: 16 * 60, last: 16 * 80, band: Passband.of(stack) }
}

// Returns the best quality from `low` to `high`, in `late_coda`. It crosses that range in `count`
// steps, and zooms in on every stretch that beats its neighbors. Keep it apart from the library's
// search.
fn plain_best(
  before: Stack,
  after: Stack,
  low: F64,
  high: F64,
  count: Size = 200,
  zooms: Int = 7,
) -> F64 {
  changes = List.filled_by(count + 1, i => low + (high - low) * F64(i) / F64(count))
  qualities = changes.map(change => late_coda(before).quality(before.values, after.values, change))

  var best = -1.0
  for i, quality in qualities {
    (left, right) = (max(i - 1, 0), min(i + 1, count))
    best = max(best, quality)
    if zooms > 0 and quality > 0.0 and quality >= max(qualities[left], qualities[right]) {
      best = max(
        best,
        plain_best(before, after, changes[left], changes[right], count: 8, zooms: zooms - 1),
      )
    }
  }

  best
}

// Returns the best qualities inside a search, and beyond it.
fn plain_bests(before: Stack, after: Stack, limit: F64) -> (F64, F64) {
  // The cubic needs one more value after the place that it reads.
  slowest = max(-0.05, F64(late_coda(before).last) / (F64(after.values.size / 2) - 1.001) - 1.0)
  beyond = max(plain_best(before, after, slowest, -limit), plain_best(before, after, limit, 0.05))
  (plain_best(before, after, -limit, limit), beyond)
}

// Returns the first of `measure`'s two verdicts, for which nothing is left out.
fn judge_whole_coda(before: Stack, after: Stack, search: Search) -> Measurement {
  judge(Comparison {
    reference: before,
    current: after,
    coda: coda_of(search, before) else panic("the search is sensible"),
    max_change: search.max_change,
    min_quality: search.min_quality,
  })
}

test "the whole coda passes exactly when its match is good, and none beyond the limit is as good" (
  seed: u8,
  amount: i16,
  share: u8,
  spare_seconds: u8,
) {
  (low_hz, reach) = (each(0.4, 0.75), 82 + Int(spare_seconds) % 4)
  before = rock(Int(seed), 0.0, reach, low_hz)
  (small, large) = (0.003, 0.06 * F64(amount) / 32768.0)
  after = blend(
    rock(Int(seed), small, reach, low_hz),
    rock(Int(seed), large, reach, low_hz),
    F64(share) / 255.0,
  )

  (inside, beyond) = plain_bests(before, after, late.max_change)

  // A blend's tones needn't keep in step, so `measure` may go on to leave one out as a hum.
  whole = judge_whole_coda(before, after, late)
  expect whole is :measured(_) or measure(before, after, late) == whole
  match whole {
    :measured(found) => expect inside > beyond - 1e-8 and found.quality.is_near(inside, 1e-8)
    :unmeasured(why) => {
      // A top in the last half step of the search gets the limit's own quality.
      quality = why.quality else panic("the stacks have windows")
      expect inside - 0.002 <= quality <= inside + 1e-8
      is_poor = max(quality, beyond) < late.min_quality
      expect why.reason == if is_poor { :poor_match } else { :at_search_limit }
      expect why.reason is :poor_match or beyond > quality - 1e-8
    }
  }
}

test "a pair is called poor exactly when no stretch in sight reaches the least quality" (
  seed: u8,
  amount: i16,
  share: u8,
) {
  // The change is beyond the limit, in sight or not, and other rock spoils the match a little or a
  // lot.
  past = 0.05 * F64(amount) / 32768.0
  (change, reach) = (if amount < 0 { past - 0.01 } else { past + 0.01 }, each(82, 86))
  before = rock(Int(seed), 0.0, reach)
  after = blend(rock(Int(seed), change, reach), rock(256, 0.0, reach), F64(share) / 400.0)
  (inside, beyond) = plain_bests(before, after, late.max_change)
  if inside > beyond { return }

  for (min_quality, reason) in [
    (beyond - 1e-7, Doubt.at_search_limit),
    (beyond + 1e-7, Doubt.poor_match),
  ] {
    if not 0.0 < min_quality <= 1.0 { continue }
    expect measure(before, after, Search { ..late, min_quality }) is :unmeasured(why)
      and why.reason == reason
      and why.quality is some(quality)
      and inside - 0.002 <= quality <= inside + 1e-8
  }
}

test "a stretch beyond the limit wins from the moment that it matches as well" {
  // The large changes are just past the limit, in the open, and on both sides of where the look
  // ends. Each is whole cycles from the small one, so that neither peak moves the other.
  (small, large, max_change, reach) = each(
    (0.006, -0.0101, 0.01, 90.0),
    (-0.006, 0.0101, 0.01, 90.0),
    (0.0, -0.032, 0.001, 90.0),
    (-0.005, 0.027, 0.01, 90.0),
    (-0.0343, -0.0499, 0.04, 90.0),
    (0.0332, 0.0499, 0.049, 90.0),
    (0.0, 0.049, 0.01, 82.0),
    (-0.0349, -0.0505, 0.04, 90.0),
    (0.0338, 0.0505, 0.049, 90.0),
    (-0.0075, -0.0235, 0.01, 82.0),
    (-0.0083, -0.0243, 0.01, 82.0),
  )
  (before, small_change, large_change) =
    (chord(0.0, reach), chord(small, reach), chord(large, reach))
  search = Search { ..late, max_change, min_quality: 0.1 }

  var measured_share = 0.0, doubted_share = 1.0
  for _ in 0..30 {
    share = (measured_share + doubted_share) / 2.0
    if measure(before, blend(small_change, large_change, share), search) is :measured(_) {
      measured_share = share
    } else {
      doubted_share = share
    }
  }

  (inside, beyond) =
    plain_bests(before, blend(small_change, large_change, measured_share), max_change)
  expect inside.is_near(beyond, 1e-8)
}

test "nothing past 5% is looked at, so a larger change can still match a cycle off" {
  max_change = each(0.049, 0.05 - 1e-17, 0.05, 0.055)
  (change, alias) = each((0.06, 0.043), (-0.06, -0.045))
  expect measure(chord(0.0), chord(change), Search { ..late, max_change }) is :measured(found)
    and found.change.is_near(alias, 0.001)
}

test "other rock is a poor match" { expect doubt(rock(each(2..6), 0.0)) == :poor_match }

test "a sensor that's wired backward, or silent, is a poor match" {
  expect doubt(scaled(reference, each(-1.0, 0.0))) == :poor_match
}

test "a faint coda is measured as well as a strong one" {
  (before, after) = (each(1e-9, 1e-3, 1.0), each(1e-9, 1e-3, 1.0))
  expect measure(scaled(reference, before), scaled(rock(1, 0.001), after), usual)
      is :measured(found)
    and found.change.is_near(0.001, 1e-6)
    and found.quality.is_near(1.0, 1e-6)
}

test "a match is poor only below the lowest quality" {
  noisy = blend(rock(1, 0.002), rock(2, 0.0), 0.4)
  quality = measured(reference, noisy, usual).quality
  expect quality < 0.95 and doubt(noisy, Search { ..usual, min_quality: quality }) is none
  expect measure(reference, noisy, Search { ..usual, min_quality: quality + 1e-15 })
    == :unmeasured(Unmeasured { reason: :poor_match, quality })
}

// Returns the stack with a loud, uneven signal in place of its values at some lags.
fn overwritten(stack: Stack, is_changed: fn(F64) -> Bool) -> Stack {
  values = List.filled_by(stack.values.size, i => {
    if is_changed(F64(i - 640) * lag_step) { F64(i * i % 7 - 3) / 3.0 } else { stack.values[i] }
  })

  Stack { ..stack, values }
}

test "a direct wave that hasn't moved doesn't hide a change, and nor does a noisy tail" {
  (start, end) = each((5.0, 25.0), (12.3, 31.7))
  search = Search { ..usual, coda_start_seconds: start, coda_end_seconds: end }
  (before, after) = (reference, rock(1, 0.004))
  spoiled_before = overwritten(before, lag => not start <= lag.abs() <= end)

  // The current stack is read a little past the coda's ends, as it's stretched.
  spoiled_after =
    overwritten(after, lag => not start / 1.01 - 0.125 <= lag.abs() <= end / 0.99 + 0.125)
  expect measured(spoiled_before, spoiled_after, search) == measured(before, after, search)
}

test "the lags that count are those from the coda's start to its end, on both sides" {
  // Lags are 0.0625 s apart, so the first coda's ends are on lags, and the others' are between
  // them.
  (start, end) = each((5.0, 25.0), (4.94, 25.06), (4.99, 25.01))
  (lag, counts) = each((4.9375, false), (5.0, true), (25.0, true), (25.0625, false))
  search = Search { ..usual, coda_start_seconds: start, coda_end_seconds: end }
  side = each(-1.0, 1.0)
  nicked = overwritten(reference, seconds => seconds == side * lag)
  expect (measure(nicked, reference, search) != measure(reference, reference, search)) == counts
}

const batch_search = Search {
  coda_start_seconds: 10.0,
  coda_end_seconds: 50.0,
  max_change: 0.005,
  min_quality: 0.6,
}

// Whether the result is unmeasured for this reason, with this quality to two places.
fn is_doubted(result: Measurement, reason: Doubt, quality: Str) -> Bool {
  result is :unmeasured(why) and why.reason == reason and why.quality?.to_fixed(2) == quality
}

fn with_lag_zero(take stack: Stack, value: F64) -> Stack {
  stack.values[stack.values.size / 2] = value
  stack
}

test "either stack is a recording against itself from 0.999 at lag 0, with either sign" {
  (which, sign) = (each(0, 1), each(-1.0, 1.0))
  var stacks = [steady(0.0), steady(-0.003)]
  stacks[which] = with_lag_zero(stacks[which], sign * 0.998)
  expect (100.0 * measured(stacks[0], stacks[1], batch_search).change).to_fixed(4) == "-0.3000"

  stacks[which] = with_lag_zero(stacks[which], sign * 0.999)
  expect is_doubted(measure(stacks[0], stacks[1], batch_search), :no_coda, "1.00")
}

test "a recording against itself is no_coda before any reason but no_windows, at the same quality" {
  (change, reason, quality) =
    each((-0.007, Doubt.at_search_limit, "0.96"), (-0.1, Doubt.poor_match, "0.11"))
  (before, after) = (steady(0.0), steady(change))
  expect is_doubted(measure(before, after, batch_search), reason, quality)

  echo = with_lag_zero(before, 1.0)
  expect is_doubted(measure(echo, after, batch_search), :no_coda, quality)
  expect measure(echo, with_no_windows(after), batch_search)
    == :unmeasured(Unmeasured { reason: :no_windows, quality: none })
}

fn under_hum(change: F64) -> Stack {
  var stack = steady(change)
  for i in 0..stack.values.size {
    stack.values[i] += 0.1 * (tau * 0.7123 * F64(i - stack.values.size / 2) * lag_step).cos()
  }

  stack
}

test "under a hum, max_error judges the error of the rest of the coda" {
  (before, after) = (under_hum(0.0), under_hum(-0.003))
  found = measured(before, after, batch_search)
  expect (100.0 * found.change).to_fixed(5) == "-0.29965"
  expect (100.0 * found.error).to_fixed(3) == "0.027" and found.quality.to_fixed(2) == "1.00"
  expect measure(before, after, Search { ..batch_search, max_error: 0.0001 })
    == :unmeasured(Unmeasured { reason: :too_uncertain, quality: found.quality })
}

test "a hum doesn't pull a change from beyond the limit to inside it" {
  (before, after) = (under_hum(0.0), under_hum(-0.007))
  expect is_doubted(measure(before, after, batch_search), :at_search_limit, "0.96")

  whole = judge_whole_coda(before, after, batch_search)
  expect whole is :measured(found) and (100.0 * found.change).to_fixed(2) == "-0.26"
}

test "a stack with no windows is unmeasured" {
  empty = with_no_windows(reference)
  nothing = Measurement.unmeasured(Unmeasured { reason: :no_windows, quality: none })
  expect measure(reference, empty, usual) == nothing and measure(empty, reference, usual) == nothing
}

test "stacks that can't be compared are refused" {
  expect doubt(Stack { ..reference, values: reference.values[1..] }) fails :bad_stack
  expect doubt(Stack { ..reference, values: reference.values[2..] }) fails :mismatched_stacks
  expect doubt(Stack { ..reference, lag_step_seconds: 0.05 }) fails :mismatched_stacks
}

test "a search that makes no sense is refused" {
  bad = each(-0.1, 1e300, F64.nan(), F64.infinity())
  expect doubt(reference, Search { ..usual, max_change: bad }) fails :bad_max_change
  expect doubt(reference, Search { ..usual, min_quality: bad }) fails :bad_min_quality
  expect doubt(reference, Search { ..usual, coda_start_seconds: bad }) fails :bad_coda
  expect doubt(reference, Search { ..usual, coda_end_seconds: bad }) fails :bad_coda
}

test "a coda has to last a cycle, and fit the stack when it's stretched" {
  expect doubt(reference, Search { ..usual, coda_end_seconds: 7.4 }) fails :bad_coda
  expect doubt(reference, Search { ..usual, coda_end_seconds: 39.375 }) is none
  expect doubt(reference, Search { ..usual, coda_end_seconds: 39.5 }) fails :coda_out_of_reach
}

test "a narrow band needs a longer coda" {
  narrow = Stack { ..reference, band: Band { low_hz: 0.96, high_hz: 1.0 } }
  expect measure(narrow, narrow, usual) fails :bad_coda
  expect measure(narrow, narrow, Search { ..usual, coda_end_seconds: 31.0 }) is :measured(_)
}

test "no search reads outside a short stack" (start: u8, length: u8, limit: u8) {
  short = Stack { ..reference, values: reference.values[..161] }
  search = Search {
    ..usual,
    coda_start_seconds: F64(start) / 100.0,
    coda_end_seconds: F64(start) / 100.0 + 2.6 + F64(length) / 100.0,
    max_change: F64(Int(limit) + 1) / 512.0,
  }

  _ = measure(short, short, search) catch :coda_out_of_reach { return }
}

test "no stacks or searches cause a panic" (a: Stack, b: Stack, search: Search) {
  _ = measure(a, b, usual) catch _ {}
  _ = measure(reference, reference, search) catch _ {}
}
