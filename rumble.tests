import random

import ./src/plain
import ./src/settings { Band }
import ./src/synthetic { add_tone, noise, small, surf, window_size }
import ./src/tally { Rejected }
import ./src/windows { Gap }

const day_size = 7 * window_size

fn correlate_two(first: Recording, second: Recording, settings: Settings = small) -> Stack {
  var day = Day.new(settings, first.samples.size)
  expect day.add_station(first) == 0 and day.add_station(second) == 1
  day.correlate(0, 1)
}

test "averaging brings out a wave that the stations share" {
  source = noise(1, day_size + 10)
  local = noise(2, day_size)
  later = List.filled_by(day_size, i => source[i] + 2.0 * local[i])
  stack = correlate_two(Recording { samples: source[10..] }, Recording { samples: later })
  expect stack.windows == Tally { offered: 7, used: 7 } and stack.band == small.band

  peak = stack.values.find_max_by(x => x) else panic("the stack has values")
  expect F64(peak - stack.values.size / 2) * stack.lag_step_seconds == 2.5
}

test "a stack is the plain version's, whatever the settings" {
  rate = each(0.9, 100.0)
  (window, max_lag) = each((40.4, 1.0), (100.0, 28.0), (100.0, 28.5), (126.6, 63.5))
  (low, high) = each((0.031, 0.09), (0.125, 0.25), (0.2, 0.5))
  settings = Settings {
    sample_rate: rate,
    window_seconds: window / rate,
    band: Band { low_hz: low * rate, high_hz: high * rate },
    max_lag_seconds: max_lag / rate,
    quake_ratio: 10.0,
  }

  (a, drift) = (noise(1, 390), noise(2, 390))
  b = List.filled_by(390, i => drift[i] + F32(50 + i))
  var day = Day.new(settings, 390)
  (first, second) =
    (day.add_station(Recording { samples: a }), day.add_station(Recording { samples: b }))
  stack = day.correlate(first, second)
  expect stack.is_valid() and stack.band == settings.band

  // It reaches the longest lag with at most a step to spare, and has 16 to 32 points in a cycle.
  (step, side) = (stack.lag_step_seconds, stack.values.size / 2)
  expect F64(side - 1) * step <= settings.max_lag_seconds <= F64(side) * step + 1e-12
  expect 16.0 <= 1.0 / (step * settings.band.high_hz) < 32.0

  lags = List.filled_by(stack.values.size, i => F64(i - side) * step)
  for i, expected in plain.average(settings, a, b, lags) {
    expect stack.values[i].is_near(expected, 1e-9)
  }
}

test "swapping the stations mirrors the stack" {
  (a, b) = (noise(1, day_size), noise(2, day_size))
  forward = correlate_two(Recording { samples: a }, Recording { samples: b })
  backward = correlate_two(Recording { samples: b }, Recording { samples: a })
  for i, x in forward.values.reversed() { expect x.is_near(backward.values[i], 1e-12) }
}

test "a station may be paired with itself" {
  var day = Day.new(small, day_size)
  station = day.add_station(Recording { samples: noise(1, day_size) })
  expect day.correlate(station, station).values[256].is_near(1.0, 1e-12)
}

test "one recording is never measured against itself, whatever its gain, band and coda" (
  seed: u8,
  low: u8,
  start: u8,
  gain: i8,
) {
  if gain == 0 { return }

  low_hz = 0.3 + 0.4 * F64(low) / 256.0
  settings = Settings { ..small, band: Band { low_hz, high_hz: 1.0 } }
  [reference, current] = [noise(Int(seed), day_size), noise(256, day_size)].map(samples => {
    scaled = samples.map(x => F32(gain) / 7.0 * x + 100.0)
    correlate_two(Recording { samples }, Recording { samples: scaled }, settings)
  }) else panic("there are two days")

  search = stretch.Search {
    coda_start_seconds: F64(start % 40) / 4.0,
    coda_end_seconds: 15.0,
    max_change: 0.01,
    min_quality: 0.6,
  }

  expect stretch.measure(reference, current, search) is :unmeasured(why) and why.reason is :no_coda
}

type Mishap = nothing | marked_gap | not_a_number | earthquake | dead

// Spoils some of the first three windows, which leaves most of the day as background.
fn spoiled(seed: Int, mishaps: [Mishap; 3]) -> (List<F32>, List<Gap>) {
  var samples = noise(seed, day_size), gaps = List<Gap>()
  for index, mishap in mishaps {
    start = index * window_size
    match mishap {
      :nothing => {}
      :marked_gap => gaps.push(Gap { first: start + 300, count: 2 })
      :not_a_number => samples[start + 17] = F32.nan()
      :earthquake => add_tone(edit samples[start + 100..start + 200], 0.7, 80.0)
      :dead => samples[start..start + window_size].fill(3.0)
    }
  }

  (samples, gaps)
}

fn expect_only_quiet_windows(at_first: [Mishap; 3], at_second: [Mishap; 3]) {
  (a, a_gaps) = spoiled(1, at_first)
  (b, b_gaps) = spoiled(2, at_second)
  var clean_a = List<F32>(), clean_b = List<F32>(), rejected = Rejected {}
  for index in 0..7 {
    both: List<Mishap> = if index < 3 { [at_first[index], at_second[index]] } else { [] }
    if both.has(:marked_gap) or both.has(:not_a_number) {
      rejected.gap += 1
    } else if both.has(:earthquake) {
      rejected.earthquake += 1
    } else if both.has(:dead) {
      rejected.flat += 1
    } else {
      clean_a.extend(a.chunk(index, window_size))
      clean_b.extend(b.chunk(index, window_size))
    }
  }

  stack =
    correlate_two(Recording { samples: a, gaps: a_gaps }, Recording { samples: b, gaps: b_gaps })
  clean = correlate_two(Recording { samples: clean_a }, Recording { samples: clean_b })
  expect stack.windows == Tally { offered: 7, used: clean_a.size / window_size, rejected }
  expect stack.values == clean.values
}

test "a spoiled day gives exactly the average of a day with those windows cut out" {
  (one, other) = (each(Mishap.all), each(Mishap.all))
  expect_only_quiet_windows([one, :nothing, one], [other, other, :nothing])
}

const ten_hz = Settings { ..small, sample_rate: 10.0, window_seconds: 1800.0 }
const half_hour = 18_000
const dead_size = 28 * half_hour

// Returns a day of noise at 10 Hz, whose RMS is 1,000.
fn live_day(seed: Int) -> List<F32> { noise(seed, 48 * half_hour).map(x => 1000.0 * x) }

// Returns a day on which the sensor flickers by a count for its first 14 hours.
fn flickering_day() -> List<F32> {
  var samples = live_day(2), rng = random.new(3)
  for i in 0..dead_size { samples[i] = F32(rng.below(2)) }
  samples
}

fn against_live_day(second: Recording) -> Stack {
  correlate_two(Recording { samples: live_day(1) }, second, ten_hz)
}

test "with a floor, a sensor that flickers for 14 hours loses just those hours" {
  samples = flickering_day()
  stack = against_live_day(Recording { samples, floor: 2.0 })
  expect stack.windows == Tally { offered: 48, used: 20, rejected: Rejected { flat: 28 } }

  marked = against_live_day(Recording { samples, gaps: [Gap { first: 0, count: dead_size }] })
  expect stack.values == marked.values
}

test "a floor doesn't save a sensor that cuts in once in each dead window" {
  var samples = flickering_day()
  expect against_live_day(Recording { samples, floor: 50.0 }).windows
    == Tally { offered: 48, used: 20, rejected: Rejected { flat: 28 } }

  for at in half_hour / 2..dead_size by half_hour { samples[at] = 100.0 }
  expect against_live_day(Recording { samples, floor: 50.0 }).windows
    == Tally { offered: 48, rejected: Rejected { earthquake: 48 } }
}

test "a storm's windows are rejected as earthquakes" {
  var samples = live_day(2)
  for i in 0..16 * half_hour { samples[i] *= 3.0 }
  expect against_live_day(Recording { samples }).windows
    == Tally { offered: 48, used: 32, rejected: Rejected { earthquake: 16 } }
}

test "without a floor, the flicker is the background" {
  expect against_live_day(Recording { samples: flickering_day() }).windows
    == Tally { offered: 48, used: 28, rejected: Rejected { earthquake: 20 } }
}

test "a dead sensor that drifts is under its floor" {
  var samples = live_day(2)
  for i in 0..dead_size { samples[i] = 0.25 * F32(i) }
  expect against_live_day(Recording { samples, floor: 2.0 }).windows
    == Tally { offered: 48, used: 20, rejected: Rejected { flat: 28 } }
}

test "a floor hides neither a gap nor an earthquake" {
  var samples = flickering_day()
  samples[40 * half_hour + half_hour / 2] += 50_000.0
  gaps = [Gap { first: 100, count: 1 }]
  expect against_live_day(Recording { samples, gaps, floor: 2.0 }).windows
    == Tally { offered: 48, used: 19, rejected: Rejected { gap: 1, earthquake: 1, flat: 27 } }
}

test "a pair with no quiet window in common has no average" {
  samples = noise(1, day_size)
  morning = Recording { samples, gaps: [Gap { first: 0, count: 2000 }] }
  evening = Recording { samples, gaps: [Gap { first: 2100, count: day_size - 2100 }] }
  stack = correlate_two(morning, evening)
  expect stack.windows == Tally { offered: 7, rejected: Rejected { gap: 7 } }
  expect stack.values.is_empty()
}

test "a refused station gets no number" {
  var day = Day.new(small, day_size)
  expect day.add_station(Recording { samples: noise(1, 5) }) fails :wrong_sample_count
  expect day.add_station(Recording { samples: noise(1, day_size) }) == 0
  expect day.correlate(0, 1) fails :unknown_station
  expect day.correlate(-1, 0) fails :unknown_station
}

test "a station with a bad floor gets no number" {
  var day = Day.new(small, day_size)
  samples = noise(1, day_size)
  expect day.add_station(Recording { samples }) == 0
  for floor in [0.0, -1.0, F64.nan(), F64.infinity()] {
    expect day.add_station(Recording { samples, floor }) fails :bad_floor
  }

  expect day.add_station(Recording { samples, ceiling: 5.0, floor: 5.0 }) fails :bad_floor
  expect day.add_station(Recording { samples, floor: 0.5 }) == 1
}

test "the smallest days work, whatever their samples" (samples: [F32; 12], size: u8) {
  settings = Settings {
    ..small,
    window_seconds: F64(4 + size % 9) / 4.0,
    band: Band { low_hz: 1.0, high_hz: 2.0 },
    max_lag_seconds: 0.5,
  }

  var day = Day.new(settings, samples.size)
  station = day.add_station(Recording { samples })
  expect day.correlate(station, station).values.all(x => x.abs() <= 1.0 + 1e-12)
}

test "any settings that are accepted give a valid stack" (window: u8, low: u8, high: u8, lag: u8) {
  size = 4 + Int(window)
  low_hz = F64(1 + Int(low) % (size / 2 - 1)) / F64(size)
  settings = Settings {
    sample_rate: 1.0,
    window_seconds: F64(size),
    band: Band { low_hz, high_hz: min(0.5, low_hz + (1.0 + F64(high) / 3.0) / F64(size)) },
    max_lag_seconds: F64(size) * (1.0 + F64(lag)) / 512.0,
    quake_ratio: 1000.0,
  }

  // Rounding can take a band that's at these limits just past them.
  var day = Day.new(settings, 3 * size) catch :bad_band | :narrow_band { return }
  for seed in 1..=2 {
    _ = day.add_station(Recording { samples: noise(seed, 3 * size) })
  }

  stack = day.correlate(0, each(0, 1))
  expect stack.is_valid() and stack.windows == Tally { offered: 3, used: 3 }
}

test "combining two days gives the average of one long day" {
  (a, b) = (noise(1, day_size), noise(2, day_size))
  split = 2 * window_size
  whole = correlate_two(Recording { samples: a }, Recording { samples: b })
  combined = stacks.combine([
    correlate_two(Recording { samples: a[..split] }, Recording { samples: b[..split] }),
    correlate_two(Recording { samples: a[split..] }, Recording { samples: b[split..] }),
  ])
  expect combined.windows == whole.windows and combined.values.size == whole.values.size
  for i, x in combined.values { expect x.is_near(whole.values[i], 1e-12) }
}

const long_lags = Settings { ..ten_hz, max_lag_seconds: 80.0 }

// Return a day of the same surf, which reaches B 3 s after A, by a clock that's this far ahead.
fn at_a(seconds_ahead: F64) -> List<F32> { surf(48 * half_hour, 10.0 * seconds_ahead) }
fn at_b(seconds_ahead: F64) -> List<F32> { at_a(3.0 + seconds_ahead) }

fn with_clocks(first: [F32], first_error: F64, second: [F32], second_error: F64) -> Stack {
  correlate_two(
    Recording { samples: first, clock_error_seconds: first_error },
    Recording { samples: second, clock_error_seconds: second_error },
    long_lags,
  )
}

fn with_no_clocks(first: [F32], second: [F32]) -> Stack {
  correlate_two(Recording { samples: first }, Recording { samples: second }, long_lags)
}

fn Stack.peaks_at(self, lag_seconds: F64, over: F64 = 0.0) -> Bool {
  peak = @values.find_max_by(x => x) else return false
  (F64(peak - @values.size / 2) * @lag_step_seconds).is_near(lag_seconds, 1e-9)
    and @values[peak] > over
}

fn Stack.distance_from(self, other: Stack) -> F64 {
  differences = List.filled_by(other.values.size, i => (@values[i] - other.values[i]).abs())
  differences.max_by(x => x) else panic("the stacks have values")
}

test "a clock that's half a second ahead is corrected, and the wrong sign doubles it" {
  (a, b) = (at_a(0.0), at_b(0.5))
  expect with_no_clocks(a, at_b(0.0)).peaks_at(3.0, over: 0.99)
  expect with_no_clocks(a, b).peaks_at(3.5)
  expect with_clocks(a, 0.0, b, 0.5).peaks_at(3.0, over: 0.99)
  expect with_clocks(b, 0.5, a, 0.0).peaks_at(-3.0, over: 0.99)
  expect with_clocks(a, 0.0, b, -0.5).peaks_at(4.0)
}

test "a clock that's 18 s behind is corrected, and loses the day's first window" {
  (a, b) = (at_a(0.0), at_b(-18.0))
  expect with_no_clocks(a, b).peaks_at(-15.0)
  stack = with_clocks(a, 0.0, b, -18.0)
  expect stack.peaks_at(3.0, over: 0.99)
  expect stack.windows == Tally { offered: 48, used: 47, rejected: Rejected { gap: 1 } }
}

test "a clock error of under a sample counts" {
  (a, b) = (at_a(0.0), at_b(0.03))
  right = with_no_clocks(a, at_b(0.0))
  expect with_no_clocks(a, b).distance_from(right) > 0.1
  expect with_clocks(a, 0.0, b, 0.03).distance_from(right) < 0.01
}

test "each station has its own clock error" {
  stack = with_clocks(at_a(-0.25), -0.25, at_b(600.07), 600.07)
  expect stack.distance_from(with_no_clocks(at_a(0.0), at_b(0.0))) < 0.01
  expect stack.windows == Tally { offered: 48, used: 46, rejected: Rejected { gap: 2 } }
}

test "a clock error of 0 changes nothing" {
  (a, b, zero) = (at_a(0.0), at_b(0.0), each(0.0, -0.0))
  (given, without) = (with_clocks(a, zero, b, zero), with_no_clocks(a, b))
  expect given == without and given.values.map(x => x.bits()) == without.values.map(x => x.bits())
}

test "a station with a bad clock error gets no number" {
  var day = Day.new(long_lags, 48 * half_hour)
  samples = at_a(0.0)
  for clock_error_seconds in [F64.nan(), F64.infinity(), -F64.infinity(), 3600.5, -3601.0] {
    expect day.add_station(Recording { samples, clock_error_seconds }) fails :bad_clock_error
  }

  both = Recording { samples, floor: -1.0, clock_error_seconds: F64.nan() }
  expect day.add_station(both) fails :bad_floor
  expect day.add_station(Recording { samples, clock_error_seconds: 3600.0 }) == 0
  expect day.add_station(Recording { samples, clock_error_seconds: -3600.0 }) == 1
  expect day.correlate(0, 1).windows
    == Tally { offered: 48, used: 44, rejected: Rejected { gap: 4 } }
}

test "a clock that's out by whole samples gives exactly a right clock's stack, on a spoiled day" (
  at_first: [Mishap; 3],
  at_second: [Mishap; 3],
  ahead: i16,
) {
  ((a, a_gaps), (b, b_gaps)) = (spoiled(1, at_first), spoiled(2, at_second))
  first = Recording { samples: a, gaps: a_gaps }

  // What B records outside the true day is loud, and what it misses of that day is a gap.
  lead = Int(ahead) % day_size
  samples = List.filled_by(day_size, i => b.get(i - lead) else F32(1e6 * F64(i).sin()))
  gaps = b_gaps.filter_map(gap => {
    (start, end) = (max(gap.first + lead, 0), min(gap.first + gap.count + lead, day_size))
    if start < end { some(Gap { first: start, count: end - start }) } else { none }
  })

  missed = Gap { first: if lead > 0 { day_size - lead } else { 0 }, count: lead.abs() }
  expect correlate_two(first, Recording { samples, gaps, clock_error_seconds: F64(lead) / 4.0 })
    == correlate_two(first, Recording { samples: b, gaps: b_gaps + [missed] })
}

test "a stack is the plain version's, whatever the clock errors" {
  // These are in samples, and the second band reaches half of the sample rate.
  leads = (each(0.0, -0.49, 1.3, -100.2), each(0.001, 0.51, -7.0, 31.8, 140.6))
  (rate, low, high) = each((0.9, 0.031, 0.09), (100.0, 0.2, 0.5))
  settings = Settings {
    sample_rate: rate,
    window_seconds: 100.0 / rate,
    band: Band { low_hz: low * rate, high_hz: high * rate },
    max_lag_seconds: 28.5 / rate,
    quake_ratio: 10.0,
  }

  (a, b) = (noise(1, 530), noise(2, 530))
  errors = (leads.0 / rate, leads.1 / rate)
  stack = correlate_two(
    Recording { samples: a, clock_error_seconds: errors.0 },
    Recording { samples: b, clock_error_seconds: errors.1 },
    settings,
  )
  side = stack.values.size / 2
  lags = List.filled_by(2 * side + 1, i => F64(i - side) * stack.lag_step_seconds)
  for i, expected in plain.average(settings, a, b, lags, errors) {
    expect stack.values[i].is_near(expected, 1e-9)
  }
}
