import ./settings { Band, Settings }
import ./synthetic { add_burst, add_tone, noise, small, window_size }

const day_size = 5 * window_size

// Returns a letter for each window: q if it's quiet, or else the first letter of the reason.
fn verdicts(
  recording: Recording,
  quake_ratio: F64 = small.quake_ratio,
  window_seconds: F64 = small.window_seconds,
) -> Text {
  settings = Settings { ..small, quake_ratio, window_seconds }
  analyzer = Analyzer.new(Layout.new(settings, recording.samples.size))
  screen(analyzer, recording).map(letter).join("")
}

fn letter(window: Window) -> Str {
  match window {
    :quiet(_) => "q"
    :rejected(reason) => reason.name[..1]
  }
}

fn with_gaps(gaps: [Gap]) -> Text { verdicts(Recording { samples: noise(1, day_size), gaps }) }

test "a gap rejects just the windows that it touches" {
  expect with_gaps([]) == "qqqqq"
  expect with_gaps([Gap { first: 511, count: 1 }]) == "gqqqq"
  expect with_gaps([Gap { first: 512, count: 512 }]) == "qgqqq"
  expect with_gaps([Gap { first: 511, count: 514 }]) == "gggqq"
  expect with_gaps([Gap { first: 0, count: day_size }]) == "ggggg"
  expect with_gaps([Gap { first: 700, count: 0 }, Gap { first: day_size, count: 0 }]) == "qqqqq"
}

test "gaps may overlap, and be in any order" {
  late = Gap { first: day_size - 1, count: 1 }
  early = [Gap { first: 600, count: 50 }, Gap { first: 590, count: 20 }]
  expect with_gaps([late, early[0], early[1], late]) == "qgqqg"
}

test "a sample that isn't a number is a gap" {
  var samples = noise(1, day_size)
  samples[each(1024, 1535)] = each(F32.nan(), F32.infinity(), -F32.infinity())
  expect verdicts(Recording { samples }) == "qqgqq"
}

test "a dead sensor's windows are flat" {
  var samples = noise(1, day_size)
  samples[..3 * window_size].fill(F32(each(0.0, -1234.5)))
  expect verdicts(Recording { samples }) == "fffqq"
}

test "samples after the last whole window are left out" {
  samples = noise(1, day_size + 511)
  expect verdicts(Recording { samples, gaps: [Gap { first: day_size, count: 9 }] }) == "qqqqq"
}

test "a gap outside the day is refused" {
  (first, count) = each((-1, 2), (5, -1), (day_size, 1), (1, Int.max_value()), (Int.max_value(), 1))
  expect with_gaps([Gap { first, count }]) fails :bad_gap
}

test "a recording of another length is refused" {
  analyzer = Analyzer.new(Layout.new(small, day_size))
  samples = noise(1, each(0, day_size - 1, day_size + 1))
  expect screen(analyzer, Recording { samples }) fails :wrong_sample_count
}

test "an earthquake rejects the windows that it shakes" {
  var samples = noise(2, day_size)
  add_tone(edit samples[1000..1100], each(0.1, 0.7, 1.7), 50.0)
  expect verdicts(Recording { samples }) == "qeeqq"
}

test "a spike is found even at the edge of a window, where it's faded" {
  var samples = noise(3, day_size)
  samples[each(512, 800, 1023)] = F32(each(-20.0, 20.0, 3e38))
  expect verdicts(Recording { samples }) == "qeqqq"
}

test "an earthquake is found under a swell that's louder than it is" {
  var samples = noise(4, day_size)
  add_tone(edit samples, 0.1, 50.0)
  expect verdicts(Recording { samples }) == "qqqqq"
  add_tone(edit samples[1536 + each(20, 250, 450)..][..40], 0.7, 20.0)
  expect verdicts(Recording { samples }) == "qqqeq"
}

test "an earthquake is found when it fills whole windows" {
  var samples = noise(5, day_size)
  add_tone(edit samples[..2 * window_size], 0.7, 50.0)
  expect verdicts(Recording { samples }) == "eeqqq"
}

test "an earthquake is found in the day's only whole window" {
  var samples = noise(6, day_size)
  add_tone(edit samples[200..300], 0.7, 50.0)
  gaps = [Gap { first: window_size, count: 4 * window_size }]
  expect verdicts(Recording { samples, gaps }) == "egggg"
}

test "a swarm of short earthquakes isn't the background" {
  // These last 6 s, and come every 100 s.
  var samples = noise(10, 3 * 7200)
  for start in 100..samples.size by 400 { add_tone(edit samples[start..][..24], 0.7, 1000.0) }
  expect verdicts(Recording { samples }, window_seconds: 1800.0) == "eee"
}

test "shaking in just over half of just over half of the windows isn't the background" {
  var samples = noise(11, day_size)
  for index in 0..3 {
    add_tone(edit samples[index * window_size + 96..][..288], 0.7, 1000.0)
  }

  expect verdicts(Recording { samples }) == "eeeqq"
}

test "shaking for under half of the day is found, however it's spread" (length: u8, pause: u8) {
  (seconds, is_under_whine) = (each(128, 600, 3600), each(false, true))
  size = 4 * seconds
  var samples = noise(12, 3 * size), expected = ""
  if is_under_whine { add_whine(edit samples, 10.0) }

  // Spells come until they've taken 45% of the day, counting 8 s more for each. They keep out of
  // the fades, where the check in the band is weaker.
  spell = 16 + Int(length)
  var allowance = samples.size * 45 / 100
  for start in 0..samples.size by size {
    var at = start + size / 20, verdict = "q"
    while at + spell <= start + size * 19 / 20 and spell + 32 <= allowance {
      add_tone(edit samples[at..][..spell], 0.7, if is_under_whine { 100.0 } else { 1000.0 })
      allowance -= spell + 32
      at += spell + 32 + Int(pause)
      verdict = "e"
    }

    expected.add(verdict)
  }

  expect verdicts(Recording { samples }, window_seconds: F64(seconds)) == expected
}

test "shaking that lasts most of the day takes a ceiling to find" {
  var samples = noise(7, day_size)
  add_tone(edit samples[window_size..], 0.7, 50.0)
  expect verdicts(Recording { samples }) == "qqqqq"
  expect verdicts(Recording { samples, ceiling: 10.0 }) == "qeeee"
}

test "shaking over the ceiling doesn't hide a smaller earthquake" {
  var samples = noise(7, day_size)
  add_tone(edit samples[2200..2300], 0.7, 50.0)
  expect verdicts(Recording { samples, ceiling: 100.0 }) == "qqqqe"
  add_tone(edit samples[..3 * window_size], 0.7, 1000.0)
  expect verdicts(Recording { samples, ceiling: 100.0 }) == "eeeqe"
}

type Weather = calm | small_quake | small_tremor | large_quake | large_tremor

// Only what's large is over a ceiling of 300. A tremor fills its window.
fn day_with(weather: [Weather]) -> List<F32> {
  var samples = noise(13, weather.size * window_size)
  for index, kind in weather {
    edit window = samples[index * window_size..][..window_size]
    match kind {
      :calm => {}
      :small_quake => add_tone(edit window[200..300], 0.7, 50.0)
      :small_tremor => add_tone(edit window, 0.7, 50.0)
      :large_quake => add_tone(edit window[200..300], 0.7, 1000.0)
      :large_tremor => add_tone(edit window, 0.7, 1000.0)
    }
  }

  samples
}

test "a window is used only if it would be without the ceiling, and without what's over it" (
  weather: [Weather; 5],
  is_under_whine: Bool,
) {
  var samples = day_with(weather), gaps = List<Gap>()
  if is_under_whine { add_whine(edit samples, 5.0) }
  for index, kind in weather {
    if kind is :large_quake | :large_tremor {
      gaps.push(Gap { first: index * window_size, count: window_size })
    }
  }

  without_ceiling = verdicts(Recording { samples })
  without_large = verdicts(Recording { samples, gaps })
  for i, verdict in verdicts(Recording { samples, ceiling: 300.0 }).bytes {
    expect verdict == if without_ceiling[i] == 'q' and without_large[i] == 'q' { 'q' } else { 'e' }
  }
}

test "what fills a gap doesn't count toward the background" {
  var samples = noise(8, day_size)
  add_tone(edit samples[..3 * window_size], 0.7, 1e6)
  add_tone(edit samples[2200..2300], 0.7, 50.0)
  gaps = [Gap { first: 0, count: 3 * window_size }]
  expect verdicts(Recording { samples, gaps }) == "gggqe"
}

test "an offset and a drift aren't an earthquake, and don't hide one" {
  var samples = noise(9, day_size)
  for i in 0..day_size { samples[i] += F32(100_000 + 5 * i) }
  samples[0] += 20.0
  expect verdicts(Recording { samples, ceiling: 10.0 }) == "eqqqq"
}

test "a ceiling that nothing could be under is refused" {
  ceiling = each(0.0, -1.0, F64.nan())
  expect verdicts(Recording { samples: noise(1, day_size), ceiling }) fails :bad_ceiling
}

type Death = flickers | drifts | wobbles | sticks

// Replaces a window with one that swings by at most 0.01 about a straight line.
fn kill(edit window: [F32], death: Death) {
  for i in 0..window.size {
    window[i] = F32(match death {
      :flickers => 7.0 + 0.01 * F64(i * i % 7 % 2)
      :drifts => 0.25 * F64(i) - 500.0
      :wobbles => 0.009 * F64(i).sin()
      :sticks => 3.0
    })
  }
}

test "under a floor, dead windows are flat, and the rest are judged as if those were gaps" (
  weather: [Weather; 5],
  deaths: [Death?; 5],
  is_under_whine: Bool,
) {
  var samples = day_with(weather), gaps = List<Gap>()
  if is_under_whine { add_whine(edit samples, 5.0) }
  for index, death in deaths {
    if death is some(kind) {
      kill(edit samples[index * window_size..][..window_size], kind)
      gaps.push(Gap { first: index * window_size, count: window_size })
    }
  }

  ceiling: F64? = each(none, 300.0)
  expect verdicts(Recording { samples, ceiling, floor: 0.02 })
    == verdicts(Recording { samples, gaps, ceiling }).replace("g", "f")
}

// Returns a square wave in the band, which swings by exactly 1 about an offset and a drift.
fn square_day() -> List<F32> {
  List.filled_by(day_size, i => F32(1000 + 3 * i + if i % 8 is 2..=5 { 1 } else { -1 }))
}

test "a swing that only reaches the floor is flat" {
  expect verdicts(Recording { samples: square_day(), floor: 1.0 }) == "fffff"
  expect verdicts(Recording { samples: square_day(), floor: 1.0 - 1e-12 }) == "qqqqq"
}

test "one swing above the floor is enough, even where the window is faded" {
  var samples = square_day()
  (swing, expected) = each((4.0, "fqfff"), (-4.0, "fqfff"), (40.0, "fefff"))
  samples[each(512, 800, 1023)] += F32(swing)
  expect verdicts(Recording { samples, floor: 2.0 }) == expected
}

test "a floor has to be finite, above zero and under the ceiling" {
  samples = noise(1, day_size)
  (floor, ceiling) = (each(0.0, -1.0, F64.nan(), F64.infinity()), each(F64.infinity(), 50.0))
  expect verdicts(Recording { samples, floor }) fails :bad_floor
  expect verdicts(Recording { samples, ceiling, floor }) fails :bad_floor
  expect verdicts(Recording { samples, ceiling: 5.0, floor: each(5.0, 6.0) }) fails :bad_floor
  expect verdicts(Recording { samples, ceiling, floor: each(1e-300, 49.99) }) succeeds
}

test "a bad ceiling isn't blamed on the floor" {
  samples = noise(1, day_size)
  expect verdicts(Recording {
    samples,
    ceiling: each(0.0, F64.nan()),
    floor: 1.0,
  }) fails :bad_ceiling
}

const root_two = F64(2.0).sqrt()

// These are in the third window, where the tone of `steady_day` is at zero and at its lowest.
const tone_zero = 1280
const tone_trough = 1284

// Returns a tone in the band, with whole cycles in each block. So the day's background is exactly
// `rms`, both raw and in the band.
fn steady_day(rms: F64) -> List<F32> {
  var samples = List.filled(day_size, F32(0.0))
  add_tone(edit samples, 0.75, rms * root_two)
  samples
}

// Adds a loud tone above the band, which raises the raw background enough to hide an earthquake.
fn add_whine(edit samples: [F32], rms: F64) { add_tone(edit samples, 1.75, 20.0 * rms) }

test "a raw swing is an earthquake from the caller's ratio up" {
  (ratio, rms) = (each(3.0, 10.0, 40.0), each(0.001, 250.0))
  (share, expected) = each((0.99, "qqqqq"), (1.01, "qqeqq"))

  // Too little of a spike is in the band for that check to find it.
  var samples = steady_day(rms)
  samples[tone_zero] = F32(each(-1.0, 1.0) * share * ratio * rms)
  expect verdicts(Recording { samples }, ratio) == expected
}

test "shaking in the band is an earthquake from the caller's ratio up" {
  (ratio, rms) = (each(3.0, 10.0, 40.0), each(0.001, 250.0))
  (share, expected) = each((0.98, "qqqqq"), (1.02, "qqeqq"))

  var samples = steady_day(rms)
  add_whine(edit samples, rms)
  add_burst(edit samples, tone_trough, 0.75, 12.0, -(share * ratio - root_two) * rms)
  expect verdicts(Recording { samples }, ratio) == expected
}

test "a jolt in the band is the same size whenever it comes" {
  (share, expected) = each((0.93, "qqqqq"), (1.07, "qqeqq"))
  var samples = steady_day(1.0)
  add_whine(edit samples, 1.0)

  // A spike is spread evenly up to 2 Hz, and the band keeps 0.54 Hz of that once it's faded.
  samples[tone_zero + each(0..20)] += F32(share * 40.0 * 2.0 / 0.54)
  expect verdicts(Recording { samples }, 40.0) == expected
}

test "a swing is an earthquake from the ceiling up" {
  var samples = steady_day(1.0)
  samples[tone_zero] = F32(each(-5.0, 5.0))
  expect verdicts(Recording { samples, ceiling: 5.05 }) == "qqqqq"
  expect verdicts(Recording { samples, ceiling: 4.95 }) == "qqeqq"
}

test "a high ceiling doesn't excuse an earthquake" {
  var samples = steady_day(1.0)
  samples[tone_zero] = 10.1
  expect verdicts(Recording { samples, ceiling: each(1e6, F64.infinity()) }) == "qqeqq"
}

test "the background is the day's median level, and the lower of two" {
  // The spike raises one block, so where there's a tie, it goes in the louder half.
  (levels, background) = each(
    ([4.0, 1.0, 3.0, 5.0, 2.0], 3.0),
    ([3.0, 0.0, 4.0, 5.0, 2.0], 3.0),
    ([0.0, 0.0, 3.0, 0.0, 2.0], 2.0),
  )
  var samples = List<F32>()
  for level in levels { samples.extend(steady_day(level)[..window_size]) }

  samples[tone_zero] = F32(9.9 * background)
  expect verdicts(Recording { samples })[2] == 'q'
  samples[tone_zero] = F32(10.1 * background)
  expect verdicts(Recording { samples })[2] == 'e'
}

// Returns the verdicts for a clock that's this many samples ahead.
fn when_ahead(lead: F64, samples: [F32], gaps: [Gap] = []) -> Text {
  verdicts(Recording { samples, gaps, clock_error_seconds: lead / small.sample_rate })
}

test "a window that a wrong clock takes outside the recording is a gap" {
  (lead, expected) = each(
    (0.49, "qqqqq"),
    (-0.49, "qqqqq"),
    (0.5, "qqqqg"),
    (-0.5, "gqqqq"),
    (512.0, "qqqqg"),
    (-512.0, "gqqqq"),
    (513.0, "qqqgg"),
    (-513.0, "ggqqq"),
    (2048.0, "qgggg"),
    (-2048.0, "ggggq"),
    (14_400.0, "ggggg"),
    (-14_400.0, "ggggg"),
  )
  expect when_ahead(lead, noise(1, day_size)) == expected
}

test "a clock that's ahead can use the samples after the last whole window" {
  samples = noise(1, day_size + 20)
  expect when_ahead(20.0, samples) == "qqqqq" and when_ahead(21.0, samples) == "qqqqg"
}

test "a gap or a spike is in the window of its true time" {
  (lead, at, expected) =
    each((8.0, 519, "xqqqg"), (8.0, 520, "qxqqg"), (-8.0, 1015, "gxqqq"), (-8.0, 1016, "gqxqq"))
  var samples = noise(1, day_size)
  expect when_ahead(lead, samples, [Gap { first: at, count: 1 }]) == expected.replace("x", "g")
  samples[at] = F32.nan()
  expect when_ahead(lead, samples) == expected.replace("x", "g")
  samples[at] = 20.0
  expect when_ahead(lead, samples) == expected.replace("x", "e")
}

test "a clock error of more samples than can be counted leaves only gaps" {
  rate = each(1e18, 1e306)
  settings = Settings {
    sample_rate: rate,
    window_seconds: F64(window_size) / rate,
    band: Band { low_hz: 0.1 * rate, high_hz: 0.25 * rate },
    max_lag_seconds: 64.0 / rate,
    quake_ratio: 10.0,
  }

  recording = Recording { samples: noise(1, day_size), clock_error_seconds: each(3600.0, -3600.0) }
  windows = screen(Analyzer.new(Layout.new(settings, day_size)), recording)
  expect windows.map(letter).join("") == "ggggg"
}

test "a bad clock error is the last fault that a station is refused for" {
  samples = noise(1, day_size)
  bad = Recording { samples, clock_error_seconds: each(F64.nan(), 3600.5) }
  expect verdicts(bad) fails :bad_clock_error
  expect verdicts(Recording { ..bad, gaps: [Gap { first: -1, count: 1 }] }) fails :bad_gap
  expect verdicts(Recording { ..bad, ceiling: 0.0 }) fails :bad_ceiling
  expect verdicts(Recording { ..bad, floor: -1.0 }) fails :bad_floor
  expect screen(Analyzer.new(Layout.new(small, day_size + 1)), bad) fails :wrong_sample_count
}
