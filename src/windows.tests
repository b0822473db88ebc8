import ./settings { Layout }
import ./synthetic { add_tone, noise, small, window_size }

const day_size = 5 * window_size

// Returns a letter for each window: q if it's quiet, or else the first letter of the reason.
fn verdicts(recording: Recording) -> Text {
  analyzer = Analyzer.new(Layout.new(small, recording.samples.size))
  screen(analyzer, recording).map(letter).join("")
}

fn letter(window: Window) -> Str {
  match window {
    :quiet(_) => "q"
    :rejected(reason) => reason.name[..1]
  }
}

fn with_gaps(gaps: [Gap]) -> Text { verdicts(Recording { samples: noise(1, day_size), gaps }) }

test "a gap rejects just the windows that it touches" {
  expect with_gaps([]) == "qqqqq"
  expect with_gaps([Gap { first: 511, count: 1 }]) == "gqqqq"
  expect with_gaps([Gap { first: 512, count: 512 }]) == "qgqqq"
  expect with_gaps([Gap { first: 511, count: 514 }]) == "gggqq"
  expect with_gaps([Gap { first: 0, count: day_size }]) == "ggggg"
  expect with_gaps([Gap { first: 700, count: 0 }, Gap { first: day_size, count: 0 }]) == "qqqqq"
}

test "gaps may overlap, and be in any order" {
  late = Gap { first: day_size - 1, count: 1 }
  early = [Gap { first: 600, count: 50 }, Gap { first: 590, count: 20 }]
  expect with_gaps([late, early[0], early[1], late]) == "qgqqg"
}

test "a sample that isn't a number is a gap" {
  var samples = noise(1, day_size)
  samples[each(1024, 1535)] = each(F32.nan(), F32.infinity(), -F32.infinity())
  expect verdicts(Recording { samples }) == "qqgqq"
}

test "a dead sensor's windows are flat" {
  var samples = noise(1, day_size)
  samples[..3 * window_size].fill(F32(each(0.0, -1234.5)))
  expect verdicts(Recording { samples }) == "fffqq"
}

test "samples after the last whole window are left out" {
  samples = noise(1, day_size + 511)
  expect verdicts(Recording { samples, gaps: [Gap { first: day_size, count: 9 }] }) == "qqqqq"
}

test "a gap outside the day is refused" {
  (first, count) = each((-1, 2), (5, -1), (day_size, 1), (1, Int.max_value()), (Int.max_value(), 1))
  expect with_gaps([Gap { first, count }]) fails :bad_gap
}

test "a recording of another length is refused" {
  analyzer = Analyzer.new(Layout.new(small, day_size))
  samples = noise(1, each(0, day_size - 1, day_size + 1))
  expect screen(analyzer, Recording { samples }) fails :wrong_sample_count
}

test "an earthquake rejects the windows that it shakes" {
  var samples = noise(2, day_size)
  add_tone(edit samples[1000..1100], each(0.1, 0.7, 1.7), 50.0)
  expect verdicts(Recording { samples }) == "qeeqq"
}

test "a spike is found even at the edge of a window, where it's faded" {
  var samples = noise(3, day_size)
  samples[each(512, 800, 1023)] = F32(each(-20.0, 20.0, 3e38))
  expect verdicts(Recording { samples }) == "qeqqq"
}

test "an earthquake is found under a swell that's louder than it is" {
  var samples = noise(4, day_size)
  add_tone(edit samples, 0.1, 50.0)
  expect verdicts(Recording { samples }) == "qqqqq"
  add_tone(edit samples[1536 + each(20, 250, 450)..][..40], 0.7, 20.0)
  expect verdicts(Recording { samples }) == "qqqeq"
}

test "an earthquake is found when it fills whole windows" {
  var samples = noise(5, day_size)
  add_tone(edit samples[..2 * window_size], 0.7, 50.0)
  expect verdicts(Recording { samples }) == "eeqqq"
}

test "an earthquake is found in the day's only whole window" {
  var samples = noise(6, day_size)
  add_tone(edit samples[200..300], 0.7, 50.0)
  gaps = [Gap { first: window_size, count: 4 * window_size }]
  expect verdicts(Recording { samples, gaps }) == "egggg"
}

test "shaking that lasts most of the day takes a ceiling to find" {
  var samples = noise(7, day_size)
  add_tone(edit samples[window_size..], 0.7, 50.0)
  expect verdicts(Recording { samples }) == "qqqqq"
  expect verdicts(Recording { samples, ceiling: 10.0 }) == "qeeee"
}

test "what fills a gap doesn't count toward the background" {
  var samples = noise(8, day_size)
  add_tone(edit samples[..3 * window_size], 0.7, 1e6)
  add_tone(edit samples[2200..2300], 0.7, 50.0)
  gaps = [Gap { first: 0, count: 3 * window_size }]
  expect verdicts(Recording { samples, gaps }) == "gggqe"
}

test "an offset and a drift aren't an earthquake, and don't hide one" {
  var samples = noise(9, day_size)
  for i in 0..day_size { samples[i] += F32(100_000 + 5 * i) }
  samples[0] += 20.0
  expect verdicts(Recording { samples, ceiling: 10.0 }) == "eqqqq"
}

test "a ceiling that nothing could be under is refused" {
  ceiling = each(0.0, -1.0, F64.nan())
  expect verdicts(Recording { samples: noise(1, day_size), ceiling }) fails :bad_ceiling
}
