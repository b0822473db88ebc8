import ./settings { Layout }
import ./synthetic { noise, small, window_size }

const day_size = 5 * window_size

// Returns a letter for each window: q if it's quiet, or else the first letter of the reason.
fn verdicts(recording: Recording) -> Text {
  analyzer = Analyzer.new(Layout.new(small, recording.samples.size))
  screen(analyzer, recording).map(letter).join("")
}

fn letter(window: Window) -> Str {
  match window {
    :quiet(_) => "q"
    :rejected(reason) => reason.name[..1]
  }
}

fn with_gaps(gaps: [Gap]) -> Text { verdicts(Recording { samples: noise(1, day_size), gaps }) }

test "a gap rejects just the windows that it touches" {
  expect with_gaps([]) == "qqqqq"
  expect with_gaps([Gap { first: 511, count: 1 }]) == "gqqqq"
  expect with_gaps([Gap { first: 512, count: 512 }]) == "qgqqq"
  expect with_gaps([Gap { first: 511, count: 514 }]) == "gggqq"
  expect with_gaps([Gap { first: 0, count: day_size }]) == "ggggg"
  expect with_gaps([Gap { first: 700, count: 0 }, Gap { first: day_size, count: 0 }]) == "qqqqq"
}

test "gaps may overlap, and be in any order" {
  late = Gap { first: day_size - 1, count: 1 }
  early = [Gap { first: 600, count: 50 }, Gap { first: 590, count: 20 }]
  expect with_gaps([late, early[0], early[1], late]) == "qgqqg"
}

test "a sample that isn't a number is a gap" {
  var samples = noise(1, day_size)
  samples[each(1024, 1535)] = each(F32.nan(), F32.infinity(), -F32.infinity())
  expect verdicts(Recording { samples }) == "qqgqq"
}

test "a dead sensor's windows are flat" {
  var samples = noise(1, day_size)
  samples[..3 * window_size].fill(F32(each(0.0, -1234.5)))
  expect verdicts(Recording { samples }) == "fffqq"
}

test "samples after the last whole window are left out" {
  samples = noise(1, day_size + 511)
  expect verdicts(Recording { samples, gaps: [Gap { first: day_size, count: 9 }] }) == "qqqqq"
}

test "a gap outside the day is refused" {
  (first, count) = each((-1, 2), (5, -1), (day_size, 1), (1, Int.max_value()), (Int.max_value(), 1))
  expect with_gaps([Gap { first, count }]) fails :bad_gap
}

test "a recording of another length is refused" {
  analyzer = Analyzer.new(Layout.new(small, day_size))
  samples = noise(1, each(0, day_size - 1, day_size + 1))
  expect screen(analyzer, Recording { samples }) fails :wrong_sample_count
}
