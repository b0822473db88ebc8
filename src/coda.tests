import math { tau }

const coda = Coda { first: 100, last: 400, band: Passband.between(0.0, 0.05) }

// Returns 1,001 values of a wave that has 16 of them in each cycle when `change` is 0.
fn wave(change: F64) -> List<F64> {
  List.filled_by(1001, i => (tau * F64(i - 500) * (1.0 + change) / 16.0 + 1.0).cos())
}

// Reads one place by itself.
fn value_at(values: [F64], position: F64) -> F64 {
  at = position.to_int() else panic("the position is finite")
  cubic(values[at - 1], values[at], values[at + 1], values[at + 2], position - F64(at))
}

test "a cubic is read exactly between its values" {
  values = List.filled_by(6, i => F64(i * i * i - 4 * i * i + 3))
  x = each(1.0, 1.25, 2.5, 3.99)
  expect value_at(values, x).is_near(x * x * x - 4.0 * x * x + 3.0, 1e-12)
}

test "reading in runs gives what reading each place by itself does" (amount: i16, first: u8) {
  (short, stack) = (Coda { ..coda, first: Int(first) % 240, last: 240 }, wave(0.0))
  change = each(0.5, 0.005, 1e-17) * F64(amount) / 32768.0
  (lags, values) = (short.lags(), short.stretched(stack, change))
  expect short.size() == lags.size
  expect values.size == lags.size and short.unstretched(stack) == lags.map(lag => stack[500 + lag])
  for i, lag in lags {
    expect values[i].is_near(value_at(stack, 500.0 + F64(lag) / (1.0 + change)), 1e-12)
  }
}

test "the right stretch gives a perfect match, and the opposite one doesn't" {
  change = each(-0.005, 0.005)
  expect coda.quality(wave(0.0), wave(change), change).is_near(1.0, 1e-6)
  expect coda.quality(wave(0.0), wave(change), -change) < 0.6
}

test "quality ignores size, but not sign" {
  expect coda.quality(wave(0.0), wave(0.0).map(x => -0.001 * x), 0.0).is_near(-1.0, 1e-12)
}

test "both sides of the coda count, and nothing outside it" {
  var current = wave(0.0)
  current[..100].fill(9.0)
  current[401..600].fill(9.0)
  current[901..].fill(9.0)
  expect coda.quality(wave(0.0), current, 0.0).is_near(1.0, 1e-12)
  current[each(100, 400, 600, 900)] = 9.0
  expect coda.quality(wave(0.0), current, 0.0) < 0.95
}

test "the slowest change that can be tried reads up to a stack's last values" (lags: u16) {
  side = 404 + Int(lags)
  ones = List.filled(2 * side + 1, 1.0)
  change = coda.slowest_change(side)
  expect F64(side) - 1.01 < 400.0 / (1.0 + change) < F64(side) - 1.0
  expect coda.quality(ones, ones, change).is_near(1.0, 1e-12)
}

test "silence matches nothing" {
  silence = List.filled(1001, 0.0)
  expect coda.quality(silence, wave(0.0), 0.0) == 0.0
    and coda.quality(wave(0.0), silence, 0.0) == 0.0
}

test "every lag counts once, even lag zero" {
  // The stacks agree at four lags of the five, and are opposite at the other.
  ones = List.filled(11, 1.0)
  var current = copy ones
  current[5 + each(-2..=2)] = -1.0
  expect Coda { ..coda, first: 0, last: 2 }.quality(ones, current, 0.0).is_near(3.0 / 5.0, 1e-12)
}

test "the overlay has the coda's lags on both sides, with the current stack stretched to match" {
  points = coda.overlay(wave(0.0), wave(0.005), 0.005).points
  expect points.map(at => at.lag) == List.filled_by(801, i => i - 400).filter(x => x.abs() >= 100)
  for at in points {
    expect at.reference == wave(0.0)[500 + at.lag] and at.current.is_near(at.reference, 1e-3)
  }
}

// Returns a tone at the coda's lags, with this many of them in each cycle.
fn tone(period: F64) -> List<F64> { coda.lags().map(lag => (tau * F64(lag) / period).sin()) }

test "a waveform that's left out doesn't count, however much of it each stack has" {
  var rest = copy coda
  for period in [23.0, 23.5] { rest.leave_out(tone(period)) }
  (before, after) = (wave(0.0), wave(0.0))
  hum = List.filled_by(1001, i => (tau * F64(i - 500) / 23.0).sin())
  (reference, current) = (
    List.filled_by(1001, i => before[i] + 5.0 * hum[i]),
    List.filled_by(1001, i => after[i] - 2.0 * hum[i]),
  )
  expect coda.quality(reference, current, 0.0) < 0.0
  expect rest.quality(reference, current, 0.0).is_near(1.0, 1e-12)
  for at in rest.overlay(reference, current, 0.0).points {
    expect at.current.is_near(at.reference, 1e-12)
  }

  expect rest.is_drowned(hum) and not rest.is_drowned(reference)
}

test "a waveform that's silent, or left out already, takes no more of the coda" {
  var rest = copy coda
  for gain in [0.0, 1.0, -3.0] { rest.leave_out(tone(23.0).map(x => gain * x)) }
  expect rest.left_out.size == 1 and rest.band_left().share == 0.1 - 1.0 / 602.0
}
