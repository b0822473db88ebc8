import ./rocks { steady }

test "the batch job's coda has 96 independent values" {
  band = Passband.of(steady(0.0))
  expect band.low == 0.4 / 16.0 and band.high == 1.0 / 16.0
  expect band.independent_values(2 * 40 * 16).is_near(96.0, 1e-12)
}

test "a band that's narrowed loses its values from the bottom" {
  expect Passband.between(0.125, 0.25).narrowed(8, 128) == Passband.between(0.15625, 0.25)
}
