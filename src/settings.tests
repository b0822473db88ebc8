const usual = Settings {
  sample_rate: 100.0,
  window_seconds: 1800.0,
  band: Band { low_hz: 0.5, high_hz: 2.0 },
  max_lag_seconds: 120.0,
  quake_ratio: 10.0,
}

const day_size = 8_640_000

fn with_band(low_hz: F64, high_hz: F64) -> Settings {
  Settings { ..usual, band: Band { low_hz, high_hz } }
}

test "a day at 100 Hz has 48 half-hour windows" {
  layout = Layout.new(usual, day_size + each(0, 1, 179_999))
  expect layout.window_count() == 48 and layout.window_size == 180_000
  expect layout.padded_size == 262_144
  expect layout.first_bin == 1311 and layout.bin_count == 3932
  expect layout.lag_step_seconds == 0.02 and layout.lag_count == 6000
}

test "a band that reaches half the sample rate gets lags between the samples" {
  expect Layout.new(with_band(10.0, 50.0), day_size).lag_step_seconds == 0.00125
}

test "each setting has to be a finite number above zero" {
  bad = each(0.0, -1.0, F64.nan(), F64.infinity())
  expect Layout.new(Settings { ..usual, sample_rate: bad }, day_size) fails :bad_sample_rate
  expect Layout.new(Settings { ..usual, window_seconds: bad }, day_size) fails :bad_window
  expect Layout.new(with_band(bad, 2.0), day_size) fails :bad_band
  expect Layout.new(with_band(0.5, bad), day_size) fails :bad_band
  expect Layout.new(Settings { ..usual, max_lag_seconds: bad }, day_size) fails :bad_max_lag
  expect Layout.new(Settings { ..usual, quake_ratio: bad }, day_size) fails :bad_quake_ratio
}

test "settings have to fit each other" {
  expect Layout.new(usual, 179_999) fails :bad_window
  expect Layout.new(with_band(0.5, 50.1), day_size) fails :bad_band
  expect Layout.new(with_band(0.0005, 2.0), day_size) fails :bad_band
  expect Layout.new(with_band(1.0, 1.0005), day_size) fails :narrow_band
  expect Layout.new(Settings { ..usual, max_lag_seconds: 901.0 }, day_size) fails :bad_max_lag
  expect Layout.new(Settings { ..usual, quake_ratio: 1.0 }, day_size) fails :bad_quake_ratio
}

test "settings at the edge of what's allowed are accepted" {
  expect Layout.new(usual, each(180_000, 1 << 40)) succeeds
  expect Layout.new(Settings { ..usual, quake_ratio: 1.001 }, day_size) succeeds
  expect Layout.new(Settings { ..usual, max_lag_seconds: each(1e-6, 900.0) }, day_size) succeeds

  // This band is as low and as narrow as it can be, at one sample a minute or so.
  slow = Settings {
    ..with_band(1.0 / 2048.0, 2.0 / 2048.0),
    sample_rate: 1.0 / 64.0,
    window_seconds: 2048.0,
  }

  expect Layout.new(slow, 1350).window_count() == 42
}

test "a stack has 16 to 32 points in a cycle, whatever the band" {
  high_hz = F64(each(6..=500)) / 10.0
  expect 16.0
    <= 1.0 / (Layout.new(with_band(0.5, high_hz), day_size).lag_step_seconds * high_hz)
    < 32.0
}

test "the sizes fit their transforms" (window: u16, low: u8, high: u8, lag: u8) {
  settings = Settings {
    ..usual,
    sample_rate: 1.0,
    window_seconds: F64(window),
    band: Band { low_hz: F64(min(low, high)) / 510.0, high_hz: F64(max(low, high)) / 510.0 },
    max_lag_seconds: F64(window) * F64(lag) / 510.0,
  }

  layout = Layout.new(settings, day_size) catch _ { return }
  expect layout.first_bin >= 1 and layout.bin_count >= 1
  expect layout.first_bin + layout.bin_count <= min(layout.padded_size, layout.correlation_size) / 2
  expect 2 * layout.lag_count + 1 <= layout.correlation_size
}

test "no settings cause a panic" (settings: Settings, size: Int) {
  _ = Layout.new(settings, size) catch _ { return }
}

test "a day of an impossible size is refused" {
  expect Layout.new(usual, each(-1, 0, (1 << 40) + 1, Int.max_value())) fails :bad_day_size
}
