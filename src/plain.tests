// A slow, plain version of a pair's average, written from NOTES.md. It shares no code and no
// constant with the library, so keep it that way.

import math { pi, tau }

import ./settings { Settings }

// One frequency of the band, and how much it counts.
data Tone { hz: F64, weight: F64 }

// A prepared sample, and the true time of it in seconds.
data Reading { seconds: F64, motion: F64 }

// Returns the pair's mean correlation at each of these lags, if all of the windows that both
// stations recorded are quiet. Each station's clock is ahead by its one of `clock_errors`.
pub fn average(
  settings: Settings,
  first: [F32],
  second: [F32],
  lag_seconds: [F64],
  clock_errors: (F64, F64) = (0.0, 0.0),
) -> List<F64> {
  rate = settings.sample_rate
  size = (settings.window_seconds * rate).round().to_int() else panic("the window has a size")
  tones = tones_of(settings, size)

  var values = List.filled(lag_seconds.size, 0.0), windows = 0
  for start in 0..first.size / size * size by size {
    a = cut(first, rate, clock_errors.0, F64(start) / rate, size) else continue
    b = cut(second, rate, clock_errors.1, F64(start) / rate, size) else continue
    windows += 1
    for tone in tones {
      shift = phase(b, tone.hz) - phase(a, tone.hz)
      for i, lag in lag_seconds {
        values[i] += tone.weight.powi(2) * (tau * tone.hz * lag + shift).cos()
      }
    }
  }

  values.map(value => value / F64(windows) / math.sum_of(tones, tone => tone.weight.powi(2)))
}

// A window is padded by the longest lag, and then to a power of two.
fn tones_of(settings: Settings, window_size: Int) -> List<Tone> {
  var padded = 1
  while F64(padded - window_size) < settings.max_lag_seconds * settings.sample_rate { padded *= 2 }

  in_band = List
    .filled_by(padded, bin => F64(bin) * settings.sample_rate / F64(padded))
    .filter(hz => settings.band.low_hz <= hz < settings.band.high_hz)
  List.filled_by(in_band.size, i => Tone { hz: in_band[i], weight: fade(i, in_band.size, 0.1) })
}

// Returns the window that begins nearest to the true time `start`, if all of it was recorded.
fn cut(samples: [F32], rate: F64, clock_error: F64, start: F64, size: Int) -> List<Reading>? {
  // This has a time to spare at each end, for the samples that weren't recorded.
  times = List.filled_by(samples.size + 2, i => F64(i - 1) / rate - clock_error)
  nearest = try times.find_min_by(time => (time - start).abs())
  if nearest == 0 or nearest - 1 + size > samples.size { return none }

  motion = prepared(samples[nearest - 1..][..size])
  List.filled_by(size, i => Reading { seconds: times[nearest + i], motion: motion[i] })
}

// Takes away the least-squares line, and fades 5% at each end.
fn prepared(samples: [F32]) -> List<F64> {
  var x = 0.0, y = 0.0, xx = 0.0, xy = 0.0
  for i, sample in samples {
    x += F64(i)
    y += F64(sample)
    xx += F64(i * i)
    xy += F64(i) * F64(sample)
  }

  n = F64(samples.size)
  slope = (n * xy - x * y) / (n * xx - x * x)
  offset = (y - slope * x) / n
  List.filled_by(samples.size, i => {
    (F64(samples[i]) - offset - slope * F64(i)) * fade(i, samples.size, 0.05)
  })
}

// The weight at the middle of item `i`, when `share` of the items are faded at each end.
fn fade(i: Int, count: Int, share: F64) -> F64 {
  place = (F64(i) + 0.5) / F64(count)
  from_end = min(place, 1.0 - place)
  if from_end >= share { 1.0 } else { (pi / 2.0 * from_end / share).sin().powi(2) }
}

fn phase(readings: [Reading], hz: F64) -> F64 {
  var re = 0.0, im = 0.0
  for reading in readings {
    re += reading.motion * (tau * hz * reading.seconds).cos()
    im -= reading.motion * (tau * hz * reading.seconds).sin()
  }

  im.atan2(re)
}
