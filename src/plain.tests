// A slow, plain version of a pair's average, written from NOTES.md. It shares no code and no
// constant with the library, so keep it that way.

import math { pi, tau }

import ./settings { Settings }

// One frequency of the band, and how much it counts.
data Tone { hz: F64, weight: F64 }

// Returns the pair's mean correlation at each of these lags, if all of the windows are quiet.
pub fn average(settings: Settings, first: [F32], second: [F32], lag_seconds: [F64]) -> List<F64> {
  rate = settings.sample_rate
  size = (settings.window_seconds * rate).round().to_int() else panic("the window has a size")
  windows = first.size / size
  tones = tones_of(settings, size)

  var values = List.filled(lag_seconds.size, 0.0)
  for start in 0..windows * size by size {
    (a, b) = (prepared(first[start..][..size]), prepared(second[start..][..size]))
    for tone in tones {
      shift = phase(b, tone.hz / rate) - phase(a, tone.hz / rate)
      for i, lag in lag_seconds {
        values[i] += tone.weight.powi(2) * (tau * tone.hz * lag + shift).cos()
      }
    }
  }

  values.map(value => value / F64(windows) / math.sum_of(tones, tone => tone.weight.powi(2)))
}

// A window is padded by the longest lag, and then to a power of two.
fn tones_of(settings: Settings, window_size: Int) -> List<Tone> {
  var padded = 1
  while F64(padded - window_size) < settings.max_lag_seconds * settings.sample_rate { padded *= 2 }

  in_band = List
    .filled_by(padded, bin => F64(bin) * settings.sample_rate / F64(padded))
    .filter(hz => settings.band.low_hz <= hz < settings.band.high_hz)
  List.filled_by(in_band.size, i => Tone { hz: in_band[i], weight: fade(i, in_band.size, 0.1) })
}

// Takes away the least-squares line, and fades 5% at each end.
fn prepared(samples: [F32]) -> List<F64> {
  var x = 0.0, y = 0.0, xx = 0.0, xy = 0.0
  for i, sample in samples {
    x += F64(i)
    y += F64(sample)
    xx += F64(i * i)
    xy += F64(i) * F64(sample)
  }

  n = F64(samples.size)
  slope = (n * xy - x * y) / (n * xx - x * x)
  offset = (y - slope * x) / n
  List.filled_by(samples.size, i => {
    (F64(samples[i]) - offset - slope * F64(i)) * fade(i, samples.size, 0.05)
  })
}

// The weight at the middle of item `i`, when `share` of the items are faded at each end.
fn fade(i: Int, count: Int, share: F64) -> F64 {
  place = (F64(i) + 0.5) / F64(count)
  from_end = min(place, 1.0 - place)
  if from_end >= share { 1.0 } else { (pi / 2.0 * from_end / share).sin().powi(2) }
}

fn phase(motion: [F64], cycles_per_sample: F64) -> F64 {
  var re = 0.0, im = 0.0
  for i, x in motion {
    re += x * (tau * cycles_per_sample * F64(i)).cos()
    im -= x * (tau * cycles_per_sample * F64(i)).sin()
  }

  im.atan2(re)
}
