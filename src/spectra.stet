// Evens out the spectra of windows, and correlates them.

import math { pi }

import ./fft { Complex, Fft }
import ./settings { Layout }

// The share of a window, and of the band, that's faded at each end. A sharp edge in time would leak
// the loud ocean waves into the band, and a sharp edge in frequency would make correlations ring.
const window_fade = 0.05
const band_fade = 0.1

// The tables that every window of a day shares.
pub type Analyzer {
  pub readonly layout: Layout,
  fft: Fft,
  window_weights: List<F64>,
  band_weights: List<F64>,
}

pub fn Analyzer.new(layout: Layout) -> Analyzer {
  claim identical(result.layout, layout)

  Analyzer {
    layout,
    fft: Fft.new(max(layout.padded_size, layout.correlation_size)),
    window_weights: faded_weights(layout.window_size, window_fade),
    band_weights: faded_weights(layout.bin_count, band_fade),
  }
}

// Returns weights of 1 that fall smoothly toward each end, without reaching 0.
fn faded_weights(size: Size, fade: F64) -> List<F64> {
  List.filled_by(size, i => faded_in((F64(min(i, size - 1 - i)) + 0.5) / (F64(size) * fade)))
}

fn faded_in(progress: F64) -> F64 {
  if progress < 1.0 { 0.5 - 0.5 * (pi * progress).cos() } else { 1.0 }
}

// Returns `count` values of the correlation that one lone wave gives, from its peak of 1 onward.
// The band is from `low` to `high` cycles for each lag step.
pub fn lone_wave(low: F64, high: F64, count: Size) -> List<F64> {
  // The transform repeats, so it leaves room for the ringing to die away.
  fade = band_fade * (high - low)
  size = fft.size_for(2 * count + ((4.0 / fade).to_int() else panic("the band has a width")))
  bins = List.filled_by(size / 2, bin => {
    from_end = min(F64(bin) / F64(size) - low, high - F64(bin) / F64(size))
    Complex { re: if from_end > 0.0 { faded_in(from_end / fade).powi(2) } else { 0.0 }, im: 0.0 }
  })

  wave = Fft.new(size).waves(bins, size, 0, 0, count)
  wave.map(value => value / wave[0])
}

// Takes away the straight line that fits best, which is the sensor's offset and drift.
pub fn detrended(samples: [F32]) -> List<F64> {
  require samples.size >= 2

  size = F64(samples.size)
  mean = math.sum_of(samples, sample => F64(sample)) / size
  middle = (size - 1.0) / 2.0
  var motion = samples.map(sample => F64(sample) - mean), moment = 0.0
  for i, x in motion { moment += (F64(i) - middle) * x }

  slope = moment / (size * (size * size - 1.0) / 12.0)
  for i in 0..motion.size { motion[i] -= slope * (F64(i) - middle) }
  motion
}

// Returns the part of a window's spectrum that's in the band.
pub fn Analyzer.spectrum(self, take motion: List<F64>) -> List<Complex> {
  require motion.size == @window_weights.size

  for i, weight in @window_weights { motion[i] *= weight }
  @fft.bins(motion, @layout.padded_size, @layout.first_bin, @layout.bin_count)
}

// Returns how far the window's motion in the band swings at each moment, up to a constant factor.
// That takes far fewer points than the motion does, and doesn't depend on where its crests fall.
pub fn Analyzer.envelope_in_band(self, spectrum: [Complex]) -> List<F64> {
  faded = List.filled_by(spectrum.size, i => spectrum[i].scaled(@band_weights[i]))
  size = fft.size_for(4 * faded.size)
  unpadded = size.mul_div(@layout.window_size, @layout.padded_size, :ceiling)
  @fft.envelope(faded, size, unpadded else panic("a window is no longer than its padded size"))
}

// Keeps only the phase of each bin, so that every frequency and every window counts the same.
pub fn Analyzer.whitened(self, spectrum: [Complex]) -> List<Complex> {
  List.filled_by(spectrum.size, i => {
    magnitude = spectrum[i].magnitude()
    spectrum[i].scaled(if magnitude > 0.0 { @band_weights[i] / magnitude } else { 0.0 })
  })
}

// The whitened spectra of one window, at two stations.
pub data SpectrumPair { first: [Complex], second: [Complex] }

// Returns the mean correlation of the pairs, from the most negative lag to the most positive. A
// wave that reaches the second station later has a positive lag, and identical windows give 1 at
// lag 0.
pub fn Analyzer.mean_correlation(self, pairs: [SpectrumPair]) -> List<F64> {
  require not pairs.is_empty()

  // The transform is linear, so the windows are added up first, and share one.
  var total = List.filled(@layout.bin_count, Complex { re: 0.0, im: 0.0 })
  for pair in pairs { add_cross_spectrum(edit total, pair.first, pair.second) }

  scale = 1.0 / (F64(pairs.size) * math.dot(@band_weights, @band_weights))
  mean = total.map(bin => bin.scaled(scale))
  lags = @layout.lag_count
  @fft.waves(mean, @layout.correlation_size, @layout.first_bin, -lags, 2 * lags + 1)
}

fn add_cross_spectrum(edit total: [Complex], first: [Complex], second: [Complex]) {
  require first.size == total.size, second.size == total.size

  for i in 0..total.size {
    (a, b) = (first[i], second[i])
    total[i].re += a.re * b.re + a.im * b.im
    total[i].im += a.re * b.im - a.im * b.re
  }
}
