import ./settings { Band, Settings }
import ./synthetic { add_tone, noise, small, window_size }

fn small_analyzer() -> Analyzer { Analyzer.new(Layout.new(small, window_size)) }

fn Analyzer.whiten(self, samples: [F32]) -> List<Complex> {
  @whitened(@spectrum(detrended(samples)))
}

fn correlation_of(a: [F32], b: [F32]) -> List<F64> {
  analyzer = small_analyzer()
  (first, second) = (analyzer.whiten(a), analyzer.whiten(b))
  analyzer.mean_correlation([SpectrumPair { first, second }])
}

test "detrending removes a line, and keeps the rest" {
  expect detrended([1000.0, 1003.0, 1006.0, 1009.0]) == [0.0, 0.0, 0.0, 0.0]
  expect detrended([1001.0, 1002.0, 1005.0, 1010.0]) == [1.0, -1.0, -1.0, 1.0]
}

test "whitening makes the middle of the band even, however loud one tone was" {
  var samples = noise(1, window_size)
  add_tone(edit samples, 0.7, 1000.0)
  spectrum = small_analyzer().whiten(samples)
  edge = spectrum.size / 10 + 1
  for bin in spectrum[edge..spectrum.size - edge] { expect bin.magnitude().is_near(1.0, 1e-12) }
  expect spectrum[0].magnitude() < 0.01 and spectrum[spectrum.size - 1].magnitude() < 0.01
}

test "a window is faded over 5% of its length at each end" {
  // That's 25.6 samples, and a spike has the same magnitude at every frequency.
  (from_end, least, most) =
    each((0, 0.0, 0.001), (12, 0.48, 0.49), (25, 0.9999, 0.99999), (26, 1.0, 1.0))
  var motion = List.filled(window_size, 0.0)
  motion[each(from_end, window_size - 1 - from_end)] = 1.0
  for bin in small_analyzer().spectrum(motion) {
    expect least - 1e-12 <= bin.magnitude() <= most + 1e-12
  }
}

test "a spike's envelope is read to within 3%, wherever it falls between the points" {
  // These bands have 128 and 169 bins. The first gets the fewest points that any band does.
  band = Band { low_hz: 0.4, high_hz: each(0.899, 1.06) }
  analyzer = Analyzer.new(Layout.new(Settings { ..small, band }, window_size))
  var motion = List.filled(window_size, 0.0)
  motion[each(200..216)] = 1.0

  // Every bin is in step at the spike, so they add up.
  height = 0.9 * F64(analyzer.layout.bin_count)
  expect analyzer.envelope_in_band(analyzer.spectrum(motion)).max_by(x => x) is some(peak)
    and 0.97 * height <= peak <= 1.001 * height
}

test "silence stays silent" {
  silence = List.filled(window_size, F32(7.0))
  expect small_analyzer().whiten(silence).all(bin => bin.magnitude() == 0.0)
}

test "a window matches itself exactly at lag zero, whatever the gain" {
  samples = noise(2, window_size)
  gain = F32(each(1e-30, 1.0, 1e30))
  correlation = correlation_of(samples, samples.map(x => x * gain))
  expect correlation.size == 513 and correlation[256].is_near(1.0, 1e-9)
}

test "a wave that reaches the second station later peaks at a positive lag" {
  delay = each(-20, 7, 40)
  source = noise(3, 2 * window_size)
  correlation = correlation_of(source[100..][..window_size], source[100 - delay..][..window_size])
  expect correlation.find_max_by(x => x) == 256 + 4 * delay
}

test "a delay of nearly a whole window doesn't wrap around" {
  var a = List.filled(window_size, F32(0.0)), b = List.filled(window_size, F32(0.0))
  (a[20], b[window_size - 20]) = (1.0, 1.0)
  expect correlation_of(a, b).all(x => x.abs() < 0.01)
}

test "a loud swell below the band barely changes a correlation" {
  quiet = noise(4, window_size)
  var loud = copy quiet
  add_tone(edit loud, 0.1, 100.0)
  expect correlation_of(quiet, loud)[256] > 0.9
}

test "the mean of two windows is halfway between them" {
  analyzer = small_analyzer()
  spectra = List.filled_by(4, seed => analyzer.whiten(noise(seed, window_size)))
  one = SpectrumPair { first: spectra[0], second: spectra[1] }
  other = SpectrumPair { first: spectra[2], second: spectra[3] }
  (a, b) = (analyzer.mean_correlation([one]), analyzer.mean_correlation([other]))
  for i, x in analyzer.mean_correlation([one, other]) {
    expect x.is_near((a[i] + b[i]) / 2.0, 1e-12)
  }
}

test "a lone wave is what a window's correlation with itself is" {
  samples = noise(2, window_size)
  own = correlation_of(samples, samples)

  // The window's bins meet the band's ends only to within one of them.
  for i, value in lone_wave(0.4 / 16.0, 1.0 / 16.0, 257) {
    expect value.is_near(own[256 + i], 0.01)
  }
}
