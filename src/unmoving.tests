// Tests that nothing which stays still passes for unchanged rock. The stacks are whitened and
// averaged as a day's are, so they have whatever that adds to the waves.

import math { tau }
import random

import ./fft { Complex }
import ./settings { Band, Layout, Settings }
import ./spectra { Analyzer, SpectrumPair }
import ./stacks { Stack }
import ./measurement { Measurement }
import ./stretch { Search, measure }
import ./tally { Tally }

// A way from the first station to the second. It's `turned` by this angle at every frequency.
data Path { seconds: F64, strength: F64, turned: F64 = 0.0 }

// A steady tone at both stations, whose size is its amplitude over the shared noise's RMS.
data Hum { hz: F64, size: F64, delay_seconds: F64 }

// What a pair hears. The noise that it shares has a size of 1.
data Scene { band: Band, paths: List<Path>, own_noise: F64, hums: List<Hum> = [] }

fn between(low: F64, high: F64, edit rng: random.Rng) -> F64 { low + (high - low) * rng.float() }

// Returns 60 paths on both sides of zero, which die away from this strength.
fn scattered(strength: F64, edit rng: random.Rng) -> List<Path> {
  List.filled_by(60, _ => {
    seconds = between(-85.0, 85.0, edit rng)
    Path {
      seconds,
      strength: between(-strength, strength, edit rng) * (-seconds.abs() / 30.0).exp(),
    }
  })
}

fn noise(size: F64, edit rng: random.Rng) -> Complex {
  Complex { re: size * rng.normal(), im: size * rng.normal() }
}

fn sum(parts: [Complex]) -> Complex {
  Complex { re: math.sum_of(parts, part => part.re), im: math.sum_of(parts, part => part.im) }
}

// Returns a window's spectrum of the hums at the first station or the second, on the scale of
// `noise`.
fn Scene.hummed(self, analyzer: Analyzer, is_second: Bool) -> List<Complex> {
  (size, rate) = (analyzer.layout.window_size, analyzer.layout.settings.sample_rate)
  analyzer.spectrum(List.filled_by(size, i => {
    math.sum_of(@hums, hum => {
      seconds = F64(i) / rate - if is_second { hum.delay_seconds } else { 0.0 }
      hum.size * (tau * hum.hz * seconds).sin() / (F64(size) / 2.0).sqrt()
    })
  }))
}

const windows = 24

// Returns a day's stack. Noise is drawn as spectra, which is far quicker than as samples.
fn Scene.stack(self, analyzer: Analyzer, change: F64, edit rng: random.Rng) -> Stack {
  layout = analyzer.layout
  response = List.filled_by(layout.bin_count, i => {
    hz = F64(layout.first_bin + i) * layout.settings.sample_rate / F64(layout.padded_size)
    sum(@paths.map(path => {
      Complex { re: path.strength, im: 0.0 }.rotated(
        path.turned - tau * hz * path.seconds / (1.0 + change)
      )
    }))
  })

  (first_hum, second_hum) = (@hummed(analyzer, false), @hummed(analyzer, true))
  var firsts = List<List<Complex>>(), seconds = List<List<Complex>>()
  for _ in 0..windows {
    var first = List<Complex>(), second = List<Complex>()
    for i, gain in response {
      shared = noise(1.0, edit rng)
      arrived = Complex {
        re: shared.re * gain.re - shared.im * gain.im,
        im: shared.re * gain.im + shared.im * gain.re,
      }

      first.push(sum([shared, noise(@own_noise, edit rng), first_hum[i]]))
      second.push(sum([arrived, noise(@own_noise, edit rng), second_hum[i]]))
    }

    firsts.push(analyzer.whitened(first))
    seconds.push(analyzer.whitened(second))
  }

  pairs = List.filled_by(windows, i => SpectrumPair { first: firsts[i], second: seconds[i] })
  Stack {
    windows: Tally { offered: windows, used: windows },
    band: @band,
    lag_step_seconds: layout.lag_step_seconds,
    values: analyzer.mean_correlation(pairs),
  }
}

// Measures a day on which the rock has changed, with a coda from `start` to 80 s.
fn Scene.measured(self, start: F64, change: F64, edit rng: random.Rng) -> Measurement {
  settings = Settings {
    sample_rate: 2.5,
    window_seconds: 1500.0,
    band: @band,
    max_lag_seconds: 90.0,
    quake_ratio: 10.0,
  }

  analyzer = Analyzer.new(Layout.new(settings, 3750))
  search = Search {
    coda_start_seconds: start,
    coda_end_seconds: 80.0,
    max_change: 0.008,
    min_quality: 0.6,
  }

  reference = @stack(analyzer, 0.0, edit rng)
  measure(reference, @stack(analyzer, change, edit rng), search)
}

// Returns a band from 0.2 to 0.6 Hz wide, anywhere from 0.1 to 1 Hz.
fn any_band(edit rng: random.Rng) -> Band {
  width = between(0.2, 0.6, edit rng)
  low_hz = between(0.1, 1.0 - width, edit rng)
  Band { low_hz, high_hz: low_hz + width }
}

// Returns a change from 0.2% to 0.4%, either way.
fn any_change(edit rng: random.Rng) -> F64 {
  between(0.002, 0.004, edit rng) * if rng.below(2) == 0 { -1.0 } else { 1.0 }
}

// Over this many draws, an honest error is passed three times over now and then, but not four.
fn is_right(result: Measurement, change: F64) -> Bool {
  result is :measured(found) and (found.change - change).abs() <= 4.0 * found.error
}

fn any_direct_wave(edit rng: random.Rng) -> Path {
  Path { seconds: between(-8.0, 8.0, edit rng), strength: 1.0, turned: between(0.0, tau, edit rng) }
}

test "a change is read right behind any direct wave, however weak the coda" {
  var rng = random.new(each(0..40))
  strength = 0.04 * F64(10.0).pow(rng.float())
  paths = scattered(strength, edit rng) + [any_direct_wave(edit rng)]
  scene = Scene { band: any_band(edit rng), paths, own_noise: 0.05 }
  change = any_change(edit rng)
  expect is_right(scene.measured(between(10.0, 20.0, edit rng), change, edit rng), change)
}

test "a direct wave with no coda is never measured" {
  var rng = random.new(each(0..20))
  own_noise = 0.003 * F64(100.0).pow(rng.float())
  scene = Scene { band: any_band(edit rng), paths: [any_direct_wave(edit rng)], own_noise }
  expect scene.measured(between(10.0, 20.0, edit rng), any_change(edit rng), edit rng)
    is :unmeasured(_)
}

test "a coda that's too short to tell from the ringing is withheld" {
  var rng = random.new(1)
  paths = scattered(0.03, edit rng) + [Path { seconds: 60.0, strength: 1.0 }]
  scene = Scene { band: Band { low_hz: 0.1, high_hz: 0.3 }, paths, own_noise: 0.05 }
  expect scene.measured(70.0, -0.003, edit rng) is :unmeasured(why) and why.reason is :no_coda
}

// Returns hums anywhere in the band, from 0.3 to 10 times the size of the shared noise.
fn any_hums(count: Size, band: Band, edit rng: random.Rng) -> List<Hum> {
  List.filled_by(count, _ => Hum {
    hz: between(band.low_hz, band.high_hz, edit rng),
    size: 0.3 * F64(33.0).pow(rng.float()),
    delay_seconds: between(-15.0, 15.0, edit rng),
  })
}

// Returns what any rock reads under this many hums, with a direct wave or without, and its change.
fn under_hums(count: Size, seed: Int) -> (Measurement, F64) {
  var rng = random.new(seed)
  (band, own_noise) = (any_band(edit rng), between(0.1, 1.2, edit rng))
  var paths = scattered(0.6, edit rng)
  if rng.below(2) == 0 { paths.push(any_direct_wave(edit rng)) }
  scene = Scene { band, paths, own_noise, hums: any_hums(count, band, edit rng) }
  change = any_change(edit rng)
  (scene.measured(between(10.0, 20.0, edit rng), change, edit rng), change)
}

fn only_hums(count: Size, seed: Int) -> Measurement {
  var rng = random.new(seed)
  band = any_band(edit rng)
  scene = Scene { band, paths: [], own_noise: 1.0, hums: any_hums(count, band, edit rng) }
  scene.measured(between(10.0, 20.0, edit rng), 0.0, edit rng)
}

test "a change is read right under any hum, or under none" {
  (result, change) = under_hums(each(1, 0), each(0..50))
  expect is_right(result, change)
}

test "stations that share nothing but a hum are never measured" {
  expect only_hums(1, each(0..40)) is :unmeasured(_)
}

test "two hums can hide each other, but seldom do" {
  set_time_limit(120s)
  seeds = List.filled_by(40, seed => seed)
  expect seeds
      .map(seed => under_hums(2, seed))
      .count(((result, change)) => is_right(result, change))
    >= 35
  expect seeds.count(seed => only_hums(2, seed) is :unmeasured(_)) >= 32
}
