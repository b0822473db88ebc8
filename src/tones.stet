// Splits the match between two codas into tones, so that hums.stet can look for one that stands
// out.

import math

import ./coda { Coda }
import ./comparison { Comparison }
import ./fft { Complex, Fft }
import ./passband { Passband }

// What the coda has at one frequency.
pub data Tone {
  // In cycles for each lag step.
  frequency: F64,
  // Its share of what the two stacks have in common.
  matched: F64,
  // This is as large as `matched`, and its angle is twice the tone's phase at lag 0.
  phase: Complex,
  // Its share of what the stretch does to the current stack.
  moved: F64,
  // How far the mismatch there would undo that, which is positive if the tone is stretched too far.
  overshoot: F64,
}

// The band's tones, from the lowest up. They overlap, so that `overlap` of them count as one.
pub data Tones { all: List<Tone>, overlap: F64 }

// Returns the tones of what's left of the coda, with the current stack stretched for `change`.
pub fn Tones.of(comparison: Comparison, change: F64) -> Tones {
  (waves, bins) = (Waves.of(comparison, change), Bins.of(comparison.coda))
  reference = weighted(bins.spectrum(waves.reference), bins)
  current = bins.spectrum(waves.current)
  (move, mismatch) = (bins.spectrum(waves.move), bins.spectrum(waves.mismatch))
  all = List.filled_by(bins.count, i => {
    frequency = F64(bins.first + i) / F64(bins.size)
    is_spared = is_near_end(frequency, comparison.coda.band)
    Tone {
      frequency,
      matched: reference[i].dot(current[i]),
      phase: reference[i].times(current[i]),
      moved: move[i].dot(move[i]),
      overshoot: if is_spared { 0.0 } else { move[i].dot(mismatch[i]) },
    }
  })

  Tones { all, overlap: F64(bins.size) / F64(bins.lags.size) }
}

// Returns the tones within this many separate ones of the tone `at`.
pub fn Tones.around(self, at: Int, reach: F64) -> [Tone] {
  width = (reach * @overlap).to_int() else panic("the coda has lags")
  @all[max(at - width, 0)..min(at + width + 1, @all.size)]
}

// A tone raises the quality by its energy, and holds the change back by its leverage, which grows
// as the square of its frequency. This scales each bin so that its share is the mean of those two.
fn weighted(spectrum: [Complex], bins: Bins) -> List<Complex> {
  squares = List.filled_by(bins.count, i => F64(bins.first + i).powi(2))
  powers = spectrum.map(bin => bin.dot(bin))
  mean_square = math.dot(powers, squares) / math.sum(powers)
  List.filled_by(bins.count, i => spectrum[i].scaled((1.0 + squares[i] / mean_square) / 2.0))
}

// Even good rock lags in the band's fades, so this share of the band is spared at each end.
const spared_end = 0.12

fn is_near_end(frequency: F64, band: Passband) -> Bool {
  min(frequency - band.low, band.high - frequency) < spared_end * band.width()
}

// The waves that the tones are taken from, at the coda's lags. Each is scaled to an energy of 1.
data Waves {
  // The two stacks, unstretched.
  reference: List<F64>,
  current: List<F64>,
  // What the stretch does to the current stack.
  move: List<F64>,
  // How that stack then differs from the reference. This has less energy if it's harmless.
  mismatch: List<F64>,
}

// A mismatch that's this small does no harm, wherever it lies.
const harmless_mismatch = 0.001

fn Waves.of(comparison: Comparison, change: F64) -> Waves {
  coda = comparison.coda
  reference = unit(coda.rest_of(coda.unstretched(comparison.reference.values)))
  current = unit(coda.rest_of(coda.unstretched(comparison.current.values)))
  stretched = unit(coda.rest_of(coda.stretched(comparison.current.values, change)))
  move = unit(minus(stretched, current, 1.0))

  // Once a hum is left out, the best stretch isn't `change` any more. This allows for that.
  excess = minus(stretched, reference, 1.0)
  mismatch = unit(minus(excess, move, math.dot(excess, move)), harmless_mismatch)
  Waves { reference, current, move, mismatch }
}

// The `count` bins from `first` on that cover a coda's band, in a transform of its lags.
data Bins { transform: Fft, size: Size, first: Size, count: Size, lags: List<Int> }

fn Bins.of(coda: Coda) -> Bins {
  size = fft.size_for(4 * coda.last)
  first = (coda.band.low * F64(size)).to_int() else panic("the band is valid")
  last = ((coda.band.high * F64(size)).to_int() else panic("the band is valid")) + 1
  Bins { transform: Fft.new(size), size, first, count: last + 1 - first, lags: coda.lags() }
}

// Phases are taken at lag 0, so the negative lags wrap around to the end.
fn Bins.spectrum(self, wave: [F64]) -> List<Complex> {
  var padded = List.filled(@size, 0.0)
  scale = (2.0 / F64(@lags.size)).sqrt()
  for i, lag in @lags { padded[lag.floor_mod(@size)] = wave[i] * scale }
  @transform.bins(padded, @size, @first, @count)
}

// Returns `a`, less `times` as much as `b`.
fn minus(a: [F64], b: [F64], times: F64) -> List<F64> {
  List.filled_by(a.size, i => a[i] - times * b[i])
}

// Scales the values to an energy of 1, or to less if they're to have `extra_energy` beside them.
fn unit(values: [F64], extra_energy: F64 = 0.0) -> List<F64> {
  size = (math.dot(values, values) + extra_energy).sqrt()
  values.map(value => if size > 0.0 { value / size } else { 0.0 })
}
