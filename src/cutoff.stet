// Finds where the stacks' signal ends in frequency, and takes out the noise above it.

import math

import ./fft { Complex, Fft }
import ./overlay { Overlay, margin_over_chance }
import ./passband { Passband }

// A signal that reaches this share of the band's top leaves too little noise above it to matter.
const high_enough = 0.7

// Fewer than two independent values on each side of zero would match almost anything.
const fewest_values = 4.0

// Returns the overlay without the frequencies above its signal, if that ends well short of the
// band's top.
pub fn signal_only(overlay: Overlay, quality: F64) -> Overlay? {
  (points, band) = (overlay.points, overlay.band)
  size = fft.size_for(points.size)
  (transform, bins) = (Fft.new(size), F64(size / 2))
  count = (band.high * F64(size)).ceil().to_int() else panic("the band is valid")
  reference = Sides.of(points.map(at => at.reference), transform, size, count)
  current = Sides.of(points.map(at => at.current), transform, size, count)

  // A frequency's leverage grows as its square. The signal ends where the leverage that's shared up
  // to there is farthest above chance.
  noise_in_bin = (1.0 - quality) / (band.share * bins)
  values_in_bin = Passband.between(0.0, 1.0 / F64(size)).independent_values(points.size)
  var total = 0.0, chance_variance = 0.0, best_margin = 0.0, end = 0
  for bin in 0..count {
    shared =
      reference.before[bin].dot(current.before[bin]) + reference.after[bin].dot(current.after[bin])
    total += F64(bin).powi(2) * shared / bins
    if F64(bin) >= band.low * F64(size) {
      chance_variance += (F64(bin).powi(2) * noise_in_bin).powi(2) / values_in_bin
    }

    margin = margin_over_chance(total, chance_variance)
    if margin > best_margin { (best_margin, end) = (margin, bin + 1) }
  }

  signal = Passband.between(band.low, F64(end) / F64(size))
  if F64(end) > high_enough * F64(count) or signal.independent_values(points.size) < fewest_values {
    return none
  }

  Overlay.of(
    points.map(at => at.lag),
    reference.below(end, transform, size, points.size),
    current.below(end, transform, size, points.size),
    signal,
  )
}

// The spectra of a coda's lags before zero and after it, with the whole scaled to an energy of 1.
data Sides { before: List<Complex>, after: List<Complex> }

fn Sides.of(values: [F64], transform: Fft, size: Size, count: Size) -> Sides {
  scale = 1.0 / math.dot(values, values).sqrt()
  scaled = values.map(value => scale * value)
  Sides {
    before: transform.bins(scaled[..values.size / 2], size, 0, count),
    after: transform.bins(scaled[values.size / 2..], size, 0, count),
  }
}

// Returns the coda's `count` values again, from just the bins before `end`, up to a constant
// factor.
fn Sides.below(self, end: Size, transform: Fft, size: Size, count: Size) -> List<F64> {
  transform.waves(@before[..end], size, 0, 0, count / 2)
    + transform.waves(@after[..end], size, 0, 0, count - count / 2)
}
