// Finds where the stacks' signal ends in frequency, and takes out the noise above it.

import math

import ./fft { Complex, Fft }
import ./scatter { Overlay, significance }

// A signal that reaches this share of the band's top leaves too little noise above it to matter.
const high_enough = 0.7

// An overlay with nothing above some frequency, and the share of all frequencies that it has left.
pub data Filtered { overlay: List<Overlay>, band_share: F64 }

// Returns the overlay without the frequencies above its signal, if that ends well short of the
// band's top. `band_top` and `band_share` are shares of all the frequencies that the lag step can
// hold.
pub fn signal_only(overlay: [Overlay], band_top: F64, band_share: F64, quality: F64) -> Filtered? {
  size = fft.size_for(overlay.size)
  (transform, bins) = (Fft.new(size), F64(size / 2))
  count = (band_top * bins).ceil().to_int() else panic("the band is valid")
  reference = Sides.of(overlay.map(at => at.reference), transform, size, count)
  current = Sides.of(overlay.map(at => at.current), transform, size, count)

  // A frequency's leverage grows as its square. The signal ends where the leverage that's shared up
  // to there is farthest above chance.
  bottom = (band_top - band_share) * bins
  noise_in_bin = (1.0 - quality) / (band_share * bins)
  var total = 0.0, chance_variance = 0.0, best_margin = 0.0, end = 0
  for bin in 0..count {
    shared =
      reference.before[bin].dot(current.before[bin]) + reference.after[bin].dot(current.after[bin])
    total += F64(bin).powi(2) * shared / bins
    if F64(bin) >= bottom {
      chance_variance += (F64(bin).powi(2) * noise_in_bin).powi(2) * bins / F64(overlay.size)
    }

    margin = total - significance * chance_variance.sqrt()
    if margin > best_margin { (best_margin, end) = (margin, bin + 1) }
  }

  // Fewer than two independent values on each side would match almost anything.
  share_left = (F64(end) - bottom) / bins
  if F64(end) > high_enough * F64(count) or share_left * F64(overlay.size) < 4.0 { return none }

  (expected, found) = (
    reference.below(end, transform, size, overlay.size),
    current.below(end, transform, size, overlay.size),
  )
  Filtered {
    overlay: List.filled_by(overlay.size, i => Overlay {
      ..overlay[i],
      reference: expected[i],
      current: found[i],
    }),
    band_share: share_left,
  }
}

// The spectra of a coda's lags before zero and after it, with the whole scaled to an energy of 1.
data Sides { before: List<Complex>, after: List<Complex> }

fn Sides.of(values: [F64], transform: Fft, size: Size, count: Size) -> Sides {
  scale = 1.0 / math.dot(values, values).sqrt()
  scaled = values.map(value => scale * value)
  Sides {
    before: transform.bins(scaled[..values.size / 2], size, 0, count),
    after: transform.bins(scaled[values.size / 2..], size, 0, count),
  }
}

// Returns the coda's `count` values again, from just the bins before `end`, up to a constant
// factor.
fn Sides.below(self, end: Size, transform: Fft, size: Size, count: Size) -> List<F64> {
  transform.waves(@before[..end], size, 0, 0, count / 2)
    + transform.waves(@after[..end], size, 0, 0, count - count / 2)
}
