// Works out how far noise would scatter a measured change.

import math

import ./comparison { Trial }
import ./cutoff
import ./overlay { Overlay, margin_over_chance }

// The search finds a stretch no more closely than this, even without noise.
pub const min_error = 1e-6

// This is wider than any search, so it means that the stacks say nothing of the change.
const no_information = 1.0

// How fast a stretch moves each stack's value, this far from lag zero. That's its slope times the
// distance, with the stack scaled to an energy of 1. A sum of their squares or products is called
// leverage.
data Move { distance: F64, reference: F64, current: F64 }

// How an overlay's quality depends on the stretch.
data Shape {
  // The quality as the stacks lie, and how fast a stretch changes it.
  quality: F64,
  tilt: F64,
  // These are in order of their distance.
  moves: List<Move>,
}

// Returns one standard deviation of the best change. Whatever doesn't match is taken as noise
// that's even over the overlay's lags and band. It can move the peak in quality, or make it the
// wrong one among its `rivals`.
pub fn error_of(overlay: Overlay, best: Trial, rivals: [Trial]) -> F64 {
  claim 1e-6 <= result <= 1.0

  within_peak = match cutoff.signal_only(overlay, best.quality) {
    some(signal) => distance_from_signal(signal, best.change)
    none => shift_of_peak(overlay, Shape.of(overlay).moves, best)
  }

  bounded(within_peak.hypot(skip_between_peaks(best, rivals, overlay.independent_values())))
}

// Returns the error of a change that moved by `correction` when part of the coda was left out. That
// part is never a perfect fit, and what it misses isn't even noise. For a weak coda in a narrow
// band, the scatter was 1.4 times the error without this share of the correction, and 1.1 with it.
pub fn error_after(correction: F64, error: F64) -> F64 {
  claim 1e-6 <= result <= 1.0

  bounded(error.hypot(0.15 * correction))
}

fn bounded(error: F64) -> F64 {
  if error < no_information { max(error, min_error) } else { no_information }
}

// Returns the RMS distance to the true peak, with each rival weighed by its odds against the best.
// Those fall with how much more it leaves unexplained, as Student's t does. With trial noise, a
// Gaussian's tail gave errors down to a third of the scatter, and a heavier one gave over twice it.
fn skip_between_peaks(best: Trial, rivals: [Trial], independent_values: F64) -> F64 {
  var total = 1.0, squares = 0.0
  for rival in rivals {
    if rival.quality <= 0.0 { continue }

    excess = unexplained(rival.quality) / unexplained(best.quality) - 1.0
    odds = (1.0 + excess / 2.0).pow(-independent_values)
    total += odds
    squares += odds * (rival.change - best.change).powi(2)
  }

  (squares / total).sqrt()
}

// Returns the share of a stack's energy that the other doesn't explain. Rounding hides anything
// less than epsilon, and can take a perfect match's quality past 1.
fn unexplained(quality: F64) -> F64 { max(1.0 - quality * quality, F64.epsilon()) }

// Noise tilts a peak, and moves its top by that tilt over its curvature.
fn shift_of_peak(overlay: Overlay, moves: [Move], peak: Trial) -> F64 {
  quality = peak.quality

  // Noise keeps its leverage where the signal has died away, so a noisy stack has an excess.
  expected = math.sum_of(moves, move => move.reference * move.current) / quality
  in_reference = max(math.sum_of(moves, move => move.reference.powi(2)) - expected, 0.0)
  in_current = max(math.sum_of(moves, move => move.current.powi(2)) - expected, 0.0)
  curvature = shared_leverage(moves, (in_reference * in_current).sqrt(), overlay.band.share)
  if curvature <= 0.0 { return no_information }

  // Each stack's noise tilts the peak through the signal, and through the other's noise.
  through_signal = curvature / quality
  through_noise = harmonic_mean(in_reference, in_current) / (1.0 + quality)
  noise = unexplained(quality) / overlay.independent_values()
  (1.0 + peak.change) * (noise * (through_signal + through_noise)).sqrt() / curvature
}

// Noise above the signal's frequencies ripples the peak in quality, and the search stops on a
// ripple. That's far sharper than the peak, so its shape says nothing of the error. Instead, this
// finds how far away the signal alone has its top, and adds the error of that.
fn distance_from_signal(signal: Overlay, change: F64) -> F64 {
  shape = Shape.of(signal)
  curvature = math.sum_of(shape.moves, move => move.reference * move.current)
  if curvature <= 0.0 { return no_information }

  offset = shape.tilt / curvature
  top = Trial { change, quality: shape.quality + shape.tilt * offset / 2.0 }
  shift_of_peak(signal, shape.moves, top).hypot((1.0 + change) * offset)
}

// Slopes are taken between neighbors in the coda, so that no lag outside it counts.
fn Shape.of(overlay: Overlay) -> Shape {
  points = overlay.points
  reference_size = math.sum_of(points, at => at.reference.powi(2)).sqrt()
  current_size = math.sum_of(points, at => at.current.powi(2)).sqrt()
  scale = reference_size * current_size
  var moves = List<Move>(), tilt = 0.0
  for i in 1..points.size {
    (before, after) = (points[i - 1], points[i])
    if after.lag != before.lag + 1 { continue }

    middle = F64(before.lag) + 0.5
    turn = before.reference * after.current - after.reference * before.current
    tilt += middle * turn / (2.0 * scale)

    distance = middle.abs()
    moves.push(Move {
      distance,
      reference: distance * (after.reference - before.reference) / reference_size,
      current: distance * (after.current - before.current) / current_size,
    })
  }

  moves.sort_by(move => move.distance)
  Shape { quality: math.sum_of(points, at => at.reference * at.current) / scale, tilt, moves }
}

// Returns the leverage that the stacks share, out to where their signal dies away. Past there, the
// search picks a stretch at which their noises happen to agree, and that would pass for a sharp
// peak. So this stops where the sum is farthest above chance, or at the end if it never is.
fn shared_leverage(moves: [Move], noise_leverage: F64, band_share: F64) -> F64 {
  noise_power = noise_leverage / math.sum_of(moves, move => move.distance.powi(2))
  var total = 0.0, chance_variance = 0.0, best_margin = 0.0, best: F64? = none
  for move in moves {
    total += move.reference * move.current
    chance_variance += (noise_power * move.distance.powi(2)).powi(2) / band_share
    margin = margin_over_chance(total, chance_variance)
    if margin > best_margin { (best_margin, best) = (margin, total) }
  }

  best else total
}

fn harmonic_mean(a: F64, b: F64) -> F64 {
  if a + b > 0.0 { 2.0 * a * b / (a + b) } else { 0.0 }
}
