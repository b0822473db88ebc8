// Works out how far noise would scatter a measured change.

import math

import ./cutoff { Filtered }

// The search finds a stretch no more closely than this, even without noise.
pub const min_error = 1e-6

// This is wider than any search, so it means that the stacks say nothing of the change.
const no_information = 1.0

// Leverage counts as the signal's if it's this many standard deviations above what noise gives.
pub const significance = 5.0

// The two stacks' values at one lag of the coda, once the current one is stretched to match.
pub data Overlay { lag: Int, reference: F64, current: F64 }

// A stretch that was tried, and how well it matched.
pub data Trial { change: F64, quality: F64 }

// How fast a stretch moves each stack's value, this far from lag zero. That's its slope times the
// distance, with the stack scaled to an energy of 1. A sum of their squares or products is called
// leverage.
data Move { distance: F64, reference: F64, current: F64 }

// Returns one standard deviation of the best change. Whatever doesn't match is taken as noise
// that's even over the lags, and over a band that's `band_share` of all the frequencies and ends at
// `band_top` of them. It can move the peak in quality, or make it the wrong one among its `rivals`.
pub fn error_of(
  overlay: [Overlay],
  band_top: F64,
  band_share: F64,
  best: Trial,
  rivals: [Trial],
) -> F64 {
  claim 1e-6 <= result <= 1.0

  within_peak = match cutoff.signal_only(overlay, band_top, band_share, best.quality) {
    some(signal) => distance_from_signal(signal, best.change)
    none => shift_of_peak(overlay, band_share, best)
  }

  bounded(within_peak.hypot(skip_between_peaks(best, rivals, F64(overlay.size) * band_share)))
}

// Returns the error of a change that moved by `correction` when part of the coda was left out. That
// part is never a perfect fit, and what it misses isn't even noise. For a weak coda in a narrow
// band, the scatter was 1.4 times the error without this share of the correction, and 1.1 with it.
pub fn error_after(correction: F64, error: F64) -> F64 {
  claim 1e-6 <= result <= 1.0

  bounded(error.hypot(0.15 * correction))
}

fn bounded(error: F64) -> F64 {
  if error < no_information { max(error, min_error) } else { no_information }
}

// Returns the RMS distance to the true peak, with each rival weighed by its odds against the best.
// Those fall with how much more it leaves unexplained, as Student's t does. With trial noise, a
// Gaussian's tail gave errors down to a third of the scatter, and a heavier one gave over twice it.
fn skip_between_peaks(best: Trial, rivals: [Trial], independent_values: F64) -> F64 {
  var total = 1.0, squares = 0.0
  for rival in rivals {
    if rival.quality <= 0.0 { continue }

    excess = unexplained(rival.quality) / unexplained(best.quality) - 1.0
    odds = (1.0 + excess / 2.0).pow(-independent_values)
    total += odds
    squares += odds * (rival.change - best.change).powi(2)
  }

  (squares / total).sqrt()
}

// Returns the share of a stack's energy that the other doesn't explain. Rounding hides anything
// less than epsilon, and can take a perfect match's quality past 1.
fn unexplained(quality: F64) -> F64 { max(1.0 - quality * quality, F64.epsilon()) }

// Noise tilts a peak, and moves its top by that tilt over its curvature.
fn shift_of_peak(overlay: [Overlay], band_share: F64, peak: Trial) -> F64 {
  quality = peak.quality

  // Noise keeps its leverage where the signal has died away, so a noisy stack has an excess.
  moves = moves_of(overlay)
  expected = math.sum_of(moves, move => move.reference * move.current) / quality
  in_reference = max(math.sum_of(moves, move => move.reference.powi(2)) - expected, 0.0)
  in_current = max(math.sum_of(moves, move => move.current.powi(2)) - expected, 0.0)
  curvature = shared_leverage(moves, (in_reference * in_current).sqrt(), band_share)
  if curvature <= 0.0 { return no_information }

  // Each stack's noise tilts the peak through the signal, and through the other's noise.
  through_signal = curvature / quality
  through_noise = harmonic_mean(in_reference, in_current) / (1.0 + quality)
  noise = unexplained(quality) / (F64(overlay.size) * band_share)
  (1.0 + peak.change) * (noise * (through_signal + through_noise)).sqrt() / curvature
}

// Noise above the signal's frequencies ripples the peak in quality, and the search stops on a
// ripple. That's far sharper than the peak, so its shape says nothing of the error. Instead, this
// finds how far away the signal alone has its top, and adds the error of that.
fn distance_from_signal(signal: Filtered, change: F64) -> F64 {
  overlay = signal.overlay
  scale = math.sum_of(overlay, at => at.reference.powi(2)).sqrt()
    * math.sum_of(overlay, at => at.current.powi(2)).sqrt()
  var tilt = 0.0
  for i in 1..overlay.size {
    (before, after) = (overlay[i - 1], overlay[i])
    if after.lag != before.lag + 1 { continue }

    turn = before.reference * after.current - after.reference * before.current
    tilt += (F64(before.lag) + 0.5) * turn / (2.0 * scale)
  }

  curvature = math.sum_of(moves_of(overlay), move => move.reference * move.current)
  if curvature <= 0.0 { return no_information }

  offset = tilt / curvature
  quality = math.sum_of(overlay, at => at.reference * at.current) / scale + tilt * offset / 2.0
  shift_of_peak(overlay, signal.band_share, Trial { change, quality })
    .hypot((1.0 + change) * offset)
}

// Returns the moves in order of their distance. Slopes are taken between neighbors in the coda, so
// that no lag outside it counts.
fn moves_of(overlay: [Overlay]) -> List<Move> {
  reference_size = math.sum_of(overlay, at => at.reference.powi(2)).sqrt()
  current_size = math.sum_of(overlay, at => at.current.powi(2)).sqrt()
  var moves = List<Move>()
  for i in 1..overlay.size {
    (before, after) = (overlay[i - 1], overlay[i])
    if after.lag != before.lag + 1 { continue }

    distance = (F64(before.lag) + 0.5).abs()
    moves.push(Move {
      distance,
      reference: distance * (after.reference - before.reference) / reference_size,
      current: distance * (after.current - before.current) / current_size,
    })
  }

  moves.sort_by(move => move.distance)
  moves
}

// Returns the leverage that the stacks share, out to where their signal dies away. Past there, the
// search picks a stretch at which their noises happen to agree, and that would pass for a sharp
// peak. So this stops where the sum is farthest above chance, or at the end if it never is.
fn shared_leverage(moves: [Move], noise_leverage: F64, band_share: F64) -> F64 {
  noise_power = noise_leverage / math.sum_of(moves, move => move.distance.powi(2))
  var total = 0.0, chance_variance = 0.0, best_margin = 0.0, best: F64? = none
  for move in moves {
    total += move.reference * move.current
    chance_variance += (noise_power * move.distance.powi(2)).powi(2) / band_share
    margin = total - significance * chance_variance.sqrt()
    if margin > best_margin { (best_margin, best) = (margin, total) }
  }

  best else total
}

fn harmonic_mean(a: F64, b: F64) -> F64 {
  if a + b > 0.0 { 2.0 * a * b / (a + b) } else { 0.0 }
}
