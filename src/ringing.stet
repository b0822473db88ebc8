// Finds the ringing that a strong direct wave leaves in the coda.
//
// A wave that's cut to a band rings at the band's ends, long before and after it arrives. That
// ringing moves only as far as the wave does, which is far less than the coda at the same lags. So
// it matches best when it's hardly stretched, and makes changed rock look calm.

import math

import ./coda { Coda }
import ./spectra
import ./stacks { Stack }

// A direct wave is strong if it's over this many times as high as anything in the coda.
const strong = 2.5

// Ringing is harmless if it takes no more than this share off a change. It also has to be worth no
// more than `harmless_values` of the coda's independent values, since with n of them it can move a
// change by about the square root of n errors.
const harmless_share = 0.05
const harmless_values = 1.5

// Leaves out the ringing of the highest wave before the coda, on each side of zero, if it could do
// harm.
pub fn leave_out(edit coda: Coda, reference: Stack) {
  for side in [-1, 1] {
    early = List.filled_by(coda.first, distance => side * distance)
    peak = early.max_by(lag => reference.at(lag).abs()) else return
    if is_strong(coda, reference, peak) { leave_out_wave(edit coda, reference, peak) }
  }
}

// The wave's own flank may reach into the coda, and doesn't count against it.
fn is_strong(coda: Coda, stack: Stack, peak: Int) -> Bool {
  coda.lags().all(lag => {
    F64((lag - peak).abs()) * coda.band.width() < 1.0
      or stack.at(peak).abs() > strong * stack.at(lag).abs()
  })
}

fn leave_out_wave(edit coda: Coda, stack: Stack, peak: Int) {
  (lags, band) = (coda.lags(), coda.band)
  quarter_cycle = (0.25 / band.high).to_int() else panic("a coda lasts a cycle")
  wave = spectra.lone_wave(band.low, band.high, coda.first + coda.last + 2 * quarter_cycle)

  // A stretch moves each value by its lag, and ringing falls short of that by how far it is from
  // the wave.
  leverage = math.sum_of(lags, lag => (F64(lag) * stack.at(lag)).powi(2))
  lost = math.sum_of(lags, lag => {
    F64(lag) * F64(lag - peak) * (stack.at(peak) * wave[(lag - peak).abs()]).powi(2)
  })

  values = band.independent_values(lags.size)
  if lost <= leverage * min(harmless_share, harmless_values / values) { return }

  // Four copies, a quarter of a cycle apart, can make up any strength and phase at each end of the
  // band. Multiplying them by the lag covers what a stretch does to them.
  for eighths in [-3, -1, 1, 3] {
    shifted = lags.map(lag => wave[(lag - peak - eighths * quarter_cycle / 2).abs()])
    coda.leave_out(shifted)
    coda.leave_out(List.filled_by(lags.size, i => F64(lags[i]) * shifted[i]))
  }
}
