// Compares a stretched stack with the reference, over the lags where scattered waves arrive.

import ./scatter { Overlay }

// The lags from `first` to `last`, on both sides of zero, counted in lag steps.
pub data Coda { first: Size, last: Size }

// Returns how many lags a stack needs on each side, to be stretched for any change up to this.
pub fn Coda.reach(self, max_change: F64) -> F64 { F64(@last) / (1.0 - max_change) + 3.0 }

// Returns the most negative change that can be tried on stacks with this many lags on each side.
// The cubic needs a value beyond the place that it reads, and rounding needs a little room.
pub fn Coda.slowest_change(self, lags: Size) -> F64 { F64(@last) / (F64(lags) - 1.001) - 1.0 }

// Returns the correlation coefficient of the two codas, supposing that the speed has changed by the
// fraction `change`. A wave that took t in the reference would now take t / (1 + change). Silence
// matches nothing, and gets 0.
pub fn Coda.quality(self, reference: [F64], current: [F64], change: F64) -> F64 {
  require reference.size == current.size

  zero = reference.size / 2
  shrink = 1.0 / (1.0 + change)
  var product = 0.0, reference_energy = 0.0, current_energy = 0.0
  for lag in -@last..@last + 1 {
    if lag.abs() < @first { continue }

    (expected, found) = (reference[zero + lag], value_at(current, F64(zero) + F64(lag) * shrink))
    product += expected * found
    reference_energy += expected * expected
    current_energy += found * found
  }

  scale = reference_energy.sqrt() * current_energy.sqrt()
  if scale > 0.0 { product / scale } else { 0.0 }
}

// Returns the values that `quality` compares, from the most negative lag to the most positive.
pub fn Coda.overlay(self, reference: [F64], current: [F64], change: F64) -> List<Overlay> {
  require reference.size == current.size

  zero = reference.size / 2
  shrink = 1.0 / (1.0 + change)
  var overlay = List<Overlay>()
  for lag in -@last..@last + 1 {
    if lag.abs() < @first { continue }

    found = value_at(current, F64(zero) + F64(lag) * shrink)
    overlay.push(Overlay { lag, reference: reference[zero + lag], current: found })
  }

  overlay
}

// Reads between the values, along the cubic through the nearest four.
inline fn value_at(values: [F64], position: F64) -> F64 {
  at = position.to_int() else panic("the coda is within the stack")
  t = position - F64(at)
  (a, b, c, d) = (values[at - 1], values[at], values[at + 1], values[at + 2])
  bend = (2.0 - t) * (a - 2.0 * b + c) + (1.0 + t) * (b - 2.0 * c + d)
  b + t * (c - b) + t * (t - 1.0) * bend * (1.0 / 6.0)
}
