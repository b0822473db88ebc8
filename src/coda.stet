// Compares a stretched stack with the reference, over the lags where scattered waves arrive.

import math

import ./overlay { Overlay }
import ./passband { Passband }

// The lags from `first` to `last`, on both sides of zero, counted in lag steps.
pub data Coda {
  first: Size,
  last: Size,
  band: Passband,
  // Waveforms that don't count, however much of them a stack has. Each has a value for every lag,
  // an energy of 1, and nothing in common with the others.
  left_out: List<List<F64>> = [],
}

// Returns the lags, from the most negative to the most positive.
pub fn Coda.lags(self) -> List<Int> {
  List.filled_by(2 * @last + 1, i => i - @last).filter(lag => lag.abs() >= @first)
}

// Returns how many lags there are. Lag 0 counts once.
pub fn Coda.size(self) -> Size {
  2 * (@last + 1 - @first) - if @first == 0 { 1 } else { 0 }
}

// Whether this has the lags and the band of `whole`, and leaves out at least as many waveforms.
pub spec fn Coda.is_part_of(self, whole: Coda) -> Bool {
  @first == whole.first
    and @last == whole.last
    and identical(@band, whole.band)
    and @left_out.size >= whole.left_out.size
}

// Leaves out a waveform, which has a value for every lag.
pub fn Coda.leave_out(edit self, waveform: [F64]) {
  // If it's nearly left out already, much of what one pass leaves is rounding.
  new = @rest_of(@rest_of(waveform))
  size = math.dot(new, new).sqrt()
  if size > 1e-4 * math.dot(waveform, waveform).sqrt() { @left_out.push(new.map(x => x / size)) }
}

// Takes what's left out away from values at the lags.
pub fn Coda.rest_of(self, take values: List<F64>) -> List<F64> {
  for waveform in @left_out {
    strength = math.dot(values, waveform)
    for i in 0..values.size { values[i] -= strength * waveform[i] }
  }

  values
}

// Each waveform that's left out takes one of the coda's independent values. This returns a band
// with as many as remain, as if they'd all come off its bottom, whatever their real frequencies
// are.
pub fn Coda.band_left(self) -> Passband { @band.narrowed(@left_out.size, @size()) }

pub fn Coda.independent_values_left(self) -> F64 { @band_left().independent_values(@size()) }

// Whether enough independent values are left. The last few would match almost anything.
pub fn Coda.has_room(self) -> Bool { @band_left().share >= 0.4 * @band.share }

// Whether under a hundredth of a stack's coda is left. That may be no more than a poor fit of
// what's left out.
pub fn Coda.is_drowned(self, stack: [F64]) -> Bool {
  whole = @unstretched(stack)
  rest = @rest_of(whole)
  math.dot(rest, rest) < 0.01 * math.dot(whole, whole)
}

// Returns how many lags a stack needs on each side, to be stretched for any change up to this.
pub fn Coda.reach(self, max_change: F64) -> F64 { F64(@last) / (1.0 - max_change) + 3.0 }

// Returns the most negative change that can be tried on stacks with this many lags on each side.
// The cubic needs a value beyond the place that it reads, and rounding needs a little room.
pub fn Coda.slowest_change(self, lags: Size) -> F64 { F64(@last) / (F64(lags) - 1.001) - 1.0 }

// Returns the correlation coefficient of the two codas, supposing that the speed has changed by the
// fraction `change`. A wave that took t in the reference would now take t / (1 + change). Silence
// matches nothing, and gets 0.
pub fn Coda.quality(self, reference: [F64], current: [F64], change: F64) -> F64 {
  require reference.size == current.size

  (expected, found) = (@unstretched(reference), @stretched(current, change))
  var product = math.dot(expected, found)
  var reference_energy = math.dot(expected, expected), current_energy = math.dot(found, found)

  // This gives what `rest_of` would, in half the time.
  for waveform in @left_out {
    (in_reference, in_current) = (math.dot(expected, waveform), math.dot(found, waveform))
    product -= in_reference * in_current
    reference_energy -= in_reference * in_reference
    current_energy -= in_current * in_current
  }

  scale = reference_energy.sqrt() * current_energy.sqrt()
  if scale > 0.0 { product / scale } else { 0.0 }
}

// Returns the values that `quality` compares.
pub fn Coda.overlay(self, reference: [F64], current: [F64], change: F64) -> Overlay {
  require reference.size == current.size

  (expected, found) = (@rest_of(@unstretched(reference)), @rest_of(@stretched(current, change)))
  Overlay.of(@lags(), expected, found, @band_left())
}

// Returns a stack's values at the lags.
pub fn Coda.unstretched(self, stack: [F64]) -> List<F64> {
  zero = stack.size / 2
  stack[zero - @last..zero - @first + 1] + stack[zero + max(@first, 1)..zero + @last + 1]
}

// Returns a stack's values where `change` has moved the lags to.
pub fn Coda.stretched(self, stack: [F64], change: F64) -> List<F64> {
  (before, after) = (@last + 1 - @first, @last + 1 - max(@first, 1))
  var values = List.filled(before + after, 0.0)
  read_into(edit values[..before], stack, -@last, 1.0 / (1.0 + change))
  read_into(edit values[before..], stack, max(@first, 1), 1.0 / (1.0 + change))
  values
}

// Reads the stack at `shrink` times each lag from `first_lag` on. The places are nearly one step
// apart, so they come in long runs that need no rounding, and a run is read with vectors.
simd fn read_into(edit values: [F64], stack: [F64], first_lag: Int, shrink: F64) {
  drift = shrink - 1.0
  var done = 0
  while done < values.size {
    position = F64(stack.size / 2) + F64(first_lag + done) * shrink
    at = position.to_int() else panic("the coda is within the stack")
    fraction = position - F64(at)

    // A run ends before its fraction has drifted past 0 or 1.
    room = (if drift < 0.0 { fraction } else { 1.0 - fraction }) / drift.abs()
    size = room.to_int_clamped(1, values.size - done)
    (a, b) = (stack[at - 1..][..size], stack[at..][..size])
    (c, d) = (stack[at + 1..][..size], stack[at + 2..][..size])
    edit run = values[done..][..size]
    for i in 0..size {
      run[i] = cubic(a[i], b[i], c[i], d[i], fraction + F64(i) * drift)
    }

    done += size
  }
}

// Reads `t` of the way from `b` to `c`, along the cubic through all four values.
inline fn cubic(a: F64, b: F64, c: F64, d: F64, t: F64) -> F64 {
  bend = (2.0 - t) * (a - 2.0 * b + c) + (1.0 + t) * (b - 2.0 * c + d)
  b + t * (c - b) + t * (t - 1.0) * bend * (1.0 / 6.0)
}
