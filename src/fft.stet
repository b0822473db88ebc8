// Fourier transforms whose sizes are powers of two. Seismic bands are a small part of a spectrum,
// so each call reads or writes only the bins that it's asked for.

import math { pi }

pub data Complex { re: F64, im: F64 }

pub fn Complex.scaled(self, factor: F64) -> Complex {
  Complex { re: @re * factor, im: @im * factor }
}

pub fn Complex.rotated(self, radians: F64) -> Complex {
  (cos, sin) = (radians.cos(), radians.sin())
  Complex { re: @re * cos - @im * sin, im: @re * sin + @im * cos }
}

pub fn Complex.times(self, other: Complex) -> Complex {
  Complex { re: @re * other.re - @im * other.im, im: @re * other.im + @im * other.re }
}

pub fn Complex.dot(self, other: Complex) -> F64 { @re * other.re + @im * other.im }

pub fn Complex.magnitude(self) -> F64 { (@re * @re + @im * @im).sqrt() }

// Returns the smallest power of two that's at least `n`.
pub fn size_for(n: Size) -> Size {
  var size: Size = 1
  while size < n { size *= 2 }
  size
}

// The tables for every transform up to some size. Entry `half + k` is the rotation by `-k / half`
// of half a turn, so each stage reads a run of its own, in order.
pub type Fft { cosines: List<F64>, sines: List<F64> }

pub fn Fft.new(max_size: Size) -> Fft {
  require max_size.is_power_of_two()

  var cosines = List.filled(max_size, 0.0), sines = List.filled(max_size, 0.0), half = 1
  while half < max_size {
    for k in 0..half {
      angle = -pi * F64(k) / F64(half)
      cosines[half + k] = angle.cos()
      sines[half + k] = angle.sin()
    }

    half *= 2
  }

  Fft { cosines, sines }
}

// Returns `count` bins of the spectrum of `signal`, which is padded with zeros to `size`.
pub fn Fft.bins(self, signal: [F64], size: Size, first: Size, count: Size) -> List<Complex> {
  require size.is_power_of_two(), 2 <= size <= @cosines.size, signal.size <= size
  require first + count <= size / 2

  // A real signal needs a transform of only half its size, with its odd samples as imaginary parts.
  half = size / 2
  var re = List.filled(half, 0.0), im = List.filled(half, 0.0)
  for i in 0..(signal.size + 1) / 2 { re[i] = signal[2 * i] }
  for i in 0..signal.size / 2 { im[i] = signal[2 * i + 1] }
  @transform(edit re, edit im)

  List.filled_by(count, i => {
    bin = first + i
    at = position(bin, half)
    mirror = position((half - bin) % half, half)
    even = Complex { re: re[at] + re[mirror], im: im[at] - im[mirror] }
    odd = Complex { re: im[at] + im[mirror], im: re[mirror] - re[at] }
    (cos, sin) = (@cosines[half + bin], @sines[half + bin])
    Complex {
      re: 0.5 * (even.re + odd.re * cos - odd.im * sin),
      im: 0.5 * (even.im + odd.re * sin + odd.im * cos),
    }
  })
}

// Adds up one wave for each of `bins`, of which the first has `first` cycles in `size` points.
// Returns `count` points of the sum, from the point `start`. The sum repeats, so that may be
// negative.
pub fn Fft.waves(
  self,
  bins: [Complex],
  size: Size,
  first: Size,
  start: Int,
  count: Size,
) -> List<F64> {
  require size.is_power_of_two(), size <= @cosines.size, first + bins.size <= size

  (re, _) = @inverse(bins, size, first)
  List.filled_by(count, i => re[position((start + i).floor_mod(size), size)])
}

// Returns the envelope of that sum at its first `count` points, which is the same whichever bin the
// waves start from.
pub fn Fft.envelope(self, bins: [Complex], size: Size, count: Size) -> List<F64> {
  require size.is_power_of_two(), size <= @cosines.size, bins.size <= size, count <= size

  (re, im) = @inverse(bins, size, 0)
  List.filled_by(count, i => {
    at = position(i, size)
    Complex { re: re[at], im: im[at] }.magnitude()
  })
}

// Returns the real and imaginary parts of the inverse transform's conjugate, each at its
// `position`.
fn Fft.inverse(self, bins: [Complex], size: Size, first: Size) -> (List<F64>, List<F64>) {
  require first + bins.size <= size

  // The conjugate turns a forward transform into an inverse one, with the same real parts.
  var re = List.filled(size, 0.0), im = List.filled(size, 0.0)
  for i, bin in bins {
    re[first + i] = bin.re
    im[first + i] = -bin.im
  }

  @transform(edit re, edit im)
  (re, im)
}

// Returns where `transform` leaves a bin, which is its number with the bits reversed.
fn position(bin: Int, size: Size) -> Int {
  if size == 1 {
    0
  } else {
    Int(u64(bin).reverse_bits() >> (64 - u64(size).trailing_zeros()))
  }
}

// Transforms in place, by decimation in frequency. Finishing one half before starting the other
// keeps the work in the cache.
fn Fft.transform(self, edit re: [F64], edit im: [F64]) {
  size = re.size
  if size == 8 { return transform_eight(edit re, edit im) }
  if size == 1 { return }

  half = size / 2
  butterflies(
    edit re[..half],
    edit im[..half],
    edit re[half..],
    edit im[half..],
    @cosines[half..size],
    @sines[half..size],
  )
  @transform(edit re[..half], edit im[..half])
  @transform(edit re[half..], edit im[half..])
}

simd fn butterflies(
  edit low_re: [F64],
  edit low_im: [F64],
  edit high_re: [F64],
  edit high_im: [F64],
  cosines: [F64],
  sines: [F64],
) {
  require low_im.size == low_re.size, high_re.size == low_re.size, high_im.size == low_re.size
  require cosines.size == low_re.size, sines.size == low_re.size

  for k in 0..low_re.size {
    (re, im) = (low_re[k] - high_re[k], low_im[k] - high_im[k])
    low_re[k] += high_re[k]
    low_im[k] += high_im[k]
    high_re[k] = re * cosines[k] - im * sines[k]
    high_im[k] = re * sines[k] + im * cosines[k]
  }
}

// The last three stages are too short for vectors, so they're written out.
fn transform_eight(edit re: [F64], edit im: [F64]) {
  require re.size == 8, im.size == 8

  for k in 0..4 { add_and_subtract(edit re, edit im, k, k + 4) }
  root_half = F64(0.5).sqrt()
  (re[5], im[5]) = ((re[5] + im[5]) * root_half, (im[5] - re[5]) * root_half)
  (re[6], im[6]) = (im[6], -re[6])
  (re[7], im[7]) = ((im[7] - re[7]) * root_half, -(re[7] + im[7]) * root_half)

  for at in 0..8 by 4 {
    add_and_subtract(edit re, edit im, at, at + 2)
    add_and_subtract(edit re, edit im, at + 1, at + 3)
    (re[at + 3], im[at + 3]) = (im[at + 3], -re[at + 3])
    add_and_subtract(edit re, edit im, at, at + 1)
    add_and_subtract(edit re, edit im, at + 2, at + 3)
  }
}

inline fn add_and_subtract(edit re: [F64], edit im: [F64], a: Int, b: Int) {
  (re[a], re[b]) = (re[a] + re[b], re[a] - re[b])
  (im[a], im[b]) = (im[a] + im[b], im[a] - im[b])
}
