import math { tau }
import random

// The plain versions follow the definitions, a term at a time.
fn plain_bin(signal: [F64], size: Size, bin: Int) -> Complex {
  var re = 0.0, im = 0.0
  for i, x in signal {
    angle = -tau * F64(bin * i) / F64(size)
    re += x * angle.cos()
    im += x * angle.sin()
  }

  Complex { re, im }
}

fn plain_point(bins: [Complex], size: Size, first: Int, point: Int) -> F64 {
  var total = 0.0
  for i, bin in bins {
    angle = tau * F64((first + i) * point) / F64(size)
    total += bin.re * angle.cos() - bin.im * angle.sin()
  }

  total
}

test size_for {
  0    => 1
  1    => 1
  3    => 4
  1024 => 1024
  1025 => 2048
}

test "bins match the definition, at any padding" {
  size = each(2, 4, 8, 16, 32, 256)
  var rng = random.new(1)
  signal = List.filled_by(size - each(0, 1, size / 2), _ => rng.normal())
  first = each(0, size / 4)
  bins = Fft.new(256).bins(signal, size, first, size / 2 - first)
  expect bins.size == size / 2 - first
  for i, bin in bins {
    expected = plain_bin(signal, size, first + i)
    expect bin.re.is_near(expected.re, 1e-10) and bin.im.is_near(expected.im, 1e-10)
  }
}

test "waves match the definition, on both sides of zero" {
  size = each(1, 2, 4, 8, 16, 128)
  first = each(0, size / 2)
  var rng = random.new(2)
  bins = List.filled_by(size - first, _ => Complex { re: rng.normal(), im: rng.normal() })
  points = Fft.new(128).waves(bins, size, first, -3, size + 3)
  expect points.size == size + 3
  for i, point in points {
    expect point.is_near(plain_point(bins, size, first, i - 3), 1e-10)
  }
}

test "an envelope is the size of the waves and their quarter-cycle shift together" {
  size = each(1, 2, 4, 8, 16, 128)
  var rng = random.new(3)
  bins = List.filled_by(size.ceil_div(2), _ => Complex { re: rng.normal(), im: rng.normal() })
  shifted = bins.map(bin => Complex { re: bin.im, im: -bin.re })
  first = each(0, 5)
  envelope = Fft.new(128).envelope(bins, size, size - size / 4)
  expect envelope.size == size - size / 4
  for i, amplitude in envelope {
    (a, b) = (plain_point(bins, size, first, i), plain_point(shifted, size, first, i))
    expect amplitude.is_near((a * a + b * b).sqrt(), 1e-10)
  }
}
