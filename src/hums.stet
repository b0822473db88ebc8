// Finds the steady hums that both stations hear.
//
// Whitening gives every frequency the same size in a window. But a hum keeps its phase between the
// stations from one window to the next, while noise averages away. So a stack has it as a tone,
// which stays where it is whatever the rock does. Among noisy stations it stands out by being loud,
// and among quiet ones by lagging behind the stretch that suits the other tones.

import math { tau }

import ./coda { Coda }
import ./comparison { Comparison }
import ./fft { Complex, Fft }

const max_hums = 5

// Leaves out each hum, while the coda has room. `change` is the best one with the hums still in.
pub fn leave_out(edit comparison: Comparison, change: F64) {
  for so_far in 0..max_hums {
    spectrum = Spectrum.of(comparison, change)
    hum = spectrum.loud_hum(is_first: so_far == 0) else spectrum.lagging_hum() else return
    max_change = comparison.max_change
    edit coda = comparison.coda
    earlier = coda.left_out.size
    leave_out_hum(edit coda, spectrum.tones[hum].frequency, max_change)

    // So short a coda can't tell a hum from its own waves.
    if not coda.has_room() { return coda.left_out.truncate(earlier) }
  }
}

// Leaves out a few close tones, which can make up a hum that swells or fades along the lags. They
// also cover where a stretch of up to 1% moves it.
fn leave_out_hum(edit coda: Coda, frequency: F64, max_change: F64) {
  (lags, spacing) = (coda.lags(), 1.0 / (3.0 * F64(coda.last)))
  moved = frequency * min(max_change, 0.01) / spacing
  reach = 2 + (moved.to_int() else panic("the coda is within the stack"))
  for step in -reach..=reach {
    turn = tau * (frequency + F64(step) * spacing)
    coda.leave_out(lags.map(lag => (turn * F64(lag)).cos()))
    coda.leave_out(lags.map(lag => (turn * F64(lag)).sin()))
  }
}

// What the coda has at one frequency.
data Tone {
  // In cycles for each lag step.
  frequency: F64,
  // Its share of what the two stacks have in common.
  matched: F64,
  // This is as large as `matched`, and its angle is twice the tone's phase at lag 0.
  phase: Complex,
  // Its share of what the stretch does to the current stack.
  moved: F64,
  // How far the mismatch there would undo that, which is positive if the tone is stretched too far.
  overshoot: F64,
}

// The band's tones, which overlap so that `overlap` of them count as one. The coda has this many
// independent `values`.
data Spectrum { tones: List<Tone>, overlap: F64, values: F64 }

// A mismatch that's this small does no harm, wherever it lies.
const harmless_mismatch = 0.001

// Even good rock lags in the band's fades, so this share of the band is spared at each end.
const spared_end = 0.12

fn Spectrum.of(comparison: Comparison, change: F64) -> Spectrum {
  (coda, reference, current) = (comparison.coda, comparison.reference, comparison.current)
  expected = unit(coda.rest_of(coda.unstretched(reference.values)))
  unmoved = unit(coda.rest_of(coda.unstretched(current.values)))
  found = unit(coda.rest_of(coda.stretched(current.values, change)))
  move = unit(minus(found, unmoved, 1.0))

  // Once a hum is left out, the best stretch isn't `change` any more. This allows for that.
  excess = minus(found, expected, 1.0)
  mismatch = unit(minus(excess, move, math.dot(excess, move)), harmless_mismatch)

  (size, band) = (fft.size_for(4 * coda.last), coda.band)
  first = (band.low * F64(size)).to_int() else panic("the band is valid")
  count = ((band.high * F64(size)).to_int() else panic("the band is valid")) + 2 - first
  (transform, lags) = (Fft.new(size), coda.lags())
  [before, after, moves, mismatches] = [expected, unmoved, move, mismatch].map(values => {
    // Phases are taken at lag 0, so the negative lags wrap around to the end.
    var padded = List.filled(size, 0.0)
    for i, lag in lags {
      padded[lag.floor_mod(size)] = values[i] * (2.0 / F64(lags.size)).sqrt()
    }

    transform.bins(padded, size, first, count)
  }) else panic("there are four")

  squares = List.filled_by(count, i => F64(first + i).powi(2))
  powers = before.map(bin => bin.dot(bin))
  mean_square = math.dot(powers, squares) / math.sum(powers)
  tones = List.filled_by(count, i => {
    // A tone raises the quality by its energy, and holds the change back by its leverage, which
    // grows as the square of its frequency. So its share is the mean of those two.
    (a, b) = (before[i].scaled((1.0 + squares[i] / mean_square) / 2.0), after[i])
    frequency = F64(first + i) / F64(size)
    is_spared = min(frequency - band.low, band.high - frequency) < spared_end * band.width()
    Tone {
      frequency,
      matched: a.dot(b),
      phase: Complex { re: a.re * b.re - a.im * b.im, im: a.re * b.im + a.im * b.re },
      moved: moves[i].dot(moves[i]),
      overshoot: if is_spared { 0.0 } else { moves[i].dot(mismatches[i]) },
    }
  })

  values = coda.band_left().independent_values(lags.size)
  Spectrum { tones, overlap: F64(size) / F64(lags.size), values }
}

// Returns the tones within this many separate ones of the tone `at`.
fn Spectrum.around(self, at: Int, reach: F64) -> [Tone] {
  width = (reach * @overlap).to_int() else panic("the coda has lags")
  @tones[max(at - width, 0)..min(at + width + 1, @tones.size)]
}

// A tone is loud if it has over this share of the match. That also has to be worth over
// `loud_values` of the coda's independent values, or it could be chance.
const loud_share = 0.2
const loud_values = 18.0

// A hum has one phase across its whole width. Scattered waves seldom have over `often_in_step` of a
// few close tones in step, and hardly ever `all_in_step`.
const often_in_step = 0.72
const all_in_step = 0.9

// A coda that dies away early can be in step too, but seldom with this share of the match.
const telling_share = 0.35

// With this share of the match in a few close tones, the waves may just have a narrow band.
// With `lone_share`, there's little else in the stacks.
const narrow_share = 0.58
const lone_share = 0.8

// Returns the loudest tone, if that's a hum.
fn Spectrum.loud_hum(self, is_first: Bool) -> Int? {
  peak = try @tones.find_max_by(tone => tone.matched)
  (nearby, whole) = (@around(peak, 4.0), math.sum_of(@tones, tone => tone.matched))
  matched = math.sum_of(nearby, tone => tone.matched)
  in_step =
    math.sum_of(nearby, tone => tone.phase.re).hypot(math.sum_of(nearby, tone => tone.phase.im))
  if matched > narrow_share * whole and in_step < often_in_step * matched { return none }

  // A very loud hum spreads over the tones nearby. That can be chance, so it counts for half,
  // unless they're large and all in step, or may be the edge of a hum that's been found. They're
  // always in step in a stack that's the same on both sides of zero.
  spread = in_step / @overlap
  is_symmetric = math.sum_of(@tones, tone => tone.phase.re) > all_in_step * whole
  is_telling = spread > telling_share and in_step > all_in_step * matched and not is_symmetric
  share = max(@tones[peak].matched, if is_telling or not is_first { spread } else { spread / 2.0 })

  // Symmetric waves have half the independent values, so their tones are louder by chance. But a
  // hum alone can make a stack symmetric too.
  has_symmetric_waves = is_symmetric and is_first and matched < lone_share * whole
  least = max(loud_share, loud_values / @values) * if has_symmetric_waves { 1.5 } else { 1.0 }
  if share > least { peak } else { none }
}

// Tones lag if they'd rather be stretched less, by this many standard deviations. That does no harm
// unless it holds the change back by over `harmless_errors`.
const significance = 3.0
const harmless_errors = 0.5

// Returns the middle of the close tones that lag most, if they do harm.
fn Spectrum.lagging_hum(self) -> Int? {
  scores = List.filled_by(@tones.size, at => {
    nearby = @around(at, 2.0)
    share = math.sum_of(nearby, tone => tone.moved) / @overlap
    errors = math.sum_of(nearby, tone => tone.overshoot) / @overlap * @values.sqrt()
    if errors > harmless_errors { errors / (share * (1.0 - share)).sqrt() } else { 0.0 }
  })

  worst = try scores.find_max_by(score => score)
  if scores[worst] > significance { worst } else { none }
}

// Returns `a`, less `times` as much as `b`.
fn minus(a: [F64], b: [F64], times: F64) -> List<F64> {
  List.filled_by(a.size, i => a[i] - times * b[i])
}

// Scales the values to an energy of 1, or to less if they're to have `extra_energy` beside them.
fn unit(values: [F64], extra_energy: F64 = 0.0) -> List<F64> {
  size = (math.dot(values, values) + extra_energy).sqrt()
  values.map(value => if size > 0.0 { value / size } else { 0.0 })
}
