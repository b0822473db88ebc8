// Finds the steady hums that both stations hear.
//
// Whitening gives every frequency the same size in a window. But a hum keeps its phase between the
// stations from one window to the next, while noise averages away. So a stack has it as a tone,
// which stays where it is whatever the rock does. Among noisy stations it stands out by being loud,
// and among quiet ones by lagging behind the stretch that suits the other tones.

import math { tau }

import ./coda { Coda }
import ./comparison { Comparison }
import ./tones { Tone, Tones }

const max_hums = 5

// Leaves out each hum, while the coda has room. `change` is the best one with the hums still in.
pub fn leave_out(edit comparison: Comparison, change: F64) {
  claim comparison.coda.is_part_of((old comparison).coda)

  for so_far in 0..max_hums {
    tones = Tones.of(comparison, change)
    values = comparison.coda.independent_values_left()
    frequency =
      loud_hum(tones, values, is_first: so_far == 0) else lagging_hum(tones, values) else return
    rest = without_hum(comparison.coda, frequency, comparison.max_change)

    // So short a coda can't tell a hum from its own waves.
    if not rest.has_room() { return }
    comparison.coda = rest
  }
}

// What's left out for a hum covers where a stretch of up to this moves it.
const covered_change = 0.01

// Leaves out a few close tones, which can make up a hum that swells or fades along the lags.
fn without_hum(take coda: Coda, frequency: F64, max_change: F64) -> Coda {
  claim result.is_part_of(old coda)

  (lags, spacing) = (coda.lags(), 1.0 / (3.0 * F64(coda.last)))
  moved = frequency * min(max_change, covered_change) / spacing
  reach = 2 + (moved.to_int() else panic("the coda is within the stack"))
  for step in -reach..=reach {
    turn = tau * (frequency + F64(step) * spacing)
    coda.leave_out(lags.map(lag => (turn * F64(lag)).cos()))
    coda.leave_out(lags.map(lag => (turn * F64(lag)).sin()))
  }

  coda
}

// A tone is loud if it has over this share of the match. That also has to be worth over
// `loud_values` of the coda's independent values, or it could be chance.
const loud_share = 0.2
const loud_values = 18.0

// Returns the loudest tone's frequency, if it's a hum. It is if it's loud, either by itself or
// spread over its neighbors, and they aren't just waves with a narrow band.
fn loud_hum(tones: Tones, independent_values: F64, is_first: Bool) -> F64? {
  cluster = try Cluster.loudest(tones)
  if cluster.is_narrow_band() { return none }

  spread = cluster.in_step / tones.overlap
  loud = max(loud_share, loud_values / independent_values)

  // The first hum has to stand out from what scattered waves do by chance. A later one may be the
  // edge of one that's been found, so it's taken at face value.
  is_loud = if is_first {
    max(cluster.middle.matched, cluster.beyond_chance(spread)) > loud * cluster.louder_by_chance()
  } else {
    max(cluster.middle.matched, spread) > loud
  }

  if is_loud { cluster.middle.frequency } else { none }
}

// The loudest tone, with those that are within `cluster_reach` separate ones of it.
data Cluster {
  middle: Tone,
  // What they have of the match together, and how much of that has one phase.
  matched: F64,
  in_step: F64,
  // What all the band's tones have, and how much of that is the same on both sides of zero.
  whole: F64,
  symmetric: F64,
}

const cluster_reach = 4.0

fn Cluster.loudest(tones: Tones) -> Cluster? {
  middle = try tones.all.find_max_by(tone => tone.matched)
  nearby = tones.around(middle, cluster_reach)
  Cluster {
    middle: tones.all[middle],
    matched: math.sum_of(nearby, tone => tone.matched),
    in_step: math
      .sum_of(nearby, tone => tone.phase.re)
      .hypot(math.sum_of(nearby, tone => tone.phase.im)),
    whole: math.sum_of(tones.all, tone => tone.matched),
    symmetric: math.sum_of(tones.all, tone => tone.phase.re),
  }
}

// A hum has one phase across its whole width. Scattered waves seldom have over `often_in_step` of a
// cluster in step, and hardly ever `all_in_step`.
const often_in_step = 0.72
const all_in_step = 0.9

// With over this share of the match in a cluster, the waves may just have a narrow band.
const narrow_share = 0.58

fn Cluster.is_narrow_band(self) -> Bool {
  @matched > narrow_share * @whole and @in_step < often_in_step * @matched
}

// Stacks that are the same on both sides of zero have all their tones in step, hum or no hum.
fn Cluster.is_in_symmetric_stacks(self) -> Bool { @symmetric > all_in_step * @whole }

// A coda that dies away early can be in step too, but seldom with this share of the match.
const telling_share = 0.35

// A spread that could be chance counts for this much.
const doubtful_weight = 0.5

// Returns how much of the match counts, of that which is `spread` in step over the cluster.
fn Cluster.beyond_chance(self, spread: F64) -> F64 {
  is_telling =
    spread > telling_share and @in_step > all_in_step * @matched and not @is_in_symmetric_stacks()
  if is_telling { spread } else { doubtful_weight * spread }
}

// Symmetric waves have half the independent values, so their tones are this much louder by chance.
const symmetric_gain = 1.5

// With this share of the match in a cluster, there's little else in the stacks.
const lone_share = 0.8

// Returns how many times louder than usual a tone can be by chance. A lone hum can make the stacks
// symmetric too, and gets no such allowance.
fn Cluster.louder_by_chance(self) -> F64 {
  if @is_in_symmetric_stacks() and @matched < lone_share * @whole { symmetric_gain } else { 1.0 }
}

// Tones lag if they'd rather be stretched less, by this many standard deviations. That does no harm
// unless it holds the change back by over `harmless_errors`.
const significance = 3.0
const harmless_errors = 0.5

// A tone's lag is taken together with that of the tones within this many separate ones.
const lagging_reach = 2.0

// Returns the frequency around which the tones lag most, if they do harm.
fn lagging_hum(tones: Tones, independent_values: F64) -> F64? {
  scores = List.filled_by(tones.all.size, at => {
    nearby = tones.around(at, lagging_reach)
    share = math.sum_of(nearby, tone => tone.moved) / tones.overlap
    errors = math.sum_of(nearby, tone => tone.overshoot) / tones.overlap * independent_values.sqrt()
    if errors > harmless_errors { errors / (share * (1.0 - share)).sqrt() } else { 0.0 }
  })

  worst = try scores.find_max_by(score => score)
  if scores[worst] > significance { tones.all[worst].frequency } else { none }
}
