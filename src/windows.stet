// Cuts a station's day into windows, and decides which of them may enter an average.

import parallel

import ./clock { Lead }
import ./fft { Complex }
import ./loudness { Loudness, median, stays_under }
import ./problems { Problem }
import ./settings { Layout }
import ./spectra { Analyzer }

// A run of samples that weren't recorded, counted from the station's own sample 0.
pub data Gap { first: Int, count: Int }

// One station's day. The library keeps no pointer into it.
pub data Recording {
  // A sample that's NaN or infinite counts as a gap.
  samples: [F32],
  // These may overlap, and be in any order.
  gaps: [Gap] = [],
  // A swing above this, in the samples' units, is a large earthquake whatever the rest of the day
  // is like. Without one, shaking that lasts for over half of the day passes as background.
  ceiling: F64? = none,
  // A window with no swing above this, in the samples' units and once its offset and drift are
  // taken out, is flat. Without one, a dead sensor that flickers or drifts passes as alive.
  floor: F64? = none,
  // How far the station's clock is ahead of true time all day, or negative if it's behind. Sample i
  // was really recorded at i / sample_rate - clock_error_seconds. It's at most 3,600 either way.
  clock_error_seconds: F64 = 0.0,
}

// A flat window is a dead sensor's. It has the same value throughout, or no swing above the floor.
pub type Reason = gap | earthquake | flat

// A rejected window keeps no spectrum, so there's nothing of it that could be averaged.
pub type Window = quiet(List<Complex>) | rejected(Reason)

// A window that's whole and not flat. Whether it's quiet depends on the rest of the day. Its
// loudness is taken twice, since ocean swell can hide an earthquake that swamps the band.
data Candidate { raw: Loudness, in_band: Loudness, spectrum: List<Complex> }

type Finding = candidate(Candidate) | rejected(Reason)

// The highest peaks that aren't earthquakes.
data Thresholds { ceiling: F64, raw: F64, in_band: F64 }

// The sample that was recorded nearest to the day's true start, or as far as a day from sample 0.
spec fn true_start(layout: Layout, recording: Recording) -> Int {
  nearest = (recording.clock_error_seconds * layout.settings.sample_rate).round()
  nearest.to_int_clamped(-layout.day_size, layout.day_size)
}

// The first sample of window `index`, by true time.
spec fn start_of(layout: Layout, recording: Recording, index: Int) -> Int {
  true_start(layout, recording) + index * layout.window_size
}

spec fn samples_of(layout: Layout, recording: Recording, index: Int) -> [F32] {
  start = start_of(layout, recording, index)
  recording.samples[start..start + layout.window_size]
}

// Whether any sample from `start` up to `end` is marked as a gap, isn't a number, or is outside the
// recording.
pub spec fn is_broken(recording: Recording, start: Int, end: Int) -> Bool {
  any at in start..end { is_missing(recording, at) }
}

spec fn is_missing(recording: Recording, at: Int) -> Bool {
  recording.gaps.any(gap => gap.first <= at < gap.first + gap.count)
    or not (recording.samples.get(at) is some(sample) and sample.is_finite())
}

spec fn is_acceptable(recording: Recording, day_size: Size) -> Bool {
  recording.samples.size == day_size
    and recording.gaps.all(gap => 0 <= gap.first <= gap.first + gap.count <= recording.samples.size)
    and (recording.ceiling else 1.0) > 0.0
    and is_floor_sensible(recording)
    and -3600.0 <= recording.clock_error_seconds <= 3600.0
}

spec fn is_floor_sensible(recording: Recording) -> Bool {
  floor = recording.floor else return true
  floor.is_finite()
    and floor > 0.0
    and not (recording.ceiling is some(ceiling) and floor >= ceiling)
}

spec fn is_flat(samples: [F32], floor: F64?) -> Bool {
  are_equal(samples)
    or (floor is some(highest) and stays_under(spectra.detrended(samples), highest))
}

spec fn are_equal(samples: [F32]) -> Bool {
  every a in samples {
    every b in samples { a == b }
  }
}

spec fn band_spectrum(analyzer: Analyzer, samples: [F32]) -> [Complex] {
  analyzer.spectrum(spectra.detrended(samples))
}

spec fn envelope_of(analyzer: Analyzer, samples: [F32]) -> [F64] {
  analyzer.envelope_in_band(band_spectrum(analyzer, samples))
}

// Whether both of the candidate's loudnesses are those of these samples.
spec fn is_loudness_of(candidate: Candidate, analyzer: Analyzer, samples: [F32]) -> Bool {
  seconds = analyzer.layout.settings.window_seconds
  identical(candidate.raw, Loudness.of(spectra.detrended(samples), seconds))
    and identical(candidate.in_band, Loudness.of_envelope(envelope_of(analyzer, samples), seconds))
}

// Whether comparing the candidate's two peaks is the same as comparing each swing of these samples.
spec fn has_peaks_of(candidate: Candidate, analyzer: Analyzer, samples: [F32]) -> Bool {
  every highest: F64 {
    (candidate.raw.peak <= highest) == stays_under(spectra.detrended(samples), highest)
      and (candidate.in_band.peak <= highest)
        == stays_under(envelope_of(analyzer, samples), highest)
  }
}

// The levels in the windows that are whole, not flat and under the ceiling, whose median is the
// background.
spec fn raw_levels(findings: [Finding], ceiling: F64) -> [F64] {
  findings.flat_map(finding => match finding {
    :candidate(window) if window.raw.peak <= ceiling => window.raw.levels
    else => []
  })
}

spec fn band_levels(findings: [Finding], ceiling: F64) -> [F64] {
  findings.flat_map(finding => match finding {
    :candidate(window) if window.raw.peak <= ceiling => window.in_band.levels
    else => []
  })
}

// Whether the samples stay under the ceiling, and under the caller's multiple of the median level
// of the windows that are under it, both raw and in the band.
spec fn is_calm(analyzer: Analyzer, samples: [F32], findings: [Finding], ceiling: F64) -> Bool {
  ratio = analyzer.layout.settings.quake_ratio
  motion = spectra.detrended(samples)
  stays_under(motion, ceiling)
    and stays_under(motion, ratio * median(raw_levels(findings, ceiling)))
    and stays_under(envelope_of(analyzer, samples), ratio * median(band_levels(findings, ceiling)))
}

// Returns each of the day's windows, with its whitened spectrum if it's quiet.
pub fn screen(analyzer: Analyzer, recording: Recording) -> List<Window> fails Problem {
  spec layout = analyzer.layout

  claim succeeds == is_acceptable(recording, layout.day_size)
  claim if succeeds { result.size == recording.samples.size / layout.window_size }

  // A window is rejected for a gap exactly when it has one.
  claim if succeeds {
    every i, window in result {
      start = start_of(layout, recording, i)
      (window is :rejected(:gap)) == is_broken(recording, start, start + layout.window_size)
    }
  }

  // Any other is rejected as flat exactly when its samples are all equal, or it has no swing above
  // the station's floor.
  claim if succeeds {
    every i, window in result {
      window is :rejected(:gap)
        or (window is :rejected(:flat))
          == is_flat(samples_of(layout, recording, i), recording.floor)
    }
  }

  // The rest are quiet exactly when they're calm both with the station's ceiling and without it.
  claim if succeeds {
    findings = examine_all(analyzer, recording)
    every i, window in result {
      if window is :quiet(_) | :rejected(:earthquake) {
        samples = samples_of(layout, recording, i)
        (window is :quiet(_))
          == (is_calm(analyzer, samples, findings, recording.ceiling else F64.infinity())
            and is_calm(analyzer, samples, findings, F64.infinity()))
      }
    }
  }

  // Those levels are the windows' own, and a window with a gap, or a flat one, has none.
  claim if succeeds {
    findings = examine_all(analyzer, recording)
    findings.size == result.size and every i, finding in findings {
      if finding is :candidate(candidate) {
        result[i] is :quiet(_) | :rejected(:earthquake)
          and is_loudness_of(candidate, analyzer, samples_of(layout, recording, i))
      } else {
        result[i] is :rejected(:gap) | :rejected(:flat)
      }
    }
  }

  // A quiet window has its own spectrum, moved by the part of the clock error that cutting it at
  // the nearest sample left. With no clock error, the windows start at sample 0, and their spectra
  // aren't moved at all.
  claim if succeeds and recording.clock_error_seconds == 0.0 { true_start(layout, recording) == 0 }
  claim if succeeds {
    exact = recording.clock_error_seconds * layout.settings.sample_rate
    every i, window in result {
      if window is :quiet(spectrum) {
        own = analyzer.whitened(band_spectrum(analyzer, samples_of(layout, recording, i)))
        identical(spectrum, clock.advanced(layout, own, exact - exact.round()))
          and (recording.clock_error_seconds != 0.0 or identical(spectrum, own))
      }
    }
  }

  check(recording, analyzer.layout.day_size)
  findings = examine_all(analyzer, recording)

  // A window has to pass against two backgrounds. Shaking that's over the ceiling can raise the
  // whole day's, and leaving it out can leave little but a tremor that's under the ceiling.
  ratio = analyzer.layout.settings.quake_ratio
  whole_day = thresholds_for(findings, ratio, F64.infinity())
  under_ceiling = thresholds_for(findings, ratio, recording.ceiling else F64.infinity())
  findings.map(finding => judge(finding, whole_day, under_ceiling))
}

fn check(recording: Recording, day_size: Size) fails Problem {
  if recording.samples.size != day_size { fail :wrong_sample_count }

  // A gap outside the day is probably in the wrong units, so the real one would be averaged.
  if not recording.gaps.all(gap => is_within(gap, day_size)) { fail :bad_gap }
  if recording.ceiling is some(ceiling) and not ceiling > 0.0 { fail :bad_ceiling }
  if recording.floor is some(floor) and not 0.0 < floor < (recording.ceiling else F64.infinity()) {
    fail :bad_floor
  }

  if not recording.clock_error_seconds.abs() <= clock.max_error_seconds { fail :bad_clock_error }
}

fn is_within(gap: Gap, day_size: Size) -> Bool {
  0 <= gap.first <= day_size and 0 <= gap.count <= day_size - gap.first
}

fn examine_all(analyzer: Analyzer, recording: Recording) -> List<Finding> {
  spec layout = analyzer.layout

  // Each finding is from its own window, by true time.
  claim every i, finding in result {
    lead = Lead.new(layout, recording.clock_error_seconds)
    identical(finding, examine(analyzer, recording, start_of(layout, recording, i), lead.fraction))
  }

  claim every i, finding in result {
    if finding is :candidate(candidate) {
      samples = samples_of(layout, recording, i)
      is_loudness_of(candidate, analyzer, samples) and has_peaks_of(candidate, analyzer, samples)
    }
  }

  lead = Lead.new(analyzer.layout, recording.clock_error_seconds)
  parallel.filled_by(analyzer.layout.window_count(), index => {
    examine(analyzer, recording, lead.whole + index * analyzer.layout.window_size, lead.fraction)
  })
}

// Examines the window whose true start is `fraction` of a sample after the sample `start`.
fn examine(analyzer: Analyzer, recording: Recording, start: Int, fraction: F64) -> Finding {
  spec size = analyzer.layout.window_size

  claim if result is not :rejected(:gap) {
    0 <= start <= recording.samples.size - size
      and (result is :rejected(:flat))
        == is_flat(recording.samples[start..start + size], recording.floor)
  }

  claim if result is :candidate(candidate) {
    own = analyzer.whitened(band_spectrum(analyzer, recording.samples[start..start + size]))
    identical(candidate.spectrum, clock.advanced(analyzer.layout, own, fraction))
  }

  end = start + analyzer.layout.window_size
  if has_gap(recording, start, end) { return :rejected(:gap) }

  samples = recording.samples[start..end]
  if samples.all(sample => sample == samples[0]) { return :rejected(:flat) }

  seconds = analyzer.layout.settings.window_seconds
  motion = spectra.detrended(samples)
  raw = Loudness.of(motion, seconds)
  if recording.floor is some(floor) and raw.peak <= floor { return :rejected(:flat) }

  spectrum = analyzer.spectrum(motion)
  in_band = Loudness.of_envelope(analyzer.envelope_in_band(spectrum), seconds)
  on_time = clock.advanced(analyzer.layout, analyzer.whitened(spectrum), fraction)
  :candidate(Candidate { raw, in_band, spectrum: on_time })
}

fn has_gap(recording: Recording, start: Int, end: Int) -> Bool {
  require start < end
  claim result == is_broken(recording, start, end)

  // A wrong clock leaves one end of the day unrecorded.
  if start < 0 or end > recording.samples.size { return true }

  for gap in recording.gaps {
    first_shared = max(gap.first, start)
    if first_shared < min(gap.first + gap.count, end) {
      prove is_missing(recording, first_shared)
      return true
    }
  }

  not recording.samples[start..end].all(sample => sample.is_finite())
}

// Gaps and flat windows are left out of the background, or a sensor that was dead for most of the
// day would make an earthquake of everything else.
fn thresholds_for(findings: [Finding], quake_ratio: F64, ceiling: F64) -> Thresholds {
  claim identical(result.ceiling, ceiling)
  claim raw_levels(findings, ceiling).size <= Size.max_items()
  claim band_levels(findings, ceiling).size <= Size.max_items()
  claim identical(result.raw, quake_ratio * median(raw_levels(findings, ceiling)))
  claim identical(result.in_band, quake_ratio * median(band_levels(findings, ceiling)))

  var raw = List<F64>(), in_band = List<F64>()
  for at, finding in findings {
    invariant identical(raw, raw_levels(findings[..at], ceiling))
    invariant identical(in_band, band_levels(findings[..at], ceiling))

    if finding is :candidate(candidate) and candidate.raw.peak <= ceiling {
      raw.extend(candidate.raw.levels)
      in_band.extend(candidate.in_band.levels)
    }
  }

  Thresholds {
    ceiling,
    raw: loudness.quake_threshold(raw, quake_ratio),
    in_band: loudness.quake_threshold(in_band, quake_ratio),
  }
}

fn judge(finding: Finding, whole_day: Thresholds, under_ceiling: Thresholds) -> Window {
  match finding {
    :rejected(reason) => :rejected(reason)
    :candidate(window) if is_quiet(window, whole_day) and is_quiet(window, under_ceiling) =>
      :quiet(window.spectrum)
    :candidate(_) => :rejected(:earthquake)
  }
}

fn is_quiet(candidate: Candidate, thresholds: Thresholds) -> Bool {
  candidate.raw.peak <= thresholds.ceiling
    and candidate.raw.peak <= thresholds.raw
    and candidate.in_band.peak <= thresholds.in_band
}
