// Cuts a station's day into windows, and decides which of them may enter an average.

import parallel

import ./fft { Complex }
import ./problems { Problem }
import ./spectra { Analyzer }

// A run of samples that weren't recorded, counted from 0 at the start of the day.
pub data Gap { first: Int, count: Int }

// One station's day. The library keeps no pointer into it.
pub data Recording {
  // A sample that's NaN or infinite counts as a gap.
  samples: [F32],
  // These may overlap, and be in any order.
  gaps: [Gap] = [],
}

// A flat window has the same value throughout, as from a dead sensor.
pub type Reason = gap | flat

// A rejected window keeps no spectrum, so there's nothing of it that could be averaged.
pub type Window = quiet(List<Complex>) | rejected(Reason)

// Whether any sample from `start` up to `end` is marked as a gap, or isn't a number.
pub spec fn is_broken(recording: Recording, start: Int, end: Int) -> Bool {
  any at in start..end {
    recording.gaps.any(gap => gap.first <= at < gap.first + gap.count)
      or not (recording.samples.get(at) is some(sample) and sample.is_finite())
  }
}

// Returns each of the day's windows, with its whitened spectrum if it's quiet.
pub fn screen(analyzer: Analyzer, recording: Recording) -> List<Window> fails Problem {
  day_size = analyzer.layout.day_size
  if recording.samples.size != day_size { fail :wrong_sample_count }

  // A gap outside the day is probably in the wrong units, so the real one would be averaged.
  if not recording.gaps.all(gap => is_within(gap, day_size)) { fail :bad_gap }

  parallel.filled_by(analyzer.layout.window_count(), index => examine(analyzer, recording, index))
}

fn is_within(gap: Gap, day_size: Size) -> Bool {
  0 <= gap.first <= day_size and 0 <= gap.count <= day_size - gap.first
}

fn examine(analyzer: Analyzer, recording: Recording, index: Int) -> Window {
  size = analyzer.layout.window_size
  (start, end) = (index * size, index * size + size)
  if has_gap(recording, start, end) { return :rejected(:gap) }

  samples = recording.samples[start..end]
  if samples.all(sample => sample == samples[0]) { return :rejected(:flat) }

  :quiet(analyzer.whitened(analyzer.spectrum(spectra.detrended(samples))))
}

fn has_gap(recording: Recording, start: Int, end: Int) -> Bool {
  require 0 <= start < end <= recording.samples.size
  claim result == is_broken(recording, start, end)

  recording.gaps.any(gap => max(gap.first, start) < min(gap.first + gap.count, end))
    or not recording.samples[start..end].all(sample => sample.is_finite())
}
