// Why a call was refused. A refused call changes nothing. C sees these as numbers, so a new one
// goes last.
pub table Problem    | words: Str {
  bad_day_size       | "a day must have from 1 to 2^40 samples"
  bad_sample_rate    | "sample_rate must be finite and above 0"
  bad_window         | "window_seconds must be above 0, and no longer than the day"
  bad_band           | "the band needs 1 / window_seconds <= low_hz < high_hz <= sample_rate / 2"
  narrow_band        | "the band must be at least 1 / window_seconds wide"
  bad_max_lag        | "max_lag_seconds must be above 0, and at most half of window_seconds"
  bad_quake_ratio    | "quake_ratio must be finite and above 1"
  wrong_sample_count | "a station must have as many samples as the day, with what's missing marked"
  bad_gap            | "a gap must lie within the day"
  bad_ceiling        | "a ceiling must be above 0"
  unknown_station    | "no station has that number"
  bad_stack          | "a stack's counts, band, lag step or values are impossible"
  mismatched_stacks  | "the stacks differ in their band, lag step or length"
  no_stacks          | "there are no stacks to combine"
  too_many_windows   | "the stacks have more windows than can be counted"
  bad_max_change     | "max_change must be above 0, and at most 0.5"
  bad_min_quality    | "min_quality must be above 0, and at most 1"
  bad_coda           | "the coda must start at 0 or later, and last at least 1 / min(low_hz, band width)"
  coda_out_of_reach  | "the stretched coda passes the end of the stack, so raise max_lag_seconds"
  bad_floor          | "a floor must be finite, above 0, and below the station's ceiling if it has one"
  bad_max_error      | "max_error must be finite and above 0"
  bad_station_count  | "a network must have from 2 to 100,000 stations"
  bad_min_pairs      | "min_pairs must be at least 1"
  self_pair          | "a result can't pair a station with itself"
  repeated_pair      | "a pair is listed twice, in one order or the other"
  bad_change         | "a measured change must be from -0.5 to 0.5"
  bad_error          | "a measured change's error must be finite, and at least 0.000001"
  bad_clock_error    | "clock_error_seconds must be finite, and from -3,600 to 3,600"
}

// Returns the problem in words. There's nothing to free, and no zero byte at the end.
export fn Problem.message(self) -> Str { @words }

Problem is Shown {
  fn text(self) -> Text { @words }
}
