# Notes

## Open questions
None.

## Rules that must always hold
1. A window with a gap at either station never enters an average.
2. A window with a large earthquake at either station never enters an average.
3. For every pair, the used and rejected windows add up to the number offered.
4. A poor match is reported as unmeasured, and never as a speed change.
5. A best stretch at the search limit is reported as unmeasured, and never as a speed change.
6. A speed change has the right sign and size: rock that got 0.1% faster reads +0.001.
7. A change is never reported when a stretch beyond the search limit, within 5% and the stacks' reach,
   matches as well or better.
8. A window that stays at or under its station's floor never enters an average or a background.
9. A measured change has an error that's finite, and at least one part in a million. Where noise is even
   over the band and the lags, the real scatter is within a factor of 1.5 of it, wherever in the band the
   signal lies. It may miss that factor where the stacks hardly tell the change, in the three ways that
   README.md lists: a coda near the shortest allowed, a peak a cycle off that's nearly as good, and a coda
   that's mostly noise in both stacks.
10. No pair's change is reported with an error above its search's `max_error`. That limits pairs only,
    and never withholds a figure.
11. An unmeasured pair never enters a figure's change or error, and a figure's change lies between its
    smallest and largest measured ones.
12. In every figure, the measured and unmeasured pairs add up to the number offered.
13. A figure is unmeasured if some of its pairs are at the search limit, and they're at least as many as
    the measured ones.
14. A station whose clock error is given reads the same change as it would with a right clock, apart from
    noise.
15. With no clock error, or one of 0, every answer is exactly as if the library had no clock errors.
16. A direct wave, a hum or a station's own echo doesn't pass for unchanged rock, within the limits that
    README.md gives.
17. A pair with a good match beyond the search limit, as far as the look reaches, is never called a poor
    match.

## Other rules
- Windows start at the day's start, by true time, and don't overlap. A part-window at the end isn't offered.
- A station's sample i was recorded at i / sample rate - `clock_error_seconds`. Its windows are cut at the
  nearest sample to that, and at a tie the clock error rounds away from zero. The fraction that's left is
  taken out of each window's phases.
- A window that needs a sample from before a station's first, or after its last, is rejected as a gap.
- A gap is counted in the station's own samples, whatever its clock error.
- A clock error that isn't finite, or is beyond 3,600 s either way, is refused, but only if the station has
  no other fault. One that's within that limit but longer than the day makes every window a gap.
- Each window loses its offset and drift, and is faded over 5% of its length at each end.
- Whitening keeps only each frequency's phase, and fades over 10% of the band at each end.
- Both fades are half a cosine. Before it's whitened, a window is padded with zeros by the longest lag,
  and then to a power of two.
- A window whose samples are all equal is rejected as flat, with a floor or without.
- A station whose ceiling and floor are both bad is refused for its ceiling.
- A pair's rejected window counts as a gap if either station has one, or else as an earthquake, or
  else as flat.
- A large earthquake is shaking that peaks above `quake_ratio` times the station's background that day,
  either in the raw signal or in the measured band, or above the station's ceiling.
- A station's background is the median RMS of all the blocks in its windows that have no gap and aren't
  flat. A block is a 32nd of a window, or up to 4 s if that's shorter. Of two middle values, a median
  takes the lower. For a swell that's slower than a block, that's up to a third below its RMS.
- A station with a ceiling has a second background, from just the windows that are under it. A quiet
  window has to pass against both, so a ceiling never lets a window in.
- The raw check for an earthquake sees the whole window at full strength. The check in the band sees
  it faded, as the average would, and takes its peak from the envelope, which it reads to about 3%.
- So a window's fade can hide an earthquake. Under a swell that's too loud for the raw check, a 10 s
  earthquake of 50 times the background passes in the first 10 s of a half-hour window, though not 10 s
  later. The average gets it just as faded.
- Rounding can get a band refused if it's exactly as low, or as narrow, as `1 / window_seconds`.
- A gap that reaches outside the day is refused. A gap of no samples is ignored.
- A stack has 16 to 32 points for each cycle of `high_hz`, whatever the sample rate.
- A reference is the average of the days that the caller picks, and the caller stores it.
- Results are the values that the calls return. The library opens no file.
- Stacks are combined or compared only if their band, lag step and length are exactly equal.
- Both sides of the coda are compared together, and give one result. Each lag counts once.
- The coda is the reference's lags from `coda_start_seconds` to `coda_end_seconds`, with both ends.
  The current stack is read at those lags as they're stretched, so a little past the ends.
- A coda is refused if it's shorter than `1 / low_hz`, or than 1 over the band's width.
- A stretch counts as at the search limit if it only ties with one, or is within about half a search
  step of it. That's the last 1% of `max_change`, or less if the coda is long enough to need over 50
  steps each way. So a search of ±1% reports changes up to ±0.99%.
- The look beyond the search limit reads a stack up to about one lag step from its end. The search
  itself is refused unless it leaves three.
- A match is poor if its correlation coefficient is below the caller's `min_quality`.
- A match that's both poor and at the limit is called poor, unless a stretch beyond the limit is good.
- Ringing and hums are looked for only in a pair that the whole coda would measure. The rest of the coda
  then has to pass every check again, so it can be `at_search_limit` too.
- A `no_coda` result has the rest's quality if that's poor, and otherwise the whole coda's.
- A direct wave is the reference's highest value before the coda, on each side of zero. So lags before the
  coda can decide what's left out, though they're never compared.
- A hum is left in if leaving it out would leave under 40% of the coda's independent values.
- A stack is a recording against itself if it's 0.999 or more at lag 0, with either sign. If either stack
  is, the pair is `no_coda`, before any reason but `no_windows`.
- A result is `too_uncertain` only if no other reason applies. An error that equals `max_error` passes.
- An error is at most 1, which is wider than any search, and means that the stacks say nothing of the
  change. It isn't cut down to the search's own width.
- A bad `max_error` is refused even if a stack has no windows.
- A figure's error can be below one part in a million, though no pair's is.
- A figure takes a measured change of exactly -0.5 or 0.5, and ignores every quality.
- A list of results with several faults is refused for the first of these, whatever its order: a station
  that's out of range, a station paired with itself, a repeated pair, a bad change, a bad error.
