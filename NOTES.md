# Notes

## Open questions
- Should an error use the band's true bottom when ringing or a hum was left out? Today, what's left out
  counts as coming off the bottom (`Coda.band_left`), which affects where the signal is taken to end. The
  true bottom changed about 1 answer in 100 on drawn stacks, with errors from 0.35 to 2.6 times today's.
  It isn't known which is nearer to the real scatter, so today's answers stand.

## Rules that must always hold
1. A window with a gap or a large earthquake at either station never enters an average.
2. A window that stays at or under its station's floor never enters an average or a background.
3. The counts add up to the number offered: a pair's used and rejected windows, and a figure's measured
   and unmeasured pairs.
4. A speed change has the right sign and size: rock that got 0.1% faster reads +0.001. Within the limits
   that README.md gives, a direct wave, a hum or a station's own echo doesn't pass for unchanged rock.
5. A station whose clock error is given reads the same change as it would with a right clock, apart from
   noise.
6. A poor match is reported as unmeasured, and never as a speed change.
7. So is a pair whose best stretch is at the search limit, or is matched as well or better beyond it. If
   a stretch beyond the limit is good, the pair is never called a poor match. "Beyond" reaches to 5%, or
   as far as the stacks do.
8. A measured change has an error that's finite, at least one part in a million, and no more than its
   search's `max_error`. That last limit is for pairs only, and never withholds a figure.
9. Where noise is even over the band and the lags, the real scatter is within a factor of 1.5 of the error,
   wherever in the band the signal lies. It may miss that factor where the stacks hardly tell the change,
   in the three ways that README.md lists: a coda near the shortest allowed, a peak a cycle off that's
   nearly as good, and a coda that's mostly noise in both stacks.
10. An unmeasured pair never enters a figure's change or error, and a figure's change lies between its
    smallest and largest measured ones.
11. A figure is unmeasured if some of its pairs are at the search limit, and they're at least as many as
    the measured ones.

## Other rules

### Windows
- Windows start at the day's start, by true time, and don't overlap. A part-window at the end isn't offered.
- A clock error that's halfway between two samples rounds away from zero. One that's allowed, but longer
  than the day, makes every window a gap.
- A gap that reaches outside the day is refused. A gap of no samples is ignored.
- A station with several faults is refused for its ceiling before its floor, and for its clock error last.
- Rounding can get a band refused if it's exactly as low, or as narrow, as `1 / window_seconds`.
- A level is the RMS of a block, which is a 32nd of a window, or up to 4 s if that's shorter. For a swell
  that's slower than a block, the background is up to a third below its RMS. Of two middle values, a
  median takes the lower.
- The raw check for an earthquake sees the whole window at full strength. The check in the band takes its
  peak from the envelope, which it reads to about 3%.

### Stacks
- Each window loses its offset and drift, and is faded over 5% of its length at each end. It's then padded
  with zeros by the longest lag, and to a power of two.
- Whitening keeps only each frequency's phase, and fades over 10% of the band at each end. Both fades are
  half a cosine.
- A stack has 16 to 32 points for each cycle of `high_hz`, whatever the sample rate.
- Stacks are combined or compared only if their band, lag step and length are exactly equal.

### Measuring
- The coda is the reference's lags from `coda_start_seconds` to `coda_end_seconds`, with both ends. Its two
  sides are compared together, and each lag counts once. The current stack is read at those lags as
  they're stretched, so a little past the ends.
- A coda is refused if it's shorter than `1 / low_hz`, or than 1 over the band's width.
- A search is refused unless it leaves three lag steps of the stack. The look beyond its limit reads up to
  about one lag step from the end.
- A stretch counts as at the search limit if it only ties with one, or is within about half a search step
  of it. That's less than the last 1% of `max_change` if the coda needs over 50 steps each way.
- A match that's both poor and at the limit is called poor, unless a stretch beyond the limit is good.
- Ringing and hums are looked for only in a pair that the whole coda would measure. The rest of the coda
  then has to pass every check again, so it can be `at_search_limit` too.
- A direct wave is the reference's highest value before the coda, on each side of zero. So lags before the
  coda can decide what's left out, though they're never compared.
- A hum is left in if leaving it out would leave under 40% of the coda's independent values.
- If either stack is a recording against itself, the pair is `no_coda` before any reason but `no_windows`.
- A `no_coda` result has the rest's quality if that's poor, and otherwise the whole coda's.
- An error is at most 1, which is wider than any search, and means that the stacks say nothing of the
  change. It isn't cut down to the search's own width.
- A bad `max_error` is refused even if a stack has no windows.

### Figures
- A figure's error can be below one part in a million, though no pair's is.
- A figure takes a measured change of exactly -0.5 or 0.5, and ignores every quality.
- A list of results with several faults is refused for the first of these, whatever its order: a station
  that's out of range, a station paired with itself, a repeated pair, a bad change, a bad error.
