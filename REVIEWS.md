# Reviews

## 2027-01-09, at db91e20
Tried from C, on a release build: the made-up volcano with changes from +0.3% to -10%, whole days built
from known travel times, and about 70 settings of stacks with even noise. About 99,000 random small days,
with gaps, NaNs and clock errors, gave no stop and no wrong count of gaps. On their stacks, a brute-force
search never beat a reported stretch. A fork, a million gaps and a 2 to 10 Hz band at 100 Hz were all fine.

Unless it says otherwise, each case has the batch job's settings and search: 10 Hz, windows of 1,800 s, a
band of 0.4 to 1 Hz, a coda from 10 to 50 s, a search of ±0.5%, a least quality of 0.6, and a reference
from three calm days.

### Bugs, worst first
1. **A strong direct wave makes a change read far too small, at a quality of 0.99.**
   - Input: A hears white noise. B hears it after 3 s at strength 1, and along 100 more paths. Each has a
     random time t from 3 to 83 s, and a random strength within ±0.03 × exp(-(t - 3) / 30). Each station has
     its own white noise too, at about a tenth of the shared noise's size. The longest lag is 90 s. On the
     day that's measured, every time is divided by 0.997.
   - Right: -0.3%, within a few errors, or else unmeasured (NOTES.md, rule 6). The coda starts after the
     direct wave, as rumble.h advises, and README.md gives no warning. The change is in the data, since the
     same stacks read -0.27% to -0.31% with a coda from 25 s.
   - Got: five random rocks read -0.129% to -0.173%, each ±0.02%, at a quality over 0.99. That's 7 to 10
     errors off, always toward no change. With a band of 0.1 to 0.3 Hz, strengths of ±0.1 and a coda from
     15 to 80 s, they read -0.10% to -0.12%, ±0.025%. With no paths but the direct one, so no coda at all,
     they're still measured, at about -0.04% ±0.015% and a quality of 0.995. With strengths of ±0.3, the
     first settings read -0.30%.
2. **A station paired with itself always reads no change, with a perfect match and the least error.**
   - Input: `rumble_Day_correlate(&day, 0, 0)` on the made-up volcano, for the reference days and for a
     day that's 0.3% slower, and then `rumble_measure`. rumble.h says "The two may be the same", and
     watching one station by its own correlation is a common method.
   - Right: -0.3% (rule 6), or else unmeasured or refused.
   - Got: measured, 0.00000% ±0.0001%, at a quality of 1.0000, while pair 0-1 read -0.307%. It's the same
     for all 11 changes that were tried, from +0.3% to -10%, and for a day of unrelated white noise, whose
     stack equals the volcano's to 1e-16.
   - `rumble_summarize` refuses such a pair, but not one recording that's added under two numbers on every
     day. With stations 0, 1, 2 and a copy of 0, five pairs read -0.30%, and the network's figure was
     -0.0003% ±0.004%.
3. **An error is too small when the signal fills only the band's low end, and both stacks are noisy.**
   - Input: stacks with a band of 0.1 to 3 Hz, and a signal that's 200 equal cosines from 0.1 to 0.3 Hz,
     which doesn't die away. The current one is 0.1% faster. Each has its own Gaussian noise, even over the
     band and the lags, at 0.6 of the signal's RMS. The coda is 10 to 60 s, and the search is ±1%.
   - Right: an RMS of (change - truth) / error of at most 1.5 (rule 9). None of its three exceptions fits:
     the coda is five times the shortest, a cycle off is over 5% away, and signal leads at every lag.
   - Got: 2.10 over 1,200 trials, at a mean quality of 0.74. Of those, 159 were over three errors off, and
     one was 10.6. With a band to 2 Hz it's 1.72, and whole days of samples with that band gave up to 1.85.
     With a band to 1 Hz it's 1.13, and with noise in only one stack it's 1.02.

### For the owner to decide
These follow README.md and NOTES.md, but could hurt a user.
- **A larger change can give a calmer figure.** Of six stations, three had all their paths 1.5% slower.
  Their 12 pairs were all `poor_match`, which doesn't count against a figure as `at_search_limit` does. So
  the network was measured at 0.000% ±0.004%, from the other three pairs. With all six 1.5% slower, it was
  `too_few_pairs`, and nothing said that the rock had changed. Should a good match beyond the limit count
  as at the limit, or a figure be withheld when most pairs are poor?
- **Short stacks can turn a slowing into a speeding up.** With a band of 0.8 to 1 Hz, a coda from 35 to 50 s
  and a longest lag of 51 s, a day 2.25% slower read +0.40% ±0.11%. Nothing in the result says that the look
  beyond the limit was cut short.
- **An earthquake across two windows can enter both.** Under a 0.14 Hz swell of 300 times the noise, a 20 s
  burst of about 300 times the band's background passed when it was centered on a boundary. All 48 windows
  were used. It's faded there, but SPEC.md says never. In mid-window, a sixth of that was rejected.
- **A tremor of 13 hours is averaged** if the station has no ceiling. At 100 times the background, 46 of 48
  windows were used. With no floor, 14 hours of flicker were used, and the 10 good hours were rejected.
- **A day that's in its own reference can match on noise alone.** With two stations that share nothing,
  both days of a two-day reference were measured, at qualities of 0.76 and 0.66. So was one of three days.
  README.md doesn't say to leave the day out.
- **A small clock error costs a whole window.** With one window for the day, 0.05 s leaves no stack.

## 2027-01-09, second review, at 66ad74b
The code is the same as in the review above, so its findings are still open, and I didn't repeat them. This
one tried, from C on a release build, what that one left out. The settings and search are the batch job's
again, and the made-up volcano's measured day is 0.3% slower, unless a case says otherwise.

These showed nothing wrong:
- 180 mixes of sample rate (2 to 40 Hz), window (2 minutes to a day) and band, and a reference made with
  another window length.
- Gains from 1e-40 to 1e30, a large tide, swapped arguments, and a swell of 300 times the noise below the band.
- Clock errors made by an exact shift, from 0.05 s to an hour, with a band up to half the sample rate. A
  clock that drifts steadily by up to 0.8 s read right when it was given its mean error.
- Errors for codas that are one-sided, dying away or in the band's top, apart from the cycle skips below.
- Eight threads that each build their own days, with no leak, and `rumble_TRY` under 41 memory limits.

### Bug
1. **A steady hum that both stations hear hides a change, and makes the match look better.**
   - Input: the made-up volcano's stations 0, 1 and 2. On every day, each also gets its own white Gaussian
     noise with an RMS of 1,500, and `2000 * sin(2π * 0.7123 * (t - delay))`, with delays of 2, 7 and 13 s.
     That's a pump or a steady tremor, a little weaker than the rest of the recording. It never shifts, and
     all 48 windows are used.
   - Right: -0.3%, within a few errors, or else unmeasured (NOTES.md, rule 6). SPEC.md has the library even
     out the spectra, so one frequency shouldn't decide the answer. The change is in the data: with the
     sine fitted and subtracted first, the pairs read -0.31% to -0.33%, as they do with no hum. README.md
     says that an error doesn't cover noise that's louder at some frequencies, but not that the change
     itself shrinks, and nothing in the result shows it.
   - Got: the pairs read -0.164%, -0.178% and -0.116%, each about ±0.026%, at a quality of 0.96. The network
     read -0.150% ±0.019%, and another seed gave -0.143% ±0.016%.
   - With local noise of 2,500, the network read **-0.043% ±0.018%**, against -0.325% ±0.036% with no hum.
     The hum raised the qualities from 0.73-0.86 to 0.94-0.95, and made the errors smaller, so a stricter
     `min_quality` or `max_error` would keep the wrong answers and drop the right ones. There, a hum of
     only 500 gave -0.163% ±0.036%.
   - Three stations that share nothing but the hum, over noise of 1,700, were all measured, at about 0% and
     a quality of 0.95. That should be `poor_match`.
   - It's the same if the hum's delays slow with the rock, or if the coda starts at 25 s. A hum that wanders
     by 0.003 Hz gave -0.19% to -0.21%. With no added local noise, the pairs read about -0.28% ±0.01%. A hum
     at just one station, or well outside the band, did no harm.

### For the owner to decide
These follow README.md and NOTES.md, but could hurt a user.
- **A match that's a cycle off can come with a small error.** The stacks' signal was 100 cosines from 0.9 to
  1 Hz on each side, 0.1% faster, with even noise of half its RMS in both. With a coda from 40 to 50 s and a
  search of ±4%, 75 of 2,000 results were over five errors off, and one read +2.60% ±0.05% at a quality of
  0.89. The RMS of (change - truth) / error was 3.4, and 5.2 for a signal from 0.68 to 0.72 Hz. Rule 9 excuses
  this, but README.md's range for it ends at 1.9. A signal that fills the band gave 1.0.
- **A swell inside the band lets earthquakes in.** Under a 0.11 to 0.2 Hz swell with an RMS of 30,000, take
  a minute of shaking from 0.5 to 1 Hz in mid-window, at over 80 times the background at those frequencies.
  A band from 0.4 Hz rejects it. A band from 0.1 Hz used all 48 windows, with 16 of them shaken, though
  whitening gives that shaking over half of the band. The change held, at -0.29%, and its error doubled.
- **A floor doesn't save a sensor that cuts in and out.** One was dead for 14 hours and good for 10, with a
  floor of 50. If it came back for a minute in each dead window, or had one glitch of 100 in each, all 48
  windows were rejected as earthquakes. With neither, the 20 good ones were used.
- **A storm counts as earthquakes.** Eight hours of the same noise at three times the size lost all 16 windows.
- **A sensor that's wired backward can be measured.** On unchanged rock, with a coda from 30 to 50 s and a
  search of ±2%, it read -1.86% at a quality of 0.73. Its error was 2.2%, so a `max_error` would withhold it.
- **Measuring takes time as the square of `high_hz` times the coda's end.** At 100 Hz, with a coda to 100 s
  and a search of ±1%, a pair took 0.03 s for a band to 2 Hz, 2 s to 20 Hz, and 8 s to 45 Hz. So 435 pairs
  would take about 15 minutes of one core at 20 Hz. README.md gives only the time for 2 Hz.
