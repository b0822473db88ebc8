# rumble
rumble is a library for C that measures tiny changes in seismic wave speed (dv/v) from background noise,
such as those that pressure causes inside a volcano.

You give it a day of samples from each station. It cuts the day into windows, rejects those with a gap, a
large earthquake or a dead sensor, and whitens the rest, which evens out their spectra. For each pair of
stations, it averages the correlations of the windows that are quiet at both, which gives a *stack*. It then
finds the stretch in time that best matches that stack to a *reference* from earlier days. It compares only
the *coda*, which is the lags where scattered waves arrive. The stretch is the change in speed. Each change
has an error, and a day's changes are summed up in a *figure* for the network and one for each station.

Fetching data, saving references and raising warnings are your jobs. The library opens no file.

It has only been run on made-up data, so read [Limits](#limits) before you rely on a result.
[What's proved](#whats-proved) and [What's only tested](#whats-only-tested) come last.

## A first run
You need `stet` and a C compiler. Run these commands in this folder. The first proves and tests the library
before it builds it, which takes a few minutes.

    stet release --lib c rumble.stet -o out
    cc -O3 -iquote out hosts/c/batch.c hosts/c/volcano.c out/librumble.a -pthread -lm -o out/batch
    out/batch

That runs hosts/c/batch.c, which is a whole batch job for three stations on a made-up volcano. It makes
references from three calm days, and measures the next six. These are some of the lines that it prints:

    day,pair,offered,used,gap,earthquake,flat,change_percent,quality,status,error_percent
    4,0-1,48,46,2,0,0,-0.051,1.00,measured,0.0056
    5,0-1,48,47,0,1,0,-0.102,1.00,measured,0.0069
    6,0-1,48,0,48,0,0,,,no_windows,
    7,0-1,48,48,0,0,0,,0.97,at_search_limit,
    8,0-2,48,48,0,0,0,,0.09,poor_match,

So on day 4, stations 0 and 1 lost two of their 48 windows to a gap, and the rock between them was 0.051%
slower, give or take 0.0056%. After a blank line, a second table has each day's figures:

    day,figure,offered,measured,no_windows,poor_match,at_search_limit,too_uncertain,change_percent,error_percent,status,no_coda
    4,network,3,3,0,0,0,0,-0.050,0.0038,measured,0
    4,station 0,2,2,0,0,0,0,-0.049,0.0044,measured,0
    6,network,3,1,2,0,0,0,,,too_few_pairs,0
    7,network,3,0,0,0,3,0,,,at_search_limit,0

## Using your own data
Replace `fetch` in hosts/c/batch.c, and put your own network and settings in hosts/c/batch.h. The job makes
these calls, in this order. out/rumble.h describes every type and field.

| Call | What it does |
|-|-|
| `rumble_Day_new` | Begins a day, with a sample rate, a window length, a band, a longest lag and an earthquake ratio. |
| `rumble_Day_add_station` | Takes one station's `float` samples and its gaps. The buffer can then be used again. |
| `rumble_Day_correlate` | Returns a pair's stack, with its counts of windows. A stack is plain data that you can save. |
| `rumble_combine` | Averages a pair's stacks from the days that you pick, as for a reference. |
| `rumble_measure` | Returns a speed change with its quality and error, or why it's unmeasured. |
| `rumble_summarize` | Takes the pairs' results, and returns a figure for the network and one for each station. |

If a call is refused, `rumble_Problem_message` says why in words.

**The data.** All of a day's stations have to start at the same time by their own clocks, and have the same
number of samples. Mark what's missing as a gap, or as NaN.

**The reference.** A stack doesn't know its stations, so keep each reference with its pair, in the same
order. Leave the day that you measure out of its reference.

**The search.** Start the coda after the wave that goes directly between the stations, and let it last for
many cycles. Make `max_lag_seconds` at least `coda_end_seconds / 0.95`, and two of a stack's lag steps more.
For a coda that ends at 80 s, 85 is enough with a band up to 1 Hz.

**Memory and threads.** Start a `rumble_Recording` or a `rumble_Search` from an initializer or from zeros,
so that what you leave out is unset. Free each Day with `rumble_drop_Day`, each returned stack with
`rumble_drop_Stack`, and each summary with `rumble_drop_Summary`. Several threads may measure at once. They
may also correlate one Day at once, but not while a station is being added. Leave each call about 1.1 MB of
stack.

## Stations that need more
A `rumble_Recording` has three optional fields.

### Long shaking
If shaking may last for over half of a station's usable day, give the station a `ceiling`, in the samples'
units. A swing above that is an earthquake, whatever the rest of the day is like.

### A sensor that dies
If a sensor may die without being marked as a gap, give its station a `floor`. A window with no swing above
that, once its offset and drift are taken out, is rejected as flat.

A floor is in the samples' units, and has to be finite, above 0 and below any ceiling. Put it above all of a
dead sensor's flicker, since one swing over it makes a window count as alive. Keep it well under the quietest
real noise, or calm windows are lost, and shaking is left as the background.

### A wrong clock
If a station's log says that its clock was wrong, pass that with the station's day:

    rumble_Recording recording = {.samples = {samples, count}, .clock_error_seconds = 0.5};

That's how far the clock was **ahead** of true time, so it's negative for a clock that was behind. Sample i
was then really recorded at i / `sample_rate` − `clock_error_seconds`, in seconds from the day's start. A
clock that's 0.5 s ahead shows 12:00:00.5 at noon. The wrong sign doubles the error.

- The day's windows and a stack's lags go by true time, so a pair keeps its usual reference.
- Each station has its own clock error. It needn't be a whole number of samples, and 0 is the same as none.
- It has to be finite, and from -3,600 to 3,600. Otherwise the station is refused as `bad_clock_error`.
- Pass the samples and the gaps as the station recorded them, without shifting either.

## Reading the results
A measured pair has a `change`, a `quality` and an `error`. The change is a fraction, so +0.001 means 0.1%
faster. The quality is the correlation coefficient at that stretch, and a perfect match is 1. An unmeasured
pair has one of these reasons instead of a change.

| Reason | What it means |
|-|-|
| `no_windows` | One of the two stacks has no used window. |
| `poor_match` | No stretch that was tried reaches the search's `min_quality`. |
| `at_search_limit` | The best stretch is at the search's `max_change`, or beyond it. |
| `no_coda` | The stacks match only by something that can't show a change. |
| `too_uncertain` | The error is above the search's `max_error`, and no other reason applies. |

### Errors
A change's `error` is one standard deviation, as a fraction like the change. It comes from the two stacks
and the search alone, and covers the noise in both. It grows if another peak inside the search, a cycle
off, matches nearly as well. If part of the coda was left out (see below), it also covers 15% of how far that
moved the change. It's never below one part in a million. A search's `max_error` is optional, and has to be
finite and above 0.

If the signal fills only the low end of the band, the noise above it can move the best stretch a long way.
The error then includes how far that is from the best stretch for the signal's own frequencies, so it varies
more from day to day. A band that ends where the signal does gives a much closer change.

### The look beyond the search limit
A large change can match a whole cycle off, and look like a small one. So before `rumble_measure`
reports a change, it looks beyond the search limit, out to 5% on each side. If a stretch there matches
as well or better, the result is `at_search_limit`, with the best quality inside the search. It also
looks there before it calls a match poor, and the result is `at_search_limit` if a stretch there reaches
`min_quality`. A search of 5% or more has no such look.

### What doesn't move with the rock
A strong direct wave rings on into the coda, at the band's two ends. A steady hum that both stations hear,
such as a pump or a tremor, puts a tone there. Both match the reference whatever the rock does, so they
would make changed rock look calm. A tone is taken for a hum if it has over a fifth of the match, or if it
lags well behind the stretch that suits the others.

If `rumble_measure` finds either in the coda, it leaves it out and measures again. The change, quality and
error are then those of the rest. If the rest is a poor match, or too little is left, the pair is `no_coda`.
Too little is under 1% of the coda's energy, or under 40% of its independent values. A coda has 4 × its
seconds × the band's width of those, which is 96 in the batch job. This works on the stacks alone, so any
saved reference will do.

If a pair is often `no_coda`, start its coda later, make it longer, widen the band or combine more days.
For a hum, you can also choose a band that leaves it out.

### Figures
`rumble_summarize` takes the number of stations, from 2 to 100,000, a least number of pairs, and a list of
results with their station numbers, in any order. The network's figure is from all of them, and a
station's is from the pairs that include it. Each counts its pairs, and then the first of these applies:
1. It's `at_search_limit` if some pairs are, and they're at least as many as the measured ones. Otherwise
   the pairs that changed least would speak for a volcano that changed a lot.
2. It's `too_few_pairs` if fewer than the least number were measured.
3. Its change is the mean of the n measured changes, each with a weight w of 1 / error². Its error is the
   larger of √(1 / Σw) and √(Σw(change − mean)² / ((n − 1)Σw)), so pairs that disagree widen it, even past
   the search's `max_error`. One pair alone keeps its own error.

A list is refused if it has a station that's out of range or paired with itself, a pair that's there twice,
a change beyond ±0.5, or an error that isn't finite and at least one part in a million.

## Limits
The numbers here are from trials on made-up data. The thresholds for hums were tuned on such data too.

### Bad windows that can be averaged
- Without a ceiling, shaking that lasts for over half of a station's usable day passes as the background.
  That time is counted in blocks of up to 4 s.
- Without a floor, only equal samples are flat, so a sensor that flickers or drifts has its dead windows
  averaged. If it's dead for over half of the day, its good windows are also rejected as earthquakes.
- A swell inside the band lets earthquakes in, since it raises the background that they're held against.
  Choose a band that leaves the swell out.
- Under a loud swell outside the band, a short earthquake can pass in the first or last 5% of a window, even
  a large one. The check in the band sees those parts faded, and the average gets them just as faded. A 10 s
  earthquake of 50 times the background passes in the first 10 s of a half-hour window, though not 10 s
  later. One that spans two windows can enter both.

### Good windows that can be lost
- A storm's windows are lost as earthquakes. Eight hours of noise at three times the usual size lost all 16.
- A floor doesn't save a sensor that cuts in and out, and its windows are lost as earthquakes. With one
  glitch in each dead window of 14 hours, the whole day was lost.
- A clock that's ahead stops recording before the true day ends, and one that's behind starts late. A
  window that's missing samples for that reason is rejected as a gap. So an error of half a sample or more
  usually costs the station's pairs the day's last or first window, or more if it's longer than a window.

### Changes that can be wrong
- A day that's in its own short reference can match on noise alone, so leave it out.
- A short coda can match by chance, or a whole cycle off. Even on exact stacks, a coda of 2.5 cycles can be
  off by over ten parts in a million.
- A sensor that's wired backward can be measured, with a large error. A `max_error` can withhold that.
- The library doesn't find a clock error, and doesn't follow a clock that drifts during the day. It uses
  the one number that you give for the whole day.

These can match a cycle off, and come back as measured. A wider band, an earlier start to the coda or a
higher `min_quality` makes each less likely.
- A change of over 5%, or over the search limit if that's larger, is past the end of the look.
- So is a slowing that the stacks are too short for. Short stacks aren't refused, and the result doesn't say
  that the look was cut short. They get the whole look for faster rock, and for slower rock as much as their
  lags allow. With a coda to 80 s and stacks to 81.5 s, that's about 1.8%.
- On a very noisy day, the wrong cycle can match better than the right one.

### Changes that can read too small
- A direct wave that isn't before the coda is left in, so start the coda after it.
- So is the ringing of a wave that's under 2.5 times the coda's highest value, or of any but the highest wave
  on each side of zero. That took up to a tenth off a change, which could be four errors.
- A hum that's neither loud nor clearly lagging is missed. About one hum in 150 left a change over 3.5
  errors off. A hum usually holds back all pairs alike, so a figure can be further off than its pairs.
- Two or more hums can hide each other, above all if they're close together or the band is narrow. With two,
  about one trial in ten was wrong. At most five are left out.
- A hum can get through if it wanders by over about 0.01 Hz, or is so loud that it spreads over 0.05 Hz. With
  half-hour windows, that's about 100 times the stations' noise.
- A hum can also get through in a coda of under about 60 independent values. At 24, it's found only if it's
  most of the coda.
- A figure speaks only for its measured pairs. Rock that changed by more than the look beyond the limit
  reaches, or unevenly along a pair's paths, gives a `poor_match`, and the other pairs can still give a calm
  figure. So read a figure's counts with it.

### Changes that can go unmeasured
- One station alone can't be watched. Whitening makes its stack with itself the same whatever the rock
  does. It can be correlated for its counts, but it's always unmeasured as `no_coda`. So is one recording
  that's added under two numbers, at any gain. If the copy is shifted in time, it's just a direct wave.
- The last hundredth of a search counts as its limit. So in a search of ±1%, a change beyond about ±0.99%
  comes back as `at_search_limit`.
- A pair with both a hum and a change beyond the limit may stay `poor_match`.
- Good pairs can be taken to have a hum: about one in ten on noisy stations, and more if their waves fill
  little of the band. That makes the error a little larger. It cost up to one such pair in eight as
  `no_coda`, where the waves filled only 0.1 to 0.2 Hz and the coda lasted 40 s.

### What an error doesn't cover
An error takes whatever doesn't match as noise that's even over the band and the lags, so it misses these.
- A wrong clock that you haven't corrected, or a noise source that has shifted, can move the waves while the
  rock is the same.
- Pairs share noise through a station. A figure takes its pairs as independent, so with many pairs its error
  is too small. On the made-up volcano's 435 pairs, the network is off by three times its error.
- Days share noise through their reference, and that doesn't average away from day to day.
- Noise can be much louder at some lags or frequencies, or the same on both sides of zero, as it is in a
  stack that you've made symmetric.
- A change beyond the search limit can match a cycle off, as above.

With even noise, the RMS of (change - truth) / error was from 0.67 to 1.5 in all but 5 of 111 trial
settings, and usually within a tenth of 1. Errors are rougher where the stacks hardly tell the change.
- With a coda near the shortest that's allowed, that RMS was from 0.6 to 1.45.
- Where a peak a cycle off is nearly as good, it was from 0.55 to 1.9 in those settings. In two others, with
  a narrow signal and a short, late coda, it was 3.4 and 5.2. Most results there are either much closer
  than their error, or a whole cycle off, and those can have a small error. A wider band or an earlier coda
  avoids that.
- Where most of the coda is only noise in both stacks, the usual error was up to 2.3 times the scatter.
  End the coda where its signal dies away.

### Time and memory
- A day of 30 stations at 100 Hz, with all 435 pairs measured from 0.5 to 2 Hz, takes about 10 s on four
  cores. About 8 s of that is `rumble_measure`, which uses one core. Each station then holds about 3 MB.
  Summarizing a million pairs takes about 0.3 s.
- Measuring takes far longer in a high band. With a coda to 100 s, a pair takes about 0.03 s for a band to
  2 Hz, and 1.5 s for one to 20 Hz.
- The look beyond the limit is most of that time, above all if the coda is very long and the search is far
  narrower than 1%.
- A pair with ringing or a hum often takes three to five times as long as another, and a hum can cost more.
  With a coda to 100 s, it took 10 times as long for a band to 4 Hz, and 13 times for one to 8 Hz.
- Indexes and sums that aren't proved safe are checked at run time. If such a check fails, or memory
  runs out, the process aborts, unless the call is inside `rumble_TRY`.

## What's proved
These hold for every call that returns. They say which windows and results are used, and how they're
counted. The arithmetic behind them is only tested: the swings and levels, the turning of phases, every
average and its lag step, a match's quality, and the size of an error. So it isn't proved that a reported
change is the rock's true change.
- **Clocks.** Each window is cut at the sample that's nearest to its true start, and the rules below are
  about those samples. The fraction of a sample that's left over is passed on to turn the window's phases.
  With no clock error, or one of 0, the windows start at sample 0, and no phase is turned.
- **Gaps.** A window is rejected for a gap exactly when one of its samples is marked, NaN, infinite or
  outside the recording.
- **Dead sensors.** A window with no gap is rejected as flat exactly when its samples are all equal, or no
  swing is above the station's floor.
- **Earthquakes.** A window that has no gap and isn't flat is rejected as an earthquake exactly when a raw
  swing is above the station's ceiling, or a swing is above `quake_ratio` times the background, either raw
  or in the band. Otherwise it's quiet.
  - The background is the median level of the station's windows that have no gap and aren't flat. With a
    ceiling, it's that of just the ones under the ceiling, if that's lower.
  - The check in the band sees a window's ends faded, so it can miss an earthquake there (see Limits).
- **Averages.** A pair's stack is made from the windows that are quiet at both stations, all of them and
  no others.
- **Counts.** Every whole window of the day is offered, and the used and rejected ones add up to that
  number. A pair's rejected window counts as a gap if either station has one, or else as an earthquake, or
  else as flat. Combining days adds up each count.
- **Unmeasured results.** A change is reported only if its quality reaches the minimum, it's inside the
  search limits, and it matches better than both limits do. If the search is under 5%, it also matches
  better than both far ends of the look beyond them. Each quality is for the coda that you asked for, less
  any ringing or hum that was found, and the whole coda has to pass the same checks. Finding those, and
  leaving them out, is only tested.
  - No change is reported if either stack is 0.999 or more at lag 0, with either sign. That a recording
    against itself gives such a stack is only tested.
  - A pair isn't called a poor match if either far end of the look reaches the minimum quality. For the
    stretches between them, that's only tested.
  - These are only tested too: that no other stretch matches better, that a good match is reported, that no
    lag outside the coda is compared, and how far the look goes on short stacks.
- **Errors.** A pair's change has an error that's finite, at least one part in a million, and no more
  than any `max_error`. All that a `max_error` does is to turn the changes with larger errors into
  `too_uncertain`, with their quality.
- **Figures.** The network's figure is from every pair, and a station's from just those that include it.
  Each pair is counted once, as measured or under its reason, and the counts add up to the number offered.
  A figure is unmeasured exactly when rule 1 or 2 under Figures says so. Otherwise its change and error
  come from the measured pairs alone, and its change lies between their smallest and largest.
- **Refusals.** A station is accepted exactly when its length, gaps, ceiling, floor and clock error are
  allowed, and a list of results exactly when it's as Figures asks. Stacks that are valid and alike are
  combined, unless their counts overflow. `rumble_measure` accepts them with any allowed search that they're
  long enough for, though the result may be unmeasured. Telling whether stacks are valid, alike and long
  enough is only tested.

## What's only tested
Tests try each of these on many cases, but no proof covers them.
- The transforms match their definitions. Whole stacks match a plain version in src/plain.tests,
  which covers the detrending, both fades, the whitening, the clock errors and the correlations.
- A station whose clock error is given reads the same change as with a right clock. On the made-up
  volcano, that's tried to 0.01 percentage points, for errors from 0.04 s to an hour.
- Shaking just over the caller's ratio is found, and shaking just under it is kept. That's tried
  to 1% for a raw swing, 2% for a burst in the band, and 7% for a short jolt in the band.
- Shaking for up to 45% of the day is found, whether it comes in long spells or as a swarm.
- The search finds the best stretch, with the right sign, and reports it if it's good.
  - On exact stacks, a search of ±1% finds changes up to ±0.989% to one part in a million, if the coda
    lasts 20 cycles of `high_hz`.
  - On the made-up volcano's noisy days, the reported percentage is within 0.02 of the truth.
- A good match of the whole coda passes exactly when no stretch beyond the limit matches as well. That's
  tried against a plain search, to 1e-8 in quality. So is when a match is called poor, to 1e-7.
- A direct wave or a hum doesn't hide a change, and a pair with nothing else is unmeasured. That's
  tried on made-up days, and on stacks with drawn waves, hums and bands.
- The real scatter is within a factor of 1.5 of the error, with noise in one stack or both. That's
  tried for codas that are long, short or mostly dead, for matches that skip cycles, for a narrow signal
  anywhere in a wide band, and on the made-up volcano's 435 pairs.
- A figure's change and error match the plain formulas, and the list's order only rounds them.
- Good settings are accepted, bad ones are refused, and a refusal gets the right `rumble_Problem`.
- The library works from C, with threads, and at the sizes above.

To check it all yourself, run `stet prove --thorough`, and then `stet test --thorough --scripts`. AGENTS.md
says how the code is laid out, and NOTES.md has the finer rules.
