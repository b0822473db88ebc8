# rumble
A library for C that measures tiny changes in seismic wave speed (dv/v) from background noise.

It cuts each station's day into windows, rejects those with a gap, a large earthquake or a dead sensor,
and whitens the rest. For each pair of stations, it averages the correlations of the windows that are quiet
at both, which gives a *stack*. Then it finds the stretch of that stack that best matches a reference.
Each change has an error, and a day's changes are summed up in a figure for the network and each station.
Fetching data, saving references and raising warnings are the caller's jobs. The library opens no file.

## Build it and try it
    stet release --lib c rumble.stet -o out
    cc -O3 -iquote out hosts/c/batch.c hosts/c/volcano.c out/librumble.a -pthread -lm -o out/batch
    out/batch

hosts/c/batch.c is a whole batch job, on a made-up volcano. To use your own data, replace its `fetch`.
These are some of the lines that it prints:

    day,pair,offered,used,gap,earthquake,flat,change_percent,quality,status,error_percent
    4,0-1,48,46,2,0,0,-0.051,1.00,measured,0.0056
    5,0-1,48,47,0,1,0,-0.102,1.00,measured,0.0069
    6,0-1,48,0,48,0,0,,,no_windows,
    7,0-1,48,48,0,0,0,,0.97,at_search_limit,
    8,0-2,48,48,0,0,0,,0.09,poor_match,

After a blank line, a second table has each day's figures:

    day,figure,offered,measured,no_windows,poor_match,at_search_limit,too_uncertain,change_percent,error_percent,status,no_coda
    4,network,3,3,0,0,0,0,-0.050,0.0038,measured,0
    4,station 0,2,2,0,0,0,0,-0.049,0.0044,measured,0
    6,network,3,1,2,0,0,0,,,too_few_pairs,0
    7,network,3,0,0,0,3,0,,,at_search_limit,0

## The calls
out/rumble.h describes every type and field.

| Call | What it does |
|-|-|
| `rumble_Day_new` | Begins a day, with a sample rate, a window length, a band, a longest lag and an earthquake ratio. |
| `rumble_Day_add_station` | Takes one station's `float` samples, its gaps, and any `ceiling`, `floor` or `clock_error_seconds`. The buffer can then be used again. |
| `rumble_Day_correlate` | Returns a pair's stack, with its counts of windows. A stack is plain data that you can save. |
| `rumble_combine` | Averages a pair's stacks from several days, as for a reference. |
| `rumble_measure` | Returns a speed change with its quality and error, or why it's unmeasured. +0.001 means 0.1% faster. |
| `rumble_summarize` | Takes the pairs' results, and returns a figure for the network and one for each station. |
| `rumble_Problem_message` | Says in words why a call was refused. |

- All of a day's stations have to start at the same time by their own clocks, and have the same number
  of samples. Mark what's missing as a gap, or as NaN.
- A stack doesn't know its stations, so keep each reference with its pair, in the same order.
- **One station alone can't be watched.** Whitening makes its stack with itself the same whatever the rock
  does. It can be correlated for its counts, but it's always unmeasured as `no_coda`. So is one recording
  that's added under two numbers, at any gain. If the copy is shifted in time, it's just a direct wave.
- If shaking may last for over half of a station's usable day, give the station a `ceiling`.
  Without one, that shaking passes as the background. Time is counted in blocks of up to 4 s.
- If a sensor may die without being marked as a gap, give its station a `floor`. A window with no swing
  above that, once its offset and drift are taken out, is rejected as flat. Without one, only equal
  samples are flat, so a sensor that flickers or drifts has its dead windows averaged. If it's dead for
  over half of the day, its good windows are also rejected as earthquakes.
- A floor is in the samples' units, and has to be finite, above 0 and below any ceiling. Put it above all
  of a dead sensor's flicker, since one swing over it makes a window count as alive. Keep it well under
  the quietest real noise, or calm windows are lost, and shaking is left as the background.
- Start a `rumble_Recording` or a `rumble_Search` from an initializer or from zeros, so that what you
  leave out is unset.
- Compare a coda of many cycles. A short one can match by chance, or a whole cycle off.
- Free each Day with `rumble_drop_Day`, each returned stack with `rumble_drop_Stack`, and each summary
  with `rumble_drop_Summary`.
- Several threads may correlate one Day at once, but not while a station is being added. Leave each
  call about 1.1 MB of stack.

A day of 30 stations at 100 Hz, with all 435 pairs measured from 0.5 to 2 Hz, takes about 10 s on
four cores. About 8 s of that is `rumble_measure`, which uses one core and may be called from several
threads. Each station then holds about 3 MB.

## A wrong clock
If a station's log says that its clock was wrong, pass that with the station's day:

    rumble_Recording recording = {.samples = {samples, count}, .clock_error_seconds = 0.5};

That's how far the clock was **ahead** of true time, so it's negative for a clock that was behind. Sample i
was then really recorded at i / `sample_rate` − `clock_error_seconds`, in seconds from the day's start. A
clock that's 0.5 s ahead shows 12:00:00.5 at noon. The wrong sign doubles the error.

- The day's windows and a stack's lags go by true time, so a pair keeps its usual reference.
- Each station has its own clock error. It needn't be a whole number of samples, and 0 is the same as none.
- It has to be finite, and from -3,600 to 3,600. Otherwise the station is refused as `bad_clock_error`.
- Pass the samples and the gaps as the station recorded them, without shifting either.
- A clock that's ahead stops recording before the true day ends, and one that's behind starts late. A
  window that's missing samples for that reason is rejected as a gap. So an error of half a sample or more
  usually costs the station's pairs the day's last or first window, or more if it's longer than a window.
- The library doesn't find a clock error, and doesn't follow a clock that drifts during the day. It uses
  the one number that you give for the whole day.

## Errors
A change's `error` is one standard deviation, as a fraction like the change. It comes from the two stacks
and the search alone, and covers the noise in both. It grows if another peak inside the search, a cycle
off, matches nearly as well. If part of the coda was left out (see below), it also covers 15% of how far that
moved the change. It's never below one part in a million.

If the signal fills only the low end of the band, the noise above it can move the best stretch a long way.
The error then includes how far that is from the best stretch for the signal's own frequencies, so it varies
more from day to day. A band that ends where the signal does gives a much closer change.

Give a search a `max_error`, and a change with a larger error is unmeasured as `too_uncertain`, unless
another reason applies. A `max_error` has to be finite and above 0.

An error takes whatever doesn't match as noise that's even over the band and the lags. It doesn't cover:
- A wrong clock that you haven't corrected, or a noise source that has shifted. Either can move the waves
  while the rock is the same.
- Noise that pairs share through a station. A figure takes its pairs as independent, so with many pairs
  its error is too small. On the made-up volcano's 435 pairs, the network is off by three times its error.
- Noise that days share through their reference, which doesn't average away from day to day.
- Noise that's much louder at some lags or frequencies, or the same on both sides of zero, as it is in a
  stack that you've made symmetric.
- A change beyond the search limit that has matched a cycle off (see below).

With even noise, the RMS of (change - truth) / error was from 0.67 to 1.5 in all but 5 of 111 trial
settings, and usually within a tenth of 1. Errors are rougher where the stacks hardly tell the change:
- With a coda near the shortest that's allowed, that RMS was from 0.6 to 1.45.
- Where a peak a cycle off is nearly as good, it was from 0.55 to 1.9. Most results there are either
  much closer than their error, or a whole cycle off. A wider band or an earlier coda avoids that.
- Where most of the coda is only noise in both stacks, the usual error was up to 2.3 times the scatter.
  End the coda where its signal dies away.

## What doesn't move with the rock
A strong direct wave rings on into the coda, at the band's two ends. A steady hum that both stations hear,
such as a pump or a tremor, puts a tone there. Both match the reference whatever the rock does, so they
would make changed rock look calm. A tone is taken for a hum if it has over a fifth of the match, or if it
lags well behind the stretch that suits the others.

**The rule:** if `rumble_measure` finds either in the coda, it leaves it out and measures again. The change,
quality and error are then those of the rest. If the rest is a poor match, or too little is left, the pair
is unmeasured as `no_coda`. Too little is under 1% of the coda's energy, or under 40% of its independent
values. A coda has 4 × its seconds × the band's width of those, which is 96 in the batch job.

It works on the stacks alone, so saved references serve as they are. Such a pair takes three to five times as
long to measure as another.

If a pair is often `no_coda`, start its coda later, make it longer, widen the band or combine more days.
For a hum, you can also choose a band that leaves it out.

These can still get through, and read as less change than there is:
- A direct wave that isn't before the coda. Start the coda after it.
- The ringing of a wave that's under 2.5 times the coda's highest value, or of any but the highest wave on
  each side of zero. That took up to a tenth off a change in trials, which could be four errors.
- A hum that's neither loud nor clearly lagging. In trials, about one hum in 150 left a change over 3.5
  errors off. A hum usually holds back all pairs alike, so a figure can be further off than its pairs.
- Two or more hums, which can hide each other, above all if they're close together or the band is narrow.
  With two, about one trial in ten was wrong. At most five are left out.
- A hum that wanders by over about 0.01 Hz, or is so loud that it spreads over 0.05 Hz. With half-hour
  windows, that's about 100 times the stations' noise.
- A hum in a coda of under about 60 independent values. At 24, it's found only if it's most of the coda.

Good pairs can be taken to have a hum too: about one in ten on noisy stations, and more if their waves fill
little of the band. That makes the error a little larger. It cost up to one such pair in eight as `no_coda`,
where the waves filled only 0.1 to 0.2 Hz and the coda lasted 40 s.

## Figures
`rumble_summarize` takes the number of stations, from 2 to 100,000, a least number of pairs, and a list of
results with their station numbers, in any order. The network's figure is from all of them, and a
station's is from the pairs that include it. Each counts its pairs, and then the first of these applies:
1. It's `at_search_limit` if some pairs are, and they're at least as many as the measured ones. Otherwise
   the pairs that changed least would speak for a volcano that changed a lot.
2. It's `too_few_pairs` if fewer than the least number were measured.
3. Its change is the mean of the n measured changes, each with a weight w of 1 / error². Its error is the
   larger of √(1 / Σw) and √(Σw(change − mean)² / ((n − 1)Σw)), so pairs that disagree widen it, even past
   the search's `max_error`. One pair alone keeps its own error.

**A figure speaks only for its measured pairs.** Rock that changed by more than the look beyond the limit
reaches, or unevenly along a pair's paths, gives a `poor_match`, and the other pairs can still give a calm
figure. So read a figure's counts with it.

A list is refused if it has a station that's out of range or paired with itself, a pair that's there twice,
a change beyond ±0.5, or an error that isn't finite and at least one part in a million. A million pairs
take about 0.3 s.

## Changes beyond the search limit
A large change can match a whole cycle off, and look like a small one. So before `rumble_measure`
reports a change, it looks beyond the search limit, out to 5% on each side. If a stretch there matches
as well or better, the result is `at_search_limit`, with the best quality inside the search. It also
looks there before it calls a match poor, and the result is `at_search_limit` if a stretch there reaches
`min_quality`. A search of 5% or more has no such look.

For the whole look, the stacks have to reach `coda_end_seconds / 0.95`, and two lag steps more. For a
coda that ends at 80 s, a `max_lag_seconds` of 85 is enough at 1 Hz. Shorter stacks aren't refused. They
get the whole look for faster rock, and for slower rock as much as their lags allow.

These can still match a cycle off, and come back as measured:
- A change of over 5%, or over the search limit if that's larger.
- A slowing that the stacks are too short for. With a coda to 80 s and stacks to 81.5 s, that's one of
  over about 1.8%.
- A day so noisy that the wrong cycle matches better than the right one.

A wider band, an earlier start to the coda or a higher `min_quality` makes each less likely.

The look is most of the time that measuring takes, above all if the coda is very long and the search is far
narrower than 1%.

## What's proved
These hold for every call that returns. They say which windows and results are used, and how they're
counted. The arithmetic behind them is only tested: the swings and levels, the turning of phases, every
average and its lag step, a match's quality, and the size of an error. So it isn't proved that a reported
change is the rock's true change.
- **Clocks.** Each window is cut at the sample that's nearest to its true start, and the rules below are
  about those samples. The fraction of a sample that's left over is passed on to turn the window's phases.
  With no clock error, or one of 0, the windows start at sample 0, and no phase is turned.
- **Gaps.** A window is rejected for a gap exactly when one of its samples is marked, NaN, infinite or
  outside the recording.
- **Dead sensors.** A window with no gap is rejected as flat exactly when its samples are all equal, or no
  swing is above the station's floor.
- **Earthquakes.** A window that has no gap and isn't flat is rejected as an earthquake exactly when a raw
  swing is above the station's ceiling, or a swing is above `quake_ratio` times the background, either raw
  or in the band. Otherwise it's quiet.
  - The background is the median level of the station's windows that have no gap and aren't flat. With a
    ceiling, it's that of just the ones under the ceiling, if that's lower.
  - The check in the band sees the first and last 5% of a window faded. So under a loud swell, a short
    earthquake there can pass as quiet, even a large one. A 10 s earthquake of 50 times the background
    passes in the first 10 s of a half-hour window, though not 10 s later. The average gets it just as faded.
- **Averages.** A pair's stack is made from the windows that are quiet at both stations, all of them and
  no others.
- **Counts.** Every whole window of the day is offered, and the used and rejected ones add up to that
  number. A pair's rejected window counts as a gap if either station has one, or else as an earthquake, or
  else as flat. Combining days adds up each count.
- **Unmeasured results.** A change is reported only if its quality reaches the minimum, it's inside the
  search limits, and it matches better than both limits do. If the search is under 5%, it also matches
  better than both far ends of the look beyond them. Each quality is for the coda that you asked for, less
  any ringing or hum that was found, and the whole coda has to pass the same checks. Finding those, and
  leaving them out, is only tested.
  - No change is reported if either stack is 0.999 or more at lag 0, with either sign. That a recording
    against itself gives such a stack is only tested.
  - A pair isn't called a poor match if either far end of the look reaches the minimum quality. For the
    stretches between them, that's only tested.
  - These are only tested too: that no other stretch matches better, that a good match is reported, that no
    lag outside the coda is compared, and how far the look goes on short stacks.
- **Errors.** A pair's change has an error that's finite, at least one part in a million, and no more
  than any `max_error`. All that a `max_error` does is to turn the changes with larger errors into
  `too_uncertain`, with their quality.
- **Figures.** The network's figure is from every pair, and a station's from just those that include it.
  Each pair is counted once, as measured or under its reason, and the counts add up to the number offered.
  A figure is unmeasured exactly when rule 1 or 2 under Figures says so. Otherwise its change and error
  come from the measured pairs alone, and its change lies between their smallest and largest.
- **Refusals.** A station is accepted exactly when its length, gaps, ceiling, floor and clock error are
  allowed, and a list of results exactly when it's as Figures asks. Stacks that are valid and alike are
  combined, unless their counts overflow. `rumble_measure` accepts them with any allowed search that they're
  long enough for, though the result may be unmeasured. Telling whether stacks are valid, alike and long
  enough is only tested.

## What's only tested
- The transforms, against their definitions. Whole stacks, against a plain version in src/plain.tests,
  which covers the detrending, both fades, the whitening, the clock errors and the correlations.
- That a station whose clock error is given reads the same change as with a right clock. On the made-up
  volcano, that's tried to 0.01 percentage points, for errors from 0.04 s to an hour.
- That shaking just over the caller's ratio is found, and shaking just under it is kept. That's tried
  to 1% for a raw swing, 2% for a burst in the band, and 7% for a short jolt in the band.
- That shaking for up to 45% of the day is found, whether it comes in long spells or as a swarm.
- That the search finds the best stretch, with the right sign, and reports it if it's good.
  - On exact stacks, a search of ±1% finds changes up to ±0.989% to one part in a million, if the coda
    lasts 20 cycles of `high_hz`. With 2.5 cycles, it can be off by over ten parts in a million.
  - The last hundredth of a search counts as its limit. So there, a change beyond about ±0.99% comes
    back as `at_search_limit`.
  - On the made-up volcano's noisy days, the reported percentage is within 0.02 of the truth. It hasn't
    been run on field data.
- That a good match of the whole coda passes exactly when no stretch beyond the limit matches as well. That's
  tried against a plain search, to 1e-8 in quality. So is when a match is called poor, to 1e-7.
- That a direct wave or a hum doesn't hide a change, and that a pair with nothing else is unmeasured. That's
  tried on made-up days, and on stacks with drawn waves, hums and bands.
- That the real scatter is within a factor of 1.5 of the error, with noise in one stack or both. That's
  tried for codas that are long, short or mostly dead, for matches that skip cycles, for a narrow signal
  anywhere in a wide band, and on the made-up volcano's 435 pairs.
- A figure's change and error, against the plain formulas, and that the list's order only rounds them.
- That good settings are accepted, and bad ones are refused, and which `rumble_Problem` a refusal gets.
- The C side, with threads, and at the sizes above.

Indexes and sums that aren't proved safe are checked at run time. If such a check fails, or memory
runs out, the process aborts, unless the call is inside `rumble_TRY`.
