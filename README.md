# rumble
A library for C that measures tiny changes in seismic wave speed (dv/v) from background noise.

It cuts each station's day into windows, rejects those with a gap or a large earthquake, and whitens
the rest. For each pair of stations, it averages the correlations of the windows that are quiet at
both, which gives a *stack*. Then it finds the stretch of that stack that best matches a reference.
Fetching data, saving references and raising warnings are the caller's jobs.

## Build it and try it
    stet release --lib c rumble.stet -o out
    cc -O3 -iquote out hosts/c/batch.c hosts/c/volcano.c out/librumble.a -pthread -lm -o out/batch
    out/batch

hosts/c/batch.c is a whole batch job, on a made-up volcano. To use your own data, replace its `fetch`.
These are some of the lines that it prints:

    day,pair,offered,used,gap,earthquake,flat,change_percent,quality,status
    4,0-1,48,46,2,0,0,-0.051,1.00,measured
    5,0-1,48,47,0,1,0,-0.102,1.00,measured
    6,0-1,48,0,48,0,0,,,no_windows
    7,0-1,48,48,0,0,0,,0.97,at_search_limit
    8,0-2,48,48,0,0,0,,0.09,poor_match

## The calls
out/rumble.h describes every type and field.

| Call | What it does |
|-|-|
| `rumble_Day_new` | Begins a day, with a sample rate, a window length, a band, a longest lag and an earthquake ratio. |
| `rumble_Day_add_station` | Takes one station's `float` samples and its gaps. The buffer can then be used again. |
| `rumble_Day_correlate` | Returns a pair's stack, with its counts of windows. A stack is plain data that you can save. |
| `rumble_combine` | Averages a pair's stacks from several days, as for a reference. |
| `rumble_measure` | Returns a speed change and its quality, or why it's unmeasured. +0.001 means 0.1% faster. |
| `rumble_Problem_message` | Says in words why a call was refused. |

- All of a day's stations have to start at the same moment, and have the same number of samples.
  Mark what's missing as a gap, or as NaN.
- A stack doesn't know its stations, so keep each reference with its pair, in the same order.
- If shaking may last for over half of a station's usable day, give the station a `ceiling`.
  Without one, that shaking passes as the background.
- Compare a coda of many cycles. A short one can match by chance, or a whole cycle off.
- Free each Day with `rumble_drop_Day`, and each returned stack with `rumble_drop_Stack`.
- Several threads may correlate one Day at once, but not while a station is being added. Leave each
  call about 1.1 MB of stack.

A day of 30 stations at 100 Hz, with all 435 pairs measured from 0.5 to 2 Hz, takes about 2.5 s on
four cores. Each station then holds about 3 MB.

## What's proved
These hold for every call that returns.
- **Gaps.** A window is rejected for a gap exactly when one of its samples is marked, NaN or infinite.
- **Earthquakes.** In a quiet window, no swing is above the station's ceiling or the day's thresholds.
  Working out those thresholds, and the swings from the samples, is only tested.
- **Averages.** A pair's average is made from the windows that are quiet at both stations, all of
  them and no others. The arithmetic of that average is only tested.
- **Counts.** Every whole window of the day is offered, and the used and rejected ones add up to that
  number. They still add up when days are combined.
- **Unmeasured results.** A change is reported only if its quality reaches the minimum, it's inside
  the search limits, and it matches better than both limits do. Working out a quality is only tested.

## What's only tested
- The transforms, against their definitions, and the whitening and the correlations.
- That earthquakes are found, that quiet windows are kept, and which reason a pair's rejection gets.
- That the search finds the best stretch, with the right sign. On exact stacks, a search of ±1% finds
  changes up to ±0.989% to one part in a million, if the coda lasts 20 cycles of `high_hz`. The shortest
  coda is off by up to ten times that. From about ±0.99%, a change is `at_search_limit`. On the made-up volcano's noisy days, the reported percentage is within
  0.02 of the truth. It hasn't been run on field data.
- That good settings and stacks are accepted, and bad ones are refused with a `rumble_Problem`.
- The C side, with threads, and at the size above.

Indexes and sums that aren't proved safe are checked at run time. If such a check fails, or memory
runs out, the process aborts, unless the call is inside `rumble_TRY`.
