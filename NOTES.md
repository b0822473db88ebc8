# Notes

## Open questions
- **How large is a "large earthquake"?** SPEC.md gives no size. Here it's shaking that peaks above a
  chosen multiple of the station's background that day, either in the raw signal or in the measured
  band. Shaking that lasts over half of the day becomes that background, so a caller can also give
  each station a fixed ceiling.
- **How poor is a "poor match"?** The caller chooses the lowest correlation coefficient to accept.
- **Where does the reference come from?** The library averages the days that the caller picks, and
  the caller stores the result.
- **Where are results "written"?** Into the values that the calls return. The library opens no file.

## Rules that must always hold
1. A window with a gap at either station never enters an average.
2. A window with a large earthquake at either station never enters an average.
3. For every pair, the used and rejected windows add up to the number offered.
4. A poor match is reported as unmeasured, and never as a speed change.
5. A best stretch at the search limit is reported as unmeasured, and never as a speed change.
6. A speed change has the right sign and size: rock that got 0.1% faster reads +0.001.
