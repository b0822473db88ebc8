// Tests that a station with a wrong clock reads the same change as with a right one. It takes the
// batch job's settings, references and made-up volcano.
#include "support.h"

#define main batch_main
#include "batch.c"
#undef main

// The batch job's day 5 is 0.1% slower, and has an earthquake.
enum { SLOW_DAY = 5, FINE = 10, FINE_RATE = FINE * RATE, FINE_SAMPLES = FINE * SAMPLES };

static rumble_Stack references[PAIRS];
static float usual[STATIONS][SAMPLES], recorded[SAMPLES], fine[FINE_SAMPLES];

// Fills `recorded` from a source that has `per_sample` values for each sample, by a clock that's `lead`
// of those values ahead. Each sample is the mean of the values around it, so that every clock hears the
// same noise. What's outside the true day is taken from the day's other end.
static void record(const float *source, int per_sample, int lead) {
  int count = SAMPLES * per_sample, reach = per_sample / 2;
  for (int i = 0; i < SAMPLES; i++) {
    double sum = 0;
    for (int k = -reach; k <= reach; k++) sum += source[(i * per_sample + k - lead + count) % count];
    recorded[i] = (float)(sum / (2 * reach + 1));
  }
}

// Finds each pair's change on the slow day, or NaN if it's unmeasured, with `recorded` as one station's
// samples.
static void measure_day(int station, double clock_error, double changes[PAIRS]) {
  rumble_Day day = new_day(&settings, SAMPLES);
  for (int i = 0; i < STATIONS; i++) {
    rumble_Recording recording = {.samples = {usual[i], SAMPLES}};
    if (i == station) {
      recording.samples.data = recorded;
      recording.clock_error_seconds = clock_error;
    }
    add_station(&day, i, recording);
  }

  for (int pair = 0; pair < PAIRS; pair++) {
    rumble_Stack stack = correlate(&day, pairs[pair][0], pairs[pair][1]);
    rumble_Measurement result = measure(&references[pair], &stack, &search);
    changes[pair] = is_measured(result) ? result.measured.change : NAN;
    rumble_drop_Stack(&stack);
  }
  rumble_drop_Day(&day);
}

// Whether every pair is measured both times, and within 0.01 percentage points.
static bool read_the_same(const double a[PAIRS], const double b[PAIRS]) {
  for (int pair = 0; pair < PAIRS; pair++) {
    if (!(fabs(a[pair] - b[pair]) < 1e-4)) return false;
  }
  return true;
}

static void test_clocks(int station, const float *source, int per_sample, const int *leads, int count) {
  double right[PAIRS], uncorrected[PAIRS], corrected[PAIRS];
  record(source, per_sample, 0);
  measure_day(station, 0, right);
  for (int i = 0; i < count; i++) {
    record(source, per_sample, leads[i]);
    measure_day(station, 0, uncorrected);
    measure_day(station, (double)leads[i] / (per_sample * RATE), corrected);
    EXPECT(read_the_same(corrected, right) && !read_the_same(uncorrected, right));
  }
}

int main(void) {
  make_references(references);
  for (int station = 0; station < STATIONS; station++) {
    memcpy(usual[station], fetch(SLOW_DAY, station).samples.data, sizeof usual[station]);
  }

  static const int whole[] = {18 * RATE, 1, RATE / 2, -18 * RATE, 3600 * RATE, -3600 * RATE};
  static const int fractional[] = {4, -5, 600 * FINE_RATE + 7};
  for (int station = 0; station < STATIONS; station++) {
    test_clocks(station, usual[station], 1, whole, sizeof whole / sizeof *whole);

    volcano_record(SLOW_DAY, station, -0.001, FINE_RATE, fine, FINE_SAMPLES);
    test_clocks(station, fine, FINE, fractional, sizeof fractional / sizeof *fractional);
  }

  for (int pair = 0; pair < PAIRS; pair++) rumble_drop_Stack(&references[pair]);
}
