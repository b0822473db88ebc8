// Tests that a station with a wrong clock reads the same change as with a right one.
#include "watch.h"

// The batch job's day 5 is 0.1% slower, and has an earthquake.
enum { SLOW_DAY = 5, FINE = 10, FINE_RATE = FINE * RATE, FINE_SAMPLES = FINE * SAMPLES };
static const double slow_day_change = -0.001;

static rumble_Stack references[PAIRS];
static float usual[SAMPLES], fine[FINE_SAMPLES];

// Records a station's measured day from a source that has `per_sample` values for each sample, by a clock
// that's `lead` of those values ahead. Each sample is the mean of the values around it, so that every clock
// hears the same noise. What's outside the true day is taken from the day's other end.
static void record(int station, const float *source, int per_sample, int lead) {
  int count = SAMPLES * per_sample, reach = per_sample / 2;
  for (int i = 0; i < SAMPLES; i++) {
    double sum = 0;
    for (int k = -reach; k <= reach; k++) sum += source[(i * per_sample + k - lead + count) % count];
    recorded[TODAY][station][i] = (float)(sum / (2 * reach + 1));
  }
}

// Finds each pair's change, or NaN if it's unmeasured, with this clock error given for one station.
static void measure_day(int station, double clock_error, double changes[PAIRS]) {
  double clock_errors[STATIONS] = {0};
  clock_errors[station] = clock_error;
  rumble_Day day = recorded_day(&settings, TODAY, STATIONS, clock_errors);
  for (int pair = 0; pair < PAIRS; pair++) {
    rumble_Stack stack = correlate(&day, pairs[pair][0], pairs[pair][1]);
    rumble_Measurement result = measure(&references[pair], &stack, &search);
    changes[pair] = is_measured(result) ? result.measured.change : NAN;
    rumble_drop_Stack(&stack);
  }
  rumble_drop_Day(&day);
}

// Whether every pair is measured both times, and within 0.01 percentage points.
static bool read_the_same(const double a[PAIRS], const double b[PAIRS]) {
  for (int pair = 0; pair < PAIRS; pair++) {
    if (!(fabs(a[pair] - b[pair]) < 1e-4)) return false;
  }
  return true;
}

static void test_clocks(int station, const float *source, int per_sample, const int *leads, int count) {
  double right[PAIRS], uncorrected[PAIRS], corrected[PAIRS];
  record(station, source, per_sample, 0);
  measure_day(station, 0, right);
  for (int i = 0; i < count; i++) {
    record(station, source, per_sample, leads[i]);
    measure_day(station, 0, uncorrected);
    measure_day(station, (double)leads[i] / (per_sample * RATE), corrected);
    EXPECT(read_the_same(corrected, right) && !read_the_same(uncorrected, right));
  }
}

static void make_references(void) {
  rumble_Day calm[CALM_DAYS];
  for (int day = 0; day < CALM_DAYS; day++) calm[day] = recorded_day(&settings, day, STATIONS, NULL);
  for (int pair = 0; pair < PAIRS; pair++) references[pair] = reference_of(calm, pairs[pair][0], pairs[pair][1]);
  for (int day = 0; day < CALM_DAYS; day++) rumble_drop_Day(&calm[day]);
}

int main(void) {
  record_volcano(STATIONS, (double[STATIONS]){0});
  make_references();
  for (int station = 0; station < STATIONS; station++) {
    volcano_record(SLOW_DAY, station, slow_day_change, RATE, recorded[TODAY][station], SAMPLES);
    volcano_shake(RATE, recorded[TODAY][station] + 40000 * RATE);
  }

  static const int whole[] = {18 * RATE, 1, RATE / 2, -18 * RATE, 3600 * RATE, -3600 * RATE};
  static const int fractional[] = {4, -5, 600 * FINE_RATE + 7};
  for (int station = 0; station < STATIONS; station++) {
    memcpy(usual, recorded[TODAY][station], sizeof usual);
    test_clocks(station, usual, 1, whole, sizeof whole / sizeof *whole);

    volcano_record(SLOW_DAY, station, slow_day_change, FINE_RATE, fine, FINE_SAMPLES);
    test_clocks(station, fine, FINE, fractional, sizeof fractional / sizeof *fractional);
    memcpy(recorded[TODAY][station], usual, sizeof usual);
  }

  for (int pair = 0; pair < PAIRS; pair++) rumble_drop_Stack(&references[pair]);
}
