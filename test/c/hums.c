// Tests that a hum which both stations hear doesn't make changed rock read as calm.
#include "watch.h"

// Gives the first three stations their own noise and a shared hum, on the volcano or by themselves.
static void watch_hum(bool has_volcano, double noise, double hum, rumble_PairResult results[PAIRS]) {
  static const double delays[STATIONS] = {2, 7, 13};
  uint64_t state = 1;
  for (int day = 0; day <= TODAY; day++) {
    for (int station = 0; station < STATIONS; station++) {
      float *samples = recorded[day][station];
      memset(samples, 0, SAMPLES * sizeof *samples);
      if (has_volcano) volcano_record(day, station, day == TODAY ? slowing : 0, RATE, samples, SAMPLES);
      for (int i = 0; i < SAMPLES; i++) {
        double seconds = (double)i / RATE - delays[station];
        samples[i] += (float)(noise * gaussian(&state) + hum * sin(2 * M_PI * 0.7123 * seconds));
      }
    }
  }

  watch_all(STATIONS, results);
}

static void test_a_shared_hum_does_not_hide_a_change(void) {
  static const double sizes[][2] = {{1500, 2000}, {2500, 2000}, {2500, 500}, {1500, 0}, {2500, 0}};
  rumble_PairResult results[PAIRS];
  for (size_t i = 0; i < sizeof sizes / sizeof *sizes; i++) {
    watch_hum(true, sizes[i][0], sizes[i][1], results);
    for (int pair = 0; pair < PAIRS; pair++) EXPECT(is_right(results[pair].measurement));
    rumble_Outcome network = network_of(STATIONS, results, PAIRS);
    EXPECT(network.kind == rumble_Outcome_measured);
    EXPECT(fabs(network.measured.change - slowing) <= 3 * network.measured.error);
  }
}

static void test_stations_that_share_only_a_hum_are_unmeasured(void) {
  rumble_PairResult results[PAIRS];
  watch_hum(false, 1700, 2000, results);
  for (int pair = 0; pair < PAIRS; pair++) EXPECT(is_unmeasured(results[pair].measurement, rumble_Doubt_no_coda));
}

int main(void) {
  test_a_shared_hum_does_not_hide_a_change();
  test_stations_that_share_only_a_hum_are_unmeasured();
}
