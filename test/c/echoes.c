// Tests that a recording against itself, or against a copy of it, is never measured.
#include "watch.h"

static void test_a_station_paired_with_itself_is_unmeasured(void) {
  static const double changes[] = {0, -0.003, -0.1};
  for (size_t i = 0; i < sizeof changes / sizeof *changes; i++) {
    record_volcano(1, &changes[i]);

    // The second coda has lag 0 in it, so no direct wave comes before it.
    for (int start = 10; start >= 0; start -= 10) {
      rumble_Search by = search;
      by.coda_start_seconds = start;
      rumble_PairResult result = {.first = 0, .second = 0};
      watch(settings, by, 1, &result, 1);
      EXPECT(is_unmeasured(result.measurement, rumble_Doubt_no_coda));
    }
  }
}

static void test_a_recording_that_is_added_twice_does_not_pull_the_figure(void) {
  record_volcano(STATIONS, (double[]){slowing, slowing, slowing});
  for (int is_scaled = 0; is_scaled <= 1; is_scaled++) {
    for (int day = 0; day <= TODAY; day++) {
      const float *first = recorded[day][0];
      for (int i = 0; i < SAMPLES; i++) recorded[day][3][i] = is_scaled ? 2 * first[i] + 7 : first[i];
    }

    rumble_PairResult results[6];
    int count = watch_all(4, results);
    for (int pair = 0; pair < count; pair++) {
      rumble_Measurement result = results[pair].measurement;
      bool is_copy = results[pair].first == 0 && results[pair].second == 3;
      EXPECT(is_copy ? is_unmeasured(result, rumble_Doubt_no_coda) : is_measured(result));
    }

    rumble_Outcome network = network_of(4, results, count);
    EXPECT(network.kind == rumble_Outcome_measured && fabs(network.measured.change - slowing) <= 0.0002);
  }
}

// The copy is 3 s late, with the day's last samples moved to its start.
static void test_a_copy_that_is_shifted_in_time_is_unmeasured(void) {
  enum { DELAY = 3 * RATE };
  record_volcano(1, &slowing);
  for (int day = 0; day <= TODAY; day++) {
    for (int i = 0; i < SAMPLES; i++) recorded[day][1][(i + DELAY) % SAMPLES] = recorded[day][0][i];
  }

  rumble_PairResult result;
  watch_all(2, &result);
  EXPECT(is_unmeasured(result.measurement, rumble_Doubt_no_coda));
}

int main(void) {
  test_a_station_paired_with_itself_is_unmeasured();
  test_a_recording_that_is_added_twice_does_not_pull_the_figure();
  test_a_copy_that_is_shifted_in_time_is_unmeasured();
}
