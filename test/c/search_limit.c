// Tests that a change beyond the search limit is called that, and doesn't leave a calm figure.
#include "watch.h"

static bool is_at_limit(rumble_Outcome outcome) {
  return outcome.kind == rumble_Outcome_unmeasured && outcome.unmeasured == rumble_FigureDoubt_at_search_limit;
}

static void test_a_large_change_at_half_of_the_stations_does_not_give_a_calm_figure(void) {
  rumble_PairResult results[15];
  record_volcano(6, (double[]){-0.015, -0.015, -0.015, 0, 0, 0});
  int count = watch_all(6, results);
  for (int pair = 0; pair < count; pair++) {
    rumble_Measurement result = results[pair].measurement;
    if (results[pair].second < 3) {
      EXPECT(is_unmeasured(result, rumble_Doubt_at_search_limit) && result.unmeasured.quality.value < 0.6);
    } else if (results[pair].first >= 3) {
      EXPECT(is_measured(result) && fabs(result.measured.change) < 0.0002);
    } else {
      EXPECT(is_unmeasured(result, rumble_Doubt_poor_match));
    }
  }

  EXPECT(is_at_limit(network_of(6, results, count)));
}

static void test_a_match_is_poor_only_if_it_is_poor_beyond_the_limit_too(void) {
  static const double changes[] = {0.015, -0.04, -0.1};
  rumble_PairResult results[PAIRS];
  for (size_t i = 0; i < sizeof changes / sizeof *changes; i++) {
    record_volcano(STATIONS, (double[]){changes[i], changes[i], changes[i]});
    watch_all(STATIONS, results);
    bool is_in_sight = fabs(changes[i]) < 0.05;
    rumble_Doubt reason = is_in_sight ? rumble_Doubt_at_search_limit : rumble_Doubt_poor_match;
    for (int pair = 0; pair < PAIRS; pair++) EXPECT(is_unmeasured(results[pair].measurement, reason));
    EXPECT(is_at_limit(network_of(STATIONS, results, PAIRS)) == is_in_sight);
  }

  // Station 2 hears something unrelated.
  record_volcano(STATIONS, (double[]){slowing, slowing, slowing});
  volcano_record(99, 2, slowing, RATE, recorded[TODAY][2], SAMPLES);
  watch_all(STATIONS, results);
  for (int pair = 1; pair < PAIRS; pair++) EXPECT(is_unmeasured(results[pair].measurement, rumble_Doubt_poor_match));
}

int main(void) {
  test_a_large_change_at_half_of_the_stations_does_not_give_a_calm_figure();
  test_a_match_is_poor_only_if_it_is_poor_beyond_the_limit_too();
}
