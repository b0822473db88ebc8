// Watches a network for three calm days and one more, from whole days of samples. It takes the batch
// job's settings, search and made-up volcano, unless a test says otherwise.
#ifndef WATCH_H
#define WATCH_H
#include <inttypes.h>
#include "batch.h"
#include "support.h"
#include "volcano.h"

// The measured day follows the calm ones.
enum { TODAY = CALM_DAYS, MOST_STATIONS = 6 };
static const double slowing = -0.003;

static float recorded[TODAY + 1][MOST_STATIONS][SAMPLES];

// Records the volcano's first stations, with a change for each on the measured day.
static inline void record_volcano(int stations, const double *changes) {
  for (int day = 0; day <= TODAY; day++) {
    for (int station = 0; station < stations; station++) {
      volcano_record(day, station, day == TODAY ? changes[station] : 0, RATE, recorded[day][station], SAMPLES);
    }
  }
}

// Returns one of the days in `recorded`. `clock_errors` has one for each station, or is NULL.
static inline rumble_Day recorded_day(const rumble_Settings *with, int number, int stations, const double *clock_errors) {
  rumble_Day day = new_day(with, SAMPLES);
  for (int station = 0; station < stations; station++) {
    rumble_Recording recording = {.samples = {recorded[number][station], SAMPLES}};
    if (clock_errors) recording.clock_error_seconds = clock_errors[station];
    add_station(&day, station, recording);
  }
  return day;
}

// Returns a pair's stack, which has to use every window.
static inline rumble_Stack whole_stack(const rumble_Day *day, int64_t first, int64_t second) {
  rumble_Stack stack = correlate(day, first, second);
  EXPECT(stack.windows.offered == 48 && stack.windows.used == 48);
  return stack;
}

static inline rumble_Stack reference_of(const rumble_Day calm[CALM_DAYS], int64_t first, int64_t second) {
  rumble_Stack stacks[CALM_DAYS];
  for (int day = 0; day < CALM_DAYS; day++) stacks[day] = whole_stack(&calm[day], first, second);
  rumble_Stack reference = combine(stacks, CALM_DAYS);
  for (int day = 0; day < CALM_DAYS; day++) rumble_drop_Stack(&stacks[day]);
  return reference;
}

// This shows what a test that fails was looking at.
static inline void print_result(rumble_PairResult result) {
  rumble_Measurement found = result.measurement;
  printf("%" PRId64 "-%" PRId64 ": ", result.first, result.second);
  if (is_measured(found)) {
    printf("%+.3f%% with an error of %.4f%%\n", 100 * found.measured.change, 100 * found.measured.error);
  } else {
    printf("unmeasured, for reason %d\n", found.unmeasured.reason);
  }
}

// Measures the pairs of `results` from what's in `recorded`.
static inline void watch(rumble_Settings with, rumble_Search by, int stations, rumble_PairResult *results, int count) {
  rumble_Day days[TODAY + 1];
  for (int day = 0; day <= TODAY; day++) days[day] = recorded_day(&with, day, stations, NULL);

  for (int pair = 0; pair < count; pair++) {
    rumble_Stack reference = reference_of(days, results[pair].first, results[pair].second);
    rumble_Stack current = whole_stack(&days[TODAY], results[pair].first, results[pair].second);
    results[pair].measurement = measure(&reference, &current, &by);
    print_result(results[pair]);
    rumble_drop_Stack(&reference);
    rumble_drop_Stack(&current);
  }

  for (int day = 0; day <= TODAY; day++) rumble_drop_Day(&days[day]);
}

// Measures every pair of the first stations, and returns how many that is.
static inline int watch_all(int stations, rumble_PairResult *results) {
  int count = 0;
  for (int first = 0; first < stations; first++) {
    for (int second = first + 1; second < stations; second++) {
      results[count++] = (rumble_PairResult){.first = first, .second = second};
    }
  }

  watch(settings, search, stations, results, count);
  return count;
}

static inline rumble_Outcome network_of(int stations, const rumble_PairResult *results, int count) {
  rumble_Summary summary = summarize(stations, MIN_PAIRS, results, count);
  rumble_Outcome outcome = summary.network.outcome;
  rumble_drop_Summary(&summary);
  return outcome;
}

static inline bool is_right(rumble_Measurement result) {
  return is_measured(result) && fabs(result.measured.change - slowing) <= 3 * result.measured.error;
}

#endif
