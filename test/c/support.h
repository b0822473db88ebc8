// What all the C tests share: a check, random numbers, and the library's calls where they have to succeed.
#ifndef SUPPORT_H
#define SUPPORT_H
#include <math.h>
#include <stdint.h>
#include <stdio.h>
#include <stdlib.h>
#include <string.h>
#include "rumble.h"

#define EXPECT(fact) ((fact) ? (void)0 : (printf("%s:%d failed: %s\n", __FILE__, __LINE__, #fact), exit(1)))

// Returns a number from 0 up to 1, by SplitMix64.
static inline double uniform(uint64_t *state) {
  uint64_t bits = *state += 0x9e3779b97f4a7c15;
  bits = (bits ^ bits >> 30) * 0xbf58476d1ce4e5b9;
  bits = (bits ^ bits >> 27) * 0x94d049bb133111eb;
  return (double)((bits ^ bits >> 31) >> 11) / (1ull << 53);
}

static inline double gaussian(uint64_t *state) {
  double size = sqrt(-2 * log(1 - uniform(state)));
  return size * cos(2 * M_PI * uniform(state));
}

static inline rumble_Day new_day(const rumble_Settings *settings, int sample_count) {
  rumble_DayOrProblem day = rumble_Day_new(settings, sample_count);
  EXPECT(day.kind == rumble_DayOrProblem_ok);
  return day.ok;
}

// Adds a recording, which has to get the number `station`.
static inline void add_station(rumble_Day *day, int station, rumble_Recording recording) {
  rumble_IntOrProblem added = rumble_Day_add_station(day, &recording);
  EXPECT(added.kind == rumble_IntOrProblem_ok && added.ok == station);
}

static inline rumble_Stack correlate(const rumble_Day *day, int64_t first, int64_t second) {
  rumble_StackOrProblem stack = rumble_Day_correlate(day, first, second);
  EXPECT(stack.kind == rumble_StackOrProblem_ok);
  return stack.ok;
}

static inline rumble_Stack combine(const rumble_Stack *stacks, size_t count) {
  rumble_StackOrProblem combined = rumble_combine((rumble_StackSlice){stacks, count});
  EXPECT(combined.kind == rumble_StackOrProblem_ok);
  return combined.ok;
}

static inline rumble_Measurement measure(const rumble_Stack *reference, const rumble_Stack *current,
                                         const rumble_Search *search) {
  rumble_MeasurementOrProblem result = rumble_measure(reference, current, search);
  EXPECT(result.kind == rumble_MeasurementOrProblem_ok);
  return result.ok;
}

static inline rumble_Summary summarize(int stations, int min_pairs, const rumble_PairResult *results, int count) {
  rumble_SummaryOrProblem summary =
    rumble_summarize(stations, min_pairs, (rumble_PairResultSlice){results, (size_t)count});
  EXPECT(summary.kind == rumble_SummaryOrProblem_ok && summary.ok.stations.size == (size_t)stations);
  return summary.ok;
}

static inline bool is_measured(rumble_Measurement result) { return result.kind == rumble_Measurement_measured; }

static inline bool is_unmeasured(rumble_Measurement result, rumble_Doubt reason) {
  return !is_measured(result) && result.unmeasured.reason == reason;
}

#endif
