// Tests what only a C caller can show: its own memory, its threads, and a full-size network.
#include <pthread.h>
#include <time.h>
#include "support.h"
#include "volcano.h"

// A caller may have logged or stored these.
_Static_assert(rumble_Problem_bad_ceiling == 9 && rumble_Problem_coda_out_of_reach == 18 &&
               rumble_Problem_bad_floor == 19 && rumble_Problem_bad_error == 26,
               "the problems keep their numbers");
_Static_assert(rumble_Doubt_no_windows == 0 && rumble_Doubt_poor_match == 1 && rumble_Doubt_at_search_limit == 2 &&
               rumble_Doubt_too_uncertain == 3 && rumble_Doubt_no_coda == 4, "the reasons keep their numbers");

enum { RATE = 100, SAMPLES = 86400 * RATE, STATIONS = 30, MIN_PAIRS = 2, THREADS = 4 };

static const rumble_Settings settings = {
  .sample_rate = RATE,
  .window_seconds = 1800,
  .band = {.low_hz = 0.5, .high_hz = 2.0},
  .max_lag_seconds = 120,
  .quake_ratio = 10,
};

static const rumble_Search search = {
  .coda_start_seconds = 10,
  .coda_end_seconds = 100,
  .max_change = 0.01,
  .min_quality = 0.6,
};

static float samples[SAMPLES];
static double library_seconds;

static double now(void) {
  struct timespec time;
  clock_gettime(CLOCK_MONOTONIC, &time);
  return (double)time.tv_sec + 1e-9 * (double)time.tv_nsec;
}

static rumble_Day record_day(int number, double change, int stations) {
  rumble_Day day = new_day(&settings, SAMPLES);
  for (int station = 0; station < stations; station++) {
    volcano_record(number, station, change, RATE, samples, SAMPLES);
    volcano_shake(RATE, samples + 40000 * RATE);
    rumble_Gap gap = {.first = 1800 * RATE * (station % 2), .count = 1};
    rumble_Recording recording = {.samples = {samples, SAMPLES}, .gaps = {&gap, 1}};

    double start = now();
    add_station(&day, station, recording);
    library_seconds += now() - start;
  }
  return day;
}

static rumble_Match measured(const rumble_Stack *reference, const rumble_Stack *current) {
  rumble_Measurement result = measure(reference, current, &search);
  EXPECT(is_measured(result));
  return result.measured;
}

static rumble_PairResult measured_pair(int first, int second, rumble_Match match) {
  rumble_Measurement measurement = {.kind = rumble_Measurement_measured, .measured = match};
  return (rumble_PairResult){.first = first, .second = second, .measurement = measurement};
}

static bool have_same_values(const rumble_Stack *a, const rumble_Stack *b) {
  return a->values.size == b->values.size &&
         memcmp(a->values.data, b->values.data, a->values.size * sizeof(double)) == 0;
}

static void test_every_pair_is_measured(const rumble_Day *before, const rumble_Day *after, double change) {
  static rumble_PairResult results[STATIONS * (STATIONS - 1) / 2];
  double total = 0, worst = 0, squared_ratios = 0, start = now();
  int pairs = 0;
  for (int first = 0; first < STATIONS; first++) {
    for (int second = first + 1; second < STATIONS; second++, pairs++) {
      rumble_Stack reference = correlate(before, first, second), current = correlate(after, first, second);
      int gaps = first % 2 == second % 2 ? 1 : 2;
      EXPECT(current.windows.offered == 48 && current.windows.used == 47 - gaps);
      EXPECT(current.windows.rejected.gap == gaps && current.windows.rejected.earthquake == 1);

      rumble_Match match = measured(&reference, &current);
      results[pairs] = measured_pair(first, second, match);
      double error = match.change - change;
      squared_ratios += pow(error / match.error, 2);
      total += error;
      worst = fmax(worst, fabs(error));
      rumble_drop_Stack(&reference);
      rumble_drop_Stack(&current);
    }
  }

  library_seconds += now() - start;
  printf("%d pairs: mean error %.1e, worst %.1e, %.1f s in the library\n", pairs, total / pairs, worst,
         library_seconds);

  // One pair has the day's noise in it. Most of that cancels in the mean, which would show a bias.
  EXPECT(worst < 2e-4 && fabs(total / pairs) < 2e-5);

  double ratio = sqrt(squared_ratios / pairs);
  rumble_Summary summary = summarize(STATIONS, MIN_PAIRS, results, pairs);
  rumble_Estimate network = summary.network.outcome.measured;
  printf("scatter over error %.2f, network off by %.1e with an error of %.1e\n", ratio, network.change - change,
         network.error);
  EXPECT(ratio > 0.67 && ratio < 1.5);
  EXPECT(summary.network.outcome.kind == rumble_Outcome_measured && fabs(network.change - change) < 2e-5);
  rumble_drop_Summary(&summary);
}

typedef struct {
  const rumble_Day *day;
  const rumble_Stack *expected;
} Job;

static void *correlate_and_compare(void *argument) {
  const Job *job = argument;
  for (int i = 0; i < 20; i++) {
    rumble_Stack stack = correlate(job->day, 0, 1);
    EXPECT(have_same_values(&stack, job->expected) && fabs(measured(job->expected, &stack).change) < 1e-6);
    rumble_drop_Stack(&stack);
  }
  return NULL;
}

static void test_threads_share_a_day(const rumble_Day *day) {
  rumble_Stack expected = correlate(day, 0, 1);
  Job job = {day, &expected};
  pthread_t threads[THREADS];
  for (int i = 0; i < THREADS; i++) EXPECT(pthread_create(&threads[i], NULL, correlate_and_compare, &job) == 0);
  for (int i = 0; i < THREADS; i++) EXPECT(pthread_join(threads[i], NULL) == 0);
  rumble_drop_Stack(&expected);
}

static void test_one_core_gives_the_same_values(const rumble_Day *first_day) {
  rumble_limit_threads(1);
  rumble_Day again = record_day(0, 0, 2);
  rumble_Stack a = correlate(first_day, 0, 1), b = correlate(&again, 0, 1);
  EXPECT(have_same_values(&a, &b));
  rumble_drop_Stack(&a);
  rumble_drop_Stack(&b);
  rumble_drop_Day(&again);
}

static void test_a_reference_may_be_in_the_callers_memory(const rumble_Day *day) {
  rumble_Stack stack = correlate(day, 0, 1), loaded = stack;
  loaded.values = (rumble_F64List){malloc(stack.values.size * sizeof(double)), stack.values.size, 0};
  EXPECT(loaded.values.data);
  for (size_t i = 0; i < stack.values.size; i++) loaded.values.data[i] = (float)stack.values.data[i];
  EXPECT(fabs(measured(&loaded, &stack).change) < 1e-6);

  loaded.values.data[5] = NAN;
  rumble_MeasurementOrProblem refused = rumble_measure(&loaded, &stack, &search);
  EXPECT(refused.kind == rumble_MeasurementOrProblem_failed && refused.failed == rumble_Problem_bad_stack);
  free(loaded.values.data);
  rumble_drop_Stack(&stack);
}

static void test_a_ceiling_finds_shaking_that_lasts_most_of_the_day(void) {
  volcano_record(0, 0, 0, RATE, samples, SAMPLES);
  for (int minute = 6 * 60; minute < 24 * 60; minute++) volcano_shake(RATE, samples + minute * 60 * RATE);
  samples[0] = NAN;

  rumble_Day day = new_day(&settings, SAMPLES);
  rumble_Recording recording = {.samples = {samples, SAMPLES}, .ceiling = {.is_some = true, .value = 20000}};
  add_station(&day, 0, recording);
  rumble_Stack stack = correlate(&day, 0, 0);
  EXPECT(stack.windows.used == 11 && stack.windows.rejected.gap == 1 && stack.windows.rejected.earthquake == 36);
  rumble_drop_Stack(&stack);
  rumble_drop_Day(&day);
}

static void test_a_floor_finds_a_sensor_that_flickers_for_most_of_the_day(void) {
  volcano_record(0, 0, 0, RATE, samples, SAMPLES);
  for (int i = 0; i < 14 * 3600 * RATE; i++) samples[i] = (float)(rand() % 2);

  rumble_Day day = new_day(&settings, SAMPLES);
  rumble_Recording recording = {.samples = {samples, SAMPLES}, .floor = {.is_some = true, .value = 2}};
  add_station(&day, 0, recording);
  rumble_Stack stack = correlate(&day, 0, 0);
  EXPECT(stack.windows.offered == 48 && stack.windows.used == 20 && stack.windows.rejected.flat == 28);
  rumble_drop_Stack(&stack);
  rumble_drop_Day(&day);
}

static void test_a_max_error_withholds_a_change(const rumble_Day *before, const rumble_Day *after) {
  rumble_Stack reference = correlate(before, 0, 1), current = correlate(after, 0, 1);
  rumble_Search strict = search;
  strict.max_error = (rumble_F64OrNone){.is_some = true, .value = measured(&reference, &current).error / 2};
  EXPECT(is_unmeasured(measure(&reference, &current, &strict), rumble_Doubt_too_uncertain));
  rumble_drop_Stack(&reference);
  rumble_drop_Stack(&current);
}

// The stations are in a ring, and each is paired with the ten on each side of it.
static void test_the_largest_network_is_summarized(void) {
  enum { MOST = 100000, REACH = 10, COUNT = MOST * REACH };
  rumble_PairResult *results = malloc(COUNT * sizeof *results);
  EXPECT(results);
  for (int i = 0; i < COUNT; i++) {
    rumble_Match match = {.change = i % 2 ? 0.001 : 0.003, .quality = 1, .error = 0.01};
    results[i] = measured_pair(i / REACH, (i / REACH + 1 + i % REACH) % MOST, match);
  }

  double start = now();
  rumble_Summary summary = summarize(MOST, MIN_PAIRS, results, COUNT);
  printf("%d pairs summarized in %.1f s\n", COUNT, now() - start);
  rumble_Estimate network = summary.network.outcome.measured;
  EXPECT(summary.network.pairs.measured == COUNT);
  EXPECT(fabs(network.change - 0.002) < 1e-12 && fabs(network.error - 1e-5) < 1e-12);
  for (int station = 0; station < MOST; station++) {
    rumble_Figure figure = summary.stations.data[station];
    EXPECT(figure.pairs.measured == 2 * REACH && fabs(figure.outcome.measured.change - 0.002) < 1e-12);
  }

  rumble_drop_Summary(&summary);
  free(results);
}

static void test_mistakes_are_refused_without_a_crash(void) {
  rumble_DayOrProblem unset = rumble_Day_new(&(rumble_Settings){0}, SAMPLES);
  EXPECT(unset.kind == rumble_DayOrProblem_failed && unset.failed == rumble_Problem_bad_sample_rate);

  rumble_Day day = new_day(&settings, SAMPLES);
  rumble_IntOrProblem empty = rumble_Day_add_station(&day, &(rumble_Recording){0});
  EXPECT(empty.kind == rumble_IntOrProblem_failed && empty.failed == rumble_Problem_wrong_sample_count);

  rumble_Recording zero_floor = {.samples = {samples, SAMPLES}, .floor = {.is_some = true, .value = 0}};
  rumble_IntOrProblem refused = rumble_Day_add_station(&day, &zero_floor);
  EXPECT(refused.kind == rumble_IntOrProblem_failed && refused.failed == rumble_Problem_bad_floor);
  EXPECT(memcmp(rumble_Problem_message(refused.failed).data, "a floor must", 12) == 0);

  rumble_Recording no_time = {.samples = {samples, SAMPLES}, .clock_error_seconds = NAN};
  refused = rumble_Day_add_station(&day, &no_time);
  EXPECT(refused.kind == rumble_IntOrProblem_failed && refused.failed == rumble_Problem_bad_clock_error);
  EXPECT(memcmp(rumble_Problem_message(refused.failed).data, "clock_error_seconds must", 24) == 0);

  rumble_StackOrProblem none = rumble_combine((rumble_StackSlice){NULL, 0});
  EXPECT(none.kind == rumble_StackOrProblem_failed && none.failed == rumble_Problem_no_stacks);

  rumble_SummaryOrProblem lonely = rumble_summarize(1, 1, (rumble_PairResultSlice){NULL, 0});
  EXPECT(lonely.kind == rumble_SummaryOrProblem_failed && lonely.failed == rumble_Problem_bad_station_count);

  rumble_StackOrProblem unknown = rumble_Day_correlate(&day, 0, INT64_MIN);
  EXPECT(unknown.kind == rumble_StackOrProblem_failed);
  rumble_Str message = rumble_Problem_message(unknown.failed);
  EXPECT(message.size == 26 && memcmp(message.data, "no station has that number", 26) == 0);
  rumble_drop_Day(&day);
}

int main(void) {
  test_mistakes_are_refused_without_a_crash();
  test_a_ceiling_finds_shaking_that_lasts_most_of_the_day();
  test_a_floor_finds_a_sensor_that_flickers_for_most_of_the_day();
  test_the_largest_network_is_summarized();

  rumble_Day before = record_day(0, 0, STATIONS), after = record_day(1, -0.00123, STATIONS);
  test_every_pair_is_measured(&before, &after, -0.00123);
  test_a_max_error_withholds_a_change(&before, &after);
  test_threads_share_a_day(&before);
  test_a_reference_may_be_in_the_callers_memory(&before);
  test_one_core_gives_the_same_values(&before);
  rumble_drop_Day(&before);
  rumble_drop_Day(&after);
}
