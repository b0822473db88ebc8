// A small batch job. It makes each pair's reference from three calm days, and then prints a line of
// CSV for each pair on each later day. A second table has each day's figures for the network and
// the stations.
#include <inttypes.h>
#include <stdio.h>
#include <stdlib.h>
#include "batch.h"
#include "rumble.h"
#include "volcano.h"

enum { DAYS = 9 };

// This is where a real job reads its archive. The result is valid until the next call.
static rumble_Recording fetch(int day, int station) {
  static const double changes[DAYS] = {0, 0, 0, 0, -0.0005, -0.001, -0.002, -0.007, 0.001};
  static const rumble_Gap one_hour = {.first = 7200 * RATE, .count = 3600 * RATE};
  static const rumble_Gap all_day = {.first = 0, .count = SAMPLES};
  static float samples[SAMPLES];

  // On the last day, station 2 hears only something else.
  int surf = day == 8 && station == 2 ? 99 : day;
  volcano_record(surf, station, changes[day], RATE, samples, SAMPLES);
  if (day == 5) volcano_shake(RATE, samples + 40000 * RATE);

  rumble_Recording recording = {.samples = {samples, SAMPLES}};
  if (day == 4 && station == 0) recording.gaps = (rumble_GapSlice){&one_hour, 1};
  if (day == 6 && station == 1) recording.gaps = (rumble_GapSlice){&all_day, 1};
  return recording;
}

static _Noreturn void give_up(rumble_Problem problem) {
  rumble_Str message = rumble_Problem_message(problem);
  fprintf(stderr, "batch: %.*s\n", (int)message.size, message.data);
  exit(1);
}

// Fills in a stack for each pair. The caller frees them.
static void correlate_day(int number, rumble_Stack stacks[PAIRS]) {
  rumble_DayOrProblem day = rumble_Day_new(&settings, SAMPLES);
  if (day.kind == rumble_DayOrProblem_failed) give_up(day.failed);

  for (int station = 0; station < STATIONS; station++) {
    rumble_Recording recording = fetch(number, station);
    rumble_IntOrProblem added = rumble_Day_add_station(&day.ok, &recording);
    if (added.kind == rumble_IntOrProblem_failed) give_up(added.failed);
  }

  for (int pair = 0; pair < PAIRS; pair++) {
    rumble_StackOrProblem stack = rumble_Day_correlate(&day.ok, pairs[pair][0], pairs[pair][1]);
    if (stack.kind == rumble_StackOrProblem_failed) give_up(stack.failed);
    stacks[pair] = stack.ok;
  }

  rumble_drop_Day(&day.ok);
}

// Fills in a reference for each pair. The caller frees them.
static void make_references(rumble_Stack references[PAIRS]) {
  rumble_Stack calm[CALM_DAYS][PAIRS];
  for (int day = 0; day < CALM_DAYS; day++) correlate_day(day, calm[day]);

  for (int pair = 0; pair < PAIRS; pair++) {
    rumble_Stack days[CALM_DAYS];
    for (int day = 0; day < CALM_DAYS; day++) days[day] = calm[day][pair];
    rumble_StackOrProblem combined = rumble_combine((rumble_StackSlice){days, CALM_DAYS});
    if (combined.kind == rumble_StackOrProblem_failed) give_up(combined.failed);
    references[pair] = combined.ok;
    for (int day = 0; day < CALM_DAYS; day++) rumble_drop_Stack(&days[day]);
  }
}

static void print_measurement(rumble_Measurement measurement) {
  static const char *const doubts[] = {
    [rumble_Doubt_no_windows] = "no_windows",
    [rumble_Doubt_poor_match] = "poor_match",
    [rumble_Doubt_at_search_limit] = "at_search_limit",
    [rumble_Doubt_too_uncertain] = "too_uncertain",
    [rumble_Doubt_no_coda] = "no_coda",
  };

  if (measurement.kind == rumble_Measurement_measured) {
    rumble_Match match = measurement.measured;
    printf("%+.3f,%.2f,measured,%.4f\n", 100 * match.change, match.quality, 100 * match.error);
  } else if (measurement.unmeasured.quality.is_some) {
    printf(",%.2f,%s,\n", measurement.unmeasured.quality.value, doubts[measurement.unmeasured.reason]);
  } else {
    printf(",,%s,\n", doubts[measurement.unmeasured.reason]);
  }
}

static void print_figure(rumble_Figure figure) {
  static const char *const doubts[] = {
    [rumble_FigureDoubt_at_search_limit] = "at_search_limit",
    [rumble_FigureDoubt_too_few_pairs] = "too_few_pairs",
  };

  rumble_PairCounts counts = figure.pairs;
  printf("%" PRId64 ",%" PRId64 ",%" PRId64 ",%" PRId64 ",%" PRId64 ",%" PRId64 ",", counts.offered,
         counts.measured, counts.no_windows, counts.poor_match, counts.at_search_limit, counts.too_uncertain);
  if (figure.outcome.kind == rumble_Outcome_measured) {
    printf("%+.3f,%.4f,measured,", 100 * figure.outcome.measured.change, 100 * figure.outcome.measured.error);
  } else {
    printf(",,%s,", doubts[figure.outcome.unmeasured]);
  }

  printf("%" PRId64 "\n", counts.no_coda);
}

static void print_figures(int day, const rumble_PairResult results[PAIRS]) {
  rumble_SummaryOrProblem summary = rumble_summarize(STATIONS, MIN_PAIRS, (rumble_PairResultSlice){results, PAIRS});
  if (summary.kind == rumble_SummaryOrProblem_failed) give_up(summary.failed);

  printf("%d,network,", day);
  print_figure(summary.ok.network);
  for (int station = 0; station < STATIONS; station++) {
    printf("%d,station %d,", day, station);
    print_figure(summary.ok.stations.data[station]);
  }

  rumble_drop_Summary(&summary.ok);
}

int main(void) {
  rumble_Stack references[PAIRS], today[PAIRS];
  rumble_PairResult results[DAYS][PAIRS];
  make_references(references);

  puts("day,pair,offered,used,gap,earthquake,flat,change_percent,quality,status,error_percent");
  for (int day = CALM_DAYS; day < DAYS; day++) {
    correlate_day(day, today);
    for (int pair = 0; pair < PAIRS; pair++) {
      rumble_MeasurementOrProblem result = rumble_measure(&references[pair], &today[pair], &search);
      if (result.kind == rumble_MeasurementOrProblem_failed) give_up(result.failed);

      rumble_Tally windows = today[pair].windows;
      printf("%d,%d-%d,%" PRId64 ",%" PRId64 ",%" PRId64 ",%" PRId64 ",%" PRId64 ",", day, pairs[pair][0],
             pairs[pair][1], windows.offered, windows.used, windows.rejected.gap,
             windows.rejected.earthquake, windows.rejected.flat);
      print_measurement(result.ok);
      results[day][pair] =
        (rumble_PairResult){.first = pairs[pair][0], .second = pairs[pair][1], .measurement = result.ok};
      rumble_drop_Stack(&today[pair]);
    }
  }

  puts("\nday,figure,offered,measured,no_windows,poor_match,at_search_limit,too_uncertain,"
       "change_percent,error_percent,status,no_coda");
  for (int day = CALM_DAYS; day < DAYS; day++) print_figures(day, results[day]);

  for (int pair = 0; pair < PAIRS; pair++) rumble_drop_Stack(&references[pair]);
  return fflush(stdout) == 0 ? 0 : 1;
}
