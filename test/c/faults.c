// Tests that changed rock doesn't read as calm, on whole days of samples. It takes the batch job's
// settings, search and made-up volcano, unless a test says otherwise.
#include "support.h"

#define main batch_main
#include "batch.c"
#undef main

// The measured day follows the calm ones.
enum { TODAY = CALM_DAYS, MOST_STATIONS = 6 };
static const double slowing = -0.003;

static float recorded[TODAY + 1][MOST_STATIONS][SAMPLES];

// Measures the pairs of `results` from what's in `recorded`.
static void watch(rumble_Settings with, rumble_Search by, int stations, rumble_PairResult *results, int count) {
  rumble_Day days[TODAY + 1];
  for (int day = 0; day <= TODAY; day++) {
    days[day] = new_day(&with, SAMPLES);
    for (int station = 0; station < stations; station++) {
      add_station(&days[day], station, (rumble_Recording){.samples = {recorded[day][station], SAMPLES}});
    }
  }

  for (int pair = 0; pair < count; pair++) {
    rumble_Stack stacks[TODAY + 1];
    for (int day = 0; day <= TODAY; day++) {
      stacks[day] = correlate(&days[day], results[pair].first, results[pair].second);
      EXPECT(stacks[day].windows.offered == 48 && stacks[day].windows.used == 48);
    }

    rumble_Stack reference = combine(stacks, CALM_DAYS);
    results[pair].measurement = measure(&reference, &stacks[TODAY], &by);
    printf("%" PRId64 "-%" PRId64 ",", results[pair].first, results[pair].second);
    print_measurement(results[pair].measurement);

    rumble_drop_Stack(&reference);
    for (int day = 0; day <= TODAY; day++) rumble_drop_Stack(&stacks[day]);
  }

  for (int day = 0; day <= TODAY; day++) rumble_drop_Day(&days[day]);
}

static bool is_right(rumble_Measurement result) {
  return is_measured(result) && fabs(result.measured.change - slowing) <= 3 * result.measured.error;
}

// A rock's paths are at most 90 s long, and each is spread over this many samples on either side.
enum { SPREAD = 16, TAPS = 90 * RATE, BLOCK = 4000 };

static void add_path(float response[TAPS], double seconds, double strength) {
  double place = seconds * RATE;
  for (int tap = (int)place - SPREAD + 1; tap <= (int)place + SPREAD; tap++) {
    double angle = M_PI * (tap - place), sinc = angle == 0 ? 1 : sin(angle) / angle;
    response[tap] += (float)(strength * sinc * (1 + cos(angle / SPREAD)) / 2);
  }
}

// Fills `heard` with the source along the response's paths. The source starts TAPS samples earlier.
static void hear(const float *restrict source, const float response[TAPS], float *restrict heard) {
  memset(heard, 0, SAMPLES * sizeof *heard);
  for (int start = 0; start < SAMPLES; start += BLOCK) {
    for (int tap = 0; tap < TAPS; tap++) {
      if (response[tap] == 0) continue;
      for (int i = start; i < start + BLOCK; i++) heard[i] += response[tap] * source[TAPS + i - tap];
    }
  }
}

static float direct[TODAY + 1][SAMPLES], scattered[TODAY + 1][SAMPLES];

// Station 0 hears white noise. Station 1 hears it after 3 s, which goes in `direct`, and along 100
// more paths, which go in `scattered`. Each has its own noise too, at a tenth of the size.
static void make_rock(int rock) {
  static float source[TAPS + SAMPLES];
  for (int day = 0; day <= TODAY; day++) {
    double speed = day == TODAY ? 1 + slowing : 1;
    float first[TAPS] = {0}, later[TAPS] = {0};
    uint64_t paths = (uint64_t)rock, noise = (uint64_t)(1000 + 10 * rock + day);
    add_path(first, 3 / speed, 1);
    for (int path = 0; path < 100; path++) {
      double seconds = 3 + 80 * uniform(&paths);
      add_path(later, seconds / speed, (2 * uniform(&paths) - 1) * exp(-(seconds - 3) / 30));
    }

    for (int i = 0; i < TAPS + SAMPLES; i++) source[i] = (float)gaussian(&noise);
    hear(source, first, direct[day]);
    hear(source, later, scattered[day]);
    for (int i = 0; i < SAMPLES; i++) {
      recorded[day][0][i] = source[TAPS + i] + (float)(0.1 * gaussian(&noise));
      direct[day][i] += (float)(0.1 * gaussian(&noise));
    }
  }
}

static rumble_Measurement measure_rock(float coda_strength, rumble_Band band, rumble_Search by) {
  for (int day = 0; day <= TODAY; day++) {
    for (int i = 0; i < SAMPLES; i++) recorded[day][1][i] = direct[day][i] + coda_strength * scattered[day][i];
  }

  rumble_Settings with = settings;
  with.band = band;
  with.max_lag_seconds = 90;
  rumble_PairResult result = {.first = 0, .second = 1};
  watch(with, by, 2, &result, 1);
  return result.measurement;
}

static void test_a_strong_direct_wave_does_not_shrink_a_change(void) {
  rumble_Search later = search;
  later.coda_start_seconds = 15;
  later.coda_end_seconds = 80;
  for (int rock = 0; rock < 5; rock++) {
    make_rock(rock);
    EXPECT(is_right(measure_rock(0.03f, settings.band, search)));
    EXPECT(is_right(measure_rock(0.1f, (rumble_Band){0.1, 0.3}, later)));
    EXPECT(is_unmeasured(measure_rock(0, settings.band, search), rumble_Doubt_no_coda));

    rumble_Measurement strong = measure_rock(0.3f, settings.band, search);
    EXPECT(is_measured(strong) && fabs(strong.measured.change - slowing) <= 0.00015);
  }
}

// Measures every pair of the first stations, and returns how many that is.
static int watch_all(int stations, rumble_PairResult *results) {
  int count = 0;
  for (int first = 0; first < stations; first++) {
    for (int second = first + 1; second < stations; second++) {
      results[count++] = (rumble_PairResult){.first = first, .second = second};
    }
  }

  watch(settings, search, stations, results, count);
  return count;
}

static rumble_Outcome network_of(int stations, const rumble_PairResult *results, int count) {
  rumble_Summary summary = summarize(stations, MIN_PAIRS, results, count);
  rumble_Outcome outcome = summary.network.outcome;
  print_figure(summary.network);
  rumble_drop_Summary(&summary);
  return outcome;
}

// Gives the first three stations their own noise and a shared hum, on the volcano or by themselves.
static void watch_hum(bool has_volcano, double noise, double hum, rumble_PairResult results[PAIRS]) {
  static const double delays[STATIONS] = {2, 7, 13};
  uint64_t state = 1;
  for (int day = 0; day <= TODAY; day++) {
    for (int station = 0; station < STATIONS; station++) {
      float *samples = recorded[day][station];
      memset(samples, 0, SAMPLES * sizeof *samples);
      if (has_volcano) volcano_record(day, station, day == TODAY ? slowing : 0, RATE, samples, SAMPLES);
      for (int i = 0; i < SAMPLES; i++) {
        double seconds = (double)i / RATE - delays[station];
        samples[i] += (float)(noise * gaussian(&state) + hum * sin(2 * M_PI * 0.7123 * seconds));
      }
    }
  }

  watch_all(STATIONS, results);
}

static void test_a_shared_hum_does_not_hide_a_change(void) {
  static const double sizes[][2] = {{1500, 2000}, {2500, 2000}, {2500, 500}, {1500, 0}, {2500, 0}};
  rumble_PairResult results[PAIRS];
  for (size_t i = 0; i < sizeof sizes / sizeof *sizes; i++) {
    watch_hum(true, sizes[i][0], sizes[i][1], results);
    for (int pair = 0; pair < PAIRS; pair++) EXPECT(is_right(results[pair].measurement));
    rumble_Outcome network = network_of(STATIONS, results, PAIRS);
    EXPECT(network.kind == rumble_Outcome_measured);
    EXPECT(fabs(network.measured.change - slowing) <= 3 * network.measured.error);
  }
}

static void test_stations_that_share_only_a_hum_are_unmeasured(void) {
  rumble_PairResult results[PAIRS];
  watch_hum(false, 1700, 2000, results);
  for (int pair = 0; pair < PAIRS; pair++) EXPECT(is_unmeasured(results[pair].measurement, rumble_Doubt_no_coda));
}

// Records the volcano's first stations, with a change for each on the measured day.
static void record_volcano(int stations, const double *changes) {
  for (int day = 0; day <= TODAY; day++) {
    for (int station = 0; station < stations; station++) {
      volcano_record(day, station, day == TODAY ? changes[station] : 0, RATE, recorded[day][station], SAMPLES);
    }
  }
}

static bool is_at_limit(rumble_Outcome outcome) {
  return outcome.kind == rumble_Outcome_unmeasured && outcome.unmeasured == rumble_FigureDoubt_at_search_limit;
}

static void test_a_large_change_at_half_of_the_stations_does_not_give_a_calm_figure(void) {
  rumble_PairResult results[15];
  record_volcano(6, (double[]){-0.015, -0.015, -0.015, 0, 0, 0});
  int count = watch_all(6, results);
  for (int pair = 0; pair < count; pair++) {
    rumble_Measurement result = results[pair].measurement;
    if (results[pair].second < 3) {
      EXPECT(is_unmeasured(result, rumble_Doubt_at_search_limit) && result.unmeasured.quality.value < 0.6);
    } else if (results[pair].first >= 3) {
      EXPECT(is_measured(result) && fabs(result.measured.change) < 0.0002);
    } else {
      EXPECT(is_unmeasured(result, rumble_Doubt_poor_match));
    }
  }

  EXPECT(is_at_limit(network_of(6, results, count)));
}

static void test_a_match_is_poor_only_if_it_is_poor_beyond_the_limit_too(void) {
  static const double changes[] = {0.015, -0.04, -0.1};
  rumble_PairResult results[PAIRS];
  for (size_t i = 0; i < sizeof changes / sizeof *changes; i++) {
    record_volcano(STATIONS, (double[]){changes[i], changes[i], changes[i]});
    watch_all(STATIONS, results);
    bool is_in_sight = fabs(changes[i]) < 0.05;
    rumble_Doubt reason = is_in_sight ? rumble_Doubt_at_search_limit : rumble_Doubt_poor_match;
    for (int pair = 0; pair < PAIRS; pair++) EXPECT(is_unmeasured(results[pair].measurement, reason));
    EXPECT(is_at_limit(network_of(STATIONS, results, PAIRS)) == is_in_sight);
  }

  // Station 2 hears something unrelated.
  record_volcano(STATIONS, (double[]){slowing, slowing, slowing});
  volcano_record(99, 2, slowing, RATE, recorded[TODAY][2], SAMPLES);
  watch_all(STATIONS, results);
  for (int pair = 1; pair < PAIRS; pair++) EXPECT(is_unmeasured(results[pair].measurement, rumble_Doubt_poor_match));
}

static void test_a_station_paired_with_itself_is_unmeasured(void) {
  static const double changes[] = {0, -0.003, -0.1};
  for (size_t i = 0; i < sizeof changes / sizeof *changes; i++) {
    record_volcano(1, &changes[i]);

    // The second coda has lag 0 in it, so no direct wave comes before it.
    for (int start = 10; start >= 0; start -= 10) {
      rumble_Search by = search;
      by.coda_start_seconds = start;
      rumble_PairResult result = {.first = 0, .second = 0};
      watch(settings, by, 1, &result, 1);
      EXPECT(is_unmeasured(result.measurement, rumble_Doubt_no_coda));
    }
  }
}

static void test_a_recording_that_is_added_twice_does_not_pull_the_figure(void) {
  record_volcano(STATIONS, (double[]){slowing, slowing, slowing});
  for (int is_scaled = 0; is_scaled <= 1; is_scaled++) {
    for (int day = 0; day <= TODAY; day++) {
      const float *first = recorded[day][0];
      for (int i = 0; i < SAMPLES; i++) recorded[day][3][i] = is_scaled ? 2 * first[i] + 7 : first[i];
    }

    rumble_PairResult results[6];
    int count = watch_all(4, results);
    for (int pair = 0; pair < count; pair++) {
      rumble_Measurement result = results[pair].measurement;
      bool is_copy = results[pair].first == 0 && results[pair].second == 3;
      EXPECT(is_copy ? is_unmeasured(result, rumble_Doubt_no_coda) : is_measured(result));
    }

    rumble_Outcome network = network_of(4, results, count);
    EXPECT(network.kind == rumble_Outcome_measured && fabs(network.measured.change - slowing) <= 0.0002);
  }
}

int main(void) {
  test_a_strong_direct_wave_does_not_shrink_a_change();
  test_a_shared_hum_does_not_hide_a_change();
  test_stations_that_share_only_a_hum_are_unmeasured();
  test_a_large_change_at_half_of_the_stations_does_not_give_a_calm_figure();
  test_a_match_is_poor_only_if_it_is_poor_beyond_the_limit_too();
  test_a_station_paired_with_itself_is_unmeasured();
  test_a_recording_that_is_added_twice_does_not_pull_the_figure();
}
