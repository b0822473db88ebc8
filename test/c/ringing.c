// Tests that a strong direct wave's ringing doesn't make changed rock read as calm.
#include "watch.h"

// A rock's paths are at most 90 s long, and each is spread over this many samples on either side.
enum { SPREAD = 16, TAPS = 90 * RATE, BLOCK = 4000 };

static void add_path(float response[TAPS], double seconds, double strength) {
  double place = seconds * RATE;
  for (int tap = (int)place - SPREAD + 1; tap <= (int)place + SPREAD; tap++) {
    double angle = M_PI * (tap - place), sinc = angle == 0 ? 1 : sin(angle) / angle;
    response[tap] += (float)(strength * sinc * (1 + cos(angle / SPREAD)) / 2);
  }
}

// Fills `heard` with the source along the response's paths. The source starts TAPS samples earlier.
static void hear(const float *restrict source, const float response[TAPS], float *restrict heard) {
  memset(heard, 0, SAMPLES * sizeof *heard);
  for (int start = 0; start < SAMPLES; start += BLOCK) {
    for (int tap = 0; tap < TAPS; tap++) {
      if (response[tap] == 0) continue;
      for (int i = start; i < start + BLOCK; i++) heard[i] += response[tap] * source[TAPS + i - tap];
    }
  }
}

static float direct[TODAY + 1][SAMPLES], scattered[TODAY + 1][SAMPLES];

// Station 0 hears white noise. Station 1 hears it after 3 s, which goes in `direct`, and along 100
// more paths, which go in `scattered`. Each has its own noise too, at a tenth of the size.
static void make_rock(int rock) {
  static float source[TAPS + SAMPLES];
  for (int day = 0; day <= TODAY; day++) {
    double speed = day == TODAY ? 1 + slowing : 1;
    float first[TAPS] = {0}, later[TAPS] = {0};
    uint64_t paths = (uint64_t)rock, noise = (uint64_t)(1000 + 10 * rock + day);
    add_path(first, 3 / speed, 1);
    for (int path = 0; path < 100; path++) {
      double seconds = 3 + 80 * uniform(&paths);
      add_path(later, seconds / speed, (2 * uniform(&paths) - 1) * exp(-(seconds - 3) / 30));
    }

    for (int i = 0; i < TAPS + SAMPLES; i++) source[i] = (float)gaussian(&noise);
    hear(source, first, direct[day]);
    hear(source, later, scattered[day]);
    for (int i = 0; i < SAMPLES; i++) {
      recorded[day][0][i] = source[TAPS + i] + (float)(0.1 * gaussian(&noise));
      direct[day][i] += (float)(0.1 * gaussian(&noise));
    }
  }
}

static rumble_Measurement measure_rock(float coda_strength, rumble_Band band, rumble_Search by) {
  for (int day = 0; day <= TODAY; day++) {
    for (int i = 0; i < SAMPLES; i++) recorded[day][1][i] = direct[day][i] + coda_strength * scattered[day][i];
  }

  rumble_Settings with = settings;
  with.band = band;
  with.max_lag_seconds = 90;
  rumble_PairResult result = {.first = 0, .second = 1};
  watch(with, by, 2, &result, 1);
  return result.measurement;
}

static void test_a_strong_direct_wave_does_not_shrink_a_change(void) {
  rumble_Search later = search;
  later.coda_start_seconds = 15;
  later.coda_end_seconds = 80;
  for (int rock = 0; rock < 5; rock++) {
    make_rock(rock);
    EXPECT(is_right(measure_rock(0.03f, settings.band, search)));
    EXPECT(is_right(measure_rock(0.1f, (rumble_Band){0.1, 0.3}, later)));
    EXPECT(is_unmeasured(measure_rock(0, settings.band, search), rumble_Doubt_no_coda));

    rumble_Measurement strong = measure_rock(0.3f, settings.band, search);
    EXPECT(is_measured(strong) && fabs(strong.measured.change - slowing) <= 0.00015);
  }
}

int main(void) {
  test_a_strong_direct_wave_does_not_shrink_a_change();
}
