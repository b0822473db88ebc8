// Tests errors against the real scatter in wide bands, whose stacks are too long for Stet's own tests.
#include "support.h"

enum { COSINES = 200, NOISE_COSINES = 600, MOST_VALUES = 8000 };
static const double truth = 0.001;

// The signal is equal cosines in part of the band, and doesn't die away. Each stack's noise is even over
// the whole band, and its size is a share of the signal's RMS.
typedef struct {
  rumble_Band band, signal;
  double noise[2], coda_end_seconds;
  bool is_signal_symmetric;
} Setting;

// Each of a cosine's values follows from two earlier ones, which is far quicker than `cos`. They're a
// stride apart, so that the loop can use vectors.
static void add_cosine(double *values, int side, double turn, double phase, double size) {
  enum { STRIDE = 16 };
  static double wave[MOST_VALUES];
  double factor = 2 * cos(STRIDE * turn);
  for (int i = 0; i < 2 * STRIDE; i++) wave[i] = size * cos(phase + turn * (i - side));
  for (int i = 2 * STRIDE; i <= 2 * side; i++) wave[i] = factor * wave[i - STRIDE] - wave[i - 2 * STRIDE];
  for (int i = 0; i <= 2 * side; i++) values[i] += wave[i];
}

static double between(double low, double high, uint64_t *state) { return low + (high - low) * uniform(state); }

static rumble_Measurement draw(Setting setting, uint64_t *state) {
  static double values[2][MOST_VALUES];
  double step = 1 / (16 * setting.band.high_hz), size = 0.005;
  int side = (int)((setting.coda_end_seconds / 0.95 + 1) / step);
  EXPECT(2 * side < MOST_VALUES);
  memset(values, 0, sizeof values);
  for (int i = 0; i < COSINES; i++) {
    double turn = 2 * M_PI * step * between(setting.signal.low_hz, setting.signal.high_hz, state);
    double phase = between(0, 2 * M_PI, state);
    add_cosine(values[0], side, turn, phase, size);
    add_cosine(values[1], side, turn * (1 + truth), phase, size);
  }

  rumble_Stack stacks[2];
  for (int which = 0; which < 2; which++) {
    if (setting.is_signal_symmetric) {
      for (int i = 0; i < side; i++) values[which][i] = values[which][2 * side - i];
    }

    for (int i = 0; i < NOISE_COSINES; i++) {
      double turn = 2 * M_PI * step * between(setting.band.low_hz, setting.band.high_hz, state);
      double phase = between(0, 2 * M_PI, state), share = sqrt((double)COSINES / NOISE_COSINES);
      add_cosine(values[which], side, turn, phase, setting.noise[which] * size * share * gaussian(state));
    }

    stacks[which] = (rumble_Stack){
      .windows = {.offered = 1, .used = 1},
      .band = setting.band,
      .lag_step_seconds = step,
      .values = {values[which], (size_t)(2 * side + 1), 0},
    };
  }

  rumble_Search search = {
    .coda_start_seconds = 10,
    .coda_end_seconds = setting.coda_end_seconds,
    .max_change = 0.01,
    .min_quality = 0.6,
  };
  return measure(&stacks[0], &stacks[1], &search);
}

static void expect_honest_errors(Setting setting, int trials, int least_measured, uint64_t *state) {
  int measured = 0;
  double squares = 0;
  for (int trial = 0; trial < trials; trial++) {
    rumble_Measurement result = draw(setting, state);
    if (!is_measured(result)) continue;
    measured++;
    squares += pow((result.measured.change - truth) / result.measured.error, 2);
  }

  double ratio = sqrt(squares / measured);
  printf("signal from %.2f to %.2f Hz in a band to %.2f Hz: %d of %d measured, scatter over error %.2f\n",
         setting.signal.low_hz, setting.signal.high_hz, setting.band.high_hz, measured, trials, ratio);
  EXPECT(measured >= least_measured && ratio >= 0.67 && ratio <= 1.5);
}

static void test_a_signal_at_the_low_end_of_a_wide_band(void) {
  uint64_t state = 1;
  for (int high_hz = 3; high_hz >= 1; high_hz--) {
    expect_honest_errors((Setting){{0.1, high_hz}, {0.1, 0.3}, {0.6, 0.6}, 60, false}, 300, 270, &state);
  }
}

// Such a signal has half as many independent values, so its tones look more like hums.
static void test_a_narrow_signal_that_is_the_same_on_both_sides(void) {
  uint64_t state = 3;
  expect_honest_errors((Setting){{0.1, 1}, {0.1, 0.3}, {0.6, 0.6}, 60, true}, 300, 270, &state);
}

// Each band has a signal at its bottom, one at its top, and three between.
static void test_a_signal_anywhere_in_any_band(void) {
  uint64_t state = 2;
  for (int band = 0; band < 3; band++) {
    double low_hz = between(0.1, 0.2, &state), high_hz = between(1 + band, 1.5 + band, &state);
    for (int place = 0; place <= 4; place++) {
      double width = between(0.2, 0.3, &state), from = low_hz * pow((high_hz - width) / low_hz, place / 4.0);
      Setting setting = {.band = {low_hz, high_hz}, .signal = {from, from + width}};
      for (int which = 0; which < 2; which++) setting.noise[which] = between(0.4, 0.6, &state);
      setting.coda_end_seconds = between(50, 60, &state);

      // So narrow a signal is taken for a hum now and then, as README.md says.
      expect_honest_errors(setting, 100, 85, &state);
    }
  }
}

int main(void) {
  test_a_signal_anywhere_in_any_band();
  test_a_narrow_signal_that_is_the_same_on_both_sides();
  test_a_signal_at_the_low_end_of_a_wide_band();
}
