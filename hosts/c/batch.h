// The batch job's network and settings.
#ifndef BATCH_H
#define BATCH_H
#include "rumble.h"

enum { STATIONS = 3, PAIRS = 3, MIN_PAIRS = 2, CALM_DAYS = 3, RATE = 10, SAMPLES = 86400 * RATE };

static const int pairs[PAIRS][2] = {{0, 1}, {0, 2}, {1, 2}};

static const rumble_Settings settings = {
  .sample_rate = RATE,
  .window_seconds = 1800,
  .band = {.low_hz = 0.4, .high_hz = 1.0},
  .max_lag_seconds = 60,
  .quake_ratio = 10,
};

static const rumble_Search search = {
  .coda_start_seconds = 10,
  .coda_end_seconds = 50,
  .max_change = 0.005,
  .min_quality = 0.6,
};

#endif
