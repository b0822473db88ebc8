// Every station hears the same surf, along many paths of its own, and has some local noise.
// This works in the time domain, so it shares no method with the library.
#include "volcano.h"
#include <math.h>
#include <stdint.h>
#include <stdlib.h>

enum { PATHS = 40, LONGEST_PATH_SECONDS = 70, SURF_RATE = 40 };

// Returns a number from -1 to 1, by SplitMix64.
static double next_random(uint64_t *state) {
  uint64_t bits = *state += 0x9e3779b97f4a7c15;
  bits = (bits ^ bits >> 30) * 0xbf58476d1ce4e5b9;
  bits = (bits ^ bits >> 27) * 0x94d049bb133111eb;
  return (double)((bits ^ bits >> 31) >> 11) / (1ull << 52) - 1;
}

static float *zeros(size_t count) {
  float *values = calloc(count, sizeof *values);
  if (!values) abort();
  return values;
}

// Returns noise that fades above about 1 Hz.
static float *make_surf(int day, size_t count) {
  float *surf = zeros(count);
  uint64_t state = (uint64_t)day + 1000000;
  double once = 0, twice = 0;
  for (size_t i = 0; i < count; i++) {
    once += 0.15 * (next_random(&state) - once);
    twice += 0.15 * (once - twice);
    surf[i] = (float)twice;
  }
  return surf;
}

// Returns the ground's motion under a station, at SURF_RATE.
static float *make_ground(int day, int station, double change, size_t count) {
  size_t lead = 2 * LONGEST_PATH_SECONDS * SURF_RATE;
  float *ground = zeros(count), *surf = make_surf(day, lead + count + 1);
  uint64_t state = (uint64_t)station;
  for (int path = 0; path < PATHS; path++) {
    double seconds = LONGEST_PATH_SECONDS * fabs(next_random(&state)) / (1 + change);
    double gain = next_random(&state), start = (double)lead - seconds * SURF_RATE;
    const float *heard = surf + (size_t)start;
    float late = (float)(gain * (start - floor(start))), early = (float)gain - late;
    for (size_t i = 0; i < count; i++) ground[i] += early * heard[i] + late * heard[i + 1];
  }
  free(surf);
  return ground;
}

void volcano_record(int day, int station, double change, double sample_rate, float *samples, size_t count) {
  float *ground = make_ground(day, station, change, (size_t)((double)count * SURF_RATE / sample_rate) + 2);
  uint64_t state = ((uint64_t)day + 1) << 32 | (uint64_t)station;
  for (size_t i = 0; i < count; i++) {
    double position = (double)i * SURF_RATE / sample_rate;
    size_t at = (size_t)position;
    double motion = ground[at] + (position - (double)at) * (ground[at + 1] - ground[at]);
    samples[i] = (float)(5000 + 1000 * (motion + next_random(&state)));
  }
  free(ground);
}

void volcano_shake(double sample_rate, float *samples) {
  for (int i = 0; i < 60 * sample_rate; i++) {
    double seconds = i / sample_rate;
    samples[i] += (float)(1e5 * exp(-seconds / 15) * sin(5 * seconds));
  }
}
