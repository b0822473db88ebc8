// What the C tests that draw random cases share.
#include <math.h>
#include <stdint.h>
#include <stdio.h>
#include <stdlib.h>

#define EXPECT(fact) ((fact) ? (void)0 : (printf("line %d failed: %s\n", __LINE__, #fact), exit(1)))

// Returns a number from 0 up to 1, by SplitMix64.
static double uniform(uint64_t *state) {
  uint64_t bits = *state += 0x9e3779b97f4a7c15;
  bits = (bits ^ bits >> 30) * 0xbf58476d1ce4e5b9;
  bits = (bits ^ bits >> 27) * 0x94d049bb133111eb;
  return (double)((bits ^ bits >> 31) >> 11) / (1ull << 53);
}

static double gaussian(uint64_t *state) {
  double size = sqrt(-2 * log(1 - uniform(state)));
  return size * cos(2 * M_PI * uniform(state));
}
