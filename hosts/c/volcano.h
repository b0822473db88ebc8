// A made-up volcano, which stands in for the network's archive. Real data goes in its place.
#ifndef VOLCANO_H
#define VOLCANO_H
#include <stddef.h>

// Fills `samples` with what a station records on a day when waves are faster than usual by the
// fraction `change`. The same arguments always give the same samples.
void volcano_record(int day, int station, double change, double sample_rate, float *samples, size_t count);

// Adds a minute of strong shaking, from `samples[0]` on.
void volcano_shake(double sample_rate, float *samples);

#endif
