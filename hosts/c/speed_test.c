// Tests that quiet sound takes about as long as ordinary sound, timed side by side.
#include "timing.h"
#include <math.h>

// This leaves room for other processors. Another program can only make a round slower, so the best
// round of each recording is the one that counts.
static const double most_slowdown = 1.4;
enum { least_rounds = 5, most_rounds = 200 };

// Returns how many times as long the quiet recording takes, and frees it.
static double slowdown(const Conversion *conversion, Recording ordinary, Recording quiet) {
  double ordinary_speed = 0, quiet_speed = 0;
  for (int round = 0; round < most_rounds; round++) {
    if (round >= least_rounds && ordinary_speed <= most_slowdown * quiet_speed) break;
    ordinary_speed = fmax(ordinary_speed, speed_of(conversion, ordinary));
    quiet_speed = fmax(quiet_speed, speed_of(conversion, quiet));
  }
  free(quiet.data);
  return ordinary_speed / quiet_speed;
}

// About one sample in `spacing` is 1 or -1.
static void test_fade(uint32_t from, uint32_t to, resample_Quality quality, uint32_t spacing) {
  Conversion conversion = plan_conversion(from, to, quality, resample_ample_workspace);
  Recording ordinary = sample_noise(from, 1, 10000);
  double times = slowdown(&conversion, ordinary, sample_noise(from, spacing, 1));
  CHECK(times <= most_slowdown, "%u to %u, quality %d, one in %u: %.2f times as long", from, to, quality, spacing, times);
  free(ordinary.data);
  free(conversion.workspace);
}

// These go from no pauses to long ones, through 0 to 4 halvings and both kinds of table. On low, the
// filters are shortest, and so hide the least.
static void test_all_fades(void) {
  const uint32_t pairs[][2] = {{8000, 16000}, {11025, 8000}, {16000, 8000}, {24000, 8000},  {44100, 8000},
                               {44101, 8000}, {48000, 8000}, {96000, 8000}, {192000, 8000}};
  const uint32_t spacings[] = {3, 10, 30, 100, 300, 1000};
  for (size_t pair = 0; pair < COUNT(pairs); pair++)
    for (size_t i = 0; i < COUNT(spacings); i++)
      test_fade(pairs[pair][0], pairs[pair][1], resample_Quality_low, spacings[i]);
}

static void test_faint_floats(uint32_t from, uint32_t channels, double level) {
  Conversion conversion = plan_conversion(from, 8000, resample_Quality_high, resample_ample_workspace);
  Recording ordinary = float_noise(from, channels, 0.5);
  double times = slowdown(&conversion, ordinary, float_noise(from, channels, level));
  CHECK(times <= most_slowdown, "from %u, %u channels at %g: %.2f times as long", from, channels, level, times);
  free(ordinary.data);
  free(conversion.workspace);
}

// The faintest floats are slow in any filter, by as much as the processor likes. So these are timed at
// equal rates, which have none.
static void test_all_faint_floats(void) {
  for (uint32_t channels = 1; channels <= resample_max_channels; channels++)
    for (int exponent = 2; exponent <= 40; exponent += 2) test_faint_floats(8000, channels, pow(10, -exponent));
}

int main(void) {
  test_all_fades();
  test_fade(192000, 8000, resample_Quality_high, 30);
  test_all_faint_floats();
  test_faint_floats(44100, 6, 1e-20);
}
