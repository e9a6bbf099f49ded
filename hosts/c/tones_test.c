// Measures the built library with pure tones, against what each quality level promises. The ideal
// output comes from the C library's sine, and shares nothing with the filters.
#include "harness.h"
#include <math.h>

static const struct { const char *name; double decibels, kept; } promises[] = {
    [resample_Quality_low] = {"low", 60, 0.80},
    [resample_Quality_medium] = {"medium", 80, 0.85},
    [resample_Quality_high] = {"high", 100, 0.90},
};

static const uint32_t rate_pairs[][2] = {
    {11025, 8000}, {16000, 8000}, {22050, 8000},  {23999, 8000},  {24000, 8000},  {44100, 8000},
    {48000, 8000}, {96001, 8000}, {48000, 44100}, {8001, 8000},   {8000, 8001},   {8000, 16000},
    {8000, 44100}, {8000, 48000}, {11025, 16000}, {44100, 48000}, {44100, 16000},
};

static const double amplitude = 32000;

// This many samples of the lower rate are measured, which puts the dither 130 dB down at any one
// frequency. The margin on each side is longer than a filter.
enum { measured = 8000, margin = 200, steps = 12 };

// The frequency is in cycles per sample.
static double tone(double frequency, size_t at) { return amplitude * sin(2 * M_PI * frequency * (double)at + 1); }

// Converts a tone, and returns how far the output is from the ideal, in decibels below the tone.
// That's the largest error at the frequencies where the tone or its first image can land.
static double purity(const Conversion *conversion, double hertz, bool is_kept) {
  double from = conversion->from, to = conversion->to, lower = fmin(from, to);
  size_t size = (size_t)((measured + 2 * margin) * from / lower);
  int16_t *input = allocate(size * sizeof *input);

  // The input is dithered, or its rounding would add harmonics of its own.
  uint64_t seed = 1;
  for (size_t i = 0; i < size; i++)
    input[i] = (int16_t)lrint(tone(hertz / from, i) + ((double)draw(&seed, 1 << 16) - draw(&seed, 1 << 16)) / 65536);
  int16_t *output = convert_samples(conversion, input, size);

  size_t first = (size_t)(margin * to / lower), count = (size_t)(measured * to / lower);
  double places[] = {hertz / to, (from - hertz) / to}, real[2] = {0}, imaginary[2] = {0}, power = 0;
  for (size_t i = first; i < first + count; i++) {
    double error = output[i] - (is_kept ? tone(hertz / to, i) : 0);
    power += error * error / (double)count;
    for (size_t p = 0; p < COUNT(places); p++) {
      real[p] += error * cos(2 * M_PI * places[p] * (double)i);
      imaginary[p] += error * sin(2 * M_PI * places[p] * (double)i);
    }
  }

  free(input);
  free(output);

  // An error anywhere else shows as power beyond that of the two dithers. That's 1/4 each, but of
  // the input's only the share that the lower rate can carry comes through.
  double elsewhere = sqrt(2 * fmax(power - 0.25 - 0.25 * lower / from, 0));
  double landed = 2 * fmax(hypot(real[0], imaginary[0]), hypot(real[1], imaginary[1])) / (double)count;
  return 20 * log10(amplitude / fmax(landed, elsewhere));
}

// Returns the worst purity of tones across the band that's kept and the band that's removed.
static double sweep(const Conversion *conversion, double kept) {
  double edge = fmin(conversion->from, conversion->to) / 2, top = conversion->from / 2.0, worst = INFINITY;
  for (int step = 0; step <= steps; step++) {
    double share = (double)step / steps;
    worst = fmin(worst, purity(conversion, edge * kept * share, true));
    if (top > edge) worst = fmin(worst, purity(conversion, edge + (top - edge) * share * share, false));
  }
  return worst;
}

// Returns the worst purity of a conversion, which has to be what its level promises.
static double measure(uint32_t from, uint32_t to, resample_Quality quality, size_t room) {
  Conversion conversion = plan_conversion(from, to, quality, room);
  double decibels = sweep(&conversion, promises[quality].kept);
  CHECK(decibels >= promises[quality].decibels, "%u to %u, %s, in %zu floats: %.1f dB", from, to,
        promises[quality].name, room, decibels);
  free(conversion.workspace);
  return decibels;
}

int main(void) {
  const size_t rooms[] = {resample_enough_workspace, resample_ample_workspace};
  uint64_t seed = 1;
  for (resample_Quality quality = 0; quality < COUNT(promises); quality++) {
    double worst = INFINITY;
    for (size_t pair = 0; pair < COUNT(rate_pairs); pair++)
      for (size_t room = 0; room < COUNT(rooms); room++)
        worst = fmin(worst, measure(rate_pairs[pair][0], rate_pairs[pair][1], quality, rooms[room]));

    // These rates are of any size, and up to 32 times apart. A third of them go up.
    for (int i = 0; i < 24; i++) {
      uint32_t lower = 1 + draw(&seed, UINT32_MAX / 32 >> draw(&seed, 27));
      uint32_t higher = lower + 1 + draw(&seed, lower * 31 >> draw(&seed, 7));
      bool is_up = i % 3 == 0;
      worst = fmin(worst, measure(is_up ? lower : higher, is_up ? higher : lower, quality, rooms[i % 2]));
    }
    printf("%s: every error is at least %.1f dB down\n", promises[quality].name, worst);
  }
}
