// Recordings to time, which the benchmark and the test of speed share. Free each one's data afterward.
#include "harness.h"
#include <time.h>

// A processor learns the jumps of a short recording that's repeated, and makes them look cheap.
enum { recording_seconds = 20, frames_per_second = 50 };

// Returns the seconds that this thread has run for, which leaves out most of a busy machine's noise.
static inline double now(void) {
  struct timespec time;
  clock_gettime(CLOCK_THREAD_CPUTIME_ID, &time);
  return (double)time.tv_sec + (double)time.tv_nsec / 1e9;
}

// Zeros in which about one sample in `spacing`, at random, is noise of 1 to `peak` steps either way.
static inline Recording sample_noise(uint32_t rate, uint32_t spacing, uint32_t peak) {
  size_t size = (size_t)rate * recording_seconds;
  int16_t *samples = allocate(size * sizeof *samples);
  uint64_t seed = 1;
  for (size_t i = 0; i < size; i++)
    samples[i] = draw(&seed, spacing) ? 0 : (int16_t)((1 + (int)draw(&seed, peak)) * (draw(&seed, 2) ? 1 : -1));
  return (Recording){plain_samples, samples, size};
}

// Independent noise in each channel, up to `level` either way.
static inline Recording float_noise(uint32_t rate, uint32_t channels, double level) {
  size_t size = (size_t)rate * recording_seconds * channels;
  float *floats = allocate(size * sizeof *floats);
  uint64_t seed = 1;
  for (size_t i = 0; i < size; i++) floats[i] = (float)(level * ((double)draw(&seed, 1 << 24) / (1 << 23) - 1));
  Format format = byte_format(resample_Encoding_float_32, channels, resample_Encoding_signed_16);
  return (Recording){format, floats, size * sizeof *floats};
}

// Converts a recording in 20 ms buffers, and returns how many times faster than real time that was.
static inline double speed_of(const Conversion *conversion, Recording recording) {
  static int16_t output[4096];
  size_t unit = bytes_per_unit(recording.format);
  size_t size = conversion->from / frames_per_second * units_per_frame(recording.format);
  Call call = start_call(conversion, recording.format);

  double start = now();
  for (size_t at = 0; at < size * recording_seconds * frames_per_second; at += size)
    convert(&call, (uint8_t *)recording.data + at * unit, size, output, sizeof output / unit);
  double taken = now() - start;

  free(call.history.data);
  return recording_seconds / taken;
}
