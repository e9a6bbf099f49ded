// Times ten minutes of audio at common rates, in the 20 ms frames that a call would use.
#include "harness.h"
#include <time.h>

static double now(void) {
  struct timespec time;
  clock_gettime(CLOCK_MONOTONIC, &time);
  return (double)time.tv_sec + (double)time.tv_nsec / 1e9;
}

int main(void) {
  const uint32_t pairs[][2] = {{16000, 8000}, {44100, 8000}, {48000, 8000},  {192000, 8000},
                               {44101, 8000}, {8000, 48000}, {11025, 48000}, {44100, 48000}};
  const char *const levels[] = {"low", "medium", "high"};
  enum { seconds = 600, frames_per_second = 50 };
  static int16_t input[4096], output[4096];
  uint64_t seed = 1;
  for (size_t i = 0; i < COUNT(input); i++) input[i] = (int16_t)((int)draw(&seed, 20000) - 10000);

  puts("  from     to  quality  workspace  history  to plan  per output  real time");
  for (size_t pair = 0; pair < COUNT(pairs); pair++) {
    for (resample_Quality quality = 0; quality < COUNT(levels); quality++) {
      double start = now();
      Conversion conversion = plan_conversion(pairs[pair][0], pairs[pair][1], quality, resample_ample_workspace);
      double planned = now();

      Call call = start_call(&conversion);
      for (int frame = 0; frame < seconds * frames_per_second; frame++)
        convert(&call, input, conversion.from / frames_per_second, output, COUNT(output));
      double taken = now() - planned;

      printf("%6u %6u  %-7s %10zu %8zu %5.2f ms %8.1f ns %9.0fx\n", conversion.from, conversion.to, levels[quality],
             conversion.workspace_size, call.history.size, (planned - start) * 1e3,
             taken * 1e9 / (double)resample_Stream_totals(&call.stream).produced, seconds / taken);
      free(call.history.data);
      free(conversion.workspace);
    }
  }
}
