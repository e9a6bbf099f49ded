// Times ten minutes of audio at common rates, in the 20 ms frames that a call would use.
#include "harness.h"
#include <string.h>
#include <time.h>

static double now(void) {
  struct timespec time;
  clock_gettime(CLOCK_MONOTONIC, &time);
  return (double)time.tv_sec + (double)time.tv_nsec / 1e9;
}

enum { seconds = 600, frames_per_second = 50 };

static const char *const levels[] = {"low", "medium", "high"};

static void time_samples(void) {
  const uint32_t pairs[][2] = {{16000, 8000}, {44100, 8000}, {48000, 8000},  {192000, 8000},
                               {44101, 8000}, {8000, 48000}, {11025, 48000}, {44100, 48000}};
  static int16_t input[4096], output[4096];
  uint64_t seed = 1;
  for (size_t i = 0; i < COUNT(input); i++) input[i] = (int16_t)((int)draw(&seed, 20000) - 10000);

  puts("  from     to  quality  workspace  history  to plan  per output  real time");
  for (size_t pair = 0; pair < COUNT(pairs); pair++) {
    for (resample_Quality quality = 0; quality < COUNT(levels); quality++) {
      double start = now();
      Conversion conversion = plan_conversion(pairs[pair][0], pairs[pair][1], quality, resample_ample_workspace);
      double planned = now();

      Call call = start_call(&conversion);
      for (int frame = 0; frame < seconds * frames_per_second; frame++)
        convert(&call, input, conversion.from / frames_per_second, output, COUNT(output));
      double taken = now() - planned;

      printf("%6u %6u  %-7s %10zu %8zu %5.2f ms %8.1f ns %9.0fx\n", conversion.from, conversion.to, levels[quality],
             conversion.workspace_size, call.history.size, (planned - start) * 1e3,
             taken * 1e9 / (double)resample_Stream_totals(&call.stream).produced, seconds / taken);
      free(call.history.data);
      free(conversion.workspace);
    }
  }
}

static void time_bytes(uint32_t from, uint32_t to, resample_Quality quality, Format format) {
  const char *const names[] = {"s16", "alaw", "mulaw", "u8", "s24", "s32", "f32"};
  static uint8_t input[1 << 15], output[4096];
  uint64_t seed = 1;
  for (size_t i = 0; i < sizeof input; i += sizeof(float)) {
    // These bytes are noise in any encoding.
    float noise = (float)draw(&seed, 1 << 24) / (1 << 24) - 0.5f;
    memcpy(input + i, &noise, sizeof noise);
  }

  Conversion conversion = plan_conversion(from, to, quality, resample_ample_workspace);
  ByteCall call = start_byte_call(&conversion, format);
  size_t size = from / frames_per_second * format.channels * width_of(format.input);
  double start = now();
  for (int frame = 0; frame < seconds * frames_per_second; frame++)
    convert_bytes(&call, input, size, output, sizeof output);
  printf("%6u %6u  %-7s  %-5s %8u  %-6s %9.0fx\n", from, to, levels[quality], names[format.input], format.channels,
         names[format.output], seconds / (now() - start));
  free(call.history.data);
  free(conversion.workspace);
}

int main(void) {
  time_samples();

  puts("\n  from     to  quality  input channels  output  real time");
  for (resample_Quality quality = 0; quality < COUNT(levels); quality++)
    time_bytes(44100, 8000, quality, (Format){resample_Encoding_signed_24, 2, resample_Encoding_a_law});
  for (resample_Encoding input = 0; input <= resample_highest_input_encoding; input++)
    for (uint32_t channels = 1; channels <= resample_max_channels; channels *= 2)
      time_bytes(44100, 8000, resample_Quality_high, (Format){input, channels, resample_Encoding_mu_law});
  for (resample_Encoding output = 0; output <= resample_highest_output_encoding; output++)
    time_bytes(8000, 8000, resample_Quality_high, (Format){resample_Encoding_signed_16, 1, output});
}
