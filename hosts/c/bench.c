// Times ten minutes of audio at common rates, in the 20 ms frames that a call would use.
#include "timing.h"

enum { seconds = 600 };

static const char *const levels[] = {"low", "medium", "high"};

static void time_samples(void) {
  const uint32_t pairs[][2] = {{16000, 8000}, {44100, 8000}, {48000, 8000},  {192000, 8000},
                               {44101, 8000}, {8000, 48000}, {11025, 48000}, {44100, 48000}};
  static int16_t input[4096], output[4096];
  uint64_t seed = 1;
  for (size_t i = 0; i < COUNT(input); i++) input[i] = (int16_t)((int)draw(&seed, 20000) - 10000);

  puts("  from     to  quality  workspace  history  to plan  per output  real time");
  for (size_t pair = 0; pair < COUNT(pairs); pair++) {
    for (resample_Quality quality = 0; quality < COUNT(levels); quality++) {
      double start = now();
      Conversion conversion = plan_conversion(pairs[pair][0], pairs[pair][1], quality, resample_ample_workspace);
      double planned = now();

      Call call = start_call(&conversion, plain_samples);
      for (int frame = 0; frame < seconds * frames_per_second; frame++)
        convert(&call, input, conversion.from / frames_per_second, output, COUNT(output));
      double taken = now() - planned;

      printf("%6u %6u  %-7s %10zu %8zu %5.2f ms %8.1f ns %9.0fx\n", conversion.from, conversion.to, levels[quality],
             conversion.workspace_size, call.history.size, (planned - start) * 1e3,
             taken * 1e9 / (double)totals_of(&call).produced, seconds / taken);
      free(call.history.data);
      free(conversion.workspace);
    }
  }
}

static void time_bytes(uint32_t from, uint32_t to, resample_Quality quality, Format format) {
  const char *const names[] = {"s16", "alaw", "mulaw", "u8", "s24", "s32", "f32"};
  static uint8_t input[1 << 15], output[4096];
  uint64_t seed = 1;
  for (size_t i = 0; i < sizeof input; i += sizeof(float)) {
    // These bytes are noise in any encoding.
    float noise = (float)draw(&seed, 1 << 24) / (1 << 24) - 0.5f;
    memcpy(input + i, &noise, sizeof noise);
  }

  Conversion conversion = plan_conversion(from, to, quality, resample_ample_workspace);
  Call call = start_call(&conversion, format);
  size_t size = from / frames_per_second * units_per_frame(format);
  double start = now();
  for (int frame = 0; frame < seconds * frames_per_second; frame++)
    convert(&call, input, size, output, sizeof output);
  printf("%6u %6u  %-7s  %-5s %8u  %-6s %9.0fx\n", from, to, levels[quality], names[format.input], format.channels,
         names[format.output], seconds / (now() - start));
  free(call.history.data);
  free(conversion.workspace);
}

static void time_recording(uint32_t from, const char *name, Recording recording) {
  printf("%6u   8000  %-26s", from, name);
  for (resample_Quality quality = 0; quality < COUNT(levels); quality++) {
    Conversion conversion = plan_conversion(from, 8000, quality, resample_ample_workspace);
    double taken = 0;
    for (int played = 0; played < seconds; played += recording_seconds)
      taken += recording_seconds / speed_of(&conversion, recording);
    printf(" %7.0fx", seconds / taken);
    free(conversion.workspace);
  }
  putchar('\n');
  free(recording.data);
}

// Telling silence from sound is the most work where there's little between them.
static void time_quiet_recordings(void) {
  puts("\n  from     to  recording                       low   medium     high");
  for (uint32_t from = 48000; from <= 192000; from *= 4) {
    time_recording(from, "noise", sample_noise(from, 1, 10000));
    time_recording(from, "1 or -1, one sample in 30", sample_noise(from, 30, 1));
  }
  time_recording(44100, "6 floats of noise at 0.5", float_noise(44100, 6, 0.5));
  time_recording(44100, "6 floats of noise at 1e-20", float_noise(44100, 6, 1e-20));
  time_recording(44100, "6 floats of noise at 1e-40", float_noise(44100, 6, 1e-40));
  time_recording(44100, "6 floats of silence", float_noise(44100, 6, 0));
}

int main(void) {
  time_samples();

  puts("\n  from     to  quality  input channels  output  real time");
  for (resample_Quality quality = 0; quality < COUNT(levels); quality++)
    time_bytes(44100, 8000, quality, byte_format(resample_Encoding_signed_24, 2, resample_Encoding_a_law));
  for (resample_Encoding input = 0; input <= resample_highest_input_encoding; input++)
    for (uint32_t channels = 1; channels <= resample_max_channels; channels *= 2)
      time_bytes(44100, 8000, resample_Quality_high, byte_format(input, channels, resample_Encoding_mu_law));
  for (resample_Encoding output = 0; output <= resample_highest_output_encoding; output++)
    time_bytes(8000, 8000, resample_Quality_high, byte_format(resample_Encoding_signed_16, 1, output));

  time_quiet_recordings();
}
