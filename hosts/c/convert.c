// A small caller. It converts a raw recording from standard input to standard output. Unless it's
// told the encodings and channels, both are 16-bit mono samples in this machine's byte order.
#include "resample.h"
#include <stdio.h>
#include <stdlib.h>
#include <string.h>

enum { block_size = 4096 };

static _Alignas(64) float workspace[resample_ample_workspace];
static float history[resample_enough_history];
static const resample_F32Slice filters = {workspace, resample_ample_workspace};
static const resample_MutableF32Slice past = {history, resample_enough_history};

static _Noreturn void quit(int status, const char *why) {
  fprintf(stderr, "convert: %s\n", why);
  exit(status);
}

static uint32_t parse_rate(const char *text) {
  char *end;
  unsigned long long rate = strtoull(text, &end, 10);
  if (*text < '0' || *text > '9' || *end != '\0' || rate > UINT32_MAX)
    quit(2, "a rate is a whole number of hertz, up to 4294967295");
  return (uint32_t)rate;
}

static resample_Quality parse_quality(const char *text) {
  if (strcmp(text, "low") == 0) return resample_Quality_low;
  if (strcmp(text, "medium") == 0) return resample_Quality_medium;
  if (strcmp(text, "high") == 0) return resample_Quality_high;
  quit(2, "the quality is low, medium or high");
}

static resample_Encoding parse_encoding(const char *text) {
  static const char *const names[] = {
      [resample_Encoding_signed_16] = "s16", [resample_Encoding_a_law] = "alaw",
      [resample_Encoding_mu_law] = "mulaw",  [resample_Encoding_unsigned_8] = "u8",
      [resample_Encoding_signed_24] = "s24", [resample_Encoding_signed_32] = "s32",
      [resample_Encoding_float_32] = "f32",
  };
  for (resample_Encoding encoding = 0; encoding <= resample_highest_input_encoding; encoding++)
    if (strcmp(text, names[encoding]) == 0) return encoding;
  quit(2, "an encoding is s16, alaw, mulaw, u8, s24, s32 or f32");
}

static int64_t parse_channels(const char *text) {
  char *end;
  long long channels = strtoll(text, &end, 10);
  if (end == text || *end != '\0') quit(2, "the channels are a whole number");
  return channels;
}

static _Noreturn void refuse(resample_Refusal refusal) {
  static const char *const reasons[] = {
      [resample_Refusal_zero_rate] = "a rate can't be zero",
      [resample_Refusal_workspace_too_small] = "the workspace is too small",
      [resample_Refusal_history_too_small] = "the history is too small",
      [resample_Refusal_already_ended] = "the stream has already ended",
      [resample_Refusal_unknown_quality] = "there's no such quality",
      [resample_Refusal_wrong_workspace] = "the workspace isn't this plan's",
      [resample_Refusal_wrong_history] = "the history isn't this stream's",
      [resample_Refusal_unknown_encoding] = "the output's encoding is s16, alaw or mulaw",
      [resample_Refusal_bad_channel_count] = "there can be 1 to 8 channels",
      [resample_Refusal_never_made] = "the plan or the stream was never made",
  };
  quit(2, reasons[refusal.kind]);
}

// Writes out what a call produced, which is counted in units of this many bytes.
static resample_Progress emit(resample_ProgressOrRefusal step, const void *output, size_t unit) {
  if (step.kind != resample_ProgressOrRefusal_ok) refuse(step.failed);
  size_t size = (size_t)step.ok.produced;
  if (fwrite(output, unit, size, stdout) != size) quit(1, "can't write the output");
  return step.ok;
}

static resample_Progress convert_samples(const resample_Plan *plan) {
  resample_StreamOrRefusal started = resample_Stream_new(plan, past);
  if (started.kind != resample_StreamOrRefusal_ok) refuse(started.failed);
  resample_Stream *stream = &started.ok;

  int16_t input[block_size], output[block_size];
  resample_MutableI16Slice room = {output, block_size};
  resample_Progress progress;
  size_t bytes;
  do {
    bytes = fread(input, 1, sizeof input, stdin);
    resample_I16Slice rest = {input, bytes / sizeof *input};
    do {
      progress = emit(resample_Stream_convert(stream, filters, past, rest, room), output, sizeof *output);
      rest.data += progress.consumed;
      rest.size -= (size_t)progress.consumed;
    } while (progress.produced == block_size);
  } while (bytes == sizeof input);
  if (ferror(stdin)) quit(1, "can't read the input");
  if (bytes % sizeof *input != 0) quit(1, "the input ends in the middle of a sample");

  do {
    progress = emit(resample_Stream_finish(stream, filters, past, room), output, sizeof *output);
  } while (progress.produced == block_size);
  return resample_Stream_totals(stream);
}

static resample_Progress convert_bytes(const resample_Plan *plan, resample_Encoding from, int64_t channels,
                                       resample_Encoding to) {
  resample_ByteStreamOrRefusal started = resample_ByteStream_new(plan, past, from, channels, to);
  if (started.kind != resample_ByteStreamOrRefusal_ok) refuse(started.failed);
  resample_ByteStream *stream = &started.ok;

  // The output's size is even, so in any encoding it's only full when every byte is used.
  uint8_t input[block_size], output[block_size];
  resample_MutableBytes room = {output, block_size};
  resample_Progress progress;
  size_t bytes;
  do {
    bytes = fread(input, 1, sizeof input, stdin);
    resample_Bytes rest = {input, bytes};
    do {
      progress = emit(resample_ByteStream_convert(stream, filters, past, rest, room), output, 1);
      rest.data += progress.consumed;
      rest.size -= (size_t)progress.consumed;
    } while (progress.produced == block_size);
  } while (bytes == sizeof input);
  if (ferror(stdin)) quit(1, "can't read the input");

  do {
    progress = emit(resample_ByteStream_finish(stream, filters, past, room), output, 1);
  } while (progress.produced == block_size);
  return resample_ByteStream_totals(stream);
}

int main(int argc, char **argv) {
  if (argc != 4 && argc != 7)
    quit(2, "usage: convert INPUT_RATE OUTPUT_RATE low|medium|high [INPUT_ENCODING CHANNELS OUTPUT_ENCODING]"
            " < in.raw > out.raw");

  resample_PlanOrRefusal plan =
      resample_Plan_new(parse_rate(argv[1]), parse_rate(argv[2]), parse_quality(argv[3]),
                        (resample_MutableF32Slice){workspace, resample_ample_workspace});
  if (plan.kind != resample_PlanOrRefusal_ok) refuse(plan.failed);

  resample_Progress totals =
      argc == 4 ? convert_samples(&plan.ok)
                : convert_bytes(&plan.ok, parse_encoding(argv[4]), parse_channels(argv[5]), parse_encoding(argv[6]));
  if (fflush(stdout) != 0) quit(1, "can't write the output");

  fprintf(stderr, "consumed %lld, produced %lld, clamped %lld\n", (long long)totals.consumed,
          (long long)totals.produced, (long long)totals.clamped);
  return 0;
}
