// A small caller. It converts raw 16-bit mono samples, in this machine's byte order, from standard
// input to standard output.
#include "resample.h"
#include <stdio.h>
#include <stdlib.h>
#include <string.h>

enum { block_size = 4096 };

static _Alignas(64) float workspace[resample_ample_workspace];
static float history[resample_enough_history];

static _Noreturn void quit(int status, const char *why) {
  fprintf(stderr, "convert: %s\n", why);
  exit(status);
}

static uint32_t parse_rate(const char *text) {
  char *end;
  unsigned long long rate = strtoull(text, &end, 10);
  if (*text < '0' || *text > '9' || *end != '\0' || rate > UINT32_MAX)
    quit(2, "a rate is a whole number of hertz, up to 4294967295");
  return (uint32_t)rate;
}

static resample_Quality parse_quality(const char *text) {
  if (strcmp(text, "low") == 0) return resample_Quality_low;
  if (strcmp(text, "medium") == 0) return resample_Quality_medium;
  if (strcmp(text, "high") == 0) return resample_Quality_high;
  quit(2, "the quality is low, medium or high");
}

static _Noreturn void refuse(resample_Refusal refusal) {
  static const char *const reasons[] = {
      [resample_Refusal_zero_rate] = "a rate can't be zero",
      [resample_Refusal_workspace_too_small] = "the workspace is too small",
      [resample_Refusal_history_too_small] = "the history is too small",
      [resample_Refusal_already_ended] = "the stream has already ended",
      [resample_Refusal_unknown_quality] = "there's no such quality",
      [resample_Refusal_wrong_workspace] = "the workspace isn't this plan's",
      [resample_Refusal_wrong_history] = "the history isn't this stream's",
      [resample_Refusal_unknown_encoding] = "there's no such encoding",
      [resample_Refusal_bad_channel_count] = "there can be 1 to 8 channels",
  };
  quit(2, reasons[refusal.kind]);
}

// Writes out what a call produced.
static resample_Progress emit(resample_ProgressOrRefusal step, const int16_t *output) {
  if (step.kind != resample_ProgressOrRefusal_ok) refuse(step.failed);
  size_t size = (size_t)step.ok.produced;
  if (fwrite(output, sizeof *output, size, stdout) != size) quit(1, "can't write the output");
  return step.ok;
}

int main(int argc, char **argv) {
  if (argc != 4) quit(2, "usage: convert INPUT_RATE OUTPUT_RATE low|medium|high < in.raw > out.raw");

  resample_PlanOrRefusal plan =
      resample_Plan_new(parse_rate(argv[1]), parse_rate(argv[2]), parse_quality(argv[3]),
                        (resample_MutableF32Slice){workspace, resample_ample_workspace});
  if (plan.kind != resample_PlanOrRefusal_ok) refuse(plan.failed);

  resample_F32Slice filters = {workspace, resample_ample_workspace};
  resample_MutableF32Slice past = {history, resample_enough_history};
  resample_StreamOrRefusal started = resample_Stream_new(&plan.ok, past);
  if (started.kind != resample_StreamOrRefusal_ok) refuse(started.failed);
  resample_Stream *stream = &started.ok;

  int16_t input[block_size], output[block_size];
  resample_MutableI16Slice room = {output, block_size};
  resample_Progress progress;
  size_t bytes;
  do {
    bytes = fread(input, 1, sizeof input, stdin);
    resample_I16Slice rest = {input, bytes / sizeof *input};
    do {
      progress = emit(resample_Stream_convert(stream, filters, past, rest, room), output);
      rest.data += progress.consumed;
      rest.size -= (size_t)progress.consumed;
    } while (progress.produced == block_size);
  } while (bytes == sizeof input);
  if (ferror(stdin)) quit(1, "can't read the input");
  if (bytes % sizeof *input != 0) quit(1, "the input ends in the middle of a sample");

  do {
    progress = emit(resample_Stream_finish(stream, filters, past, room), output);
  } while (progress.produced == block_size);
  if (fflush(stdout) != 0) quit(1, "can't write the output");

  resample_Progress totals = resample_Stream_totals(stream);
  fprintf(stderr, "consumed %lld, produced %lld, clamped %lld\n", (long long)totals.consumed,
          (long long)totals.produced, (long long)totals.clamped);
  return 0;
}
