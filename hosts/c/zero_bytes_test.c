// Tests plans and streams that are all zero bytes, as they are in a call's record from calloc.
#include "harness.h"
#include <string.h>

enum { frame = 882, untouched = 0xa5 };

static bool is_filled(const void *memory, size_t size, uint8_t byte) {
  for (size_t i = 0; i < size; i++)
    if (((const uint8_t *)memory)[i] != byte) return false;
  return true;
}

// In each type of answer, `failed` has the same number.
#define CHECK_REFUSED(call, reason)                                                                       \
  do {                                                                                                    \
    __auto_type answer = (call);                                                                          \
    CHECK(answer.kind == resample_ProgressOrRefusal_failed && answer.failed.kind == reason, "%s", #call); \
  } while (0)

static bool is_nothing(resample_Progress totals) { return !totals.consumed && !totals.produced && !totals.clamped; }

// Ends each kind of stream, converts and ends it again, with either good buffers or ones of size zero.
static void test_hanging_up_early(const Conversion *conversion, bool has_buffers) {
  static float history[resample_enough_history];
  int16_t input[frame], output[frame];
  memset(history, untouched, sizeof history);
  memset(input, 0x11, sizeof input);
  memset(output, untouched, sizeof output);
  size_t size = has_buffers ? frame : 0;
  resample_F32Slice filters = {conversion->workspace, has_buffers ? conversion->workspace_size : 0};
  resample_MutableF32Slice past = {history, has_buffers ? COUNT(history) : 0};

  resample_Stream stream = {0};
  resample_I16Slice samples = {input, size};
  resample_MutableI16Slice room = {output, size};
  CHECK_REFUSED(resample_Stream_finish(&stream, filters, past, room), resample_Refusal_never_made);
  CHECK_REFUSED(resample_Stream_convert(&stream, filters, past, samples, room), resample_Refusal_never_made);
  CHECK_REFUSED(resample_Stream_finish(&stream, filters, past, room), resample_Refusal_never_made);
  CHECK(is_filled(&stream, sizeof stream, 0) && is_nothing(resample_Stream_totals(&stream)), "the stream changed");

  resample_ByteStream line = {0};
  resample_Bytes bytes = {(const uint8_t *)input, 2 * size};
  resample_MutableBytes byte_room = {(uint8_t *)output, 2 * size};
  CHECK_REFUSED(resample_ByteStream_finish(&line, filters, past, byte_room), resample_Refusal_never_made);
  CHECK_REFUSED(resample_ByteStream_convert(&line, filters, past, bytes, byte_room), resample_Refusal_never_made);
  CHECK_REFUSED(resample_ByteStream_finish(&line, filters, past, byte_room), resample_Refusal_never_made);
  CHECK(is_filled(&line, sizeof line, 0) && is_nothing(resample_ByteStream_totals(&line)), "the byte stream changed");

  CHECK(is_filled(history, sizeof history, untouched), "the history changed");
  CHECK(is_filled(output, sizeof output, untouched), "the output changed");
}

// The history that's passed belongs to a running stream, which mustn't notice.
static void test_plan_that_was_never_made(const Conversion *conversion) {
  resample_Plan plan = {0};
  CHECK(resample_Plan_workspace_size(&plan) == 0 && resample_Plan_history_size(&plan) == 0, "it has a size");

  int16_t input[2 * frame], output[321];
  uint64_t seed = 1;
  for (size_t i = 0; i < COUNT(input); i++) input[i] = (int16_t)draw(&seed, 20000);
  Call call = start_call(conversion, plain_samples);
  size_t made = (size_t)convert(&call, input, frame, output, COUNT(output)).produced;

  CHECK_REFUSED(resample_Stream_new(&plan, call.history), resample_Refusal_never_made);
  CHECK_REFUSED(resample_ByteStream_new(&plan, call.history, resample_Encoding_signed_16, 1, resample_Encoding_a_law),
                resample_Refusal_never_made);
  CHECK_REFUSED(resample_ByteStream_new(&plan, call.history, 99, 0, 99), resample_Refusal_never_made);

  made += (size_t)convert(&call, input + frame, frame, output + made, COUNT(output) - made).produced;
  made += (size_t)finish(&call, output + made, COUNT(output) - made).produced;
  int16_t *expected = convert_whole(conversion, input, COUNT(input));
  CHECK(made == 320 && memcmp(output, expected, made * sizeof *output) == 0, "the running stream was disturbed");
  free(expected);
  free(call.history.data);
}

static void test_starting_afterward(const Conversion *conversion) {
  static float history[resample_enough_history];
  int16_t input[441] = {0}, output[81];
  memset(output, untouched, sizeof output);
  Call call = {.conversion = conversion, .format = plain_samples, .history = {history, COUNT(history)}};
  resample_F32Slice filters = {conversion->workspace, conversion->workspace_size};
  resample_MutableI16Slice room = {output, COUNT(output)};
  CHECK_REFUSED(resample_Stream_finish(&call.stream.samples, filters, call.history, room), resample_Refusal_never_made);

  start_stream(&call);
  size_t made = (size_t)convert(&call, input, COUNT(input), output, COUNT(output)).produced;
  made += (size_t)finish(&call, output + made, COUNT(output) - made).produced;
  CHECK(made == 80 && is_filled(output, made * sizeof *output, 0), "it gave %zu samples", made);
  CHECK_REFUSED(resample_Stream_convert(&call.stream.samples, filters, call.history, (resample_I16Slice){input, 1}, room),
                resample_Refusal_already_ended);
}

// Of all that the library makes, these have the fewest bytes that aren't zero.
static void test_nearly_zero_bytes(uint32_t rate, resample_Quality quality) {
  Conversion conversion = plan_conversion(rate, rate, quality, 0);
  Call call = start_call(&conversion, plain_samples);
  CHECK(is_nothing(finish(&call, NULL, 0)), "a stream gave something");
  Call line = start_call(&conversion, byte_format(resample_Encoding_signed_16, 1, resample_Encoding_signed_16));
  CHECK(is_nothing(finish(&line, NULL, 0)), "a byte stream gave something");
  free(line.history.data);
  free(call.history.data);
  free(conversion.workspace);
}

int main(void) {
  Conversion conversion = plan_conversion(44100, 8000, resample_Quality_high, resample_ample_workspace);
  test_hanging_up_early(&conversion, true);
  test_hanging_up_early(&conversion, false);
  test_plan_that_was_never_made(&conversion);
  test_starting_afterward(&conversion);
  test_nearly_zero_bytes(8000, resample_Quality_high);
  test_nearly_zero_bytes(1, resample_Quality_low);
  free(conversion.workspace);
}
