// Tests plans and streams that are all zero bytes, as they are in a call's record from calloc.
#include "refusals.h"

static bool is_nothing(resample_Progress totals) { return !totals.consumed && !totals.produced && !totals.clamped; }

// Returns a call whose stream is all zero bytes. Its history is untouched, and shared by all such calls.
static Call never_started(const Conversion *conversion, Format format) {
  static float history[resample_enough_history];
  memset(history, untouched, sizeof history);
  Call call = {.conversion = conversion, .format = format, .history = {history, COUNT(history)}};
  memset(&call.stream, 0, sizeof call.stream);
  return call;
}

// The stream is refused with good buffers, and then with ones of size zero.
static void test_hanging_up_early(Conversion conversion, Format format) {
  Call call = never_started(&conversion, format);
  check_calls_refused(&call, frame, resample_Refusal_never_made);
  conversion.workspace_size = call.history.size = 0;
  check_calls_refused(&call, 0, resample_Refusal_never_made);

  CHECK(is_nothing(totals_of(&call)), "it has totals");
  CHECK(is_filled(call.history.data, resample_enough_history * sizeof(float), untouched), "the history changed");
}

// The history that's passed belongs to a running stream, which mustn't notice.
static void test_plan_that_was_never_made(const Conversion *conversion) {
  resample_Plan plan = {0};
  CHECK(resample_Plan_workspace_size(&plan) == 0 && resample_Plan_history_size(&plan) == 0, "it has a size");

  int16_t input[2 * frame], output[321];
  uint64_t seed = 1;
  for (size_t i = 0; i < COUNT(input); i++) input[i] = (int16_t)draw(&seed, 20000);
  Call call = start_call(conversion, plain_samples);
  size_t made = (size_t)convert(&call, input, frame, output, COUNT(output)).produced;

  CHECK_REFUSED(resample_Stream_new(&plan, call.history), resample_Refusal_never_made);
  CHECK_REFUSED(resample_ByteStream_new(&plan, call.history, resample_Encoding_signed_16, 1, resample_Encoding_a_law),
                resample_Refusal_never_made);
  CHECK_REFUSED(resample_ByteStream_new(&plan, call.history, 99, 0, 99), resample_Refusal_never_made);

  made += (size_t)convert(&call, input + frame, frame, output + made, COUNT(output) - made).produced;
  made += (size_t)finish(&call, output + made, COUNT(output) - made).produced;
  int16_t *expected = convert_samples(conversion, input, COUNT(input));
  CHECK(made == 320 && memcmp(output, expected, made * sizeof *output) == 0, "the running stream was disturbed");
  free(expected);
  free(call.history.data);
}

static void test_starting_afterward(const Conversion *conversion) {
  int16_t input[441] = {0}, output[81];
  memset(output, untouched, sizeof output);
  Call call = never_started(conversion, plain_samples);
  CHECK_REFUSED(try_finish(&call, output, COUNT(output)), resample_Refusal_never_made);

  start_stream(&call);
  size_t made = (size_t)convert(&call, input, COUNT(input), output, COUNT(output)).produced;
  made += (size_t)finish(&call, output + made, COUNT(output) - made).produced;
  CHECK(made == 80 && is_filled(output, made * sizeof *output, 0), "it gave %zu samples", made);
  CHECK_REFUSED(try_convert(&call, input, 1, output, COUNT(output)), resample_Refusal_already_ended);
}

// Of all that the library makes, these have the fewest bytes that aren't zero.
static void test_nearly_zero_bytes(uint32_t rate, resample_Quality quality) {
  Conversion conversion = plan_conversion(rate, rate, quality, 0);
  Call call = start_call(&conversion, plain_samples);
  CHECK(is_nothing(finish(&call, NULL, 0)), "a stream gave something");
  Call line = start_call(&conversion, byte_format(resample_Encoding_signed_16, 1, resample_Encoding_signed_16));
  CHECK(is_nothing(finish(&line, NULL, 0)), "a byte stream gave something");
  free(line.history.data);
  free(call.history.data);
  free(conversion.workspace);
}

int main(void) {
  Conversion conversion = plan_conversion(44100, 8000, resample_Quality_high, resample_ample_workspace);
  test_hanging_up_early(conversion, plain_samples);
  test_hanging_up_early(conversion, byte_format(resample_Encoding_signed_16, 1, resample_Encoding_signed_16));
  test_plan_that_was_never_made(&conversion);
  test_starting_afterward(&conversion);
  test_nearly_zero_bytes(8000, resample_Quality_high);
  test_nearly_zero_bytes(1, resample_Quality_low);
  free(conversion.workspace);
}
