// Tests the arguments that only C can pass: any number, any bytes, null buffers and overlaps.
#include "refusals.h"
#include <signal.h>
#include <sys/resource.h>
#include <sys/wait.h>
#include <unistd.h>

static float workspace[resample_enough_workspace];

// A daemon may keep these numbers in its logs and tables.
_Static_assert(resample_Refusal_zero_rate == 0 && resample_Refusal_workspace_too_small == 1 &&
                   resample_Refusal_history_too_small == 2 && resample_Refusal_already_ended == 3 &&
                   resample_Refusal_unknown_quality == 4 && resample_Refusal_wrong_workspace == 5 &&
                   resample_Refusal_wrong_history == 6 && resample_Refusal_unknown_encoding == 7 &&
                   resample_Refusal_bad_channel_count == 8 && resample_Refusal_never_made == 9,
               "a refusal's number has changed");
_Static_assert(resample_Encoding_signed_16 == 0 && resample_Encoding_a_law == 1 && resample_Encoding_mu_law == 2 &&
                   resample_Encoding_unsigned_8 == 3 && resample_Encoding_signed_24 == 4 &&
                   resample_Encoding_signed_32 == 5 && resample_Encoding_float_32 == 6,
               "an encoding's number has changed");

// A daemon reads its level from a setting, so it may be any number.
static void test_unknown_quality(void) {
  const int levels[] = {256, 3, -1};
  for (size_t i = 0; i < COUNT(levels); i++) {
    resample_PlanOrRefusal plan =
        resample_Plan_new(44100, 8000, levels[i], (resample_MutableF32Slice){workspace, COUNT(workspace)});
    CHECK(IS_REFUSED(plan, resample_Refusal_unknown_quality), "level %d", levels[i]);
  }
}

// Whatever numbers it's given, planning returns. It succeeds exactly when they all make sense, and
// otherwise writes nothing.
static void test_any_numbers(void) {
  const uint32_t rates[] = {0, 1, 8000, 44100, INT32_MAX, UINT32_MAX};
  for (size_t from = 0; from < COUNT(rates); from++)
    for (size_t to = 0; to < COUNT(rates); to++)
      for (int bit = 0; bit < 64; bit++)
        for (int offset = -2; offset <= 2; offset++) {
          // These are around each place where a narrower type would wrap.
          int64_t level = (int64_t)((UINT64_C(1) << bit) + (uint64_t)offset);
          bool is_valid = rates[from] > 0 && rates[to] > 0 && 0 <= level && level <= 2;
          memset(workspace, untouched, sizeof workspace);
          resample_PlanOrRefusal plan =
              resample_Plan_new(rates[from], rates[to], level, (resample_MutableF32Slice){workspace, COUNT(workspace)});
          CHECK((plan.kind == resample_PlanOrRefusal_ok) == is_valid, "%u to %u, level %lld", rates[from], rates[to],
                (long long)level);
          CHECK(is_valid || is_filled(workspace, sizeof workspace, untouched), "a refusal wrote");
        }
}

// Whatever numbers it's given, starting a byte stream returns. A refusal gives the first true reason,
// and writes nothing.
static void test_any_format(uint32_t from) {
  const int64_t numbers[] = {INT64_MIN, -256, -1, 0, 1, 2, 3, 6, 7, 8, 9, 256, 257, (INT64_C(1) << 32) + 1, INT64_MAX};
  Conversion conversion = plan_conversion(from, 8000, resample_Quality_high, resample_enough_workspace);
  static float history[resample_enough_history];
  for (size_t i = 0; i < COUNT(numbers); i++)
    for (size_t c = 0; c < COUNT(numbers); c++)
      for (size_t o = 0; o < COUNT(numbers); o++) {
        int64_t input = numbers[i], channels = numbers[c], output = numbers[o];
        int expected = input < 0 || input > 6 || output < 0 || output > 2 ? resample_Refusal_unknown_encoding
                       : channels < 1 || channels > 8                     ? resample_Refusal_bad_channel_count
                                                                          : -1;
        memset(history, untouched, sizeof history);
        resample_ByteStreamOrRefusal started = resample_ByteStream_new(
            &conversion.plan, (resample_MutableF32Slice){history, COUNT(history)}, input, channels, output);
        CHECK((started.kind == resample_ByteStreamOrRefusal_ok ? -1 : started.failed.kind) == expected,
              "%lld, %lld, %lld", (long long)input, (long long)channels, (long long)output);
        CHECK(expected == -1 || is_filled(history, sizeof history, untouched), "a refusal wrote");
      }
  free(conversion.workspace);
}

static void test_null_buffers(void) {
  resample_PlanOrRefusal asked = resample_Plan_new(44100, 8000, resample_Quality_high, (resample_MutableF32Slice){0});
  CHECK(IS_REFUSED(asked, resample_Refusal_workspace_too_small), "no size was named");

  Conversion conversion = plan_conversion(44100, 8000, resample_Quality_high, (size_t)asked.failed.workspace_too_small);
  Call call = start_call(&conversion, plain_samples);
  int16_t input[441] = {0}, output[81];
  CHECK(convert(&call, NULL, 0, NULL, 0).consumed == 0, "consumed nothing");
  CHECK(convert(&call, input, COUNT(input), NULL, 0).consumed == COUNT(input), "it fits in the history");
  CHECK(finish(&call, NULL, 0).produced == 0 && finish(&call, output, COUNT(output)).produced == 80, "lost samples");
  free(call.history.data);

  Call bytes = start_call(&conversion, byte_format(resample_Encoding_signed_24, 2, resample_Encoding_a_law));
  CHECK(convert(&bytes, NULL, 0, NULL, 0).consumed == 0, "consumed nothing");
  CHECK(convert(&bytes, (uint8_t[7]){0}, 7, NULL, 0).consumed == 7, "it fits in the history");
  CHECK(finish(&bytes, NULL, 0).produced == 0 && finish(&bytes, (uint8_t[2]){0}, 2).produced == 1, "lost it");
  free(bytes.history.data);
  free(conversion.workspace);
}

// Stet's own tests can't make these, since it has only one NaN.
static void test_filled_buffers(void) {
  for (int byte = 0; byte <= 0xff; byte++) {
    Conversion conversion = plan_conversion(44100, 8000, resample_Quality_high, resample_ample_workspace);
    Call call = start_call(&conversion, plain_samples);
    memset(call.history.data, byte, call.history.size * sizeof(float));
    check_calls_refused(&call, frame, resample_Refusal_wrong_history);
    memset(conversion.workspace, byte, conversion.workspace_size * sizeof(float));
    check_calls_refused(&call, frame, resample_Refusal_wrong_workspace);
    free(call.history.data);
    free(conversion.workspace);
  }
}

// Forks a child that can abort quietly.
static pid_t start_child(void) {
  pid_t child = fork();
  CHECK(child >= 0, "no process");
  if (child == 0) {
    setrlimit(RLIMIT_CORE, &(struct rlimit){0, 0});
    close(STDERR_FILENO);
  }
  return child;
}

// Ends the child, and in the parent returns true if it was aborted before it got here.
static bool was_aborted(pid_t child) {
  if (child == 0) _exit(0);

  int status;
  CHECK(waitpid(child, &status, 0) == child, "lost the child");
  CHECK(status == 0 || (WIFSIGNALED(status) && WTERMSIG(status) == SIGABRT), "status %d", status);
  return status != 0;
}

static bool aborts(Call call, const void *input, void *output, size_t size) {
  pid_t child = start_child();
  if (child == 0) convert(&call, input, size, output, size);
  return was_aborted(child);
}

// The proofs take it that buffers are apart, so an overlap must never reach the proved code.
static void test_overlaps(void) {
  enum { size = 320 };
  int16_t samples[2 * size] = {0};
  Conversion whole = plan_conversion(16000, 8000, resample_Quality_high, resample_enough_workspace);
  Call call = start_call(&whole, plain_samples);
  CHECK(!aborts(call, samples, samples + size, size), "side by side");
  CHECK(aborts(call, samples, samples + size - 1, size), "one sample shared");
  CHECK(aborts(call, samples, samples, size), "in place");
  free(call.history.data);

  uint8_t bytes[2 * size] = {0};
  Call line = start_call(&whole, byte_format(resample_Encoding_mu_law, 1, resample_Encoding_a_law));
  CHECK(!aborts(line, bytes, bytes + size, size), "bytes side by side");
  CHECK(aborts(line, bytes, bytes + size - 1, size), "one byte shared");
  free(line.history.data);

  // A history can lie in the rest of the workspace, if calls are passed just the plan's part.
  call.history.data = whole.workspace + whole.workspace_size;
  start_stream(&call);
  CHECK(!aborts(call, samples, samples + size, size), "the plan's part of the workspace");
  whole.workspace_size = resample_enough_workspace;
  CHECK(aborts(call, samples, samples + size, size), "all of the workspace");
  free(whole.workspace);
}

// Equal rates use neither buffer, but an overlap still aborts, unless the sizes are zero.
static void test_overlap_at_equal_rates(void) {
  float spare[4];
  const int16_t input[] = {0, 5, 0, 0, -5};
  int16_t output[COUNT(input) + 1];
  resample_Plan plan = resample_Plan_new(8000, 8000, resample_Quality_high, (resample_MutableF32Slice){0}).ok;
  Conversion conversion = {8000, 8000, plan, spare, COUNT(spare)};
  Call call = {.conversion = &conversion, .format = plain_samples, .history = {spare, COUNT(spare)}};
  start_stream(&call);
  CHECK(aborts(call, input, output, COUNT(input)), "one spare array as both");

  conversion.workspace_size = call.history.size = 0;
  CHECK(convert(&call, input, COUNT(input), output, COUNT(output)).produced == COUNT(input), "lost samples");
  CHECK(finish(&call, output + COUNT(input), 1).produced == 0, "gave more");
  CHECK(memcmp(output, input, sizeof input) == 0, "the samples changed");
}

int main(void) {
  test_any_numbers();
  test_unknown_quality();
  test_any_format(8000);
  test_any_format(44100);
  test_null_buffers();
  test_filled_buffers();
  test_overlaps();
  test_overlap_at_equal_rates();
}
