// Tests the arguments that only C can pass: any number, any bytes, null buffers and overlaps.
#include "harness.h"
#include <signal.h>
#include <string.h>
#include <sys/resource.h>
#include <sys/wait.h>
#include <unistd.h>

static float workspace[resample_enough_workspace];

// A daemon may keep these numbers in its logs and tables.
_Static_assert(resample_Refusal_zero_rate == 0 && resample_Refusal_workspace_too_small == 1 &&
                   resample_Refusal_history_too_small == 2 && resample_Refusal_already_ended == 3 &&
                   resample_Refusal_unknown_quality == 4 && resample_Refusal_wrong_workspace == 5 &&
                   resample_Refusal_wrong_history == 6,
               "a refusal's number has changed");

// A daemon reads its level from a setting, so it may be any number.
static void test_unknown_quality(void) {
  const int levels[] = {256, 3, -1};
  for (size_t i = 0; i < COUNT(levels); i++) {
    resample_PlanOrRefusal plan =
        resample_Plan_new(44100, 8000, levels[i], (resample_MutableF32Slice){workspace, COUNT(workspace)});
    CHECK(plan.kind == resample_PlanOrRefusal_failed, "level %d", levels[i]);
    CHECK(plan.failed.kind == resample_Refusal_unknown_quality, "level %d", levels[i]);
  }
}

// Whatever numbers it's given, planning returns. It succeeds exactly when they all make sense, and
// otherwise writes nothing.
static void test_any_numbers(void) {
  const uint32_t rates[] = {0, 1, 8000, 44100, INT32_MAX, UINT32_MAX};
  for (size_t from = 0; from < COUNT(rates); from++)
    for (size_t to = 0; to < COUNT(rates); to++)
      for (int bit = 0; bit < 64; bit++)
        for (int offset = -2; offset <= 2; offset++) {
          // These are around each place where a narrower type would wrap.
          int64_t level = (int64_t)((UINT64_C(1) << bit) + (uint64_t)offset);
          bool is_sound = rates[from] > 0 && rates[to] > 0 && 0 <= level && level <= 2;
          memset(workspace, 0, sizeof workspace);
          resample_PlanOrRefusal plan =
              resample_Plan_new(rates[from], rates[to], level, (resample_MutableF32Slice){workspace, COUNT(workspace)});
          CHECK((plan.kind == resample_PlanOrRefusal_ok) == is_sound, "%u to %u, level %lld", rates[from], rates[to],
                (long long)level);
          for (size_t i = 0; !is_sound && i < COUNT(workspace); i++) CHECK(workspace[i] == 0, "a refusal wrote");
        }
}

static void test_null_buffers(void) {
  resample_PlanOrRefusal asked = resample_Plan_new(44100, 8000, resample_Quality_high, (resample_MutableF32Slice){0});
  CHECK(asked.kind == resample_PlanOrRefusal_failed && asked.failed.kind == resample_Refusal_workspace_too_small,
        "no size was named");

  Conversion conversion = plan_conversion(44100, 8000, resample_Quality_high, (size_t)asked.failed.workspace_too_small);
  Call call = start_call(&conversion);
  int16_t input[441] = {0}, output[81];
  CHECK(convert(&call, NULL, 0, NULL, 0).consumed == 0, "consumed nothing");
  CHECK(convert(&call, input, COUNT(input), NULL, 0).consumed == COUNT(input), "it fits in the history");
  CHECK(finish(&call, NULL, 0).produced == 0 && finish(&call, output, COUNT(output)).produced == 80, "lost samples");
  free(call.history.data);
  free(conversion.workspace);
}

// Both `convert` and `finish` have to be refused, and leave every byte as it was.
static void check_refusal(Call *call, int reason) {
  static float history[resample_enough_history];
  memcpy(history, call->history.data, call->history.size * sizeof(float));
  resample_Stream stream = call->stream;
  resample_F32Slice filters = {call->conversion->workspace, call->conversion->workspace_size};
  int16_t input[882] = {0}, output[160];
  for (size_t i = 0; i < COUNT(output); i++) output[i] = 12345;
  resample_MutableI16Slice room = {output, COUNT(output)};

  resample_ProgressOrRefusal step =
      resample_Stream_convert(&call->stream, filters, call->history, (resample_I16Slice){input, COUNT(input)}, room);
  CHECK(step.kind == resample_ProgressOrRefusal_failed && step.failed.kind == reason, "convert, for %d", reason);
  step = resample_Stream_finish(&call->stream, filters, call->history, room);
  CHECK(step.kind == resample_ProgressOrRefusal_failed && step.failed.kind == reason, "finish, for %d", reason);

  CHECK(memcmp(&stream, &call->stream, sizeof stream) == 0, "the stream changed");
  CHECK(memcmp(history, call->history.data, call->history.size * sizeof(float)) == 0, "the history changed");
  for (size_t i = 0; i < COUNT(output); i++) CHECK(output[i] == 12345, "the output changed");
}

// Stet's own tests can't make these, since it has only one NaN.
static void test_filled_buffers(void) {
  for (int byte = 0; byte <= 0xff; byte++) {
    Conversion conversion = plan_conversion(44100, 8000, resample_Quality_high, resample_ample_workspace);
    Call call = start_call(&conversion);
    memset(call.history.data, byte, call.history.size * sizeof(float));
    check_refusal(&call, resample_Refusal_wrong_history);
    memset(conversion.workspace, byte, conversion.workspace_size * sizeof(float));
    check_refusal(&call, resample_Refusal_wrong_workspace);
    free(call.history.data);
    free(conversion.workspace);
  }
}

// Makes a call of `convert` in a child process, and returns true if that was aborted.
static bool aborts(Call call, const int16_t *input, int16_t *output, size_t size) {
  pid_t child = fork();
  CHECK(child >= 0, "no process");
  if (child == 0) {
    setrlimit(RLIMIT_CORE, &(struct rlimit){0, 0});
    close(STDERR_FILENO);
    convert(&call, input, size, output, size);
    _exit(0);
  }

  int status;
  CHECK(waitpid(child, &status, 0) == child, "lost the child");
  CHECK(status == 0 || (WIFSIGNALED(status) && WTERMSIG(status) == SIGABRT), "status %d", status);
  return status != 0;
}

// The proofs take it that buffers are apart, so an overlap must never reach the proved code.
static void test_overlaps(void) {
  enum { size = 320 };
  int16_t samples[2 * size] = {0};
  Conversion whole = plan_conversion(16000, 8000, resample_Quality_high, resample_enough_workspace);
  Call call = start_call(&whole);
  CHECK(!aborts(call, samples, samples + size, size), "side by side");
  CHECK(aborts(call, samples, samples + size - 1, size), "one sample shared");
  CHECK(aborts(call, samples, samples, size), "in place");
  free(call.history.data);

  // A history can lie in the rest of the workspace, if calls are passed just the plan's part.
  call.history.data = whole.workspace + whole.workspace_size;
  call.stream = resample_Stream_new(&whole.plan, call.history).ok;
  CHECK(!aborts(call, samples, samples + size, size), "the plan's part of the workspace");
  whole.workspace_size = resample_enough_workspace;
  CHECK(aborts(call, samples, samples + size, size), "all of the workspace");
  free(whole.workspace);
}

int main(void) {
  test_any_numbers();
  test_unknown_quality();
  test_null_buffers();
  test_filled_buffers();
  test_overlaps();
}
