// Tests what a daemon's mistakes do, where only C can make them.
#include "harness.h"
#include <string.h>

static float workspace[resample_enough_workspace];

// A daemon reads its level from a setting, so it may be any number.
static void test_unknown_quality(void) {
  const int levels[] = {256, 3, -1};
  for (size_t i = 0; i < COUNT(levels); i++) {
    resample_PlanOrRefusal plan =
        resample_Plan_new(44100, 8000, levels[i], (resample_MutableF32Slice){workspace, COUNT(workspace)});
    CHECK(plan.kind == resample_PlanOrRefusal_failed, "level %d", levels[i]);
    CHECK(plan.failed.kind == resample_Refusal_unknown_quality, "level %d", levels[i]);
  }
}

// Whatever numbers it's given, planning returns. It succeeds exactly when they all make sense, and
// otherwise writes nothing.
static void test_any_numbers(void) {
  const uint32_t rates[] = {0, 1, 8000, 44100, INT32_MAX, UINT32_MAX};
  for (size_t from = 0; from < COUNT(rates); from++)
    for (size_t to = 0; to < COUNT(rates); to++)
      for (int bit = 0; bit < 64; bit++)
        for (int offset = -2; offset <= 2; offset++) {
          // These are around each place where a narrower type would wrap.
          int64_t level = (int64_t)((UINT64_C(1) << bit) + (uint64_t)offset);
          bool is_sound = rates[from] > 0 && rates[to] > 0 && 0 <= level && level <= 2;
          memset(workspace, 0, sizeof workspace);
          resample_PlanOrRefusal plan =
              resample_Plan_new(rates[from], rates[to], level, (resample_MutableF32Slice){workspace, COUNT(workspace)});
          CHECK((plan.kind == resample_PlanOrRefusal_ok) == is_sound, "%u to %u, level %lld", rates[from], rates[to],
                (long long)level);
          for (size_t i = 0; !is_sound && i < COUNT(workspace); i++) CHECK(workspace[i] == 0, "a refusal wrote");
        }
}

int main(void) {
  test_any_numbers();
  test_unknown_quality();
}
