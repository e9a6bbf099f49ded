// Tests what a daemon's mistakes do, where only C can make them.
#include "harness.h"

static float workspace[resample_enough_workspace];

// A daemon reads its level from a setting, so it may be any number.
static void test_unknown_quality(void) {
  const int levels[] = {256, 3, -1};
  for (size_t i = 0; i < COUNT(levels); i++) {
    resample_PlanOrRefusal plan =
        resample_Plan_new(44100, 8000, levels[i], (resample_MutableF32Slice){workspace, COUNT(workspace)});
    CHECK(plan.kind == resample_PlanOrRefusal_failed, "level %d", levels[i]);
  }
}

int main(void) {
  test_unknown_quality();
}
