// Tests what only the built library shows: long recordings, the extreme rates, the edges of real
// buffers, and calls on several threads.
#include "pieces.h"
#include <math.h>

static int16_t *loud_noise(uint64_t seed, size_t size) {
  int16_t *samples = allocate(size * sizeof *samples);
  for (size_t i = 0; i < size; i++) samples[i] = (int16_t)((int)draw(&seed, 1 << 16) - 32768);
  return samples;
}

// Returns loud noise that's broken by long runs of digital silence, as a real prompt is, and by
// runs that are stuck at full scale.
static int16_t *prompt(uint64_t seed, size_t size) {
  int16_t *samples = loud_noise(seed, size);
  const int16_t levels[] = {0, 0, INT16_MAX, INT16_MIN};
  for (size_t at = 0; at < size; at += draw(&seed, 1 + (uint32_t)size / 8)) {
    size_t end = at + 1 + draw(&seed, 1 + (uint32_t)size / 2);
    int16_t level = levels[draw(&seed, COUNT(levels))];
    for (; at < end && at < size; at++) samples[at] = level;
  }
  return samples;
}

// Four calls share a plan at the same time, and each cuts the recording in its own way.
static void test_cuts_of(const Conversion *conversion, int16_t *input, size_t size) {
  Whole whole = convert_whole(conversion, (Recording){plain_samples, input, size});
  convert_on_threads((Whole[thread_count]){whole, whole, whole, whole}, conversion->to);
  free(whole.output);
}

static void test_silence(const Conversion *conversion, size_t size) {
  int16_t *input = memset(allocate(size * sizeof *input), 0, size * sizeof *input);
  int16_t *output = convert_samples(conversion, input, size);
  for (size_t i = 0; i < output_size(conversion, size); i++)
    CHECK(output[i] == 0, "%u to %u, at sample %zu", conversion->from, conversion->to, i);
  free(input);
  free(output);
}

static void test_cuts(uint32_t from, uint32_t to, resample_Quality quality, size_t room) {
  Conversion conversion = plan_conversion(from, to, quality, room);
  size_t size = to > from ? 1 + (size_t)(40000.0 * from / to) : 40000;
  int16_t *inputs[] = {loud_noise(from, size), prompt(from + to, size)};
  for (size_t i = 0; i < COUNT(inputs); i++) {
    test_cuts_of(&conversion, inputs[i], size);
    free(inputs[i]);
  }
  test_silence(&conversion, size);
  free(conversion.workspace);
}

// Plays a 1 kHz tone a second at a time. Its last second has to be in step with the ideal tone, to
// within the dither. A slip of a thousandth of a sample at 8 kHz would be 23 steps off.
static void test_no_drift(uint32_t from, uint32_t to, int seconds) {
  Conversion conversion = plan_conversion(from, to, resample_Quality_high, resample_ample_workspace);
  Call call = start_call(&conversion, plain_samples);
  int16_t *input = allocate(from * sizeof *input), *output = allocate((to + 1) * sizeof *output);
  for (uint32_t i = 0; i < from; i++) input[i] = (int16_t)lrint(30000 * sin(2 * M_PI * 1000 * i / from));

  int64_t made = 0, produced = 0;
  for (int second = 0; second < seconds; second++) {
    resample_Progress step = convert(&call, input, from, output, to + 1);
    CHECK(step.consumed == from, "in second %d", second);
    made += produced = step.produced;
  }
  for (int64_t i = 0; i < produced; i++) {
    double ideal = 30000 * sin(2 * M_PI * 1000 * (double)((made - produced + i) % to) / to);
    CHECK(fabs(output[i] - ideal) < 3, "%u to %u, at sample %lld", from, to, (long long)i);
  }

  made += finish(&call, output, to + 1).produced;
  resample_Progress totals = totals_of(&call);
  CHECK(made == (int64_t)seconds * to && totals.produced == made && totals.consumed == (int64_t)seconds * from,
        "%u to %u gave %lld", from, to, (long long)made);
  free(input);
  free(output);
  free(call.history.data);
  free(conversion.workspace);
}

// A step that's filtered without delay is at half its height at its own instant, and the filter is
// over within 72 outputs. That checks the timing and the gain of a cascade of 19 halvings.
static void test_long_cascade(void) {
  enum { from = 1000003, seconds = 150, height = 20000 };
  Conversion conversion = plan_conversion(from, 1, resample_Quality_high, resample_enough_workspace);
  Call call = start_call(&conversion, plain_samples);
  int16_t *input = allocate(from * sizeof *input), output[seconds + 1];
  for (size_t i = 0; i < from; i++) input[i] = height;

  size_t made = 0;
  for (int second = 0; second < seconds; second++)
    made += (size_t)convert(&call, input, from, output + made, COUNT(output) - made).produced;
  made += (size_t)finish(&call, output + made, COUNT(output) - made).produced;
  CHECK(made == seconds, "gave %zu", made);
  CHECK(abs(output[0] - height / 2) <= 1 && abs(output[75] - height) <= 1, "%d, %d", output[0], output[75]);

  // The step down at the end mirrors the step up.
  for (size_t i = 1; i < seconds; i++) CHECK(abs(output[i] - output[seconds - i]) <= 2, "at sample %zu", i);
  free(input);
  free(call.history.data);
  free(conversion.workspace);
}

// Damage that spares a buffer's mark isn't noticed. Whatever floats it leaves, the calls return and
// keep their counts.
static void test_damaged_buffers(void) {
  enum { mark = 16 };
  Conversion conversion = plan_conversion(48001, 8000, resample_Quality_low, resample_enough_workspace);
  Call call = start_call(&conversion, plain_samples);
  memset(conversion.workspace + mark, 0xff, (conversion.workspace_size - mark) * sizeof(float));
  memset(call.history.data + mark, 0x7f, (call.history.size - mark) * sizeof(float));

  int16_t *input = loud_noise(1, 48001), output[8001];
  convert(&call, input, 48001, output, COUNT(output));
  finish(&call, output, COUNT(output));
  resample_Progress totals = totals_of(&call);
  CHECK(totals.produced == 8000 && totals.clamped == 8000, "clamped %lld", (long long)totals.clamped);
  free(input);
  free(call.history.data);
  free(conversion.workspace);
}

int main(void) {
  const uint32_t rates[] = {8000, 11025, 16000, 22050, 44100, 48000, 192000};
  for (size_t from = 0; from < COUNT(rates); from++)
    for (size_t to = 0; to < COUNT(rates); to++)
      test_cuts(rates[from], rates[to], (resample_Quality)((from + to) % 3), resample_ample_workspace);

  uint64_t seed = 1;
  for (int i = 0; i < 300; i++) {
    uint32_t from = 1 + draw(&seed, UINT32_MAX >> draw(&seed, 32));
    uint32_t to = 1 + draw(&seed, from < 1 << 16 ? from << 16 >> draw(&seed, 17) : UINT32_MAX >> draw(&seed, 32));
    test_cuts(from, to, (resample_Quality)(i % 3), resample_enough_workspace);
  }
  test_cuts(UINT32_MAX, 1, resample_Quality_high, resample_enough_workspace);
  test_cuts(UINT32_MAX, UINT32_MAX - 1, resample_Quality_high, resample_enough_workspace);

  test_no_drift(44100, 8000, 3600);
  test_no_drift(48001, 8000, 3600);
  test_no_drift(8000, 44101, 600);
  test_long_cascade();
  test_damaged_buffers();
}
