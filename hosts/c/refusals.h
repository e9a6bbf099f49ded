// Checks that a call is refused for the right reason, and changes nothing.
#include "harness.h"

// In each type of answer, `failed` has the same number.
#define IS_REFUSED(answer, reason) ((answer).kind == resample_ProgressOrRefusal_failed && (answer).failed.kind == (reason))

#define CHECK_REFUSED(call, reason)                                        \
  do {                                                                     \
    __auto_type answer = (call);                                           \
    CHECK(IS_REFUSED(answer, reason), "%s, for %d", #call, (int)(reason)); \
  } while (0)

// This is 20 ms at 44.1 kHz.
enum { frame = 882 };

// Ends the stream, converts and ends it again, with an input and an output of up to a frame of 16-bit
// samples. Each call has to be refused, and to leave every byte as it was.
static inline void check_calls_refused(Call *call, size_t samples, int reason) {
  static float history[resample_enough_history];
  memcpy(history, call->history.data, call->history.size * sizeof(float));
  uint8_t stream[sizeof call->stream];
  memcpy(stream, &call->stream, sizeof stream);
  int16_t input[frame], output[frame];
  memset(input, 0x11, sizeof input);
  memset(output, untouched, sizeof output);

  size_t size = samples * sizeof *input / bytes_per_unit(call->format);
  CHECK_REFUSED(try_finish(call, output, size), reason);
  CHECK_REFUSED(try_convert(call, input, size, output, size), reason);
  CHECK_REFUSED(try_finish(call, output, size), reason);

  CHECK(memcmp(stream, &call->stream, sizeof stream) == 0, "the stream changed");
  CHECK(memcmp(history, call->history.data, call->history.size * sizeof(float)) == 0, "the history changed");
  CHECK(is_filled(output, sizeof output, untouched), "the output changed");
}
