// What the tests and the benchmark share. Each buffer is allocated at exactly the size that the
// library asks for.
#include "resample.h"
#include <stdio.h>
#include <stdlib.h>

#define CHECK(condition, ...)                                          \
  do {                                                                 \
    if (!(condition)) {                                                \
      fprintf(stderr, "%s:%d: %s: ", __FILE__, __LINE__, #condition); \
      fprintf(stderr, __VA_ARGS__);                                    \
      fputc('\n', stderr);                                             \
      exit(1);                                                         \
    }                                                                  \
  } while (0)

#define COUNT(array) (sizeof(array) / sizeof *(array))

typedef struct {
  uint32_t from, to;
  resample_Plan plan;
  float *workspace;
  size_t workspace_size;
} Conversion;

typedef struct {
  const Conversion *conversion;
  resample_Stream stream;
  resample_MutableF32Slice history;
} Call;

static inline void *allocate(size_t bytes) {
  void *memory;
  CHECK(posix_memalign(&memory, 64, bytes) == 0, "out of memory");
  return memory;
}

// Free its workspace afterward.
static inline Conversion plan_conversion(uint32_t from, uint32_t to, resample_Quality quality, size_t room) {
  float *workspace = allocate(room * sizeof(float));
  resample_PlanOrRefusal plan = resample_Plan_new(from, to, quality, (resample_MutableF32Slice){workspace, room});
  CHECK(plan.kind == resample_PlanOrRefusal_ok, "%u to %u", from, to);
  return (Conversion){from, to, plan.ok, workspace, (size_t)resample_Plan_workspace_size(&plan.ok)};
}

// Free its history afterward.
static inline Call start_call(const Conversion *conversion) {
  size_t size = (size_t)resample_Plan_history_size(&conversion->plan);
  resample_MutableF32Slice history = {allocate(size * sizeof(float)), size};
  resample_StreamOrRefusal started = resample_Stream_new(&conversion->plan, history);
  CHECK(started.kind == resample_StreamOrRefusal_ok, "refused");
  return (Call){conversion, started.ok, history};
}

static inline resample_Progress convert(Call *call, const int16_t *input, size_t size, int16_t *output, size_t room) {
  resample_F32Slice workspace = {call->conversion->workspace, call->conversion->workspace_size};
  resample_ProgressOrRefusal step = resample_Stream_convert(
      &call->stream, workspace, call->history, (resample_I16Slice){input, size}, (resample_MutableI16Slice){output, room});
  CHECK(step.kind == resample_ProgressOrRefusal_ok, "refused");
  return step.ok;
}

static inline resample_Progress finish(Call *call, int16_t *output, size_t room) {
  resample_F32Slice workspace = {call->conversion->workspace, call->conversion->workspace_size};
  resample_ProgressOrRefusal step =
      resample_Stream_finish(&call->stream, workspace, call->history, (resample_MutableI16Slice){output, room});
  CHECK(step.kind == resample_ProgressOrRefusal_ok, "refused");
  return step.ok;
}

// What a byte stream reads and writes.
typedef struct {
  resample_Encoding input;
  uint32_t channels;
  resample_Encoding output;
} Format;

static inline size_t width_of(resample_Encoding encoding) { return (size_t[]){2, 1, 1, 1, 3, 4, 4}[encoding]; }

typedef struct {
  const Conversion *conversion;
  resample_ByteStream stream;
  resample_MutableF32Slice history;
} ByteCall;

// Free its history afterward.
static inline ByteCall start_byte_call(const Conversion *conversion, Format format) {
  size_t size = (size_t)resample_Plan_history_size(&conversion->plan);
  resample_MutableF32Slice history = {allocate(size * sizeof(float)), size};
  resample_ByteStreamOrRefusal started =
      resample_ByteStream_new(&conversion->plan, history, format.input, format.channels, format.output);
  CHECK(started.kind == resample_ByteStreamOrRefusal_ok, "refused");
  return (ByteCall){conversion, started.ok, history};
}

static inline resample_Progress convert_bytes(ByteCall *call, const uint8_t *input, size_t size, uint8_t *output,
                                              size_t room) {
  resample_F32Slice workspace = {call->conversion->workspace, call->conversion->workspace_size};
  resample_ProgressOrRefusal step = resample_ByteStream_convert(
      &call->stream, workspace, call->history, (resample_Bytes){input, size}, (resample_MutableBytes){output, room});
  CHECK(step.kind == resample_ProgressOrRefusal_ok, "refused");
  return step.ok;
}

static inline resample_Progress finish_bytes(ByteCall *call, uint8_t *output, size_t room) {
  resample_F32Slice workspace = {call->conversion->workspace, call->conversion->workspace_size};
  resample_ProgressOrRefusal step =
      resample_ByteStream_finish(&call->stream, workspace, call->history, (resample_MutableBytes){output, room});
  CHECK(step.kind == resample_ProgressOrRefusal_ok, "refused");
  return step.ok;
}

static inline size_t output_size(const Conversion *conversion, size_t input_size) {
  return (size_t)(((unsigned __int128)input_size * conversion->to + conversion->from - 1) / conversion->from);
}

// Converts a whole recording in one piece. Free the result afterward.
static inline int16_t *convert_whole(const Conversion *conversion, const int16_t *input, size_t size) {
  size_t expected = output_size(conversion, size);
  int16_t *output = allocate((expected + 1) * sizeof *output);
  Call call = start_call(conversion);
  resample_Progress body = convert(&call, input, size, output, expected + 1);
  size_t made = (size_t)body.produced;
  made += (size_t)finish(&call, output + made, expected + 1 - made).produced;
  CHECK((size_t)body.consumed == size && made == expected, "%u to %u", conversion->from, conversion->to);
  free(call.history.data);
  return output;
}

// Returns a repeatable random number below `limit`.
static inline uint32_t draw(uint64_t *seed, uint32_t limit) {
  *seed = *seed * 6364136223846793005u + 1442695040888963407u;
  return (uint32_t)((*seed >> 32) * limit >> 32);
}
