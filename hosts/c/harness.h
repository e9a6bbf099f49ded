// What the tests and the benchmark share. Each buffer is allocated at exactly the size that the
// library asks for.
#include "resample.h"
#include <stdio.h>
#include <stdlib.h>
#include <string.h>

#define CHECK(condition, ...)                                          \
  do {                                                                 \
    if (!(condition)) {                                                \
      fprintf(stderr, "%s:%d: %s: ", __FILE__, __LINE__, #condition); \
      fprintf(stderr, __VA_ARGS__);                                    \
      fputc('\n', stderr);                                             \
      exit(1);                                                         \
    }                                                                  \
  } while (0)

#define COUNT(array) (sizeof(array) / sizeof *(array))

// Each byte of a buffer is set to this before a call, to show what the call wrote.
enum { untouched = 0xa5 };

static inline bool is_filled(const void *memory, size_t size, uint8_t byte) {
  for (size_t i = 0; i < size; i++)
    if (((const uint8_t *)memory)[i] != byte) return false;
  return true;
}

typedef struct {
  uint32_t from, to;
  resample_Plan plan;
  float *workspace;
  size_t workspace_size;
} Conversion;

typedef enum { sample_stream, byte_stream } Kind;

// What a stream reads and writes. The sizes of its input and output are in units, which are samples or
// bytes, as its kind has them.
typedef struct {
  Kind kind;
  resample_Encoding input;
  uint32_t channels;
  resample_Encoding output;
} Format;

static const Format plain_samples = {sample_stream, resample_Encoding_signed_16, 1, resample_Encoding_signed_16};

static inline Format byte_format(resample_Encoding input, uint32_t channels, resample_Encoding output) {
  return (Format){byte_stream, input, channels, output};
}

static inline size_t width_of(resample_Encoding encoding) { return (size_t[]){2, 1, 1, 1, 3, 4, 4}[encoding]; }
static inline size_t bytes_per_unit(Format format) { return format.kind == sample_stream ? sizeof(int16_t) : 1; }
static inline size_t units_per_sample(Format format) { return width_of(format.output) / bytes_per_unit(format); }

static inline size_t units_per_frame(Format format) {
  return format.channels * width_of(format.input) / bytes_per_unit(format);
}

typedef struct {
  Format format;
  void *data;
  size_t size;
} Recording;

// A stream of either kind, with its buffers.
typedef struct {
  const Conversion *conversion;
  Format format;
  union {
    resample_Stream samples;
    resample_ByteStream bytes;
  } stream;
  resample_MutableF32Slice history;
} Call;

static inline void *allocate(size_t bytes) {
  void *memory;
  CHECK(posix_memalign(&memory, 64, bytes) == 0, "out of memory");
  return memory;
}

// Free its workspace afterward.
static inline Conversion plan_conversion(uint32_t from, uint32_t to, resample_Quality quality, size_t room) {
  float *workspace = allocate(room * sizeof(float));
  resample_PlanOrRefusal plan = resample_Plan_new(from, to, quality, (resample_MutableF32Slice){workspace, room});
  CHECK(plan.kind == resample_PlanOrRefusal_ok, "%u to %u", from, to);
  return (Conversion){from, to, plan.ok, workspace, (size_t)resample_Plan_workspace_size(&plan.ok)};
}

// Starts the call's stream, in the history that it has.
static inline void start_stream(Call *call) {
  const resample_Plan *plan = &call->conversion->plan;
  Format format = call->format;
  if (format.kind == sample_stream) {
    resample_StreamOrRefusal started = resample_Stream_new(plan, call->history);
    CHECK(started.kind == resample_StreamOrRefusal_ok, "refused");
    call->stream.samples = started.ok;
  } else {
    resample_ByteStreamOrRefusal started =
        resample_ByteStream_new(plan, call->history, format.input, format.channels, format.output);
    CHECK(started.kind == resample_ByteStreamOrRefusal_ok, "refused");
    call->stream.bytes = started.ok;
  }
}

// Free its history afterward.
static inline Call start_call(const Conversion *conversion, Format format) {
  size_t size = (size_t)resample_Plan_history_size(&conversion->plan);
  Call call = {.conversion = conversion, .format = format, .history = {allocate(size * sizeof(float)), size}};
  start_stream(&call);
  return call;
}

static inline resample_ProgressOrRefusal try_convert(Call *call, const void *input, size_t size, void *output, size_t room) {
  resample_F32Slice workspace = {call->conversion->workspace, call->conversion->workspace_size};
  if (call->format.kind == sample_stream)
    return resample_Stream_convert(&call->stream.samples, workspace, call->history, (resample_I16Slice){input, size},
                                   (resample_MutableI16Slice){output, room});
  return resample_ByteStream_convert(&call->stream.bytes, workspace, call->history, (resample_Bytes){input, size},
                                     (resample_MutableBytes){output, room});
}

static inline resample_ProgressOrRefusal try_finish(Call *call, void *output, size_t room) {
  resample_F32Slice workspace = {call->conversion->workspace, call->conversion->workspace_size};
  if (call->format.kind == sample_stream)
    return resample_Stream_finish(&call->stream.samples, workspace, call->history, (resample_MutableI16Slice){output, room});
  return resample_ByteStream_finish(&call->stream.bytes, workspace, call->history, (resample_MutableBytes){output, room});
}

static inline resample_Progress convert(Call *call, const void *input, size_t size, void *output, size_t room) {
  resample_ProgressOrRefusal step = try_convert(call, input, size, output, room);
  CHECK(step.kind == resample_ProgressOrRefusal_ok, "refused");
  return step.ok;
}

static inline resample_Progress finish(Call *call, void *output, size_t room) {
  resample_ProgressOrRefusal step = try_finish(call, output, room);
  CHECK(step.kind == resample_ProgressOrRefusal_ok, "refused");
  return step.ok;
}

static inline resample_Progress totals_of(const Call *call) {
  return call->format.kind == sample_stream ? resample_Stream_totals(&call->stream.samples)
                                            : resample_ByteStream_totals(&call->stream.bytes);
}

static inline size_t output_size(const Conversion *conversion, size_t input_size) {
  return (size_t)(((unsigned __int128)input_size * conversion->to + conversion->from - 1) / conversion->from);
}

// A recording, and what it converts to in one piece.
typedef struct {
  const Conversion *conversion;
  Recording recording;
  void *output;
  resample_Progress totals;
} Whole;

// Free its output afterward.
static inline Whole convert_whole(const Conversion *conversion, Recording recording) {
  Format format = recording.format;
  size_t due = output_size(conversion, recording.size / units_per_frame(format)) * units_per_sample(format);
  size_t room = due + 2, unit = bytes_per_unit(format);
  uint8_t *output = allocate(room * unit);
  Call call = start_call(conversion, format);
  resample_Progress body = convert(&call, recording.data, recording.size, output, room);
  size_t made = (size_t)body.produced;
  made += (size_t)finish(&call, output + made * unit, room - made).produced;

  resample_Progress totals = totals_of(&call);
  CHECK((size_t)body.consumed == recording.size && made == due, "%u to %u", conversion->from, conversion->to);
  CHECK(totals.consumed == body.consumed && (size_t)totals.produced == due, "other totals");
  free(call.history.data);
  return (Whole){conversion, recording, output, totals};
}

// Returns the samples that some samples convert to. Free them afterward.
static inline int16_t *convert_samples(const Conversion *conversion, int16_t *input, size_t size) {
  return convert_whole(conversion, (Recording){plain_samples, input, size}).output;
}

// Returns a repeatable random number below `limit`.
static inline uint32_t draw(uint64_t *seed, uint32_t limit) {
  *seed = *seed * 6364136223846793005u + 1442695040888963407u;
  return (uint32_t)((*seed >> 32) * limit >> 32);
}
