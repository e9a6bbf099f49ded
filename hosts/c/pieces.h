// Converts a recording in pieces, with either kind of stream, and compares it with the whole.
#include "harness.h"
#include <pthread.h>
#include <sys/mman.h>
#include <unistd.h>

// The largest piece, in units. It's several of the library's blocks.
enum { largest_piece = 4096, thread_count = 4 };

typedef struct {
  const Whole *whole;
  uint64_t seed;
  // These are the sizes of the pieces, or 0 to draw each one.
  size_t size, room;
  // Each piece of the input and the output ends here, so it may start at any address.
  uint8_t *input_end, *output_end;
} Job;

// A drawn size is often tiny or zero.
static inline size_t piece_size(Job *job, size_t fixed) {
  return fixed ? fixed : draw(&job->seed, largest_piece >> draw(&job->seed, 13));
}

static inline void *convert_in_pieces(void *argument) {
  Job *job = argument;
  const Whole *whole = job->whole;
  const Conversion *conversion = whole->conversion;
  Recording recording = whole->recording;
  size_t unit = bytes_per_unit(recording.format);
  Call call = start_call(conversion, recording.format);
  resample_Progress sum = {0};
  while (sum.consumed < whole->totals.consumed || sum.produced < whole->totals.produced) {
    size_t taken = (size_t)sum.consumed, made = (size_t)sum.produced, left = recording.size - taken;
    size_t size = piece_size(job, job->size), room = piece_size(job, job->room);
    if (size > left) size = left;
    uint8_t *input = memcpy(job->input_end - size * unit, (uint8_t *)recording.data + taken * unit, size * unit);
    uint8_t *output = memset(job->output_end - room * unit, untouched, room * unit);

    resample_Progress step = left ? convert(&call, input, size, output, room) : finish(&call, output, room);
    size_t produced = (size_t)step.produced;
    CHECK(produced <= room && sum.produced + step.produced <= whole->totals.produced, "produced too much");
    CHECK(memcmp(output, (uint8_t *)whole->output + made * unit, produced * unit) == 0,
          "%u to %u, encoding %d, near unit %zu", conversion->from, conversion->to, recording.format.input, made);
    CHECK(is_filled(output + produced * unit, (room - produced) * unit, untouched), "wrote past what it produced");
    sum = (resample_Progress){sum.consumed + step.consumed, sum.produced + step.produced, sum.clamped + step.clamped};
  }

  int16_t spare[2];
  CHECK(finish(&call, spare, COUNT(spare)).produced == 0, "wrote too much");
  resample_Progress totals = totals_of(&call);
  CHECK(memcmp(&totals, &whole->totals, sizeof totals) == 0 && memcmp(&totals, &sum, sizeof sum) == 0, "other totals");
  free(call.history.data);
  return NULL;
}

// Returns the end of enough memory for any piece. Reading or writing past it is a fault.
static inline uint8_t *fenced_end(void) {
  size_t page = (size_t)sysconf(_SC_PAGESIZE), size = (largest_piece * sizeof(int16_t) + page - 1) / page * page;
  uint8_t *start = mmap(NULL, size + page, PROT_READ | PROT_WRITE, MAP_PRIVATE | MAP_ANONYMOUS, -1, 0);
  CHECK(start != MAP_FAILED && mprotect(start + size, page, PROT_NONE) == 0, "no memory");
  return start + size;
}

// Converts the recordings at the same time, each on a thread that draws its own sizes. Every piece
// ends against a fence.
static inline void convert_on_threads(const Whole wholes[thread_count], uint64_t seed) {
  static uint8_t *input_ends[thread_count], *output_ends[thread_count];
  pthread_t threads[thread_count];
  Job jobs[thread_count];
  for (size_t i = 0; i < thread_count; i++) {
    if (!input_ends[i]) {
      input_ends[i] = fenced_end();
      output_ends[i] = fenced_end();
    }
    jobs[i] = (Job){.whole = &wholes[i], .seed = seed + i, .input_end = input_ends[i], .output_end = output_ends[i]};
    CHECK(pthread_create(&threads[i], NULL, convert_in_pieces, &jobs[i]) == 0, "no thread");
  }
  for (size_t i = 0; i < thread_count; i++) pthread_join(threads[i], NULL);
}
