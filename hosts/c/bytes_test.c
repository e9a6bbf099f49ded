// Tests what only the built library shows of byte streams: odd addresses, the edges of real buffers,
// long recordings, and calls on several threads.
#include "harness.h"
#include <math.h>
#include <pthread.h>
#include <sys/mman.h>
#include <unistd.h>

enum { most = 4096 };

// Returns the end of `most` bytes of memory. Reading or writing past it is a fault.
static uint8_t *fenced_end(void) {
  size_t page = (size_t)sysconf(_SC_PAGESIZE), size = (most + page - 1) / page * page;
  uint8_t *start = mmap(NULL, size + page, PROT_READ | PROT_WRITE, MAP_PRIVATE | MAP_ANONYMOUS, -1, 0);
  CHECK(start != MAP_FAILED && mprotect(start + size, page, PROT_NONE) == 0, "no memory");
  return start + size;
}

// A recording, and what it converts to in one piece.
typedef struct {
  const Conversion *conversion;
  Format format;
  const uint8_t *input;
  size_t size;
  uint8_t *output;
  resample_Progress totals;
} Whole;

// Free its output afterward.
static Whole convert_whole_bytes(const Conversion *conversion, Format format, const uint8_t *input, size_t size) {
  size_t frames = size / units_per_frame(format);
  size_t due = output_size(conversion, frames) * width_of(format.output);
  uint8_t *output = allocate(due + 2);
  Call call = start_call(conversion, format);
  size_t made = (size_t)convert(&call, input, size, output, due + 2).produced;
  finish(&call, output + made, due + 2 - made);
  resample_Progress totals = totals_of(&call);
  CHECK((size_t)totals.consumed == size && (size_t)totals.produced == due, "%u to %u", conversion->from, conversion->to);
  free(call.history.data);
  return (Whole){conversion, format, input, size, output, totals};
}

// Each piece of the input and the output ends at its fence, so it may start at any address.
typedef struct {
  const Whole *whole;
  uint8_t *input_end, *output_end;
  uint64_t seed;
  // These are the sizes of the pieces, or 0 to draw each one.
  size_t size, room;
} Job;

static size_t piece_size(Job *job, size_t fixed) { return fixed ? fixed : draw(&job->seed, 1u << draw(&job->seed, 13)); }

static void *convert_in_pieces(void *argument) {
  Job *job = argument;
  const Whole *whole = job->whole;
  Call call = start_call(whole->conversion, whole->format);
  resample_Progress sum = {0};
  while (sum.consumed < whole->totals.consumed || sum.produced < whole->totals.produced) {
    size_t size = piece_size(job, job->size), room = piece_size(job, job->room);
    size_t left = whole->size - (size_t)sum.consumed;
    if (size > left) size = left;
    uint8_t *input = memcpy(job->input_end - size, whole->input + sum.consumed, size);
    uint8_t *output = memset(job->output_end - room, untouched, room);

    resample_Progress step = left ? convert(&call, input, size, output, room) : finish(&call, output, room);
    size_t produced = (size_t)step.produced;
    CHECK(produced <= room && sum.produced + step.produced <= whole->totals.produced, "produced too much");
    CHECK(memcmp(output, whole->output + sum.produced, produced) == 0, "encoding %d, near byte %lld",
          whole->format.input, (long long)sum.produced);
    for (size_t i = produced; i < room; i++) CHECK(output[i] == untouched, "wrote past what it produced");
    sum = (resample_Progress){sum.consumed + step.consumed, sum.produced + step.produced, sum.clamped + step.clamped};
  }

  resample_Progress totals = totals_of(&call);
  CHECK(memcmp(&totals, &whole->totals, sizeof totals) == 0 && memcmp(&totals, &sum, sizeof sum) == 0, "other totals");
  free(call.history.data);
  return NULL;
}

static Job jobs[4];

// Four calls of different formats share a plan at the same time. As floats, random bytes are of every
// size, with every kind of NaN.
static void test_cuts(uint32_t from, uint32_t to) {
  Conversion conversion = plan_conversion(from, to, resample_Quality_low, resample_enough_workspace);
  uint64_t seed = from;
  static uint8_t input[20011];
  for (size_t i = 0; i < sizeof input; i++) input[i] = (uint8_t)draw(&seed, 256);

  for (uint32_t first = 0; first < 7 * 8 * 3; first += COUNT(jobs)) {
    Whole wholes[COUNT(jobs)];
    pthread_t threads[COUNT(jobs)];
    for (uint32_t i = 0; i < COUNT(jobs); i++) {
      uint32_t number = first + i;
      Format format = byte_format((resample_Encoding)(number % 7), 1 + number / 7 % 8, (resample_Encoding)(number / 56));
      wholes[i] = convert_whole_bytes(&conversion, format, input, sizeof input);
      jobs[i] = (Job){&wholes[i], jobs[i].input_end, jobs[i].output_end, seed + number, 0, 0};
    }
    for (size_t i = 0; i < COUNT(jobs); i++)
      CHECK(pthread_create(&threads[i], NULL, convert_in_pieces, &jobs[i]) == 0, "no thread");
    for (size_t i = 0; i < COUNT(jobs); i++) {
      pthread_join(threads[i], NULL);
      free(wholes[i].output);
    }
  }
  free(conversion.workspace);
}

static const Format studio = {byte_stream, resample_Encoding_signed_24, 2, resample_Encoding_a_law};

// A second of a 1 kHz tone at 44.1 kHz, as 16-bit samples and as stereo 24-bit frames.
static int16_t tone[44100];
static uint8_t frames[6 * COUNT(tone)];

static void make_tone(void) {
  for (size_t i = 0; i < COUNT(tone); i++) {
    tone[i] = (int16_t)lrint(10000 * sin(2 * M_PI * 1000 * (double)i / 44100));
    uint8_t low = (uint8_t)tone[i], high = (uint8_t)((uint16_t)tone[i] >> 8);
    memcpy(frames + 6 * i, (uint8_t[]){0, low, high, 0, low, high}, 6);
  }
}

static void test_studio_prompt(void) {
  Conversion conversion = plan_conversion(44100, 8000, resample_Quality_high, resample_ample_workspace);
  Whole whole = convert_whole_bytes(&conversion, studio, frames, sizeof frames);
  CHECK(whole.totals.consumed == 264600 && whole.totals.produced == 8000, "other totals");

  const size_t sizes[] = {1, 7, 4096}, rooms[] = {1, 160};
  for (size_t size = 0; size < COUNT(sizes); size++)
    for (size_t room = 0; room < COUNT(rooms); room++) {
      // Whatever its size, each piece starts at an odd address.
      static _Alignas(2) uint8_t input[1 + most], output[1 + most];
      convert_in_pieces(&(Job){&whole, input + 1 + sizes[size], output + 1 + rooms[room], 0, sizes[size], rooms[room]});
    }
  free(whole.output);
  free(conversion.workspace);
}

// An hour of the tone, in pieces that end inside a frame, gives just what its 16-bit samples do.
static void test_long_recording(void) {
  Conversion conversion = plan_conversion(44100, 8000, resample_Quality_high, resample_ample_workspace);
  Call plain = start_call(&conversion, plain_samples);
  Call call = start_call(&conversion, byte_format(resample_Encoding_signed_24, 2, resample_Encoding_signed_16));
  static int16_t expected[8001];
  static uint8_t output[2 * COUNT(expected)];
  for (size_t second = 0; second < 3600; second++) {
    size_t due = (size_t)convert(&plain, tone, COUNT(tone), expected, COUNT(expected)).produced, cut = 71 * second;
    size_t made = (size_t)convert(&call, frames, cut, output, sizeof output).produced;
    made += (size_t)convert(&call, frames + cut, sizeof frames - cut, output + made, sizeof output - made).produced;
    CHECK(made == 2 * due, "in second %zu", second);
    for (size_t i = 0; i < due; i++)
      CHECK((output[2 * i] | output[2 * i + 1] << 8) == (uint16_t)expected[i], "in second %zu", second);
  }
  free(plain.history.data);
  free(call.history.data);
  free(conversion.workspace);
}

int main(void) {
  for (size_t i = 0; i < COUNT(jobs); i++) jobs[i] = (Job){.input_end = fenced_end(), .output_end = fenced_end()};
  const uint32_t pairs[][2] = {{8000, 8000}, {44100, 8000}, {192000, 8000}, {8000, 44101}, {UINT32_MAX, 1}};
  for (size_t i = 0; i < COUNT(pairs); i++) test_cuts(pairs[i][0], pairs[i][1]);

  make_tone();
  test_studio_prompt();
  test_long_recording();
}
