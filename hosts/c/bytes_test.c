// Tests what only the built library shows of byte streams: odd addresses, the edges of real buffers,
// long recordings, and calls on several threads.
#include "pieces.h"
#include <math.h>

// Four calls of different formats share a plan at the same time. As floats, random bytes are of every
// size, with every kind of NaN.
static void test_cuts(uint32_t from, uint32_t to) {
  Conversion conversion = plan_conversion(from, to, resample_Quality_low, resample_enough_workspace);
  uint64_t seed = from;
  static uint8_t input[20011];
  for (size_t i = 0; i < sizeof input; i++) input[i] = (uint8_t)draw(&seed, 256);

  for (uint32_t first = 0; first < 7 * 8 * 3; first += thread_count) {
    Whole wholes[thread_count];
    for (uint32_t i = 0; i < thread_count; i++) {
      uint32_t number = first + i;
      Format format = byte_format((resample_Encoding)(number % 7), 1 + number / 7 % 8, (resample_Encoding)(number / 56));
      wholes[i] = convert_whole(&conversion, (Recording){format, input, sizeof input});
    }
    convert_on_threads(wholes, seed + first);
    for (size_t i = 0; i < thread_count; i++) free(wholes[i].output);
  }
  free(conversion.workspace);
}

static const Format studio = {byte_stream, resample_Encoding_signed_24, 2, resample_Encoding_a_law};

// A second of a 1 kHz tone at 44.1 kHz, as 16-bit samples and as stereo 24-bit frames.
static int16_t tone[44100];
static uint8_t frames[6 * COUNT(tone)];

static void make_tone(void) {
  for (size_t i = 0; i < COUNT(tone); i++) {
    tone[i] = (int16_t)lrint(10000 * sin(2 * M_PI * 1000 * (double)i / 44100));
    uint8_t low = (uint8_t)tone[i], high = (uint8_t)((uint16_t)tone[i] >> 8);
    memcpy(frames + 6 * i, (uint8_t[]){0, low, high, 0, low, high}, 6);
  }
}

static void test_studio_prompt(void) {
  Conversion conversion = plan_conversion(44100, 8000, resample_Quality_high, resample_ample_workspace);
  Whole whole = convert_whole(&conversion, (Recording){studio, frames, sizeof frames});
  CHECK(whole.totals.consumed == 264600 && whole.totals.produced == 8000, "other totals");

  const size_t sizes[] = {1, 7, 4096}, rooms[] = {1, 160};
  for (size_t size = 0; size < COUNT(sizes); size++)
    for (size_t room = 0; room < COUNT(rooms); room++) {
      // Whatever its size, each piece starts at an odd address.
      static _Alignas(2) uint8_t input[1 + largest_piece], output[1 + largest_piece];
      convert_in_pieces(&(Job){&whole, 0, sizes[size], rooms[room], input + 1 + sizes[size], output + 1 + rooms[room]});
    }
  free(whole.output);
  free(conversion.workspace);
}

// An hour of the tone, in pieces that end inside a frame, gives just what its 16-bit samples do.
static void test_long_recording(void) {
  Conversion conversion = plan_conversion(44100, 8000, resample_Quality_high, resample_ample_workspace);
  Call plain = start_call(&conversion, plain_samples);
  Call call = start_call(&conversion, byte_format(resample_Encoding_signed_24, 2, resample_Encoding_signed_16));
  static int16_t expected[8001];
  static uint8_t output[2 * COUNT(expected)];
  for (size_t second = 0; second < 3600; second++) {
    size_t due = (size_t)convert(&plain, tone, COUNT(tone), expected, COUNT(expected)).produced, cut = 71 * second;
    size_t made = (size_t)convert(&call, frames, cut, output, sizeof output).produced;
    made += (size_t)convert(&call, frames + cut, sizeof frames - cut, output + made, sizeof output - made).produced;
    CHECK(made == 2 * due, "in second %zu", second);
    for (size_t i = 0; i < due; i++)
      CHECK((output[2 * i] | output[2 * i + 1] << 8) == (uint16_t)expected[i], "in second %zu", second);
  }
  free(plain.history.data);
  free(call.history.data);
  free(conversion.workspace);
}

int main(void) {
  const uint32_t pairs[][2] = {{8000, 8000}, {44100, 8000}, {192000, 8000}, {8000, 44101}, {UINT32_MAX, 1}};
  for (size_t i = 0; i < COUNT(pairs); i++) test_cuts(pairs[i][0], pairs[i][1]);

  make_tone();
  test_studio_prompt();
  test_long_recording();
}
