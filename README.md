# resample

This library converts audio between any two whole-number sample rates. It's for a program in C, such
as a telephone daemon that plays prompts which were recorded at many rates. It removes the tones that
the lower rate can't carry, and writes dithered mono samples, while silence stays silent. It never
allocates, and works only in buffers that you provide, so files and calls stay with your program.

There are two kinds of stream. A *stream* reads and writes 16-bit mono samples. A *byte stream* reads
seven encodings in up to eight channels, and can also write A-law or mu-law.

The main promises are proved: cutting the input differently never changes the output, the count of
samples never drifts, a plan fits its workspace or is refused, and loud peaks never wrap around. How
good it sounds is only tested. [What's proved](#whats-proved) and
[What's only tested](#whats-only-tested) have the details.

## Try it

Build the library and its small caller, which converts raw audio from standard input:

    stet release resample.stet --lib c -o dist/c
    cc -O2 -iquote dist/c hosts/c/convert.c dist/c/libresample.a -o dist/convert

Make a second of a 440 Hz tone at 44.1 kHz, and convert it to 8 kHz on high quality:

    python3 -c 'import math, struct, sys
    tone = [round(10000 * math.sin(2 * math.pi * 440 * i / 44100)) for i in range(44100)]
    sys.stdout.buffer.write(struct.pack("<44100h", *tone))' > dist/tone.raw
    dist/convert 44100 8000 high < dist/tone.raw > dist/prompt.raw

That prints `consumed 44100, produced 8000, clamped 0`. If you also give it the input's encoding, its
channels and the output's encoding, it uses a byte stream, and counts bytes. This writes A-law:

    dist/convert 44100 8000 high s16 1 alaw < dist/tone.raw > dist/prompt.alaw

It prints `consumed 88200, produced 8000, clamped 0`.

## Calling it

A daemon makes a *plan* once for each pair of rates, which designs the filters in a *workspace*. It
starts a stream for each recording, which keeps its recent input in a *history*. It then converts each
buffer, and finishes the stream at the end. This program does that for a tone, 20 ms at a time:

```c
#include "resample.h"
#include <math.h>
#include <stdio.h>

static float workspace[resample_ample_workspace], history[resample_enough_history];

int main(void) {
  resample_PlanOrRefusal plan = resample_Plan_new(
      44100, 8000, resample_Quality_high, (resample_MutableF32Slice){workspace, resample_ample_workspace});
  if (plan.kind != resample_PlanOrRefusal_ok) return 1;

  resample_F32Slice filters = {workspace, resample_ample_workspace};
  resample_MutableF32Slice past = {history, resample_enough_history};
  resample_StreamOrRefusal stream = resample_Stream_new(&plan.ok, past);
  if (stream.kind != resample_StreamOrRefusal_ok) return 1;

  int16_t input[882], output[160];
  resample_MutableI16Slice room = {output, 160};
  resample_ProgressOrRefusal step;
  for (int at = 0; at < 44100; at += 882) {
    for (int i = 0; i < 882; i++) input[i] = (int16_t)lrint(10000 * sin(2 * M_PI * 440 * (at + i) / 44100));

    resample_I16Slice rest = {input, 882};
    do {
      step = resample_Stream_convert(&stream.ok, filters, past, rest, room);
      if (step.kind != resample_ProgressOrRefusal_ok) return 1;
      fwrite(output, sizeof *output, step.ok.produced, stdout);
      rest.data += step.ok.consumed;
      rest.size -= step.ok.consumed;
    } while (step.ok.produced == 160);
  }

  do {
    step = resample_Stream_finish(&stream.ok, filters, past, room);
    if (step.kind != resample_ProgressOrRefusal_ok) return 1;
    fwrite(output, sizeof *output, step.ok.produced, stdout);
  } while (step.ok.produced == 160);
}
```

Save it as dist/example.c and run it. It writes the same 8,000 samples as the small caller did:

    cc -O2 -iquote dist/c dist/example.c dist/c/libresample.a -lm -o dist/example
    dist/example | cmp - dist/prompt.raw

| Call | When to make it |
|-|-|
| `resample_Plan_new` | Call it once for a pair of rates, each from 1 to 4,294,967,295 Hz. It takes a few milliseconds at most. |
| `resample_Stream_new` | Call it once for each recording. |
| `resample_Stream_convert` | Call it for each buffer. It returns how many samples it consumed, produced and clamped. |
| `resample_Stream_finish` | Call it at the end, for the samples that the filters still hold. |
| `resample_Stream_totals` | Call it at any time, for the three counts so far. |

**If the output comes back full, call again,** with whatever input wasn't consumed. The first four calls
return either `ok` or a refusal, which changes nothing. There's nothing to free. dist/c/resample.h
documents each function.

Any number of streams, on any threads, can share a plan and its workspace. Each stream needs its own
history, and is for one thread at a time. A call takes about 7 KB of stack, or 10 KB for a byte stream,
and Stet asks you to leave it `resample_stet_stack` (80 KB).

### Buffers

| Buffer, in floats | Always enough | What a plan uses |
|-|-|-|
| Workspace | `resample_enough_workspace` (7,184, or 28 KB). With up to `resample_ample_workspace` (131,088, or 512 KB), rates such as 44.1 kHz get a plan that's about twice as fast. | `resample_Plan_workspace_size` |
| History | `resample_enough_history` (2,386, or under 10 KB) | `resample_Plan_history_size` |

**Keep a call's buffers apart.** An output or a history that overlaps another of the call's buffers
aborts the process, so don't convert in place. That's checked before any refusal, and at equal rates
too, so don't pass one spare array as both workspace and history. Equal rates use neither of those, and
you can pass them with a size of zero, even at the same address or null. To keep a history in the unused
rest of a workspace, pass each call only the first `resample_Plan_workspace_size` floats as its
workspace.

### Quality and speed

| Quality | Removes tones above half the lower rate by | Keeps, at 8 kHz | Holds back, at 8 kHz | 44.1 to 8 kHz on one core |
|-|-|-|-|-|
| `resample_Quality_low` | 60 dB | up to 3200 Hz | 3 to 5 ms | 9,000 × real time |
| `resample_Quality_medium` | 80 dB | up to 3400 Hz | 5 to 7 ms | 6,500 × |
| `resample_Quality_high` | 100 dB | up to 3600 Hz | 9 to 11 ms | 4,500 × |

The qualities are the numbers 0, 1 and 2, and any other is refused as `unknown_quality`.

The speeds are from hosts/c/bench.c, on an AMD EPYC. There, a byte stream takes stereo 24-bit from 44.1
to 8 kHz in A-law at about 2,900 × real time on high, 3,700 × on medium and 4,100 × on low. Silence is
faster than sound, and frames of floats that cancel, or nearly do, may be slower.

**The very faintest floats are slow in the filters,** by an amount that depends on the processor. On an
AMD EPYC, noise at 1e-40 takes about twice as long as ordinary sound. On an Intel Xeon, six channels of
it took about 50 times as long, from 44,100 to 8,000 Hz on high.

## Byte streams

A byte stream reads and writes bytes at any address. It uses the same plans, workspaces and sizes of
history as a stream of samples, and the rest of this page holds for it too.

    resample_ByteStreamOrRefusal started = resample_ByteStream_new(
        &plan, history, resample_Encoding_signed_24, 2, resample_Encoding_a_law);

Then call `resample_ByteStream_convert`, `_finish` and `_totals`, as you would a stream's. The two kinds
are separate types, so the compiler objects if one is passed to the other's calls. Don't cast that
away, and use `-Werror=incompatible-pointer-types` if your compiler only warns.

| Number | `resample_Encoding_…` | In the small caller | Little-endian | Value in 16-bit steps |
|-|-|-|-|-|
| 0 | `signed_16` | `s16` | signed 16-bit | itself |
| 1 | `a_law` | `alaw` | A-law | its G.711 level, up to 32,256 |
| 2 | `mu_law` | `mulaw` | mu-law | its G.711 level, up to 32,124 |
| 3 | `unsigned_8` | `u8` | unsigned 8-bit | (byte − 128) × 256 |
| 4 | `signed_24` | `s24` | signed 24-bit, in three bytes | ÷ 256 |
| 5 | `signed_32` | `s32` | signed 32-bit | ÷ 65,536 |
| 6 | `float_32` | `f32` | 32-bit float | × 32,768 |

- **Starting** is refused with the first that's true of `never_made`, `unknown_encoding` (for either side),
  `bad_channel_count` and `history_too_small`.
- **The input** has 1 to 8 interleaved channels. A frame's value is their mean, which goes to the filters
  as a float, with no rounding to 16 bits or clamping. A float that isn't a number counts as 0, and one
  beyond ±16 as ±16.
- **The output** is mono, in encoding 0, 1 or 2. Sound is dithered, clamped and counted at 16
  bits. For A-law and mu-law, a sample then gets the code of the G.711 interval that holds it, or the top code
  beyond those. At equal rates, a value that's a whole number of steps isn't dithered.
- **Consumed and produced count bytes,** and clamped counts samples. The input may be cut at any byte.
  The stream keeps an incomplete frame for the next call, and `finish` drops it.
- **A sample is never split,** so a 16-bit output with one byte left is full, and you have to call again.

## Silence

Silence comes out as 0 in 16-bit, D5 in A-law and FF in mu-law, from both kinds of stream, at all rates
and qualities, and from `finish` too. It counts as produced, and never as clamped.

**Silence is samples or frames whose value is exactly 0.** That includes 80 in unsigned 8-bit, FF and 7F
in mu-law, a float that's minus zero or not a number, and channels that cancel exactly. Any other value
is sound, however small, and keeps its dither even if the filters remove all of it. A-law has no level
of 0, so mono A-law is always sound.

**It goes by the recording, and not by the buffer.** An output is silent if all the input that the
filters reach, before and after its instant, is silence. So the first silent buffer after a word still
gives the end of that word, and so does ending the stream soon after one. A pause is dithered for a few
milliseconds at each end, and throughout if it's too short to have a middle.

| Quality | The reach to each side, in samples of the lower rate | At 8 kHz |
|-|-|-|
| low | 23 to 48 | 3 to 6 ms |
| medium | 39 to 64 | 5 to 8 ms |
| high | 71 to 96 | 9 to 12 ms |

Equal rates have no filters, so there each silent sample comes out silent.

## Refusals

`convert` and `finish` give the first of these refusals that's true. Whenever any call finds a buffer
too small, its refusal says how many floats would do.

| Refusal | Why |
|-|-|
| `never_made` | The stream is all zero bytes. |
| `already_ended` | `convert` was called after `finish` succeeded. |
| `workspace_too_small` | It's smaller than `resample_Plan_workspace_size`. |
| `history_too_small` | It's smaller than `resample_Plan_history_size`. |
| `wrong_workspace` | No plan was made in it, or the last that wrote there had other rates, another quality or the other kind of table. Making the same plan there again makes it good again. |
| `wrong_history` | No stream was started in it, or the last that started or ran there had another such plan, other encodings or channels, was of the other kind, or left it at other totals than this stream's. |

**A mixed-up buffer is refused.** The first 16 floats of a workspace or a history are a mark that says
whose it is, so an exact copy of the plan's part is as good as the original. Equal rates use neither
buffer, and never refuse one.

**Two mix-ups aren't noticed,** and give wrong sound: a history from another stream with the same plan,
kind, encodings, channels and totals, and a buffer that you've partly overwritten, if its mark is
intact. Calls that start together and take equal frames can have the same totals throughout.

**A plan or a stream that's all zero bytes is refused as `never_made`,** so you can end the stream of a
call that never started one. That goes for starting, converting and ending, and comes before every
other refusal. Such a stream's totals and such a plan's sizes are 0. Passing any other bytes that the
library didn't make is your mistake, and can crash or give wrong sound. That includes a record that's
uninitialized or only partly cleared, and the `ok` of a refusal.

## How it works

While the input's rate is at least three times the output's, a half-band stage halves it
(dsp/halving.stet). One polyphase stage does the rest (dsp/polyphase.stet), and keeps its position as
a whole number and an exact fraction. Its table has a row for every phase if that fits the workspace,
and otherwise a few rows that it interpolates (dsp/bank.stet, plan.stet). The dither is a hash of each
output's number (dsp/pcm.stet). A buffer's mark spells out its plan, and for a history the stream's
format and totals, in full and not as a hash (mark.stet).

Between the stages, plus zero is silence, and sound that comes to zero is minus zero, so it keeps its
dither (dsp/silence.stet). The filters are skipped in a pause. Pauses are looked for 32 values at a time,
and a frame's floats are only added up exactly if they nearly cancel (dsp/cancellation.stet).

A stream (stream.stet) runs those stages, and at equal rates just copies its samples. A byte stream
(byte_stream.stet) finds the frames in its input (dsp/frames.stet), decodes them to floats
(dsp/decoding.stet), runs those through an ordinary stream, and encodes what comes out
(dsp/encoding.stet). At equal rates, its floats go straight to samples (dsp/unfiltered.stet). Both kinds
make their refusals in calls.stet.

To check a change, run `stet prove --thorough` and `stet test --thorough --scripts`. The tests of whole
streams are in tests/, and those in C are in hosts/c. NOTES.md has the rules that must always hold.

## What's proved

These hold for both kinds of stream. For a byte stream, "n samples in" means n whole frames. The rules
about samples suppose that each call gets the plan's workspace, unchanged, and the history as the last
call left it.

- **Block sizes don't change the output.** However the input and the output are cut, even inside a
  sample, and whatever the history held at the start, you get the same samples or bytes, and the same
  totals. A byte stream never splits an output sample.
- **At equal rates, a `Stream` gives its input back.** That a 16-bit mono byte stream does is only tested.
- **The count never drifts.** Once `finish` leaves room in its output, n samples in have given exactly
  n × output rate ÷ input rate out, rounded up, and there are never more than that. Each output is
  worked out from the input around exactly its own instant, with silence before and after the
  recording. The totals are the sums of what the calls reported.
- **`convert` keeps up.** If it leaves room in its output, it has taken all its input, and holds back
  less than 256 samples of the lower rate. The shorter times in the table of qualities are only tested.
- **Peaks are clamped and counted, and never wrap.** Each 16-bit sample is within 3 steps of the
  filters' value, or at equal rates the frame's. If that value is 2 or more out of range, the sample is
  the nearer limit. It counts as clamped exactly when the value is out of range after any dither and
  rounding, or isn't a number. In A-law and mu-law you get that sample's code, and a higher sample never
  gets the code of a lower level. No frame's value is infinite or not a number, whatever its bytes.
- **Silence stays silent.** An output with no sound in the filters' reach is 0, or the idle code, and
  isn't clamped. So a recording that's all silence comes out as all silence. The reach to each side is
  proved to be from 7 to 256 samples of the lower rate. The table under Silence is only tested.
- **Sound keeps its dither.** An output with any sound in reach is the filters' value with its dither,
  however faint the sound. So is a frame's value at equal rates, unless it's a whole number of steps
  other than 0. Telling which frames are sound is only tested.
- **A plan fits or is refused.** It has exactly the ratio of the two rates. The sizes called "always
  enough" will do for every pair of rates and each quality. A rate of zero or an unknown quality is
  refused.
- **A refusal gives a true reason, and changes nothing.** If a buffer is too small, it names the
  smallest that will do. `convert` and `finish` are refused only for the reasons under Refusals,
  and give the first. After `finish` succeeds, `convert` is always refused as `already_ended`. A byte
  stream starts exactly if none of its four refusals is true, and otherwise gives the first.
- **A plan or a stream that was never made is refused as `never_made`, and no other is.** Its sizes or
  its totals are 0. The proofs know it by its rates of 0. That zero bytes are such a plan or stream is
  only tested, from C.
- **A stream's own buffers are never refused as wrong,** if they're as they were left, however the
  input and the output are cut, and however long it runs.
- **Another's buffers are refused, unless they look like the stream's own.** Another plan's workspace is
  accepted only if the rates, quality and kind of table all match. Another stream's history is accepted
  only if those match, and so do the kind of stream, encodings, channels and totals. A stream at equal
  rates never refuses its buffers. Refusing a buffer that no plan or stream has used is only tested.
- **A call writes only its own part of each buffer.** It leaves alone the output past what it reports
  as produced, and the workspace and the history past the sizes that the plan uses.
- **Every valid call ends, stays inside its buffers, and doesn't allocate or panic,** short of a
  stream's 2^63rd sample or byte. A valid call has true sizes, buffers that don't overlap, and a plan or
  stream that the library made or that's all zero bytes.

**Where the proofs stop.** They compare a stream with a model that works out each output from the whole
recording (recording.stet, byte_recording.stet and dsp/model.stet), and proved.stet states that for a
whole series of calls. The model shares three jobs with the code, so those are only tested:

- **Filtering.** No proof says that the filters' value is the right sound, or has no delay of its own.
- **Reading and writing bytes.** The rules above start from a frame's value. No proof says that its bytes
  give the right value, so none says which frames are silence, or that a peak is read as a peak. Nor
  does any say that the A-law and mu-law codes and levels are the standard's.
- **The dither's noise.** It's proved to be at most one step, and not to be good noise, or any at all.

The proofs are about the Stet source, and not the machine code or the C in hosts/c.

## What's only tested

- **The sound is right.** Tones are removed or kept as each level promises, and the filters add no
  delay of their own. Swept tones are compared with ideal ones, for each quality and both kinds of
  table, at 17 chosen pairs of rates and 72 random ones. After an hour of audio, a tone is still in
  step with the ideal one. The last stage is also tried alone at drawn ratios, where tones just under
  half the lower rate have to leave no images.
- **A frame's value** is the mean of its channels, as in the table of encodings. Drawn frames are
  compared with a plain version of that table.
- **Widening changes nothing.** All 65,536 samples keep exactly their value as 24-bit, 32-bit and float,
  in 1 to 8 channels. Both kinds of stream are proved to give the same model's samples for the same
  values, and drawn recordings are also compared end to end.
- **The G.711 codes and levels** are the standard's, for every sample and every code.
- **The dither** has no bias, the same power at every level, and no short repeat.
- **The right frames are silence.** The tests try each way to write it, the lowest levels of 16-bit,
  32-bit and float, and drawn floats of all sizes that do or don't cancel exactly. Faint sound among
  channels that cancel has its dither, in drawn orders and numbers of channels.
- **The exact samples** of a few tones, fades and faint recordings are pinned by checksums.
- **The filters' reach** is as in the table under Silence, at eleven pairs of rates.
- **A plan's filters** don't depend on what its workspace held before, so making it again restores them.
- **Buffers that nothing marked** are refused: one that's filled with any one byte or float, and a
  workspace that's passed as a history. An exact copy of a good buffer gives the same samples.
- **Each quality holds back** as long as the table of qualities says.
- **Quiet sound is about as fast as loud sound.** Sparse 16-bit sound at nine pairs of rates, and floats
  down to 1e-40 at equal rates, take at most 1.4 times as long.
- **The built library works from C.** Four threads share a plan, and each cuts noise and prompts with long
  silences at random. They get the same samples and the same count of clamped ones. No number
  that's passed to `Plan_new` or `ByteStream_new` aborts it. Byte streams of all 168 formats share
  plans on four threads too, with their buffers at any address and against the end of mapped memory.

## What's checked as it runs

Each call checks its buffers' sizes, and `convert` and `finish` check their marks. Stet's C interface
checks the rule on keeping buffers apart, which the proofs rely on, and hosts/c/arguments_test.c tests
that it does.
