# resample

Converts 16-bit mono audio between any two whole-number sample rates, for a program in C. It plans
the stages, designs their filters, and writes dithered samples, all in buffers that you provide.

## Try it

    stet release resample.stet --lib c -o dist/c
    cc -O2 -iquote dist/c hosts/c/convert.c dist/c/libresample.a -o dist/convert
    head -c 88200 /dev/zero | dist/convert 44100 8000 high > dist/prompt.raw

That turns a second of raw samples at 44.1 kHz into 8 kHz, and prints
`consumed 44100, produced 8000, clamped 0`. hosts/c/convert.c is the small caller to start from, and
dist/c/resample.h documents each function.

## Calling it

| Call | When |
|-|-|
| `resample_Plan_new(input_rate, output_rate, quality, workspace)` | Once for a pair of rates. It designs the filters in the workspace, in about a millisecond at most. |
| `resample_Stream_new(&plan, history)` | Once for each recording or call. |
| `resample_Stream_convert(&stream, workspace, history, input, output)` | For each buffer. It returns how many samples it consumed, produced and clamped. |
| `resample_Stream_finish(&stream, workspace, history, output)` | At the end, for the samples that the filters still hold. |
| `resample_Stream_totals(&stream)` | At any time, for the three counts so far. |

**If the output comes back full, call again,** with whatever input wasn't consumed. The first four
return either `ok` or a refusal, which changes nothing. If a buffer was too small, the refusal says
how many floats would do. There's nothing to free.

| Buffer, in floats | Always enough | What a plan uses |
|-|-|-|
| Workspace | `resample_enough_workspace` (28 KB). With up to `resample_ample_workspace` (512 KB), rates such as 44.1 kHz get a plan that's about twice as fast. | `resample_Plan_workspace_size` |
| History | `resample_enough_history` (under 10 KB) | `resample_Plan_history_size` |

Any number of streams, on any threads, can share a plan and its workspace. Each needs its own history,
and is for one thread at a time. The library checks a buffer's size, but can't tell whose it is, so
another plan's workspace or another stream's history gives wrong sound. Buffers that overlap, or a
quality that isn't one of the three constants, abort the process.

| Quality | Removes tones above half the lower rate by | Keeps, at 8 kHz | Holds back, at 8 kHz | 44.1 to 8 kHz on one core |
|-|-|-|-|-|
| `resample_Quality_low` | 60 dB | up to 3200 Hz | 3 to 5 ms | 9,000 × real time |
| `resample_Quality_medium` | 80 dB | up to 3400 Hz | 5 to 7 ms | 6,500 × |
| `resample_Quality_high` | 100 dB | up to 3600 Hz | 9 to 11 ms | 4,500 × |

The speeds are from hosts/c/bench.c, on an AMD EPYC.

## How it works

While the input's rate is at least three times the output's, a half-band stage halves it
(dsp/halving.stet). One polyphase stage does the rest (dsp/polyphase.stet), and keeps its position as
a whole number and an exact fraction. Its table has a row for every phase if that fits the workspace,
and otherwise a few rows that it interpolates (dsp/bank.stet, plan.stet). The dither is a hash of each
output's number (dsp/pcm.stet).

## What's proved

- **The count never drifts.** Once `finish` leaves room in its output, n samples in have given exactly
  n × output rate ÷ input rate out, rounded up, and there are never more than that. While `convert` has
  room, it takes all its input, and is less than 256 samples of the lower rate behind. The totals are
  the sums of what the calls reported.
- **A plan fits or is refused.** It has exactly the ratio of the two rates, and writes nothing past
  its part of the workspace. The sizes called "always enough" are, for any rates above zero. A refused
  plan leaves the workspace as it was, and a refused `convert` or `finish` leaves the stream, the
  history and the output as they were.
- **Peaks never wrap.** The step that writes samples puts each within 3 of the filters' value, or at
  the nearer limit if that value is 2 or more out of range. Its count of clamped samples is at least
  the number of those, and at most the number that aren't 2 or more inside the range. Passing its
  samples and that count on to the caller is only tested.
- **Every valid call ends, stays inside its buffers, and doesn't allocate or panic,** short of a
  stream's 2^63rd sample.

## What's only tested

- **Cutting the input or the output differently gives exactly the same samples.** That's tried with
  random cuts and rates, from C on four threads too, and each stage is compared with a plain version.
- **The sound.** Swept tones at 17 pairs of rates are compared with ideal ones, for each quality and
  both kinds of table. After an hour of audio, a tone is still in step with the ideal one.
- **The dither** has no bias, and the same power at every level.
- A refusal names the smallest workspace that will do.
