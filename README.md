# resample

Converts 16-bit mono audio between any two whole-number sample rates, for a program in C. It plans
the stages, designs their filters, and writes dithered samples, all in buffers that you provide.

## Try it

    stet release resample.stet --lib c -o dist/c
    cc -O2 -iquote dist/c hosts/c/convert.c dist/c/libresample.a -o dist/convert
    head -c 88200 /dev/zero | dist/convert 44100 8000 high > dist/prompt.raw

That turns a second of raw samples at 44.1 kHz into 8 kHz, and prints
`consumed 44100, produced 8000, clamped 0`. hosts/c/convert.c is the small caller to start from, and
dist/c/resample.h documents each function.

## Calling it

| Call | When |
|-|-|
| `resample_Plan_new(input_rate, output_rate, quality, workspace)` | Once for a pair of rates. It designs the filters in the workspace, in a few milliseconds at most. |
| `resample_Stream_new(&plan, history)` | Once for each recording or call. |
| `resample_Stream_convert(&stream, workspace, history, input, output)` | For each buffer. It returns how many samples it consumed, produced and clamped. |
| `resample_Stream_finish(&stream, workspace, history, output)` | At the end, for the samples that the filters still hold. |
| `resample_Stream_totals(&stream)` | At any time, for the three counts so far. |

**If the output comes back full, call again,** with whatever input wasn't consumed. The first four
return either `ok` or a refusal, which changes nothing. If a buffer was too small, the refusal says
how many floats would do. There's nothing to free. A call takes about 7 KB of stack, and Stet asks
you to leave it `resample_stet_stack` (80 KB).

| Buffer, in floats | Always enough | What a plan uses |
|-|-|-|
| Workspace | `resample_enough_workspace` (7,184, or 28 KB). With up to `resample_ample_workspace` (131,088, or 512 KB), rates such as 44.1 kHz get a plan that's about twice as fast. | `resample_Plan_workspace_size` |
| History | `resample_enough_history` (2,386, or under 10 KB) | `resample_Plan_history_size` |

Any number of streams, on any threads, can share a plan and its workspace. Each needs its own history,
and is for one thread at a time.

**A mixed-up buffer is refused.** The first 16 floats of each are a mark that says whose it is, so an
exact copy of the plan's part is as good as the original. `convert` and `finish` give the first of
these that's true:

| Refusal | Why |
|-|-|
| `already_ended` | `convert` was called after `finish` succeeded. |
| `workspace_too_small` | It's smaller than `resample_Plan_workspace_size`. |
| `history_too_small` | It's smaller than `resample_Plan_history_size`. |
| `wrong_workspace` | No plan was made in it, or the last that wrote there had other rates, another quality or the other kind of table. Making the same plan there again makes it good again. |
| `wrong_history` | No stream was started in it, or the last that started or ran there had another such plan, or left it at other totals than this stream's. |

**Two mix-ups aren't noticed,** and give wrong sound: a history from another stream with the same plan
and the same totals, and a buffer that you've partly overwritten, if its mark is intact. Calls that
start together and take equal frames can have the same totals throughout. Equal rates use neither
buffer, and accept any.

**An output or a history that overlaps another of the call's buffers aborts the process.** So don't
convert in place. To keep a history in the unused rest of a workspace, pass each call only the first
`resample_Plan_workspace_size` floats as its workspace.

| Quality | Removes tones above half the lower rate by | Keeps, at 8 kHz | Holds back, at 8 kHz | 44.1 to 8 kHz on one core |
|-|-|-|-|-|
| `resample_Quality_low` | 60 dB | up to 3200 Hz | 3 to 5 ms | 9,000 × real time |
| `resample_Quality_medium` | 80 dB | up to 3400 Hz | 5 to 7 ms | 6,500 × |
| `resample_Quality_high` | 100 dB | up to 3600 Hz | 9 to 11 ms | 4,500 × |

Those are the numbers 0, 1 and 2, and any other is refused as `unknown_quality`. The speeds are from
hosts/c/bench.c, on an AMD EPYC.

## How it works

While the input's rate is at least three times the output's, a half-band stage halves it
(dsp/halving.stet). One polyphase stage does the rest (dsp/polyphase.stet), and keeps its position as
a whole number and an exact fraction. Its table has a row for every phase if that fits the workspace,
and otherwise a few rows that it interpolates (dsp/bank.stet, plan.stet). The dither is a hash of each
output's number (dsp/pcm.stet). A buffer's mark spells out its plan, and for a history the stream's
totals, in full and not as a hash (mark.stet).

## What's proved

The proofs about samples compare a stream with a model (recording.stet and dsp/model.stet), which
works out each output from the whole recording, with no buffers. They suppose that each call gets the
plan's workspace, unchanged, and the history as the last call left it.

- **Block sizes don't change the output.** However the input and the output are cut, and whatever the
  history held before `Stream_new`, `convert` and `finish` give exactly the model's samples and its
  count of clamped ones. proved.stet states that for a whole series of calls. Equal rates give the
  input back.
- **The count never drifts.** Once `finish` leaves room in its output, n samples in have given exactly
  n × output rate ÷ input rate out, rounded up, and there are never more than that. While `convert` has
  room, it takes all its input, and is less than 256 samples of the lower rate behind. The totals are
  the sums of what the calls reported. Each output's window and phase are those of exactly its own
  instant, with silence before and after the recording.
- **Peaks are clamped and counted, and never wrap.** Each sample that you get is within 3 of the
  filters' value, or at the nearer limit if that value is 2 or more out of range. It counts as clamped
  exactly when the value is out of range once it's dithered and rounded, or isn't a number.
- **A plan fits or is refused.** It has exactly the ratio of the two rates. The sizes called "always
  enough" are, for any rates above zero and each quality. Any other rate or quality is refused.
- **A refusal gives a true reason, and changes nothing.** If a buffer is too small, it names the
  smallest that will do. `convert` and `finish` are refused only for the reasons in the table above,
  and give the first. After `finish` succeeds, `convert` is always refused as `already_ended`.
- **A stream's own buffers are never refused as wrong,** if they're as they were left, however the
  input and the output are cut, and however long it runs.
- **Another's buffers are refused.** A workspace that `Plan_new` last wrote is accepted exactly if that
  plan had the stream's rates, quality and kind of table. A history that a stream last wrote is accepted
  exactly if that stream had such a plan, and the same totals. Equal rates aren't held to either.
- **A call writes only its own part of each buffer.** It leaves alone the output past what it reports
  as produced, and the workspace and the history past the sizes that the plan uses.
- **Every valid call ends, stays inside its buffers, and doesn't allocate or panic,** short of a
  stream's 2^63rd sample.

**Where the proofs stop.** The model shares the filters' taps, the last stage's dot product
(`Bank.value_at` and `Bank.center`) and the dither's hash with the code, so it would share a mistake
in them. No proof says that the filters' value is the right sound. The proofs are about the Stet
source, and not the machine code or the C in hosts/c.

## What's only tested

- **The sound:** that tones are removed or kept as each level promises, and that the filters add no
  delay of their own. Swept tones are compared with ideal ones, for each quality and both kinds of
  table, at 17 chosen pairs of rates and 72 random ones. After an hour of audio, a tone is still in
  step with the ideal one. The last stage is also tried alone at drawn ratios, where tones just under
  half the lower rate have to leave no images.
- **The dither** has no bias, the same power at every level, and no short repeat. Silence gets it too.
- A plan's filters don't depend on what its workspace held before, so making it again restores them.
- **Buffers that nothing marked** are refused: one that's filled with any one byte or float, and a
  workspace that's passed as a history. An exact copy of a good buffer gives the same samples.
- How long each level holds back, as in the table above.
- **The built library,** from C. Four threads share a plan, and each cuts noise and prompts with long
  silences at random. They get the same samples and the same count of clamped ones. No number
  that's passed to `Plan_new` aborts it.

## What's checked as it runs

Each call checks its buffers' sizes, and `convert` and `finish` check their marks. Stet's C interface
checks that they don't overlap, which the proofs rely on. hosts/c/arguments_test.c tries that, and
null buffers of size zero.
