# Notes

## Rules that must always hold
These are for both kinds of stream: the one for 16-bit samples, and the byte stream.

1. However I cut up the input and the output, even inside an input sample, I get exactly the same
   samples or bytes, and the same totals.
2. The count never drifts: n samples or whole frames in give n × output rate ÷ input rate samples out,
   rounded up, and each one is taken at exactly its own instant.
3. A plan fits the workspace that I supplied, or it's refused. Nothing outside my buffers is touched,
   and nor is the output past what a call produced, or the workspace or history past the plan's part.
4. A loud peak is clamped and counted, and never wraps around in any encoding: a higher sample never
   gets the code of a lower level.
5. Tones that the lower rate can't carry are removed, and speech comes through at its own level.
6. A call never crashes or hangs my daemon, and never allocates, so long as my daemon does its own
   duties. Those are to pass true sizes, to keep its buffers apart, and to pass only a plan or a stream
   that the library made or that's all zero bytes. An overlap stops the process, even at equal rates, and
   any other bytes can crash it. Zero bytes never give sound, and a plan or a stream that the library
   made is never refused as `never_made`.
7. A call that's refused tells me the true reason, and changes no stream, workspace, history or output.
   Within the limits that README.md gives, a wrong workspace or history is refused. A stream's own, as
   they were left, are never refused as wrong, however I cut the input and the output, and however long
   it runs.
8. A 16-bit mono recording that's widened exactly to 24-bit, 32-bit or float, or copied to every
   channel, gives exactly the samples that it gives as it is.
9. A recording that's all silence comes out as all silence: 0 in 16-bit, D5 in A-law and FF in mu-law.
   Silence is samples or frames whose value is exactly 0.
10. Sound, however quiet, is never muted, and keeps its dither, whatever the order of its channels. Only
    a whole number of steps other than 0, at equal rates, does without dither.

## Other rules
- A frame's value is rounded to a float once, after its channels are averaged. So at equal rates, a
  loud 32-bit sample that's within a float's precision of a whole step isn't dithered, and the very
  highest are 32,768, which is clamped and counted.
- **A limit:** at the edge of a float's precision, the channels' order may decide whether a frame is a
  whole step other than 0. At equal rates, the floats (16, -16, 5 × 2^-15, 5 × 2^-39, 2^-55) are dithered,
  but with the last one first they give a steady 1. The order never decides whether a frame is silence,
  which goes by the exact sum of its channels, however far apart their sizes are.
- Limiting a float to ±16, or taking one that isn't a number as 0, isn't counted as clamping.
- The dither is the same on every run and in every stream, and a pause doesn't change the dither of what
  follows.
- The filters' delay is taken out, so the first output is at the instant of the first input. The ringing
  outside a recording's own length is dropped.
- A plan is refused with the first that's true of `zero_rate`, `unknown_quality` and
  `workspace_too_small`. An unknown quality is refused even if the rates are equal.
- The workspace's size can change which table is chosen, and so the samples, within the quality's
  margin. The same rates, quality and size always give the same samples.
- Making a plan for equal rates leaves a workspace good for the plan that was there. The same goes for
  starting a stream of that plan in a history.
- `convert` may consume input whose output doesn't fit yet. That output comes from the next call.
- A byte stream takes the bytes of an incomplete frame even if its output is full, once it has taken
  all the whole frames before them.
- Even once a stream has given its last sample, `finish` refuses a wrong workspace or history. A new
  stream may reuse that history.
- If the small caller is told the encodings, it drops an incomplete last frame and succeeds. If it
  isn't, half a sample at the end is an error.
