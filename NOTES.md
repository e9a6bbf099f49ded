# Notes

## Open questions about the spec
None.

## Rules that must always hold
1. However I cut up the input and the output, I get exactly the same samples.
2. The count never drifts: n samples in give n × output rate ÷ input rate out, rounded up, and each
   one is taken at exactly its own instant.
3. A plan fits the workspace that I supplied, or it's refused. Nothing outside my buffers is touched,
   and nor is the output past what a call produced, or the workspace or history past the plan's part.
4. A loud peak is clamped and counted, and never wraps around.
5. Tones that the lower rate can't carry are removed, and speech comes through at its own level.
6. A call never crashes or hangs my daemon, and never allocates. Keeping buffers apart is my daemon's
   own duty, like passing true sizes, and an overlap stops the process.
7. A call that's refused tells me the true reason, and changes nothing.
8. A stream that's given its own workspace and history, as they were left, is never refused as wrong,
   however I cut the input and the output, and however long it runs.
9. Within the limits that README.md gives, a wrong workspace or history is refused, and the refusal
   changes nothing: no stream, history or output.

## Other rules
- A rate is any `uint32_t` but zero. If a rate is zero and the quality is unknown too, the refusal
  is `zero_rate`. An unknown quality is refused even if the rates are equal.
- If the two rates are equal, samples are copied unchanged, with no dither, workspace or history.
- Otherwise even silence is dithered, so it comes out as -1, 0 and 1. The dither is the same on every
  run. A sample that only the dither pushed out of range counts as clamped.
- The filters' delay is taken out: the first output is at the instant of the first input. A recording
  is taken to have silence before and after it, and its ringing outside its own length is dropped.
- `convert` may consume input whose output doesn't fit yet. That output comes from the next call.
- After `finish`, `convert` is refused as `already_ended`, whatever its buffers. Start a new stream,
  which may reuse the history.
- A refused plan, or one for equal rates, leaves a workspace good for the plan that was there. The
  same goes for starting a stream in a history.
- Even once a stream has given its last sample, `finish` refuses a wrong workspace or history.
- The workspace's size can change which table is chosen, and so the samples, within the quality's
  margin. The same rates, quality and size always give the same samples.
