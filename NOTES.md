# Notes

## Open questions about the spec
- **May the channels' order decide whether a frame is a whole number of steps?** At equal rates, a value
  within a float's precision of a whole step other than 0 isn't dithered. At the very edge of that
  precision, the order can tip it. The floats (16, -16, 5 × 2^-15, 5 × 2^-39, 2^-55) are one step and
  2^-24, and are dithered, but with the last one first they give a steady 1. That never makes sound look
  like silence. Ruling it out would change some frames' values, where I asked for every other sample to
  stay, so it's as it was.

## Rules that must always hold
These are for both kinds of stream: the one for 16-bit samples, and the byte stream.

1. However I cut up the input and the output, even inside an input sample, I get exactly the same
   samples or bytes, and the same totals.
2. The count never drifts: n samples or whole frames in give n × output rate ÷ input rate samples out,
   rounded up, and each one is taken at exactly its own instant.
3. A plan fits the workspace that I supplied, or it's refused. Nothing outside my buffers is touched,
   and nor is the output past what a call produced, or the workspace or history past the plan's part.
4. A loud peak is clamped and counted, and never wraps around in any encoding: a higher sample never
   gets the code of a lower level.
5. Tones that the lower rate can't carry are removed, and speech comes through at its own level.
6. A call never crashes or hangs my daemon, and never allocates. Keeping buffers apart is my daemon's
   own duty, like passing true sizes, and an overlap stops the process, even at equal rates. It's also my
   duty to pass only a plan or a stream that the library made, or one that's all zero bytes. Any other
   bytes are my daemon's mistake, and can crash it.
7. A call that's refused tells me the true reason, and changes nothing.
8. A stream that's given its own workspace and history, as they were left, is never refused as wrong,
   however I cut the input and the output, and however long it runs.
9. Within the limits that README.md gives, a wrong workspace or history is refused, and the refusal
   changes nothing: no stream, history or output.
10. A 16-bit mono recording that's widened exactly to 24-bit, 32-bit or float, or copied to every
    channel, gives exactly the samples that it gives as it is.
11. A recording that's all silence comes out as all silence: 0 in 16-bit, D5 in A-law and FF in mu-law.
    Silence is samples or frames whose value is exactly 0.
12. Sound, however quiet, is never muted, and keeps its dither, whatever the order of its channels.
13. A plan or a stream that's all zero bytes never crashes my daemon and never gives sound, and one that
    the library made is never refused as `never_made`.

## Other rules
- A rate is any `uint32_t` but zero. If a rate is zero and the quality is unknown too, the refusal
  is `zero_rate`. An unknown quality is refused even if the rates are equal.
- If the two rates are equal, there's no filter, workspace or history. A value that's a whole number of
  steps isn't dithered, so 16-bit samples are copied unchanged. Any other value is dithered. Either is
  clamped and counted if it's then out of range.
- Otherwise an output is silent if all the input within the filters' reach of it is silence. It then has
  no dither, and counts as produced and never as clamped. Any other output is dithered, even if the
  filters remove all of its sound, or their value is exactly 0.
- The dither is the same on every run and in every stream, and a pause doesn't change the dither of what
  follows. A sample that only the dither pushed out of range counts as clamped.
- The filters' delay is taken out: the first output is at the instant of the first input. A recording
  is taken to have silence before and after it, and its ringing outside its own length is dropped.
- `convert` may consume input whose output doesn't fit yet. That output comes from the next call.
- After `finish`, `convert` is refused as `already_ended`, whatever its buffers. Start a new stream,
  which may reuse the history.
- A refused plan, or one for equal rates, leaves a workspace good for the plan that was there. The
  same goes for starting a stream in a history.
- Even once a stream has given its last sample, `finish` refuses a wrong workspace or history.
- The workspace's size can change which table is chosen, and so the samples, within the quality's
  margin. The same rates, quality and size always give the same samples.
- A frame's value is rounded to a float once, after its channels are averaged. So at equal rates, a
  loud 32-bit sample that's within a float's precision of a whole step isn't dithered, and the very
  highest are 32,768, which is clamped and counted.
- Whether a frame is silence goes by the exact sum of its channels, however far apart their sizes are.
  A faint float beside loud ones that cancel is sound, and if it cancels too, the frame is silence. Both
  go for equal rates as well.
- Quiet sound, such as the end of a fade or very faint floats, takes at most 1.2 times as long as it did
  when silence was dithered too. Frames whose channels cancel, or nearly do, may take longer.
- Limiting a float to ±16, or taking one that isn't a number as 0, isn't counted as clamping.
- A byte stream takes the bytes of an incomplete frame even if its output is full, once it has taken
  all the whole frames before them.
- If the small caller is told the encodings, it drops an incomplete last frame and succeeds. If it
  isn't, half a sample at the end is an error.
