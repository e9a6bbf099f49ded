# Notes

## Open questions about the spec
- **Which samples?** The spec says only "integer samples". Input and output are signed 16-bit mono.
  A stereo recording needs a stream for each channel, or mixing down first.
- **Is the history part of the workspace?** They are two buffers here. The workspace holds a plan's
  filters and is only read once they're designed, so all calls at the same rates can share it. Each
  call has a history of its own. Either is refused if it's too small.
- **What do the quality levels promise?** The spec gives no numbers. There are three levels, which
  remove unwanted tones by 60, 80 and 100 dB.

## Rules that must always hold
1. However I cut up the input and the output, I get exactly the same samples.
2. The count never drifts: n samples in give n × output rate ÷ input rate out, rounded up, and each
   one is taken at exactly its own instant.
3. A plan fits the workspace that I supplied, or it's refused. Nothing outside my buffers is touched.
4. A loud peak is clamped and counted, and never wraps around.
5. Tones that the lower rate can't carry are removed, and speech comes through at its own level.
6. A call never crashes or hangs my daemon, and never allocates.
