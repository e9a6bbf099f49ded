# Reviews

## 2027-01-09, at da50744

There's one bug, which nobody could hear. I found nothing wrong with ordinary recordings.

### What I tried
All of it was on the released C library, through the small caller and callers of my own.

- **Tones,** at about 250 pairs of rates for each quality, crowded at the bands' edges and where a
  halving aliases. The worst were removed by 72, 90 and 108 dB, where 60, 80 and 100 are promised.
- **30,000 random recordings with pauses,** in random formats and cut at random bytes. Each matched the
  same recording decoded by my own code, converted in one piece, and encoded by my own G.711. The
  counts were exact, and every output beyond the README's reach from sound was silent.
- **Sizes:** 5 billion samples in one call, a tone still in step after 2^32 outputs, rates of 1 and
  4,294,967,295, and the smallest workspace at some 20,000 pairs of rates.
- **Odd calls:** full-scale square waves; empty, null, adjacent and misaligned buffers; and a daemon
  that flushes tiny floats to zero, rounds upward or traps on floating-point errors.

### Bug: at equal rates, very faint sound can lose its dither, depending on the channels' order
- **Input:** 8,000 frames of the three floats (0.5, 1e-30, -0.5), from 8,000 to 8,000 Hz, in A-law.

      python3 -c 'import struct, sys; sys.stdout.buffer.write(struct.pack("<3f", .5, 1e-30, -.5) * 8000)' |
        dist/convert 8000 8000 high f32 3 alaw | od -An -v -tx1 -w1 | sort | uniq -c

- **Right answer:** 7,029 of D5 and 971 of 55, which is what (0.5, -0.5, 1e-30) gives. NOTES.md says
  that "a faint float beside loud ones that cancel is sound", that sound keeps its dither (rule 12),
  and that at equal rates any value but a whole number of steps is dithered.
- **What it did:** 8,000 of D5, so the sound came out as an idle line. It does that with 1e-17 too, but
  not with 1e-15. From 8,001 to 8,000 Hz, both orders are dithered.
- The version before the silence ticket did the same, and that ticket says that equal rates stay as
  they are. So the owner may prefer an exception to rule 12.

### For the owner to decide
1. **A silent buffer after a word doesn't come back silent,** though the ticket asks for that. This is
   the open question in NOTES.md. Take a second of a 1 kHz sine of amplitude 10,000, and then 20 ms of
   zeros, from 48,000 to 8,000 Hz on high, in A-law. Of the silent buffer's 160 bytes, 103 aren't D5.
   Nor is 1 of the 86 from ending the stream after it. I'd keep this, since muting would cut off words.
2. **One caller can still hear another's prompt.** Two streams from 44,100 to 8,000 Hz each converted
   882 samples, one of loud noise and one of silence. The silent one was then given the other's history.
   That was accepted, and 121 of its next 160 samples were noise, up to 17,937. README.md names this
   gap and an earlier ticket allows it, but calls that start together can have equal totals throughout.
3. **A partly overwritten workspace gives wrong sound with no refusal,** as README.md warns. One float
   that isn't a number, in its table, gave 50 full-scale clicks a second. They were counted as clamped.
4. **A stream that was never started can crash the daemon.** With a `resample_Stream` of zero bytes, as
   in a call's record from `calloc`, `finish` dies of SIGFPE. `convert` succeeds, and gives as many
   samples as it takes. That's the daemon's mistake, but rule 6 doesn't list it among its duties.
5. **Very faint floats got slower with the silence ticket,** which asks for the same speed. Six channels
   of noise, from 44,100 to 8,000 Hz on high through the small caller, went from 1,060 to 470 × real time
   at a level of 1e-20, and from 800 to 220 × at 1e-40. At an ordinary level they're no slower.

## 2027-01-09, a second look, at ae74d8b

I found no new bug. The one above is still there, and its five questions are still open.

### What I tried
All of it was on the released C library, where the review above didn't look.

- **Other processors, and earlier versions.** 335,000 random recordings, in random formats, rates and
  cuts, gave the same tables, bytes and clamped counts with the AVX-512, AVX2 and plain code, each forced
  on one machine. Beside the version before the silence ticket, they differed only where an output is now
  silent. That version's 16-bit samples are also those of the two tickets before it.
- **Known answers.** 18,000 short bursts at random rates were within 4.8, 1.7 and 1.5 steps of the ideal
  on low, medium and high, from the first sample to the last. Tones were kept or removed at rates up to
  130,000 times apart, and a steady level held at a million times. The G.711 levels match Python's.
- **Silence in floats,** against exact fractions, in 2 to 8 channels. 110,000 frames that cancel were
  silent, and where the rates differ, none of 10,500 that nearly cancel was muted.
- **The README's figures.** At 6,000 rates for each quality, a stream held back 2.9 to 5.2, 4.9 to 7.3 and
  8.9 to 11.4 ms, which the README rounds. A largest plan took 1 ms, or 5 without AVX2, and a byte
  stream took under 11 KB of stack.
- **Other daemons:** a loaded module, static linking, `-ffast-math`, valgrind and the sanitizers; calls
  from a signal handler; one byte for each call; and a stream that was saved inside a frame, and resumed
  by another process. The header compiles as C99 and C++.
- **The small caller,** with a full disk, unreadable input, a slow pipe, half a sample, and its own output.

### For the owner to decide
1. **Every stream has the same dither, so it adds up where prompts are mixed.** NOTES.md says that it's
   the same on every run. I took different tones from 48,000 to 8,000 Hz on high, and added the outputs
   from their first samples. The noise was 1.7 steps RMS for 4 streams, 6.6 for 16 and 26 for 64, where
   separate dithers would give 1, 2 and 4. Converting one recording again and again does the same: 10
   round trips between 8,000 and 44,100 Hz left 4.5 steps. I'd keep it, unless the daemon mixes many.
2. **Nearly silent 16-bit recordings got slower with the silence ticket,** which asks for the same speed.
   Take zeros in which about one sample in 30, at random, is 1 or -1, in 20 ms frames for 8,000 Hz. From
   48,000 Hz that went from 12,700 to 7,500 × real time on low, and from 7,500 to 5,800 × on high. The
   worst that I saw took 1.8 times as long, from 192,000 Hz. Ordinary sound is about as fast as it was.
3. **Equal rates don't quite "accept any" buffers,** as README.md twice says. From 8,000 to 8,000 Hz, I
   passed one spare array of four floats as both the workspace and the history, and `convert` aborted the
   process. That's the overlap of rule 6, but a daemon might not expect it of buffers that aren't used.
