#!/bin/sh
# Builds the library for C, and runs the tests that call it from there.
set -eu

stet build --lib c resample.stet -o dist/c

# A claim can't see the entry point, which aborts if C passes a value that a parameter's type rules
# out. The header lists the exports that may stop, and only those that count samples may be there.
if grep ' may stop: ' dist/c/resample.h | grep -Ev '^// (Byte)?Stream\.(convert|finish) may stop: keeps a guard'; then
  echo "an export may abort the daemon: take any value that C can pass, and refuse the bad ones"
  exit 1
fi

compile() {
  cc -O2 -Wall -Wextra -Werror -iquote dist/c "hosts/c/$1.c" dist/c/libresample.a -pthread -lm -o "dist/$1"
}

compile convert
sh hosts/c/convert_test.sh dist/convert

# The README's program has to compile as it's shown, and give a second of sound at 8 kHz.
sed -n '/^```c$/,/^```$/p' README.md | grep -v '^```' > dist/example.c
cc -O2 -Wall -Wextra -Werror -iquote dist/c dist/example.c dist/c/libresample.a -lm -o dist/example
dist/example > dist/example.raw
[ "$(cksum < dist/example.raw)" = "3060626467 16000" ] || { echo "the README's program gave other samples"; exit 1; }

compile arguments_test
dist/arguments_test

compile zero_bytes_test
dist/zero_bytes_test

compile tones_test
dist/tones_test

compile streams_test
dist/streams_test

compile bytes_test
dist/bytes_test

compile speed_test
dist/speed_test

# Each kind of stream has a type of its own, so the compiler stops one from reaching the other's calls.
passes() {
  printf '#include "resample.h"\nvoid f(resample_%s *stream) { resample_%s_totals(stream); }\n' "$1" "$2" |
    cc -Werror -fsyntax-only -iquote dist/c -x c - 2> /dev/null
}

if ! passes Stream Stream || ! passes ByteStream ByteStream || passes Stream ByteStream || passes ByteStream Stream; then
  echo "each kind of stream has to compile with its own calls, and not with the other's"
  exit 1
fi

# The benchmark is only built here. Run dist/bench on a quiet machine.
compile bench
