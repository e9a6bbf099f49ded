#!/bin/sh
# Tests the small caller, whose path is the argument.
set -eu

convert=$1
folder=$(mktemp -d)
trap 'rm -r "$folder"' EXIT

# Takes the exit status and the message to expect, and then the caller's arguments.
expect() {
  wanted="$1 $2"
  shift 2
  status=0
  message=$("$convert" "$@" 2>&1 > "$folder/out") || status=$?
  [ "$status $message" = "$wanted" ] || { echo "convert $*: got '$status $message'"; exit 1; }
}

head -c 88200 /dev/zero | expect 0 "consumed 44100, produced 8000, clamped 0" 44100 8000 high
[ "$(wc -c < "$folder/out")" -eq 16000 ]
head -c 16000 /dev/zero | cmp - "$folder/out"
head -c 16384 /dev/zero | expect 0 "consumed 8192, produced 49152, clamped 0" 8000 48000 low
expect 0 "consumed 0, produced 0, clamped 0" 44100 8000 medium < /dev/null

printf 'the same' | expect 0 "consumed 4, produced 4, clamped 0" 8000 8000 high
[ "$(cat "$folder/out")" = "the same" ]

printf 'odd' | expect 1 "convert: the input ends in the middle of a sample" 16000 8000 low
expect 2 "convert: a rate can't be zero" 0 8000 low
expect 2 "convert: the quality is low, medium or high" 16000 8000 best
for rate in -1 44.1 4294967296 ''; do
  expect 2 "convert: a rate is a whole number of hertz, up to 4294967295" "$rate" 8000 low
done

# Told the encodings and channels, it counts bytes.
head -c 264600 /dev/zero | expect 0 "consumed 264600, produced 8000, clamped 0" 44100 8000 high s24 2 alaw
[ "$(wc -c < "$folder/out")" -eq 8000 ]
head -c 8000 /dev/zero | tr '\0' '\325' | cmp - "$folder/out"
head -c 2651 /dev/zero | expect 0 "consumed 2651, produced 160, clamped 0" 44100 8000 high s24 2 s16
head -c 8192 /dev/zero | tr '\0' '\377' |
  expect 0 "consumed 8192, produced 98304, clamped 0" 8000 48000 low mulaw 1 s16

# Takes one sample as printf's escapes, its encoding, the output's encoding, and the bytes to expect.
expect_bytes() {
  got=$(printf "$1" | "$convert" 8000 8000 high "$2" 1 "$3" 2> /dev/null | od -An -tx1)
  [ "$got" = " $4" ] || { echo "$2 to $3: got '$got'"; exit 1; }
}

expect_bytes '\350\003' s16 alaw fa
expect_bytes '\350\003' s16 mulaw ce
expect_bytes '\252' alaw s16 '00 7e'
expect_bytes '\200' mulaw s16 '7c 7d'
expect_bytes '\377' u8 s16 '00 7f'
expect_bytes '\000\001\002' s24 s16 '01 02'
expect_bytes '\000\000\000\077' s32 s16 '00 3f'
expect_bytes '\000\000\000\077' f32 s16 '00 40'

expect 2 "convert: an encoding is s16, alaw, mulaw, u8, s24, s32 or f32" 8000 8000 low s12 1 s16
expect 2 "convert: the output's encoding is s16, alaw or mulaw" 8000 8000 low s16 1 u8
expect 2 "convert: the channels are a whole number" 8000 8000 low s16 two s16
for channels in 0 9 257 -1 99999999999999999999; do
  expect 2 "convert: there can be 1 to 8 channels" 8000 8000 low s16 "$channels" s16
done
