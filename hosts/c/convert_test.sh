#!/bin/sh
# Tests the small caller, whose path is the argument.
set -eu

convert=$1
folder=$(mktemp -d)
trap 'rm -r "$folder"' EXIT

# Takes the exit status and the message to expect, and then the caller's arguments.
expect() {
  wanted="$1 $2"
  shift 2
  status=0
  message=$("$convert" "$@" 2>&1 > "$folder/out") || status=$?
  [ "$status $message" = "$wanted" ] || { echo "convert $*: got '$status $message'"; exit 1; }
}

head -c 88200 /dev/zero | expect 0 "consumed 44100, produced 8000, clamped 0" 44100 8000 high
[ "$(wc -c < "$folder/out")" -eq 16000 ]
head -c 16384 /dev/zero | expect 0 "consumed 8192, produced 49152, clamped 0" 8000 48000 low
expect 0 "consumed 0, produced 0, clamped 0" 44100 8000 medium < /dev/null

printf 'the same' | expect 0 "consumed 4, produced 4, clamped 0" 8000 8000 high
[ "$(cat "$folder/out")" = "the same" ]

printf 'odd' | expect 1 "convert: the input ends in the middle of a sample" 16000 8000 low
expect 2 "convert: a rate can't be zero" 0 8000 low
expect 2 "convert: the quality is low, medium or high" 16000 8000 best
for rate in -1 44.1 4294967296 ''; do
  expect 2 "convert: a rate is a whole number of hertz, up to 4294967295" "$rate" 8000 low
done
