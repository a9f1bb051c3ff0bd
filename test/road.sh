#!/bin/sh
# Runs the built program, $PROGRAM, on 1,000 lots that all fail along one curved road.
set -eu

# Each run should take a few seconds. This stops one that takes 30 seconds of the processor's time.
ulimit -t 30

expect_failure() {
  code=0
  "$PROGRAM" "$@" > out || code=$?
  [ "$code" = 1 ] || { echo "$1: expected exit code 1 in time, but got $code"; exit 1; }
  expect_count 1 '1,001 parcels: 1 ok, 1,000 failed'
}

expect_count() {
  count=$(grep -cF -- "$2" out || true)
  [ "$count" = "$1" ] || { echo "expected '$2' $1 times, but got $count"; exit 1; }
}

# Each lot's area leaves out its curve.
awk 'BEGIN {
  print "parcel Road\nbegin at p0"
  for (i = 1; i <= 1000; i++)
    print "curve " (i % 2 ? "left" : "right") " radius 1000.00 arc 60.01 chord due east 60.00 to p" i
  print "due south 50\ndue west 60000\ndue north 50"
  for (i = 1; i <= 1000; i++) {
    print "parcel Lot " i "\narea 7200 sq ft"
    print "along Road backward from p" i " to p" i - 1
    print "due north 120\ndue east 60\ndue south 120"
  }
}' > areas
expect_failure areas
expect_count 1000 'but states 7,200 sq ft'
expect_count 1000 'and 52 more'

# No lot states an area, and each goes the wrong way, so its outline takes in the whole road.
sed '/^area/d; s/backward/forward/' areas > ways
expect_failure ways
expect_count 1000 'overlaps Road, which it follows'
expect_count 1000 'change forward to backward along Road'
expect_count 0 '  2. '
