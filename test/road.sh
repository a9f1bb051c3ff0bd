#!/bin/sh
# Runs the built program, $PROGRAM, on many lots that all fail along one curved road.
set -eu
. "$(dirname "$0")/helpers.sh"

# Each run should take a few seconds. This stops one that takes 30 seconds of the processor's time.
ulimit -t 30

expect_only_the_road_passes() {
  expect_failure "$@"
  expect_count 1 ' parcels: 1 ok, '
}

# A road with this many curves, and a lot on each whose area leaves out its curve.
road() {
  awk -v n="$1" 'BEGIN {
    print "parcel Road\nbegin at p0"
    for (i = 1; i <= n; i++)
      print "curve " (i % 2 ? "left" : "right") " radius 1000.00 arc 60.01 chord due east 60.00 to p" i
    print "due south 50\ndue west " 60 * n "\ndue north 50"
    for (i = 1; i <= n; i++) {
      print "parcel Lot " i "\narea 7200 sq ft"
      print "along Road backward from p" i " to p" i - 1
      print "due north 120\ndue east 60\ndue south 120"
    }
  }'
}

road 1000 > areas
expect_only_the_road_passes areas
expect_count 1000 'but states 7,200 sq ft'
expect_count 1000 'and 52 more'

# No lot states an area, and each goes the wrong way, so its outline takes in the whole road.
sed '/^area/d; s/backward/forward/' areas > ways
expect_only_the_road_passes ways
expect_count 1000 'overlaps Road, which it follows'
expect_count 1000 'change forward to backward along Road'
expect_count 0 '  2. '

# The same with a ratio, and with a road that runs north and states its area.
sed 's/north/W/; s/south/E/; s/east/north/; s/west/south/; s/due W/due west/; s/due E/due east/
  /^begin/a\
area 3,000,000 sq ft' areas > turned
expect_only_the_road_passes turned --ratio 10000
expect_count 1000 'and 52 more'

# A lot in ten goes the wrong way, so each curve of the others is in a hundred long outlines.
awk '/^parcel Lot/ { wrong = $3 % 10 == 0 } wrong { sub("backward", "forward") } 1' areas > mixed
expect_only_the_road_passes mixed
expect_count 900 'and 52 more'

# Lots that go the wrong way, and state their true areas.
awk '/^parcel Lot/ { odd = $3 % 2 } { sub("7200", odd ? 7218 : 7182); sub("backward", "forward") } 1' \
  areas > stated
expect_only_the_road_passes stated
expect_count 1000 'change forward to backward along Road'

# A real road doesn't close exactly, so some change to each of its lines narrows the gap.
road 200 | sed 's/due west 12000/&.01/; s/backward/forward/' > gap
expect_only_the_road_passes gap
expect_count 200 'no correction'
sed '/^area/d' gap > gap_and_ways
expect_only_the_road_passes gap_and_ways
expect_count 200 'change forward to backward along Road'
