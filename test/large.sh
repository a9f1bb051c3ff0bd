#!/bin/sh
# Runs the built program, $PROGRAM, on far more than one subdivision's worth of deeds.
set -eu
. "$(dirname "$0")/helpers.sh"

# A row of 20,000 lots. Each follows the next one in the file, and every tenth has a slip.
awk 'BEGIN {
  for (i = 1; i <= 20000; i++) {
    print "parcel Lot " i
    print "area 9,000 sq ft"
    if (i == 20000) print "begin at F" i "\nN 12-30 E 150 to R" i
    else print "along Lot " (i + 1) " backward from F" i " to R" i
    print "S 77-30 E 60 to R" (i - 1)
    print "S 12-30 W 150 to F" (i - 1)
    print "N 77-30 W " (i % 10 == 0 ? "06" : "60")
  }
}' > row
expect_failure row
expect_count 1 '20,000 parcels: 18,000 ok, 2,000 failed'
expect_count 2000 'closes exactly, matches the stated area'

# One outline with 4,002 calls: a staircase whose 1,000th tread has a slip.
awk 'BEGIN {
  print "parcel Stairs"
  for (i = 1; i <= 2000; i++) {
    print "N 20 E 10"
    print "S 70 E " (i == 1000 ? "21" : "12")
  }
  print "S 20 W 20000\nN 70 W 24000"
}' > stairs
expect_failure stairs
expect_count 1 '1. stairs:2001: swapped digits'

# 2,000 lots with no stated area, each on one tread of a staircase. Every tenth is on its inside.
awk 'BEGIN {
  print "parcel Stairs"
  for (i = 1; i <= 2000; i++) print "N 20 E 10 to L" i "\nS 70 E 12 to R" i
  print "S 20 W 20000\nN 70 W 24000"
  for (i = 1; i <= 2000; i++) {
    print "parcel Lot " i "\nalong Stairs backward from R" i " to L" i
    print (i % 10 == 0 ? "S 20 W 5\nS 70 E 12\nN 20 E 5" : "N 20 E 5\nS 70 E 12\nS 20 W 5")
  }
}' > treads
expect_failure treads
expect_count 1 '2,001 parcels: 1,801 ok, 200 failed'
expect_count 200 'overlaps Stairs, which it follows'

# 20,000 lots, each with a curve that the next one follows. Every tenth curve has a wrong arc.
awk 'BEGIN {
  for (i = 1; i <= 20000; i++) {
    print "parcel Lot " i
    print "area 9,000 sq ft"
    if (i == 1) print "begin at F0\ncurve right radius 500.00 arc 150.57 chord N 12 E 150 to R0"
    else print "along Lot " (i - 1) " backward from F" (i - 1) " to R" (i - 1)
    print "S 78 E 60 to R" i
    print "curve left radius 500.00 arc " (i % 10 == 5 ? "105.57" : "150.57") " chord S 12 W 150 to F" i
    print "N 78 W 60"
  }
}' > curved
expect_failure curved
expect_count 1 '20,000 parcels: 16,000 ok, 4,000 failed'
expect_count 4000 'change arc 105.57 to arc 150.57'

# The same lots, each 0.04 ft out. That's 1 in 10,530 with the true arc, but 9,405 with the slip.
sed 's/^N 78 W 60$/N 78 W 60.04/' curved > loose
expect_failure loose --ratio 10000
expect_count 1 '20,000 parcels: 16,000 ok, 4,000 failed'
expect_count 4000 "doesn't close"
expect_count 4000 'change arc 105.57 to arc 150.57'

# One outline with 2,000 curves. Two are deeper, and one of those turns the wrong way, which only
# the area shows.
awk 'BEGIN {
  print "parcel Scallops\narea 5,195,200 sq ft\nN 20 E 200"
  for (i = 1; i <= 2000; i++) {
    if (i == 999 || i == 1000) print "curve left radius 1300.00 arc 1026.46 chord S 70 E 1000"
    else print "curve " (i % 2 ? "left" : "right") " radius 100.00 arc 12.01 chord S 70 E 12"
  }
  print "S 20 W 200\nN 70 W 25976"
}' > scallops
expect_failure scallops
expect_count 2 'change curve left to curve right'
