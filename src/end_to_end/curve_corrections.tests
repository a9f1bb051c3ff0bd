// Corrections to a curve's side, radius, arc or chord.
import server/scenarios { CommandResult }
import ../main { deedcheck, lot_1 }

test "a curve that turns the wrong way is found by the area" with scenarios {
  deeds = """
    parcel Lot 1
    area 9,866 sq ft
    due north 100
    due east 75
    curve left radius 25.00 arc 39.27 chord S 45°00'00" E 35.36
    due south 75
    due west 100
    """
  stdout = """
    deeds.txt:2: Lot 1: encloses 9,509.5 sq ft, but states 9,866 sq ft
      1. deeds.txt:5: left and right mixed up
         change curve left to curve right
         closes within 0.005 ft, matches the stated area
    1 parcel: 0 ok, 1 failed

    """
  expect deedcheck("deeds.txt", deeds) == CommandResult { exit_code: 1, stdout }
}

test "a curve that turns the wrong way is found by a crossing" with scenarios {
  deeds = """
    parcel Strip
    N 00°00'00" E 10.00
    N 90°00'00" E 100.00
    S 00°00'00" E 10.00
    curve left radius 100.00 arc 104.72 chord N 90°00'00" W 100.00
    """
  stdout = """
    deeds.txt:5: Strip: crosses itself: the curve with chord N 90°00'00" W 100.00 meets N 90°00'00" E 100.00 of line 3
      1. deeds.txt:5: left and right mixed up
         change curve left to curve right
         closes exactly
    1 parcel: 0 ok, 1 failed

    """
  expect deedcheck("deeds.txt", deeds) == CommandResult { exit_code: 1, stdout }
}

test "a curve that doesn't fit gets corrections to its chord, radius or arc" with scenarios {
  deeds = """
    parcel Lot 1
    due north 120
    due east 54
    due south 120
    curve left radius 200.00 arc 54.17 chord due west 45.00
    parcel Lot 2
    due north 120
    due east 60
    due south 120
    curve left radius 500.00 arc 60.14 chord due west 60.00
    """
  stdout = """
    deeds.txt:5: Lot 1: curve doesn't fit: radius 200.00 and arc 54.17 give a chord of 54.005, not 45.00
    deeds.txt:1: Lot 1: doesn't close: ends 9.00 ft N 90°00'00" E of its beginning (1 in 39)
      1. deeds.txt:5: swapped digits
         change chord due west 45.00 to chord due west 54.00
         closes exactly
      2. deeds.txt:3: swapped digits
         change due east 54.00 to due east 45.00
         closes exactly, but a curve doesn't fit
    deeds.txt:10: Lot 2: curve doesn't fit: radius 500.00 and arc 60.14 give a chord of 60.104, not 60.00
      1. deeds.txt:10: one wrong digit
         change arc 60.14 to arc 60.04
         closes exactly
      2. deeds.txt:10: one wrong digit
         change radius 500.00 to radius 300.00
         closes exactly
      3. deeds.txt:10: a dropped digit
         change arc 60.14 to arc 60.014
         closes exactly
    2 parcels: 0 ok, 2 failed

    """
  expect deedcheck("deeds.txt", deeds) == CommandResult { exit_code: 1, stdout }
}

test "a curve that doesn't fit fails its follower, which isn't sent around it" with scenarios {
  deeds = """
    parcel Lot 1
    area 9,866 sq ft
    due north 100
    due east 75 to PC
    curve right radius 2.50 arc 39.27 chord S 45°00'00" E 35.36 to PT
    due south 75
    due west 100
    parcel Street Corner
    along Lot 1 backward from PT to PC
    due east 25
    due south 25
    """
  stdout = """
    deeds.txt:5: Lot 1: curve doesn't fit: radius 2.50 and arc 39.27 make a full circle or more
      1. deeds.txt:5: misplaced decimal point
         change radius 2.50 to radius 25.00
         closes within 0.005 ft, matches the stated area
    deeds.txt:5: Street Corner: curve doesn't fit: radius 2.50 and arc 39.27 make a full circle or more
      1. deeds.txt:5: misplaced decimal point
         change radius 2.50 to radius 25.00
         closes within 0.005 ft
    2 parcels: 0 ok, 2 failed

    """
  expect deedcheck("deeds.txt", deeds) == CommandResult { exit_code: 1, stdout }
}

test "a chord is corrected as it's written, also for a parcel that follows it" with scenarios {
  deeds = """
    {lot_1.replace("due south 80", "curve right radius 500 arc 80.09 chord due south 08")}
    parcel Lot 2
      along Lot 1 backward from d to c
      due east 45
      due south 80
      due west 45
    """
  misfit = "curve doesn't fit: radius 500.00 and arc 80.09 give a chord of 80.004, not 8.00"
  stdout = """
    deeds.txt:5: Lot 1: {misfit}
    deeds.txt:1: Lot 1: doesn't close: ends 72.00 ft N 00°00'00" E of its beginning (1 in 4)
      1. deeds.txt:5: swapped digits
         change chord due south 8.00 to chord due south 80.00
         closes exactly, also closes Lot 2
      2. deeds.txt:3: swapped digits
         change due north 80.00 to due north 8.00
         closes exactly, but a curve doesn't fit
    deeds.txt:5: Lot 2: {misfit}
    deeds.txt:7: Lot 2: doesn't close: ends 72.00 ft S 00°00'00" E of its beginning (1 in 3)
      1. deeds.txt:5: swapped digits
         change chord due south 8.00 to chord due south 80.00
         closes exactly, also closes Lot 1
      2. deeds.txt:10: swapped digits
         change due south 80.00 to due south 8.00
         closes exactly, but a curve doesn't fit
    2 parcels: 0 ok, 2 failed

    """
  expect deedcheck("deeds.txt", deeds) == CommandResult { exit_code: 1, stdout }
}

test "a curve isn't changed if that would spoil a neighbor's area" with scenarios {
  deeds = """
    parcel Lot 1
    area 10,906 sq ft
    due north 100
    due east 100 to A
    curve right radius 100.00 arc 104.72 chord due south 100.00 to B
    due west 100
    parcel Lot 2
    area 10,906 sq ft
    along Lot 1 backward from B to A
    due east 100
    due south 100
    due west 100
    """
  stdout = """
    deeds.txt:1: Lot 1: ok: closes exactly, encloses 10,905.9 sq ft
    deeds.txt:8: Lot 2: encloses 9,094.1 sq ft, but states 10,906 sq ft
      no correction to a single call was found
    2 parcels: 1 ok, 1 failed

    """
  expect deedcheck("deeds.txt", deeds) == CommandResult { exit_code: 1, stdout }
}

test "a curve isn't turned if the road that has it would then miss its area" with scenarios {
  deeds = """
    parcel Road
      area 10,000 sq ft
      begin at a
      curve left radius 100.00 arc 104.72 chord due east 100.00 to b
      curve right radius 100.00 arc 104.72 chord due east 100.00 to c
      due south 50
      due west 200
      due north 50
    parcel Lot 1
      area 11,094 sq ft
      along Road backward from b to a
      due north 120
      due east 100
      due south 120
    parcel Lot 2
      along Road forward from c to b
      due north 120
      due east 100
      due south 120
    """
  stdout = """
    deeds.txt:1: Road: ok: closes exactly, encloses 10,000.0 sq ft
    deeds.txt:10: Lot 1: encloses 12,905.9 sq ft, but states 11,094 sq ft
      no correction to a single call was found
    deeds.txt:16: Lot 2: overlaps Road, which it follows, and states no area
      1. deeds.txt:16: reversed direction
         change forward to backward along Road
         closes exactly
    3 parcels: 1 ok, 2 failed

    """
  expect deedcheck("deeds.txt", deeds) == CommandResult { exit_code: 1, stdout }
}
