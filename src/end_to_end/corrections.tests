// Corrections to bearings and distances, and how they're listed.
import server/scenarios { CommandResult }
import ../main { deedcheck, lot_1 }

test "corrections are ranked, and located in the file that has the call" with scenarios {
  input = """
    parcel Lot 1
    area 9,000 sq ft
    begin at P
    N 10 E 105 to Q
    S 80 E 60
    S 10 W 150
    N 80 W 60
    """
  neighbor = "parcel Lot 2\nalong Lot 1 backward from Q to P\nN 50 W 150\nN 70 E 150"
  stdout = """
    two:1: Lot 2: doesn't close: ends 45.00 ft N 10°00'00" E of its beginning (1 in 9)
      1. one:4: swapped digits
         change N 10°00'00" E 105.00 to N 10°00'00" E 150.00
         closes exactly, also closes Lot 1
    one:1: Lot 1: doesn't close: ends 45.00 ft S 10°00'00" W of its beginning (1 in 8)
      1. one:4: swapped digits
         change N 10°00'00" E 105.00 to N 10°00'00" E 150.00
         closes exactly, matches the stated area, also closes Lot 2
      2. one:6: swapped digits
         change S 10°00'00" W 150.00 to S 10°00'00" W 105.00
         closes exactly, but encloses 6,300.0 sq ft
    2 parcels: 0 ok, 2 failed

    """
  files: List<(Str, Str)> = [("one", input), ("two", neighbor)]
  expect deedcheck("two one", files: files) == CommandResult { exit_code: 1, stdout }
  expect deedcheck("two one --top 1", files: files).stdout
    .contains("closes Lot 2\n  and 1 more, which a larger --top will show\n")
}

test "--top limits the corrections that are shown, and counts the rest" with scenarios {
  lots = """
    parcel Lot 2
      along Lot 1 backward from curb to oak
      S 80°00'00" E 45.00
      S 10°00'00" W 150.00
      N 80°00'00" W 45.00
    """
  tract = """
    parcel Lot 1
      area 9,000 sq ft
      N 10°00'00" E 150.00
      S 80°00'00" E 60.00 to oak
      S 10°00'00" W 105.00 to curb
      N 80°00'00" W 60.00
    """
  stdout = """
    lots.txt:1: Lot 2: doesn't close: ends 45.00 ft S 10°00'00" W of its beginning (1 in 8)
      1. tract.txt:5: swapped digits
         change S 10°00'00" W 105.00 to S 10°00'00" W 150.00
         closes exactly, also closes Lot 1
      and 1 more, which a larger --top will show
    tract.txt:1: Lot 1: doesn't close: ends 45.00 ft N 10°00'00" E of its beginning (1 in 8)
      1. tract.txt:5: swapped digits
         change S 10°00'00" W 105.00 to S 10°00'00" W 150.00
         closes exactly, matches the stated area, also closes Lot 2
      and 1 more, which a larger --top will show
    2 parcels: 0 ok, 2 failed

    """
  files: List<(Str, Str)> = [("lots.txt", lots), ("tract.txt", tract)]
  expect deedcheck("--top 1 lots.txt tract.txt", files: files)
    == CommandResult { exit_code: 1, stdout }
}

test "a bearing that's typed with due has no digit to blame" with scenarios {
  deeds = """
    parcel Lot 4
      due north 100
      S 87°00'00" E 60
      S 03°00'00" W 100.00
      N 87°00'00" W 60.00
    """
  stdout = """
    deeds.txt:1: Lot 4: doesn't close: ends 5.235 ft N 88°30'00" W of its beginning (1 in 61)
      1. deeds.txt:4: one wrong digit
         change S 03°00'00" W 100.00 to S 00°00'00" W 100.00
         closes exactly
    1 parcel: 0 ok, 1 failed

    """
  expect deedcheck("deeds.txt", deeds) == CommandResult { exit_code: 1, stdout }
}

test "the wrong one of the four directions is corrected" with scenarios {
  deeds = """
    parcel Lot 5
      due north 100
      due north 60
      due south 100
      due east 60
    """
  stdout = """
    deeds.txt:1: Lot 5: doesn't close: ends 84.853 ft N 45°00'00" E of its beginning (1 in 4)
      1. deeds.txt:3: wrong direction
         change due north 60.00 to due west 60.00
         closes exactly
      2. deeds.txt:5: wrong direction
         change due east 60.00 to due south 60.00
         closes exactly, but crosses itself
    1 parcel: 0 ok, 1 failed

    """
  expect deedcheck("deeds.txt", deeds) == CommandResult { exit_code: 1, stdout }
}

test "a due call's distance is corrected as it's typed, here leaving an overlap" with scenarios {
  deeds = """
    {lot_1}
    parcel Lot 2
      along Lot 1 forward from d to c
      due east 54
      due south 80
      due west 45
    """
  stdout = """
    deeds.txt:1: Lot 1: ok: closes exactly, encloses 4,800.0 sq ft (no area is stated)
    deeds.txt:7: Lot 2: doesn't close: ends 9.00 ft N 90°00'00" E of its beginning (1 in 42)
      1. deeds.txt:9: swapped digits
         change due east 54.00 to due east 45.00
         closes exactly, but overlaps Lot 1
      2. deeds.txt:11: swapped digits
         change due west 45.00 to due west 54.00
         closes exactly, but overlaps Lot 1
    2 parcels: 1 ok, 1 failed

    """
  expect deedcheck("deeds.txt", deeds) == CommandResult { exit_code: 1, stdout }
}

test "a correction to a followed line isn't said to disagree with the line's owner" with scenarios {
  deeds = """
    parcel Farm
      begin at a
      due north 120.30 to b
      due north 1200.00
      due west 1500.00
      due south 1320.30
      due east 1500.00
    parcel Lot 1
      area 7,200 sq ft
      along Farm forward from a to b
      due east 60.00
      due south 120.00
      due west 60.00
    """
  stdout = """
    deeds.txt:1: Farm: ok: closes exactly, encloses 1,980,450.0 sq ft (no area is stated)
    deeds.txt:8: Lot 1: doesn't close: ends 0.30 ft N 00°00'00" E of its beginning (1 in 1,201)
      1. deeds.txt:3: swapped digits
         change due north 120.30 to due north 120.03
         closes within 0.03 ft, matches the stated area
      2. deeds.txt:3: one wrong digit
         change due north 120.30 to due north 120.00
         closes exactly, matches the stated area
      3. deeds.txt:10: reversed direction
         change forward to backward along Farm
         closes within 0.30 ft, but encloses 1,987,659.0 sq ft
      and 1 more, which a larger --top will show
    2 parcels: 1 ok, 1 failed

    """
  expect deedcheck("--ratio 10000 deeds.txt", deeds) == CommandResult { exit_code: 1, stdout }
}

test "a correction isn't withheld for a disagreement that it ends" with scenarios {
  deeds = """
    parcel Farm
      begin at a
      curve left radius 100.00 arc 314.16 chord due north 200.30 to b
      due north 1100.00
      due west 1500.00
      due south 1300.30
      due east 1500.00
    parcel Tract
      along Farm forward from a to b
      due east 1500.00
      due south 200.00
      due west 1500.00
    """
  stdout = """
    deeds.txt:3: Farm: curve doesn't fit: radius 100.00 and arc 314.16 give a chord of 200.00, not 200.30
      no correction to a single call was found
    deeds.txt:3: Tract: curve doesn't fit: radius 100.00 and arc 314.16 give a chord of 200.00, not 200.30
      1. deeds.txt:3: swapped digits
         change chord due north 200.30 to chord due north 200.03
         closes within 0.03 ft
      2. deeds.txt:3: one wrong digit
         change chord due north 200.30 to chord due north 200.00
         closes exactly
    2 parcels: 0 ok, 2 failed

    """
  expect deedcheck("--ratio 10000 deeds.txt", deeds) == CommandResult { exit_code: 1, stdout }
}
