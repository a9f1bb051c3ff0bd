// Parcels that follow each other, overlap or share corners.
import server/scenarios { CommandResult }
import ../main { deedcheck, lot_1, square }

test "two parcels may follow each other, unless neither writes the line out" with scenarios {
  deeds = """
    parcel West
      begin at a
      due north 60 to b
      along East backward from b to c
      due west 50
      due south 100
      due east 50
    parcel East
      along West backward from b to a
      due east 30
      due north 100
      due west 30 to c
      due south 40
    parcel North
      along South backward from p to q
      due north 20
      due west 20
    parcel South
      along North backward from q to p
      due south 20
      due east 20
    """
  stdout = """
    deeds.txt:1: West: ok: closes exactly, encloses 5,000.0 sq ft (no area is stated)
    deeds.txt:8: East: ok: closes exactly, encloses 3,000.0 sq ft (no area is stated)
    deeds.txt:15: North: this follows South's call on line 19, which leads back here
    deeds.txt:19: South: this follows North's call on line 15, which leads back here
    4 parcels: 2 ok, 2 failed

    """
  expect deedcheck("deeds.txt", deeds) == CommandResult { exit_code: 1, stdout }
}

test "corners that don't fit together fail only their own parcel" with scenarios {
  input = """
    parcel Empty
    parcel Stray
    begin at P
    N 1 E 5 to Q
    N 2 E 5 to Q
    N 3 E 5 to R
    {square}
    """
  stdout = """
    <stdin>:1: Empty: an outline needs at least three lines
    <stdin>:5: Stray: the outline comes to Q a second time
    <stdin>:6: Stray: one corner is called both P and R
    <stdin>:7: Square: ok: closes exactly, encloses 0.230 acres
    3 parcels: 1 ok, 2 failed

    """
  expect deedcheck("", input: input) == CommandResult { exit_code: 1, stdout }
}

test "a lot that takes in its neighbor fails, though it states no area" with scenarios {
  deeds = """
    {lot_1}
    parcel Lot 2
      along Lot 1 forward from d to c
      due east 45
      due south 80
      due west 45
    """
  stdout = """
    deeds.txt:1: Lot 1: ok: closes exactly, encloses 4,800.0 sq ft (no area is stated)
    deeds.txt:8: Lot 2: overlaps Lot 1, which it follows, and states no area
      1. deeds.txt:8: reversed direction
         change forward to backward along Lot 1
         closes exactly
    2 parcels: 1 ok, 1 failed

    """
  expect deedcheck("deeds.txt", deeds) == CommandResult { exit_code: 1, stdout }
}

test "an overlap passes only with a stated area, from inside or outside" with scenarios {
  deeds = """
    {lot_1}
    parcel Whole Tract
      area 8,400 sq ft
      along Lot 1 forward from d to c
      due east 45
      due south 80
      due west 45
    parcel Easement
      along Lot 1 forward from b to d
      N 36°52'12" W 100.00
    parcel Lot 2
      along Lot 1 forward from c to d
      due east 45
      due north 80
      due west 45
    """
  stdout = """
    deeds.txt:1: Lot 1: ok: closes exactly, encloses 4,800.0 sq ft (no area is stated)
    deeds.txt:7: Whole Tract: ok: closes exactly, encloses 8,400.0 sq ft
    deeds.txt:14: Easement: overlaps Lot 1, which it follows, and states no area
      no correction to a single call was found
    deeds.txt:16: Lot 2: ok: closes exactly, encloses 3,600.0 sq ft (no area is stated)
    4 parcels: 3 ok, 1 failed

    """
  expect deedcheck("deeds.txt", deeds) == CommandResult { exit_code: 1, stdout }
}

test "parcels that disagree about shared corners both fail" with scenarios {
  input = """
    parcel Next door
    begin at D
    due north 110 to C
    due east 50
    due south 110
    due west 50
    {square}
    """
  stdout = """
    <stdin>:3: Next door: disagrees with Square (<stdin>:7): D to C is N 00°00'00" E 110.00 here, but N 00°00'00" E 100.00 there
      no correction to a single call was found
    <stdin>:10: Square: disagrees with Next door (<stdin>:1): D to C is N 00°00'00" E 100.00 here, but N 00°00'00" E 110.00 there
      no correction to a single call was found
    2 parcels: 0 ok, 2 failed

    """
  expect deedcheck("", input: input) == CommandResult { exit_code: 1, stdout }
}

test "with no tolerance, lots that differ by less than their two gaps agree" with scenarios {
  deeds = """
    parcel Lot 1
      S 09°49'13" E 87.72
      N 52°43'46" E 737.95
      N 29°52'07" E 135.61 to a
      S 54°28'54" W 822.86 to b
    parcel Lot 2
      S 85°30'24" W 105.24
      N 54°24'36" E 1126.94
      S 39°53'49" W 221.01
      along Lot 1 forward from a to b
    """
  stdout = """
    deeds.txt:1: Lot 1: ok: closes within 0.004 ft (1 in 446,035), encloses 51,959.8 sq ft (no area is stated)
    deeds.txt:6: Lot 2: ok: closes within 0.006 ft (1 in 379,342), encloses 53,524.8 sq ft (no area is stated)
    2 parcels: 2 ok, 0 failed

    """
  expect deedcheck("--ratio 10000 --tolerance 0 deeds.txt", deeds) == CommandResult { stdout }
}
