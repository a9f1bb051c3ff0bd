// Corrections that swap forward and backward.
import server/scenarios { CommandResult }
import ../main { deedcheck, square }

test "following a neighbor the wrong way is found by the area" with scenarios {
  input = """
    parcel Side yard
    area 1,000 sq ft
    along Square forward from D to C
    due east 10
    due south 100
    due west 10
    """
  stdout = """
    yard:2: Side yard: encloses 11,000.0 sq ft, but states 1,000 sq ft
      1. yard:3: reversed direction
         change forward to backward along Square
         closes exactly, matches the stated area
    square:1: Square: ok: closes exactly, encloses 0.230 acres
    2 parcels: 1 ok, 1 failed

    """
  files: List<(Str, Str)> = [("yard", input), ("square", square)]
  expect deedcheck("yard square", files: files) == CommandResult { exit_code: 1, stdout }
}

test "a corner lot that goes the wrong way, through its own corner, gets the swap" with scenarios {
  deeds = """
    parcel Street
      begin at a
      due north 100 to b
      due east 100 to c
      due north 50
      due west 150
      due south 150
      due east 50
    parcel Lot 1
      area 10,000 sq ft
      along Street backward from a to b
      along Street forward from b to c
      due south 100
      due west 100
    """
  stdout = """
    deeds.txt:1: Street: ok: closes exactly, encloses 12,500.0 sq ft (no area is stated)
    deeds.txt:11: Lot 1: going backward along Street comes to c a second time
      1. deeds.txt:11: reversed direction
         change backward to forward along Street
         closes exactly, matches the stated area
    2 parcels: 1 ok, 1 failed

    """
  expect deedcheck("deeds.txt", deeds) == CommandResult { exit_code: 1, stdout }
}

test "a lot that the wrong way leaves with two lines gets the swap" with scenarios {
  deeds = """
    parcel Tract
      begin at a
      due north 100
      due east 60
      due south 100 to b
      due west 60
    parcel Easement
      area 6,000 sq ft
      along Tract backward from a to b
      due west 60
    parcel Lot 2
      along Tract forward from a to x
      due west 60
      due south 100
    """
  stdout = """
    deeds.txt:1: Tract: ok: closes exactly, encloses 6,000.0 sq ft (no area is stated)
    deeds.txt:7: Easement: an outline needs at least three lines
      1. deeds.txt:9: reversed direction
         change backward to forward along Tract
         closes exactly, matches the stated area
    deeds.txt:12: Lot 2: Tract has no corner called x
    3 parcels: 1 ok, 2 failed

    """
  expect deedcheck("deeds.txt", deeds) == CommandResult { exit_code: 1, stdout }
}

test "a swap for a parcel that doesn't resolve is shown with the fault that it leaves"
    with scenarios {
  deeds = """
    parcel Street
      begin at a
      due north 100 to b
      due east 80 to c
      due north 50
      due west 130
      due south 150
      due east 50
    parcel Lot 1
      area 9,000 sq ft
      along Street backward from a to b
      along Street forward from b to c
      due south 100
      due west 80
    """
  stdout = """
    deeds.txt:1: Street: ok: closes exactly, encloses 11,500.0 sq ft (no area is stated)
    deeds.txt:11: Lot 1: going backward along Street comes to c a second time
      1. deeds.txt:11: reversed direction
         change backward to forward along Street
         closes exactly, but encloses 8,000.0 sq ft
    2 parcels: 1 ok, 1 failed

    """
  expect deedcheck("deeds.txt", deeds) == CommandResult { exit_code: 1, stdout }
}

test "no swap is tried where a call's way can't be found" with scenarios {
  deeds = """
    parcel Street
      begin at a
      due north 100 to b
      due east 50 to c
      along Park forward from c to d
      due west 50
    parcel Lot 1
      area 6,000 sq ft
      along Street backward from a to b
      due west 60
      due south 100
      due east 60
    """
  stdout = """
    deeds.txt:5: Street: no parcel is called Park
    deeds.txt:9: Lot 1: this follows Street's call on line 5, which isn't resolved
    2 parcels: 0 ok, 2 failed

    """
  expect deedcheck("deeds.txt", deeds) == CommandResult { exit_code: 1, stdout }
}

test "a swap is judged against a follower as the swap would leave it" with scenarios {
  deeds = """
    parcel Farm
      begin at a
      due north 120.00 to b
      due north 1200.00
      due west 1500.00
      due south 1320.30
      due east 1500.00
    parcel Lot 1
      area 7,200 sq ft
      along Farm backward from a to b
      due east 60.00 to c
      due south 120.00 to d
      due west 60.00
    parcel Parent Tract
      area 4.30 acres
      along Lot 1 forward from d to c
      due east 1500.00
      due south 120.30
      due west 1500.00
    """
  stdout = """
    deeds.txt:1: Farm: ok: closes within 0.30 ft (1 in 18,801), encloses 1,980,225.0 sq ft (no area is stated)
    deeds.txt:9: Lot 1: encloses 1,987,659.0 sq ft, but states 7,200 sq ft
      1. deeds.txt:10: reversed direction
         change backward to forward along Farm
         closes exactly, matches the stated area
    deeds.txt:15: Parent Tract: encloses 49.773 acres, but states 4.30 acres
      no correction to a single call was found
    3 parcels: 1 ok, 2 failed

    """
  expect deedcheck("--ratio 10000 deeds.txt", deeds) == CommandResult { exit_code: 1, stdout }
}
