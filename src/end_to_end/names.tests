// How names are read.
import server/scenarios { CommandResult }
import ../main { deedcheck, lot_1, nearly }

test "a mark after a corner's name doesn't hide a disagreement" with scenarios {
  deeds = """
    parcel Lot 1
      due north 100
      due east 60 to oak;
      due south 100 to iron pin
      due west 60
    parcel Lot 2.
      begin at iron pin.
      due north 110 to oak,
      due east 50
      due south 110
      due west 50
    """
  stdout = """
    deeds.txt:4: Lot 1: disagrees with Lot 2 (deeds.txt:6): oak to iron pin is S 00°00'00" E 100.00 here, but S 00°00'00" E 110.00 there
      no correction to a single call was found
    deeds.txt:8: Lot 2: disagrees with Lot 1 (deeds.txt:1): iron pin to oak is N 00°00'00" E 110.00 here, but N 00°00'00" E 100.00 there
      no correction to a single call was found
    2 parcels: 0 ok, 2 failed

    """
  expect deedcheck("deeds.txt", deeds) == CommandResult { exit_code: 1, stdout }
}

test "marks are left off the ends of names, and kept inside them" with scenarios {
  deeds = """
    {lot_1}
    parcel Lot 2.5;
      along Lot 1, backward from d, to c.
      due east 45 to no. 4 rebar
      due south 80 to no 4 rebar
      due west 45
    """
  stdout = """
    deeds.txt:1: Lot 1: ok: closes exactly, encloses 4,800.0 sq ft (no area is stated)
    deeds.txt:7: Lot 2.5: ok: closes exactly, encloses 3,600.0 sq ft (no area is stated)
    2 parcels: 2 ok, 0 failed

    """
  expect deedcheck("deeds.txt", deeds) == CommandResult { stdout }
}

test "a name that's only a mark is missing" with scenarios {
  deeds = "parcel Lot 6\n  due north 80 to ;\n  due east 60\n  due south 80\n  due west 60\n"
  stderr = "deeds.txt:2:19: expected the name of a corner\n"
  expect deedcheck("deeds.txt", deeds) == CommandResult { exit_code: 2, stderr }
}

test "an area on the heading's line isn't passed over as part of the name" with scenarios {
  input = nearly.replace("Nearly", "Lot 1, area 5 acres")
  stderr = "<stdin>:1:15: \"area\" needs a line of its own\n"
  expect deedcheck("", input: input) == CommandResult { exit_code: 2, stderr }
}

test "curly quotes and odd spaces in names don't hide a disagreement or a neighbor" with scenarios {
  deeds = """
    parcel Lot 1
      begin at O'Brien pin
      due north 100 to old oak
      due east 60
      due south 100
      due west 60
    parcel Lot 2
      begin at O’Brien pin
      due north 110 to old\u{2009}oak
      due west 60
      due south 110
      due east 60
    parcel Lot 3
      begin at iron pin
      due north 120 to curb
      due east 50
      due south 120
      due west 50
    parcel Lot 4
      along Lot\u{202f}3 forward from iron\u{2009}pin to curb\u{200b}
      due west 40
      due south 120
      due east 40
    """
  stdout = """
    deeds.txt:3: Lot 1: disagrees with Lot 2 (deeds.txt:7): O'Brien pin to old oak is N 00°00'00" E 100.00 here, but N 00°00'00" E 110.00 there
      no correction to a single call was found
    deeds.txt:9: Lot 2: disagrees with Lot 1 (deeds.txt:1): O'Brien pin to old oak is N 00°00'00" E 110.00 here, but N 00°00'00" E 100.00 there
      no correction to a single call was found
    deeds.txt:13: Lot 3: ok: closes exactly, encloses 6,000.0 sq ft (no area is stated)
    deeds.txt:19: Lot 4: ok: closes exactly, encloses 4,800.0 sq ft (no area is stated)
    4 parcels: 2 ok, 2 failed

    """
  expect deedcheck("deeds.txt", deeds) == CommandResult { exit_code: 1, stdout }
}

test "a name can't control the terminal" with scenarios {
  expect deedcheck("", input: "parcel \u{1b}[2J").stdout.starts_with("<stdin>:1: \u{fffd}[2J:")
}
