// How curves are read and checked.
import server/scenarios { CommandResult }
import ../main { deedcheck, lot_1 }

test "a curve with no chord is unreadable" with scenarios {
  deeds = """
    parcel Lot 1
    due north 100
    due east 75
    curve right radius 25.00 arc 39.27
    due south 75
    due west 100
    """
  expect deedcheck("deeds.txt", deeds)
    == CommandResult { exit_code: 2, stderr: "deeds.txt:4:35: expected \"chord\"\n" }
}

test "a corner lot and the street share a curve" with scenarios {
  deeds = """
    parcel Lot 1
    area 9,866 sq ft
    due north 100
    due east 75 to PC
    curve right radius 25.00 arc 39.27 chord S 45°00'00" E 35.36 to PT
    due south 75
    due west 100
    parcel Street Corner
    along Lot 1 backward from PT to PC
    due east 25
    due south 25
    """
  stdout = """
    deeds.txt:1: Lot 1: ok: closes within 0.005 ft (1 in 77,854), encloses 9,866.3 sq ft
    deeds.txt:8: Street Corner: ok: closes within 0.005 ft (1 in 17,854), encloses 134.1 sq ft (no area is stated)
    2 parcels: 2 ok, 0 failed

    """
  expect deedcheck("deeds.txt", deeds) == CommandResult { stdout }
}

test "a curve may be over half a circle, and two lines may be a whole outline" with scenarios {
  deeds = """
    parcel Turnaround
    begin at A
    curve right radius 50.00 arc 261.80 chord due east 50.00 to B
    due west 50
    parcel Common Ground
    along Turnaround forward from A to B
    due east 75
    due north 150
    due west 200
    due south 150
    due east 75
    parcel Well Site
    area 0.72 acres
    curve left radius 100.00 arc 314.16 chord due north 200.00
    curve left radius 100.00 arc 314.16 chord due south 200.00
    """
  stdout = """
    deeds.txt:1: Turnaround: ok: closes exactly, encloses 7,627.5 sq ft (no area is stated)
    deeds.txt:5: Common Ground: ok: closes exactly, encloses 22,372.5 sq ft (no area is stated)
    deeds.txt:12: Well Site: ok: closes exactly, encloses 0.721 acres
    3 parcels: 3 ok, 0 failed

    """
  expect deedcheck("deeds.txt", deeds) == CommandResult { stdout }
}

test "a curve that's nearly a circle has the area of its radius" with scenarios {
  deeds = """
    parcel Well site
      area 7,854 sq ft
      curve right radius 50.00 arc 314.15 chord due east 0.05
      due west 0.05
    parcel Turnaround
      curve left radius 50.00 arc 314.00 chord due east 0.20
      due west 0.20
    """
  stdout = """
    deeds.txt:1: Well site: ok: closes exactly, encloses 7,854.0 sq ft
    deeds.txt:5: Turnaround: ok: closes exactly, encloses 7,854.0 sq ft (no area is stated)
    2 parcels: 2 ok, 0 failed

    """
  expect deedcheck("deeds.txt", deeds) == CommandResult { stdout }
}

// What's said of each parcel, without the corrections and the count.
fn findings(deeds: Str) -> List<Text> {
  stdout = deedcheck("", input: deeds).stdout
  stdout.lines().filter_map(line => "{try line.strip_prefix("<stdin>:")}")
}

const too_tight = "curve left radius 5 arc 80 chord due south 80"
const full_circle = "curve doesn't fit: radius 5.00 and arc 80.00 make a full circle or more"

test "a crossing names a curve by its chord, on either side" with scenarios {
  curve = "curve left radius 100 arc 104.72 chord due west 100"
  deeds = """
    parcel Last
    due north 10
    due east 100
    due south 10
    {curve}
    parcel First
    {curve}
    due north 10
    due east 100
    due south 10
    """
  (curved, straight) = ("the curve with chord N 90°00'00\" W 100.00", "N 90°00'00\" E 100.00")
  expect findings(deeds) == [
    "5: Last: crosses itself: {curved} meets {straight} of line 3",
    "9: First: crosses itself: {straight} meets {curved} of line 7",
  ]
}

test "each curve that doesn't fit is reported first, where it's written" with scenarios {
  deeds = """
    {lot_1.replace("due south 80", too_tight)}
    parcel Lot 2
      along Lot 1 backward from d to c
      curve right radius 200.00 arc 54.17 chord due east 45.00
      due south 80
      due west 54
    """
  expect findings(deeds) == [
    "5: Lot 1: {full_circle}",
    "5: Lot 2: {full_circle}",
    "9: Lot 2: curve doesn't fit: radius 200.00 and arc 54.17 give a chord of 54.005, not 45.00",
    "7: Lot 2: doesn't close: ends 9.00 ft N 90°00'00\" W of its beginning (1 in 30)",
  ]
}

test "an unfit curve stops the checks for crossing, area and overlap, but not for corners"
    with scenarios {
  deeds = """
    {lot_1.replace("due south 80", too_tight)}
    parcel Inside
      along Lot 1 forward from a to b
      due east 5
      due south 80
      due west 5
    parcel Knot
      area 9 acres
      begin at c
      {too_tight}
      due north 10 to d
      due north 70
    """
  (ours, theirs) = ("S 00°00'00\" E 70.00", "S 00°00'00\" E 80.00")
  expect findings(deeds) == [
    "5: Lot 1: {full_circle}",
    "5: Lot 1: disagrees with Knot (<stdin>:12): c to d is {theirs} here, but {ours} there",
    "7: Inside: ok: closes exactly, encloses 400.0 sq ft (no area is stated)",
    "15: Knot: {full_circle}",
    "16: Knot: disagrees with Lot 1 (<stdin>:1): c to d is {ours} here, but {theirs} there",
  ]
}

test "a curve that doesn't fit is reported even if its parcel doesn't resolve" with scenarios {
  deeds = """
    parcel Lost
      along Nowhere forward from a to b
      {too_tight}
    parcel Twice
      due north 80 to a
      {too_tight} to a
    """
  expect findings(deeds) == [
    "3: Lost: {full_circle}",
    "2: Lost: no parcel is called Nowhere",
    "6: Twice: {full_circle}",
    "6: Twice: the outline comes to a a second time",
  ]
}
