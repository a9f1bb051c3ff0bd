// These tests run the real main on a simulated machine.
import random
import server/scenarios { CommandResult, run_command, start_command }
import ./subdivision { random_deeds }

const square = """
  parcel Square
  begin at A
  due north 100 to B
  due east 100 to C
  due south 100 to D
  due west 100 to A
  area 0.23 acres
  """

const nearly = """
  parcel Nearly
  due north 100
  due east 100
  due south 100.03
  due west 99.96
  """

// Runs the command on a machine that has `deeds` in deeds.txt, and any other files.
fn deedcheck(
  arguments: Str,
  deeds: Str = "",
  input: Str = "",
  files: [(Str, Str)] = [],
) -> CommandResult {
  var outcome = CommandResult {}
  scenarios.run(main, autostart: false, files: [("deeds.txt", deeds)], () => {
    for (name, text) in files { scenarios.write_file(name, text) }
    outcome = run_command(arguments, input: input)
  })

  outcome
}

const example: [u8] = embed "../examples/maple-ridge.txt"

test "the example in README.md" with scenarios {
  stdout = """
    in:2: Lot 1: ok: closes within 0.009 ft (1 in 54,430), encloses 0.3399 acres
    in:11: Lot 2: ok: closes within 0.008 ft (1 in 60,070), encloses 12,823.0 sq ft
    in:18: Lot 3: doesn't close: ends 8.996 ft S 04°14'29" W of its beginning (1 in 53)
      1. in:22: swapped digits
         change S 04°16'17" W 154.00 to S 04°16'17" W 145.00
         closes within 0.006 ft, matches the stated area
    3 parcels: 2 ok, 1 failed

    """
  expect deedcheck("in", files: [("in", example.utf8_lossy())])
    == CommandResult { exit_code: 1, stdout }
}

test "each parcel of each file is reported" with scenarios {
  stdout = """
    square:1: Square: ok: closes exactly, encloses 0.230 acres
    nearly:1: Nearly: ok: closes within 0.05 ft (1 in 8,000), encloses 10,001.5 sq ft (no area is stated)
    2 parcels: 2 ok, 0 failed

    """
  expect deedcheck("square nearly", files: [("square", square), ("nearly", nearly)])
    == CommandResult { stdout }
}

test "a gap over the tolerance fails" with scenarios {
  stdout = """
    <stdin>:1: Nearly: doesn't close: ends 0.05 ft S 53°07'48" E of its beginning (1 in 8,000)
      no correction to a single call was found
    1 parcel: 0 ok, 1 failed

    """
  expect deedcheck("-t 0.01", input: nearly) == CommandResult { exit_code: 1, stdout }
}

test "corrections are ranked, and located in the file that has the call" with scenarios {
  input = """
    parcel Lot 1
    area 9,000 sq ft
    begin at P
    N 10 E 105 to Q
    S 80 E 60
    S 10 W 150
    N 80 W 60
    """
  neighbor = "parcel Lot 2\nalong Lot 1 backward from Q to P\nN 50 W 150\nN 70 E 150"
  stdout = """
    two:1: Lot 2: doesn't close: ends 45.00 ft N 10°00'00" E of its beginning (1 in 9)
      1. one:4: swapped digits
         change N 10°00'00" E 105.00 to N 10°00'00" E 150.00
         closes exactly, also closes Lot 1
    one:1: Lot 1: doesn't close: ends 45.00 ft S 10°00'00" W of its beginning (1 in 8)
      1. one:4: swapped digits
         change N 10°00'00" E 105.00 to N 10°00'00" E 150.00
         closes exactly, matches the stated area, also closes Lot 2
      2. one:6: swapped digits
         change S 10°00'00" W 150.00 to S 10°00'00" W 105.00
         closes exactly, but encloses 6,300.0 sq ft
    2 parcels: 0 ok, 2 failed

    """
  files: List<(Str, Str)> = [("one", input), ("two", neighbor)]
  expect deedcheck("two one", files: files) == CommandResult { exit_code: 1, stdout }
  expect deedcheck("two one --top 1", files: files).stdout
    .contains("closes Lot 2\n  and 1 more, which a larger --top will show\n")
}

test "following a neighbor the wrong way is found by the area" with scenarios {
  input = """
    parcel Side yard
    area 1,000 sq ft
    along Square forward from D to C
    due east 10
    due south 100
    due west 10
    """
  stdout = """
    yard:2: Side yard: encloses 11,000.0 sq ft, but states 1,000 sq ft
      1. yard:3: reversed direction
         change forward to backward along Square
         closes exactly, matches the stated area
    square:1: Square: ok: closes exactly, encloses 0.230 acres
    2 parcels: 1 ok, 1 failed

    """
  files: List<(Str, Str)> = [("yard", input), ("square", square)]
  expect deedcheck("yard square", files: files) == CommandResult { exit_code: 1, stdout }
}

test "a crossing is reported with both of its lines" with scenarios {
  input = "parcel Bow\nN 30 E 100\ndue west 50\nS 30 E 100\ndue west 50"
  stdout = """
    <stdin>:4: Bow: crosses itself: S 30°00'00" E 100.00 meets N 30°00'00" E 100.00 of line 2
      no correction to a single call was found
    1 parcel: 0 ok, 1 failed

    """
  expect deedcheck("", input: input) == CommandResult { exit_code: 1, stdout }
}

test "an area has to be within the margin" with scenarios {
  input = square.replace("0.23 acres", "10,100 sq ft")
  stdout = """
    <stdin>:7: Square: encloses 10,000.0 sq ft, but states 10,100 sq ft
      no correction to a single call was found
    1 parcel: 0 ok, 1 failed

    """
  expect deedcheck("", input: input) == CommandResult { exit_code: 1, stdout }
  expect deedcheck("--area-margin 1", input: input).exit_code == 0
}

test "parcels that disagree about shared corners both fail" with scenarios {
  input = """
    parcel Next door
    begin at D
    due north 110 to C
    due east 50
    due south 110
    due west 50
    {square}
    """
  stdout = """
    <stdin>:3: Next door: disagrees with Square (<stdin>:7): D to C is N 00°00'00" E 110.00 here, but N 00°00'00" E 100.00 there
      no correction to a single call was found
    <stdin>:10: Square: disagrees with Next door (<stdin>:1): D to C is N 00°00'00" E 100.00 here, but N 00°00'00" E 110.00 there
      no correction to a single call was found
    2 parcels: 0 ok, 2 failed

    """
  expect deedcheck("", input: input) == CommandResult { exit_code: 1, stdout }
}

const lot_1 = """
  parcel Lot 1
    begin at a
    due north 80 to b
    due east 60 to c
    due south 80 to d
    due west 60
  """

test "a lot that takes in its neighbor fails, though it states no area" with scenarios {
  deeds = """
    {lot_1}
    parcel Lot 2
      along Lot 1 forward from d to c
      due east 45
      due south 80
      due west 45
    """
  stdout = """
    deeds.txt:1: Lot 1: ok: closes exactly, encloses 4,800.0 sq ft (no area is stated)
    deeds.txt:8: Lot 2: overlaps Lot 1, which it follows, and states no area
      1. deeds.txt:8: reversed direction
         change forward to backward along Lot 1
         closes exactly
    2 parcels: 1 ok, 1 failed

    """
  expect deedcheck("deeds.txt", deeds) == CommandResult { exit_code: 1, stdout }
}

test "an overlap passes only with a stated area, from inside or outside" with scenarios {
  deeds = """
    {lot_1}
    parcel Whole Tract
      area 8,400 sq ft
      along Lot 1 forward from d to c
      due east 45
      due south 80
      due west 45
    parcel Easement
      along Lot 1 forward from b to d
      N 36°52'12" W 100.00
    parcel Lot 2
      along Lot 1 forward from c to d
      due east 45
      due north 80
      due west 45
    """
  stdout = """
    deeds.txt:1: Lot 1: ok: closes exactly, encloses 4,800.0 sq ft (no area is stated)
    deeds.txt:7: Whole Tract: ok: closes exactly, encloses 8,400.0 sq ft
    deeds.txt:14: Easement: overlaps Lot 1, which it follows, and states no area
      no correction to a single call was found
    deeds.txt:16: Lot 2: ok: closes exactly, encloses 3,600.0 sq ft (no area is stated)
    4 parcels: 3 ok, 1 failed

    """
  expect deedcheck("deeds.txt", deeds) == CommandResult { exit_code: 1, stdout }
}

test "a mark after a corner's name doesn't hide a disagreement" with scenarios {
  deeds = """
    parcel Lot 1
      due north 100
      due east 60 to oak;
      due south 100 to iron pin
      due west 60
    parcel Lot 2.
      begin at iron pin.
      due north 110 to oak,
      due east 50
      due south 110
      due west 50
    """
  stdout = """
    deeds.txt:4: Lot 1: disagrees with Lot 2 (deeds.txt:6): oak to iron pin is S 00°00'00" E 100.00 here, but S 00°00'00" E 110.00 there
      no correction to a single call was found
    deeds.txt:8: Lot 2: disagrees with Lot 1 (deeds.txt:1): iron pin to oak is N 00°00'00" E 110.00 here, but N 00°00'00" E 100.00 there
      no correction to a single call was found
    2 parcels: 0 ok, 2 failed

    """
  expect deedcheck("deeds.txt", deeds) == CommandResult { exit_code: 1, stdout }
}

test "marks are left off the ends of names, and kept inside them" with scenarios {
  deeds = """
    {lot_1}
    parcel Lot 2.5;
      along Lot 1, backward from d, to c.
      due east 45 to no. 4 rebar
      due south 80 to no 4 rebar
      due west 45
    """
  stdout = """
    deeds.txt:1: Lot 1: ok: closes exactly, encloses 4,800.0 sq ft (no area is stated)
    deeds.txt:7: Lot 2.5: ok: closes exactly, encloses 3,600.0 sq ft (no area is stated)
    2 parcels: 2 ok, 0 failed

    """
  expect deedcheck("deeds.txt", deeds) == CommandResult { stdout }
}

test "a name that's only a mark is missing" with scenarios {
  deeds = "parcel Lot 6\n  due north 80 to ;\n  due east 60\n  due south 80\n  due west 60\n"
  stderr = "deeds.txt:2:19: expected the name of a corner\n"
  expect deedcheck("deeds.txt", deeds) == CommandResult { exit_code: 2, stderr }
}

test "a bearing that's typed with due has no digit to blame" with scenarios {
  deeds = """
    parcel Lot 4
      due north 100
      S 87°00'00" E 60
      S 03°00'00" W 100.00
      N 87°00'00" W 60.00
    """
  stdout = """
    deeds.txt:1: Lot 4: doesn't close: ends 5.235 ft N 88°30'00" W of its beginning (1 in 61)
      1. deeds.txt:4: one wrong digit
         change S 03°00'00" W 100.00 to S 00°00'00" W 100.00
         closes exactly
    1 parcel: 0 ok, 1 failed

    """
  expect deedcheck("deeds.txt", deeds) == CommandResult { exit_code: 1, stdout }
}

test "the wrong one of the four directions is corrected" with scenarios {
  deeds = """
    parcel Lot 5
      due north 100
      due north 60
      due south 100
      due east 60
    """
  stdout = """
    deeds.txt:1: Lot 5: doesn't close: ends 84.853 ft N 45°00'00" E of its beginning (1 in 4)
      1. deeds.txt:3: wrong direction
         change due north 60.00 to due west 60.00
         closes exactly
      2. deeds.txt:5: wrong direction
         change due east 60.00 to due south 60.00
         closes exactly, but crosses itself
    1 parcel: 0 ok, 1 failed

    """
  expect deedcheck("deeds.txt", deeds) == CommandResult { exit_code: 1, stdout }
}

test "a due call's distance is corrected as it's typed, here leaving an overlap" with scenarios {
  deeds = """
    {lot_1}
    parcel Lot 2
      along Lot 1 forward from d to c
      due east 54
      due south 80
      due west 45
    """
  stdout = """
    deeds.txt:1: Lot 1: ok: closes exactly, encloses 4,800.0 sq ft (no area is stated)
    deeds.txt:7: Lot 2: doesn't close: ends 9.00 ft N 90°00'00" E of its beginning (1 in 42)
      1. deeds.txt:9: swapped digits
         change due east 54.00 to due east 45.00
         closes exactly, but overlaps Lot 1
      2. deeds.txt:11: swapped digits
         change due west 45.00 to due west 54.00
         closes exactly, but overlaps Lot 1
    2 parcels: 1 ok, 1 failed

    """
  expect deedcheck("deeds.txt", deeds) == CommandResult { exit_code: 1, stdout }
}

test "a corner lot and the street share a curve" with scenarios {
  deeds = """
    parcel Lot 1
    area 9,866 sq ft
    due north 100
    due east 75 to PC
    curve right radius 25.00 arc 39.27 chord S 45°00'00" E 35.36 to PT
    due south 75
    due west 100
    parcel Street Corner
    along Lot 1 backward from PT to PC
    due east 25
    due south 25
    """
  stdout = """
    deeds.txt:1: Lot 1: ok: closes within 0.005 ft (1 in 77,854), encloses 9,866.3 sq ft
    deeds.txt:8: Street Corner: ok: closes within 0.005 ft (1 in 17,854), encloses 134.1 sq ft (no area is stated)
    2 parcels: 2 ok, 0 failed

    """
  expect deedcheck("deeds.txt", deeds) == CommandResult { stdout }
}

test "a curve may be over half a circle, and two lines may be a whole outline" with scenarios {
  deeds = """
    parcel Turnaround
    begin at A
    curve right radius 50.00 arc 261.80 chord due east 50.00 to B
    due west 50
    parcel Common Ground
    along Turnaround forward from A to B
    due east 75
    due north 150
    due west 200
    due south 150
    due east 75
    parcel Well Site
    area 0.72 acres
    curve left radius 100.00 arc 314.16 chord due north 200.00
    curve left radius 100.00 arc 314.16 chord due south 200.00
    """
  stdout = """
    deeds.txt:1: Turnaround: ok: closes exactly, encloses 7,627.5 sq ft (no area is stated)
    deeds.txt:5: Common Ground: ok: closes exactly, encloses 22,372.5 sq ft (no area is stated)
    deeds.txt:12: Well Site: ok: closes exactly, encloses 0.721 acres
    3 parcels: 3 ok, 0 failed

    """
  expect deedcheck("deeds.txt", deeds) == CommandResult { stdout }
}

test "a curve that turns the wrong way is found by the area" with scenarios {
  deeds = """
    parcel Lot 1
    area 9,866 sq ft
    due north 100
    due east 75
    curve left radius 25.00 arc 39.27 chord S 45°00'00" E 35.36
    due south 75
    due west 100
    """
  stdout = """
    deeds.txt:2: Lot 1: encloses 9,509.5 sq ft, but states 9,866 sq ft
      1. deeds.txt:5: left and right mixed up
         change curve left to curve right
         closes within 0.005 ft, matches the stated area
    1 parcel: 0 ok, 1 failed

    """
  expect deedcheck("deeds.txt", deeds) == CommandResult { exit_code: 1, stdout }
}

test "a curve that doesn't fit fails its follower, which isn't sent around it" with scenarios {
  deeds = """
    parcel Lot 1
    area 9,866 sq ft
    due north 100
    due east 75 to PC
    curve right radius 2.50 arc 39.27 chord S 45°00'00" E 35.36 to PT
    due south 75
    due west 100
    parcel Street Corner
    along Lot 1 backward from PT to PC
    due east 25
    due south 25
    """
  stdout = """
    deeds.txt:5: Lot 1: curve doesn't fit: radius 2.50 and arc 39.27 make a full circle or more
      1. deeds.txt:5: misplaced decimal point
         change radius 2.50 to radius 25.00
         closes within 0.005 ft, matches the stated area
    deeds.txt:5: Street Corner: curve doesn't fit: radius 2.50 and arc 39.27 make a full circle or more
      1. deeds.txt:5: misplaced decimal point
         change radius 2.50 to radius 25.00
         closes within 0.005 ft
    2 parcels: 0 ok, 2 failed

    """
  expect deedcheck("deeds.txt", deeds) == CommandResult { exit_code: 1, stdout }
}

test "a curve that doesn't fit gets corrections to its chord, radius or arc" with scenarios {
  deeds = """
    parcel Lot 1
    due north 120
    due east 54
    due south 120
    curve left radius 200.00 arc 54.17 chord due west 45.00
    parcel Lot 2
    due north 120
    due east 60
    due south 120
    curve left radius 500.00 arc 60.14 chord due west 60.00
    """
  stdout = """
    deeds.txt:5: Lot 1: curve doesn't fit: radius 200.00 and arc 54.17 give a chord of 54.005, not 45.00
    deeds.txt:1: Lot 1: doesn't close: ends 9.00 ft N 90°00'00" E of its beginning (1 in 39)
      1. deeds.txt:5: swapped digits
         change chord due west 45.00 to chord due west 54.00
         closes exactly
      2. deeds.txt:3: swapped digits
         change due east 54.00 to due east 45.00
         closes exactly, but a curve doesn't fit
    deeds.txt:10: Lot 2: curve doesn't fit: radius 500.00 and arc 60.14 give a chord of 60.104, not 60.00
      1. deeds.txt:10: one wrong digit
         change arc 60.14 to arc 60.04
         closes exactly
      2. deeds.txt:10: one wrong digit
         change radius 500.00 to radius 300.00
         closes exactly
      3. deeds.txt:10: a dropped digit
         change arc 60.14 to arc 60.014
         closes exactly
    2 parcels: 0 ok, 2 failed

    """
  expect deedcheck("deeds.txt", deeds) == CommandResult { exit_code: 1, stdout }
}

test "a curve that turns the wrong way is found by a crossing" with scenarios {
  deeds = """
    parcel Strip
    N 00°00'00" E 10.00
    N 90°00'00" E 100.00
    S 00°00'00" E 10.00
    curve left radius 100.00 arc 104.72 chord N 90°00'00" W 100.00
    """
  stdout = """
    deeds.txt:5: Strip: crosses itself: the curve with chord N 90°00'00" W 100.00 meets N 90°00'00" E 100.00 of line 3
      1. deeds.txt:5: left and right mixed up
         change curve left to curve right
         closes exactly
    1 parcel: 0 ok, 1 failed

    """
  expect deedcheck("deeds.txt", deeds) == CommandResult { exit_code: 1, stdout }
}

test "a curve isn't changed if that would spoil a neighbor's area" with scenarios {
  deeds = """
    parcel Lot 1
    area 10,906 sq ft
    due north 100
    due east 100 to A
    curve right radius 100.00 arc 104.72 chord due south 100.00 to B
    due west 100
    parcel Lot 2
    area 10,906 sq ft
    along Lot 1 backward from B to A
    due east 100
    due south 100
    due west 100
    """
  stdout = """
    deeds.txt:1: Lot 1: ok: closes exactly, encloses 10,905.9 sq ft
    deeds.txt:8: Lot 2: encloses 9,094.1 sq ft, but states 10,906 sq ft
      no correction to a single call was found
    2 parcels: 1 ok, 1 failed

    """
  expect deedcheck("deeds.txt", deeds) == CommandResult { exit_code: 1, stdout }
}

// What's said of each parcel, without the corrections and the count.
fn findings(deeds: Str) -> List<Text> {
  stdout = deedcheck("", input: deeds).stdout
  stdout.lines().filter_map(line => "{try line.strip_prefix("<stdin>:")}")
}

const too_tight = "curve left radius 5 arc 80 chord due south 80"
const full_circle = "curve doesn't fit: radius 5.00 and arc 80.00 make a full circle or more"

test "each curve that doesn't fit is reported first, where it's written" with scenarios {
  deeds = """
    {lot_1.replace("due south 80", too_tight)}
    parcel Lot 2
      along Lot 1 backward from d to c
      curve right radius 200.00 arc 54.17 chord due east 45.00
      due south 80
      due west 54
    """
  expect findings(deeds) == [
    "5: Lot 1: {full_circle}",
    "5: Lot 2: {full_circle}",
    "9: Lot 2: curve doesn't fit: radius 200.00 and arc 54.17 give a chord of 54.005, not 45.00",
    "7: Lot 2: doesn't close: ends 9.00 ft N 90°00'00\" W of its beginning (1 in 30)",
  ]
}

test "an unfit curve stops the checks for crossing, area and overlap, but not for corners"
    with scenarios {
  deeds = """
    {lot_1.replace("due south 80", too_tight)}
    parcel Inside
      along Lot 1 forward from a to b
      due east 5
      due south 80
      due west 5
    parcel Knot
      area 9 acres
      begin at c
      {too_tight}
      due north 10 to d
      due north 70
    """
  (ours, theirs) = ("S 00°00'00\" E 70.00", "S 00°00'00\" E 80.00")
  expect findings(deeds) == [
    "5: Lot 1: {full_circle}",
    "5: Lot 1: disagrees with Knot (<stdin>:12): c to d is {theirs} here, but {ours} there",
    "7: Inside: ok: closes exactly, encloses 400.0 sq ft (no area is stated)",
    "15: Knot: {full_circle}",
    "16: Knot: disagrees with Lot 1 (<stdin>:1): c to d is {ours} here, but {theirs} there",
  ]
}

test "a curve that doesn't fit is reported even if its parcel doesn't resolve" with scenarios {
  deeds = """
    parcel Lost
      along Nowhere forward from a to b
      {too_tight}
    parcel Twice
      due north 80 to a
      {too_tight} to a
    """
  expect findings(deeds) == [
    "3: Lost: {full_circle}",
    "2: Lost: no parcel is called Nowhere",
    "6: Twice: {full_circle}",
    "6: Twice: the outline comes to a a second time",
  ]
}

test "a crossing names a curve by its chord, on either side" with scenarios {
  curve = "curve left radius 100 arc 104.72 chord due west 100"
  deeds = """
    parcel Last
    due north 10
    due east 100
    due south 10
    {curve}
    parcel First
    {curve}
    due north 10
    due east 100
    due south 10
    """
  (curved, straight) = ("the curve with chord N 90°00'00\" W 100.00", "N 90°00'00\" E 100.00")
  expect findings(deeds) == [
    "5: Last: crosses itself: {curved} meets {straight} of line 3",
    "9: First: crosses itself: {straight} meets {curved} of line 7",
  ]
}

test "a chord is corrected as it's written, also for a parcel that follows it" with scenarios {
  deeds = """
    {lot_1.replace("due south 80", "curve right radius 500 arc 80.09 chord due south 08")}
    parcel Lot 2
      along Lot 1 backward from d to c
      due east 45
      due south 80
      due west 45
    """
  misfit = "curve doesn't fit: radius 500.00 and arc 80.09 give a chord of 80.004, not 8.00"
  stdout = """
    deeds.txt:5: Lot 1: {misfit}
    deeds.txt:1: Lot 1: doesn't close: ends 72.00 ft N 00°00'00" E of its beginning (1 in 4)
      1. deeds.txt:5: swapped digits
         change chord due south 8.00 to chord due south 80.00
         closes exactly, also closes Lot 2
      2. deeds.txt:3: swapped digits
         change due north 80.00 to due north 8.00
         closes exactly, but a curve doesn't fit
    deeds.txt:5: Lot 2: {misfit}
    deeds.txt:7: Lot 2: doesn't close: ends 72.00 ft S 00°00'00" E of its beginning (1 in 3)
      1. deeds.txt:5: swapped digits
         change chord due south 8.00 to chord due south 80.00
         closes exactly, also closes Lot 1
      2. deeds.txt:10: swapped digits
         change due south 80.00 to due south 8.00
         closes exactly, but a curve doesn't fit
    2 parcels: 0 ok, 2 failed

    """
  expect deedcheck("deeds.txt", deeds) == CommandResult { exit_code: 1, stdout }
}

test "a curve with no chord is unreadable" with scenarios {
  deeds = """
    parcel Lot 1
    due north 100
    due east 75
    curve right radius 25.00 arc 39.27
    due south 75
    due west 100
    """
  expect deedcheck("deeds.txt", deeds)
    == CommandResult { exit_code: 2, stderr: "deeds.txt:4:35: expected \"chord\"\n" }
}

test "the message for an unknown statement lists curve with the others" with scenarios {
  deeds = "parcel Lot 1\n  due north 100\n  bend right radius 50 arc 157.08 chord due south 100\n"
  statements = `a bearing, "curve", "along", "begin at", "area" or "parcel"`
  expect deedcheck("deeds.txt", deeds)
    == CommandResult { exit_code: 2, stderr: "deeds.txt:3:3: expected {statements}\n" }
}

test "corners that don't fit together fail only their own parcel" with scenarios {
  input = """
    parcel Empty
    parcel Stray
    begin at P
    N 1 E 5 to Q
    N 2 E 5 to Q
    N 3 E 5 to R
    {square}
    """
  stdout = """
    <stdin>:1: Empty: an outline needs at least three lines
    <stdin>:5: Stray: the outline comes to Q a second time
    <stdin>:6: Stray: one corner is called both P and R
    <stdin>:7: Square: ok: closes exactly, encloses 0.230 acres
    3 parcels: 1 ok, 2 failed

    """
  expect deedcheck("", input: input) == CommandResult { exit_code: 1, stdout }
}

test "the count and the exit code agree with what's said of each parcel" (seed: u64)
    with scenarios {
  var rng = random.new(seed)
  lines = random_deeds(edit rng, 0.04)
  names = lines.filter_map(line => line.strip_prefix("parcel "))
  outcome = deedcheck("", input: lines.join("\n"))
  var passed = 0
  for name in names {
    (findings, oks) = (outcome.stdout.count(": {name}: "), outcome.stdout.count(": {name}: ok: "))
    expect findings >= 1 and (oks == 0 or findings == 1)
    passed += oks
  }

  expect outcome.stdout.ends_with("parcels: {passed} ok, {names.size - passed} failed\n")
  expect outcome.exit_code == if passed == names.size { 0 } else { 1 }
}

test "input that can't be read exits with 2" with scenarios {
  expect deedcheck("x")
    == CommandResult { exit_code: 2, stderr: "deedcheck: \"x\": no such file or folder\n" }
  expect deedcheck("", input: "// nothing")
    == CommandResult { exit_code: 2, stderr: "deedcheck: the input has no parcels\n" }
  expect deedcheck("square square", files: [("square", square)])
    == CommandResult { exit_code: 2, stderr: "square:1:8: Square is already described\n" }
  expect deedcheck("deeds.txt --tolerance={each("-1", "0.0001", "wide")}", square).exit_code == 2
}

test "an area on the heading's line isn't passed over as part of the name" with scenarios {
  input = nearly.replace("Nearly", "Lot 1, area 5 acres")
  stderr = "<stdin>:1:15: \"area\" needs a line of its own\n"
  expect deedcheck("", input: input) == CommandResult { exit_code: 2, stderr }
}

test "a name can't control the terminal" with scenarios {
  expect deedcheck("", input: "parcel \u{1b}[2J").stdout.starts_with("<stdin>:1: \u{fffd}[2J:")
}

test "a reader that goes away ends the tool with 141" with scenarios {
  scenarios.run(main, autostart: false, files: [("square", square)], () => {
    process = start_command("square")
    process.close_output()
    expect process.wait_for_exit(1m) == 141
  })
}

test "one ratio passes a farm, and fails the house lot beside it" with scenarios {
  deeds = """
    parcel Miller Farm
      area 53.6 acres
      N 03°17' E 1320.4
      S 87°52' E 1688.2
      S 01°05' W 1402.7
      N 85°10' W 1742.4
    parcel Lot 1
      due north 120.00
      due east 60.00
      due south 120.30
      due west 60.00
    """
  stdout = """
    deeds.txt:1: Miller Farm: ok: closes within 0.259 ft (1 in 23,759), encloses 53.574 acres
    deeds.txt:7: Lot 1: doesn't close: ends 0.30 ft S 00°00'00" E of its beginning (1 in 1,201)
      1. deeds.txt:10: swapped digits
         change due south 120.30 to due south 120.03
         closes within 0.03 ft
      2. deeds.txt:8: one wrong digit
         change due north 120.00 to due north 120.30
         closes exactly
      3. deeds.txt:10: one wrong digit
         change due south 120.30 to due south 120.00
         closes exactly
    2 parcels: 1 ok, 1 failed

    """
  expect deedcheck("--ratio 10000 deeds.txt", deeds) == CommandResult { exit_code: 1, stdout }
}

test "an outline that closes by a ratio is corrected and checked as usual" with scenarios {
  deeds = """
    parcel Miller Farm
      area 53.6 acres
      N 03°17' E 1320.4
      S 87°52' W 1688.2
      S 01°05' W 1402.7
      N 85°10' W 1742.4
    parcel Miller Farm Again
      area 56.3 acres
      N 03°17' E 1320.4
      S 87°52' E 1688.2
      S 01°05' W 1402.7
      N 85°10' W 1742.4
    """
  stdout = """
    deeds.txt:1: Miller Farm: doesn't close: ends 3374.13 ft S 89°59'45" W of its beginning (1 in 2)
      1. deeds.txt:4: east and west mixed up
         change S 87°52'00" W 1688.20 to S 87°52'00" E 1688.20
         closes within 0.259 ft, matches the stated area
    deeds.txt:8: Miller Farm Again: encloses 53.574 acres, but states 56.3 acres
      no correction to a single call was found
    2 parcels: 0 ok, 2 failed

    """
  expect deedcheck("--ratio 10000 deeds.txt", deeds) == CommandResult { exit_code: 1, stdout }
}

test "a ratio goes by the printed figure, and can be stricter than the feet" with scenarios {
  deeds = """
    parcel Just Out
      due north 149.95
      due east 100.00
      due south 150.00
      due west 100.00
    parcel Rounded In
      due north 149.98
      due east 99.985
      due south 150.03
      due west 99.985
    parcel Small
      due north 60.00
      due east 40.00
      due south 60.03
      due west 40.00
    parcel Exact
      due north 30
      due east 20
      due south 30
      due west 20
    """
  stdout = """
    deeds.txt:1: Just Out: doesn't close: ends 0.05 ft S 00°00'00" E of its beginning (1 in 9,999)
      1. deeds.txt:2: one wrong digit
         change due north 149.95 to due north 149.99
         closes within 0.01 ft
      and 16 more, which a larger --top will show
    deeds.txt:6: Rounded In: ok: closes within 0.05 ft (1 in 10,000), encloses 14,998.2 sq ft (no area is stated)
    deeds.txt:11: Small: doesn't close: ends 0.03 ft S 00°00'00" E of its beginning (1 in 6,668)
      1. deeds.txt:12: one wrong digit
         change due north 60.00 to due north 60.03
         closes exactly
      and 9 more, which a larger --top will show
    deeds.txt:16: Exact: ok: closes exactly, encloses 600.0 sq ft (no area is stated)
    4 parcels: 2 ok, 2 failed

    """
  expect deedcheck("--ratio 10000 --top 1 deeds.txt", deeds)
    == CommandResult { exit_code: 1, stdout }
}

test "a ratio's way around counts followed lines, and a curve by its arc" with scenarios {
  deeds = """
    parcel Pond
      begin at a
      due north 1000.24 to b
      curve right radius 500.0 arc 1570.8 chord due south 1000.0
    parcel Field
      begin at a
      due west 300.0
      due north 1000.0
      due east 300.0 to b
      along Pond backward from b to a
    """
  stdout = """
    deeds.txt:1: Pond: ok: closes within 0.24 ft (1 in 10,713), encloses 392,700.9 sq ft (no area is stated)
    deeds.txt:5: Field: ok: closes within 0.24 ft (1 in 10,834), encloses 300,000.0 sq ft (no area is stated)
    2 parcels: 2 ok, 0 failed

    """
  expect deedcheck("--ratio 10000 deeds.txt", deeds) == CommandResult { stdout }
}

test "with a ratio, the feet still judge a curve's fit" with scenarios {
  deeds = """
    parcel Bend
      due north 1000.30
      curve right radius 800.00 arc 1256.60 chord N 45°00'00" E 1131.40
      due east 500.00
      due south 1800.00
      due west 1300.00
    """
  unfit = """
    deeds.txt:3: Bend: curve doesn't fit: radius 800.00 and arc 1256.60 give a chord of 1131.345, not 1131.40
      1. deeds.txt:3: one wrong digit
         change chord N 45°00'00" E 1131.40 to chord N 45°00'00" E 1131.30
         closes within 0.255 ft
      and 25 more, which a larger --top will show
    1 parcel: 0 ok, 1 failed

    """
  expect deedcheck("--ratio 10000 --top 1 deeds.txt", deeds)
    == CommandResult { exit_code: 1, stdout: unfit }
  stdout = """
    deeds.txt:1: Bend: ok: closes within 0.321 ft (1 in 18,246), encloses 2,202,886.9 sq ft (no area is stated)
    1 parcel: 1 ok, 0 failed

    """
  expect deedcheck("--ratio 10000 --tolerance 0.10 deeds.txt", deeds) == CommandResult { stdout }
}

test "with a ratio, the feet still judge shared corners, but not closing" with scenarios {
  input = "parcel Next\nbegin at D\ndue north 100.2 to C\ndue east 50\ndue south 100.2\ndue west 50"
  files: List<(Str, Str)> = [("square", square), ("next", input)]
  expect deedcheck("--ratio 100 square next", files: files).stdout.count(": disagrees with ") == 2
  expect deedcheck("--ratio 100 -t 0.2 square next", files: files).exit_code == 0
  expect deedcheck("--ratio 8000 -t 0 deeds.txt", nearly).exit_code == 0
  expect deedcheck("--ratio 8001 -t 5 deeds.txt", nearly).exit_code == 1
}

test "a ratio is a whole number from 100 to 1,000,000" with scenarios {
  for good in ["100", "1000000"] {
    expect deedcheck("--ratio {good} deeds.txt", square).exit_code == 0
  }

  for bad in ["99", "1000001", "0", "-100", "10,000", "10_000", "100.0", "1e4", "1:100", ""] {
    outcome = deedcheck("deeds.txt --ratio {bad}", square)
    expect outcome.exit_code == 2 and outcome.stdout == ""
    expect outcome.stderr.lines()[0].contains("--ratio")
  }

  expect deedcheck("--help").stdout.contains("--ratio N")
}

test "curly quotes and odd spaces in names don't hide a disagreement or a neighbor" with scenarios {
  deeds = """
    parcel Lot 1
      begin at O'Brien pin
      due north 100 to old oak
      due east 60
      due south 100
      due west 60
    parcel Lot 2
      begin at O’Brien pin
      due north 110 to old\u{2009}oak
      due west 60
      due south 110
      due east 60
    parcel Lot 3
      begin at iron pin
      due north 120 to curb
      due east 50
      due south 120
      due west 50
    parcel Lot 4
      along Lot\u{202f}3 forward from iron\u{2009}pin to curb\u{200b}
      due west 40
      due south 120
      due east 40
    """
  stdout = """
    deeds.txt:3: Lot 1: disagrees with Lot 2 (deeds.txt:7): O'Brien pin to old oak is N 00°00'00" E 100.00 here, but N 00°00'00" E 110.00 there
      no correction to a single call was found
    deeds.txt:9: Lot 2: disagrees with Lot 1 (deeds.txt:1): O'Brien pin to old oak is N 00°00'00" E 110.00 here, but N 00°00'00" E 100.00 there
      no correction to a single call was found
    deeds.txt:13: Lot 3: ok: closes exactly, encloses 6,000.0 sq ft (no area is stated)
    deeds.txt:19: Lot 4: ok: closes exactly, encloses 4,800.0 sq ft (no area is stated)
    4 parcels: 2 ok, 2 failed

    """
  expect deedcheck("deeds.txt", deeds) == CommandResult { exit_code: 1, stdout }
}

test "a corner lot that goes the wrong way, through its own corner, gets the swap" with scenarios {
  deeds = """
    parcel Street
      begin at a
      due north 100 to b
      due east 100 to c
      due north 50
      due west 150
      due south 150
      due east 50
    parcel Lot 1
      area 10,000 sq ft
      along Street backward from a to b
      along Street forward from b to c
      due south 100
      due west 100
    """
  stdout = """
    deeds.txt:1: Street: ok: closes exactly, encloses 12,500.0 sq ft (no area is stated)
    deeds.txt:11: Lot 1: going backward along Street comes to c a second time
      1. deeds.txt:11: reversed direction
         change backward to forward along Street
         closes exactly, matches the stated area
    2 parcels: 1 ok, 1 failed

    """
  expect deedcheck("deeds.txt", deeds) == CommandResult { exit_code: 1, stdout }
}

test "a lot that the wrong way leaves with two lines gets the swap" with scenarios {
  deeds = """
    parcel Tract
      begin at a
      due north 100
      due east 60
      due south 100 to b
      due west 60
    parcel Easement
      area 6,000 sq ft
      along Tract backward from a to b
      due west 60
    parcel Lot 2
      along Tract forward from a to x
      due west 60
      due south 100
    """
  stdout = """
    deeds.txt:1: Tract: ok: closes exactly, encloses 6,000.0 sq ft (no area is stated)
    deeds.txt:7: Easement: an outline needs at least three lines
      1. deeds.txt:9: reversed direction
         change backward to forward along Tract
         closes exactly, matches the stated area
    deeds.txt:12: Lot 2: Tract has no corner called x
    3 parcels: 1 ok, 2 failed

    """
  expect deedcheck("deeds.txt", deeds) == CommandResult { exit_code: 1, stdout }
}

test "a correction to a followed line isn't said to disagree with the line's owner" with scenarios {
  deeds = """
    parcel Farm
      begin at a
      due north 120.30 to b
      due north 1200.00
      due west 1500.00
      due south 1320.30
      due east 1500.00
    parcel Lot 1
      area 7,200 sq ft
      along Farm forward from a to b
      due east 60.00
      due south 120.00
      due west 60.00
    """
  stdout = """
    deeds.txt:1: Farm: ok: closes exactly, encloses 1,980,450.0 sq ft (no area is stated)
    deeds.txt:8: Lot 1: doesn't close: ends 0.30 ft N 00°00'00" E of its beginning (1 in 1,201)
      1. deeds.txt:3: swapped digits
         change due north 120.30 to due north 120.03
         closes within 0.03 ft, matches the stated area
      2. deeds.txt:3: one wrong digit
         change due north 120.30 to due north 120.00
         closes exactly, matches the stated area
      3. deeds.txt:10: reversed direction
         change forward to backward along Farm
         closes within 0.30 ft, but encloses 1,987,659.0 sq ft
      and 1 more, which a larger --top will show
    2 parcels: 1 ok, 1 failed

    """
  expect deedcheck("--ratio 10000 deeds.txt", deeds) == CommandResult { exit_code: 1, stdout }
}

test "a correction isn't withheld for a disagreement that it ends" with scenarios {
  deeds = """
    parcel Farm
      begin at a
      curve left radius 100.00 arc 314.16 chord due north 200.30 to b
      due north 1100.00
      due west 1500.00
      due south 1300.30
      due east 1500.00
    parcel Tract
      along Farm forward from a to b
      due east 1500.00
      due south 200.00
      due west 1500.00
    """
  stdout = """
    deeds.txt:3: Farm: curve doesn't fit: radius 100.00 and arc 314.16 give a chord of 200.00, not 200.30
      no correction to a single call was found
    deeds.txt:3: Tract: curve doesn't fit: radius 100.00 and arc 314.16 give a chord of 200.00, not 200.30
      1. deeds.txt:3: swapped digits
         change chord due north 200.30 to chord due north 200.03
         closes within 0.03 ft
      2. deeds.txt:3: one wrong digit
         change chord due north 200.30 to chord due north 200.00
         closes exactly
    2 parcels: 0 ok, 2 failed

    """
  expect deedcheck("--ratio 10000 deeds.txt", deeds) == CommandResult { exit_code: 1, stdout }
}

test "with no tolerance, lots that differ by less than their two gaps agree" with scenarios {
  deeds = """
    parcel Lot 1
      S 09°49'13" E 87.72
      N 52°43'46" E 737.95
      N 29°52'07" E 135.61 to a
      S 54°28'54" W 822.86 to b
    parcel Lot 2
      S 85°30'24" W 105.24
      N 54°24'36" E 1126.94
      S 39°53'49" W 221.01
      along Lot 1 forward from a to b
    """
  stdout = """
    deeds.txt:1: Lot 1: ok: closes within 0.004 ft (1 in 446,035), encloses 51,959.8 sq ft (no area is stated)
    deeds.txt:6: Lot 2: ok: closes within 0.006 ft (1 in 379,342), encloses 53,524.8 sq ft (no area is stated)
    2 parcels: 2 ok, 0 failed

    """
  expect deedcheck("--ratio 10000 --tolerance 0 deeds.txt", deeds) == CommandResult { stdout }
}

test "a ratio doesn't excuse a real disagreement" with scenarios {
  deeds = """
    parcel East tract
      begin at a
      due north 2000.00 to b
      due east 1500.00
      due south 2000.30
      due west 1500.00
    parcel West tract
      begin at a
      due north 2010.00 to b
      due west 1500.00
      due south 2010.40
      due east 1500.00
    """
  stdout = """
    deeds.txt:3: East tract: disagrees with West tract (deeds.txt:7): a to b is N 00°00'00" E 2000.00 here, but N 00°00'00" E 2010.00 there
      no correction to a single call was found
    deeds.txt:9: West tract: disagrees with East tract (deeds.txt:1): a to b is N 00°00'00" E 2010.00 here, but N 00°00'00" E 2000.00 there
      no correction to a single call was found
    2 parcels: 0 ok, 2 failed

    """
  expect deedcheck("--ratio 5000 deeds.txt", deeds) == CommandResult { exit_code: 1, stdout }
}

test "a curve that's nearly a circle has the area of its radius" with scenarios {
  deeds = """
    parcel Well site
      area 7,854 sq ft
      curve right radius 50.00 arc 314.15 chord due east 0.05
      due west 0.05
    parcel Turnaround
      curve left radius 50.00 arc 314.00 chord due east 0.20
      due west 0.20
    """
  stdout = """
    deeds.txt:1: Well site: ok: closes exactly, encloses 7,854.0 sq ft
    deeds.txt:5: Turnaround: ok: closes exactly, encloses 7,854.0 sq ft (no area is stated)
    2 parcels: 2 ok, 0 failed

    """
  expect deedcheck("deeds.txt", deeds) == CommandResult { stdout }
}

test "--top limits the corrections that are shown, and counts the rest" with scenarios {
  lots = """
    parcel Lot 2
      along Lot 1 backward from curb to oak
      S 80°00'00" E 45.00
      S 10°00'00" W 150.00
      N 80°00'00" W 45.00
    """
  tract = """
    parcel Lot 1
      area 9,000 sq ft
      N 10°00'00" E 150.00
      S 80°00'00" E 60.00 to oak
      S 10°00'00" W 105.00 to curb
      N 80°00'00" W 60.00
    """
  stdout = """
    lots.txt:1: Lot 2: doesn't close: ends 45.00 ft S 10°00'00" W of its beginning (1 in 8)
      1. tract.txt:5: swapped digits
         change S 10°00'00" W 105.00 to S 10°00'00" W 150.00
         closes exactly, also closes Lot 1
      and 1 more, which a larger --top will show
    tract.txt:1: Lot 1: doesn't close: ends 45.00 ft N 10°00'00" E of its beginning (1 in 8)
      1. tract.txt:5: swapped digits
         change S 10°00'00" W 105.00 to S 10°00'00" W 150.00
         closes exactly, matches the stated area, also closes Lot 2
      and 1 more, which a larger --top will show
    2 parcels: 0 ok, 2 failed

    """
  files: List<(Str, Str)> = [("lots.txt", lots), ("tract.txt", tract)]
  expect deedcheck("--top 1 lots.txt tract.txt", files: files)
    == CommandResult { exit_code: 1, stdout }
}

test "an area margin is a percentage of the stated area" with scenarios {
  input = """
    parcel Inside
      area 10,100 sq ft
      due north 100
      due east 100
      due south 100
      due west 100
    parcel Outside
      area 10,102 sq ft
      due north 100
      due east 100
      due south 100
      due west 100
    """
  stdout = """
    <stdin>:1: Inside: ok: closes exactly, encloses 10,000.0 sq ft
    <stdin>:8: Outside: encloses 10,000.0 sq ft, but states 10,102 sq ft
      no correction to a single call was found
    2 parcels: 1 ok, 1 failed

    """
  expect deedcheck("--area-margin 1", input: input) == CommandResult { exit_code: 1, stdout }
}

test "two parcels may follow each other, unless neither writes the line out" with scenarios {
  deeds = """
    parcel West
      begin at a
      due north 60 to b
      along East backward from b to c
      due west 50
      due south 100
      due east 50
    parcel East
      along West backward from b to a
      due east 30
      due north 100
      due west 30 to c
      due south 40
    parcel North
      along South backward from p to q
      due north 20
      due west 20
    parcel South
      along North backward from q to p
      due south 20
      due east 20
    """
  stdout = """
    deeds.txt:1: West: ok: closes exactly, encloses 5,000.0 sq ft (no area is stated)
    deeds.txt:8: East: ok: closes exactly, encloses 3,000.0 sq ft (no area is stated)
    deeds.txt:15: North: this follows South's call on line 19, which leads back here
    deeds.txt:19: South: this follows North's call on line 15, which leads back here
    4 parcels: 2 ok, 2 failed

    """
  expect deedcheck("deeds.txt", deeds) == CommandResult { exit_code: 1, stdout }
}

test "no swap is tried where a call's way can't be found" with scenarios {
  deeds = """
    parcel Street
      begin at a
      due north 100 to b
      due east 50 to c
      along Park forward from c to d
      due west 50
    parcel Lot 1
      area 6,000 sq ft
      along Street backward from a to b
      due west 60
      due south 100
      due east 60
    """
  stdout = """
    deeds.txt:5: Street: no parcel is called Park
    deeds.txt:9: Lot 1: this follows Street's call on line 5, which isn't resolved
    2 parcels: 0 ok, 2 failed

    """
  expect deedcheck("deeds.txt", deeds) == CommandResult { exit_code: 1, stdout }
}

test "a swap for a parcel that doesn't resolve is shown with the fault that it leaves"
    with scenarios {
  deeds = """
    parcel Street
      begin at a
      due north 100 to b
      due east 80 to c
      due north 50
      due west 130
      due south 150
      due east 50
    parcel Lot 1
      area 9,000 sq ft
      along Street backward from a to b
      along Street forward from b to c
      due south 100
      due west 80
    """
  stdout = """
    deeds.txt:1: Street: ok: closes exactly, encloses 11,500.0 sq ft (no area is stated)
    deeds.txt:11: Lot 1: going backward along Street comes to c a second time
      1. deeds.txt:11: reversed direction
         change backward to forward along Street
         closes exactly, but encloses 8,000.0 sq ft
    2 parcels: 1 ok, 1 failed

    """
  expect deedcheck("deeds.txt", deeds) == CommandResult { exit_code: 1, stdout }
}

test "a swap is judged against a follower as the swap would leave it" with scenarios {
  deeds = """
    parcel Farm
      begin at a
      due north 120.00 to b
      due north 1200.00
      due west 1500.00
      due south 1320.30
      due east 1500.00
    parcel Lot 1
      area 7,200 sq ft
      along Farm backward from a to b
      due east 60.00 to c
      due south 120.00 to d
      due west 60.00
    parcel Parent Tract
      area 4.30 acres
      along Lot 1 forward from d to c
      due east 1500.00
      due south 120.30
      due west 1500.00
    """
  stdout = """
    deeds.txt:1: Farm: ok: closes within 0.30 ft (1 in 18,801), encloses 1,980,225.0 sq ft (no area is stated)
    deeds.txt:9: Lot 1: encloses 1,987,659.0 sq ft, but states 7,200 sq ft
      1. deeds.txt:10: reversed direction
         change backward to forward along Farm
         closes exactly, matches the stated area
    deeds.txt:15: Parent Tract: encloses 49.773 acres, but states 4.30 acres
      no correction to a single call was found
    3 parcels: 1 ok, 2 failed

    """
  expect deedcheck("--ratio 10000 deeds.txt", deeds) == CommandResult { exit_code: 1, stdout }
}

test "a curve isn't turned if the road that has it would then miss its area" with scenarios {
  deeds = """
    parcel Road
      area 10,000 sq ft
      begin at a
      curve left radius 100.00 arc 104.72 chord due east 100.00 to b
      curve right radius 100.00 arc 104.72 chord due east 100.00 to c
      due south 50
      due west 200
      due north 50
    parcel Lot 1
      area 11,094 sq ft
      along Road backward from b to a
      due north 120
      due east 100
      due south 120
    parcel Lot 2
      along Road forward from c to b
      due north 120
      due east 100
      due south 120
    """
  stdout = """
    deeds.txt:1: Road: ok: closes exactly, encloses 10,000.0 sq ft
    deeds.txt:10: Lot 1: encloses 12,905.9 sq ft, but states 11,094 sq ft
      no correction to a single call was found
    deeds.txt:16: Lot 2: overlaps Road, which it follows, and states no area
      1. deeds.txt:16: reversed direction
         change forward to backward along Road
         closes exactly
    3 parcels: 1 ok, 2 failed

    """
  expect deedcheck("deeds.txt", deeds) == CommandResult { exit_code: 1, stdout }
}

test "every unreadable line is listed, and no parcel is checked" with scenarios {
  deeds = """
    parcel Lot 1
      N 12°75'00" E 100.00
      S 77°30'00" E 150,25
      S 12°30'00" W 100.00
    parcel lot 1.
    """
  stderr = """
    deeds.txt:2:8: the minutes of a bearing go up to 59, but this is 75
    deeds.txt:3:17: expected a distance in feet, with up to three decimals
    deeds.txt:5:8: Lot 1 is already described

    """
  expect deedcheck("deeds.txt", deeds) == CommandResult { exit_code: 2, stderr }
}
