// Runs the real main on a simulated machine. The tests here are about the command's files, streams
// and exit codes. Those in end_to_end/ use the same helper, and have a file for each subject.
import random
import server/scenarios { CommandResult, run_command, start_command }
import ./subdivision { random_deeds }

pub const square = """
  parcel Square
  begin at A
  due north 100 to B
  due east 100 to C
  due south 100 to D
  due west 100 to A
  area 0.23 acres
  """

pub const nearly = """
  parcel Nearly
  due north 100
  due east 100
  due south 100.03
  due west 99.96
  """

pub const lot_1 = """
  parcel Lot 1
    begin at a
    due north 80 to b
    due east 60 to c
    due south 80 to d
    due west 60
  """

// Runs the command on a machine that has `deeds` in deeds.txt, and any other files.
pub fn deedcheck(
  arguments: Str,
  deeds: Str = "",
  input: Str = "",
  files: [(Str, Str)] = [],
) -> CommandResult {
  var outcome = CommandResult {}
  scenarios.run(main, autostart: false, files: [("deeds.txt", deeds)], () => {
    for (name, text) in files { scenarios.write_file(name, text) }
    outcome = run_command(arguments, input: input)
  })

  outcome
}

const example: [u8] = embed "../examples/maple-ridge.txt"

test "the example in README.md" with scenarios {
  stdout = """
    in:2: Lot 1: ok: closes within 0.009 ft (1 in 54,430), encloses 0.3399 acres
    in:11: Lot 2: ok: closes within 0.008 ft (1 in 60,070), encloses 12,823.0 sq ft
    in:18: Lot 3: doesn't close: ends 8.996 ft S 04°14'29" W of its beginning (1 in 53)
      1. in:22: swapped digits
         change S 04°16'17" W 154.00 to S 04°16'17" W 145.00
         closes within 0.006 ft, matches the stated area
    3 parcels: 2 ok, 1 failed

    """
  expect deedcheck("in", files: [("in", example.utf8_lossy())])
    == CommandResult { exit_code: 1, stdout }
}

test "each parcel of each file is reported" with scenarios {
  stdout = """
    square:1: Square: ok: closes exactly, encloses 0.230 acres
    nearly:1: Nearly: ok: closes within 0.05 ft (1 in 8,000), encloses 10,001.5 sq ft (no area is stated)
    2 parcels: 2 ok, 0 failed

    """
  expect deedcheck("square nearly", files: [("square", square), ("nearly", nearly)])
    == CommandResult { stdout }
}

test "the count and the exit code agree with what's said of each parcel" (seed: u64)
    with scenarios {
  var rng = random.new(seed)
  lines = random_deeds(edit rng, 0.04)
  names = lines.filter_map(line => line.strip_prefix("parcel "))
  outcome = deedcheck("", input: lines.join("\n"))
  var passed = 0
  for name in names {
    (findings, oks) = (outcome.stdout.count(": {name}: "), outcome.stdout.count(": {name}: ok: "))
    expect findings >= 1 and (oks == 0 or findings == 1)
    passed += oks
  }

  expect outcome.stdout.ends_with("parcels: {passed} ok, {names.size - passed} failed\n")
  expect outcome.exit_code == if passed == names.size { 0 } else { 1 }
}

test "input that can't be read exits with 2" with scenarios {
  expect deedcheck("x")
    == CommandResult { exit_code: 2, stderr: "deedcheck: \"x\": no such file or folder\n" }
  expect deedcheck("", input: "// nothing")
    == CommandResult { exit_code: 2, stderr: "deedcheck: the input has no parcels\n" }
  expect deedcheck("square square", files: [("square", square)])
    == CommandResult { exit_code: 2, stderr: "square:1:8: Square is already described\n" }
  expect deedcheck("deeds.txt --tolerance={each("-1", "0.0001", "wide")}", square).exit_code == 2
}

test "every unreadable line is listed, and no parcel is checked" with scenarios {
  deeds = """
    parcel Lot 1
      N 12°75'00" E 100.00
      S 77°30'00" E 150,25
      S 12°30'00" W 100.00
    parcel lot 1.
    """
  stderr = """
    deeds.txt:2:8: the minutes of a bearing go up to 59, but this is 75
    deeds.txt:3:17: expected a distance in feet, with up to three decimals
    deeds.txt:5:8: Lot 1 is already described

    """
  expect deedcheck("deeds.txt", deeds) == CommandResult { exit_code: 2, stderr }
}

test "the message for an unknown statement lists curve with the others" with scenarios {
  deeds = "parcel Lot 1\n  due north 100\n  bend right radius 50 arc 157.08 chord due south 100\n"
  statements = `a bearing, "curve", "along", "begin at", "area" or "parcel"`
  expect deedcheck("deeds.txt", deeds)
    == CommandResult { exit_code: 2, stderr: "deeds.txt:3:3: expected {statements}\n" }
}

test "a reader that goes away ends the tool with 141" with scenarios {
  scenarios.run(main, autostart: false, files: [("square", square)], () => {
    process = start_command("square")
    process.close_output()
    expect process.wait_for_exit(1m) == 141
  })
}
