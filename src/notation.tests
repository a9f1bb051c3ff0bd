// Returns the course in its usual form, or else where and why it was refused.
fn reread(text: Str) -> Text {
  var line = scan.new(text)
  found = read_course(edit line) catch e { return "{e.at}: {e.message}" }
  if found is some(read) { "{read.course}{line.rest}" } else { "no course" }
}

test "a course can be written in several ways" {
  text = each(
    "N 12°34'56\" E 1250.50",
    "n12°34’56”e 1,250.5 ft",
    "North 12º 34′ 56\u{2033} East, 1250.500 feet",
    "N 12-34-56 E 1250.5'",
    "N 12 34 56 E 1250.50",
    "N 12°34'56'' E 1250.50",
  )
  expect reread(text) == "N 12°34'56\" E 1250.50"
}

expect reread("S 5 W 7") == "S 05°00'00\" W 7.00"
expect reread("S 5°30' W .5") == "S 05°30'00\" W 0.50"
expect reread("due south 7") == "S 00°00'00\" E 7.00"
expect reread("due west 7") == "N 90°00'00\" W 7.00"
expect reread("nearly north") == "no course"

test "a bearing that's out of range or unclear is refused" {
  expect reread("N 91 E 5") == "2: the degrees of a bearing go up to 90, but this is 91"
  expect reread("N 45-73 E 5") == "5: the minutes of a bearing go up to 59, but this is 73"
  expect reread("N 45-0-60 E 5") == "7: the seconds of a bearing go up to 59, but this is 60"
  expect reread("N 90-0-1 E 5") == "2: a bearing can't be more than 90 degrees"
  expect reread("N 45-0-1.5 E 5") == "7: a bearing is in whole degrees, minutes and seconds"
  expect reread("N 45°30\" E 5") == "8: expected E or W to end the bearing"
  expect reread("N 45 S 5") == "5: expected E or W to end the bearing"
  expect reread("N E 5") == "2: expected the degrees of a bearing, as in N 12°34'56\" E"
  expect reread("due up 5") == "4: expected north, south, east or west"
}

test "a distance that's unclear is refused" {
  text =
    each("", ".", "-5", "150,25", "0,250", "1,2345", "1.2.3", "1.0005", "1.5,0", "9".repeat(30))
  expect reread("N 1 E {text}") == "6: expected a distance in feet, with up to three decimals"
}

test "a distance that's out of range is refused" {
  expect reread("N 1 E {each("0", "100,000,000")}")
    == "6: a distance has to be over 0 and under 100,000,000 feet"
}

test "a course reads back exactly as it was written" (written: Course) {
  text = "{written}"
  var line = scan.new(text)
  expect read_course(edit line)?.course == written
}

test "a curve's radius and arc are written as distances are, and its chord as a course is" {
  var line = scan.new(
    each(
      "curve right radius 1250.00 arc 39.27 chord N 90°00'00\" E 39.27",
      "CURVE Right Radius 1,250 ft Arc 39.27' Chord due east, 39.27 feet",
    )
  )
  written = read_written(edit line) else panic("not a curve")
  expect written.curve == Curve { turn: :right, radius: 1_250_000, arc: 39_270 }
  expect "{written.course}{line.rest}" == "N 90°00'00\" E 39.27"
}

test "an area reads back exactly as it was written" (written: area.Stated) {
  text = "{written}"
  var line = scan.new(text)
  expect read_area(edit line) == written
}

test "an area needs a clear figure and a unit" {
  var line = scan.new(each("0 acres", "1,25 acres", "0.1234567 acres", "acres", "5", "5 sq m"))
  expect read_area(edit line) fails Misread { .. }
}
