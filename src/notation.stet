// Reads courses, curves and areas as deeds write them.
import decimal
import scan { Scanner }
import ./area
import ./course { Angle, Bearing, Course, Distance, EastOrWest, Pole, Style }
import ./curve { Curve, Turn }

// What's wrong with a line, and at which of its bytes.
pub data Misread { at: Size, message: Text }

const letters = ascii_set_where(c => c.is_letter())
const digits = ascii_set("0123456789")
const number_chars = ascii_set("0123456789,.")

// Where the next thing on the line begins.
pub fn next_offset(edit line: Scanner) -> Size {
  _ = line.skip_to_token()
  line.offset()
}

pub fn misread(edit line: Scanner, message: Str) -> Misread {
  Misread { at: next_offset(edit line), message }
}

// Consumes the next word if it's one of these, in any case.
pub fn eat_keyword(edit line: Scanner, keywords: [Str]) -> Bool {
  var ahead = line
  word = ahead.eat_word(letters)
  if not keywords.any(keyword => word.equals_no_case_ascii(keyword)) { return false }
  line = ahead
  true
}

pub fn expect_keyword(edit line: Scanner, keyword: Str) {
  if not eat_keyword(edit line, [keyword]) { fail misread(edit line, "expected \"{keyword}\"") }
}

fn eat_mark(edit line: Scanner, marks: [Str]) -> Bool {
  for mark in marks {
    if line.eat_token(mark) { return true }
  }

  false
}

// Reads a number such as 1,250.75, in units of its last allowed place. A comma that doesn't
// separate thousands is refused, since 150,25 may have been meant as 150.25.
fn parse_number(text: Str, places: Int) -> Int? {
  (whole, fraction) = text.cut('.')
  groups = whole.split(',').list()
  if groups.size > 1 {
    if not (1 <= groups[0].size <= 3) or groups[0].starts_with("0") { return none }
    if groups[1..].any(group => group.size != 3) { return none }
  }

  decimal.read("{groups.join("")}.{fraction else ""}", places)
}

fn eat_number(edit line: Scanner) -> Str { line.eat_word(number_chars) }

fn eat_pole(edit line: Scanner) -> Pole? {
  if eat_keyword(edit line, ["n", "north"]) { return :north }
  if eat_keyword(edit line, ["s", "south"]) { return :south }
  none
}

fn eat_east_or_west(edit line: Scanner) -> EastOrWest? {
  if eat_keyword(edit line, ["e", "east"]) { return :east }
  if eat_keyword(edit line, ["w", "west"]) { return :west }
  none
}

// Reads the degrees, the minutes or the seconds, and the mark that may follow them.
fn read_angle_part(edit line: Scanner, name: Str, most: Int, marks: [Str]) -> Int? {
  at = next_offset(edit line)
  text = line.eat_while(digits)
  if text.is_empty() { return none }
  if line.rest.starts_with(".") {
    fail Misread { at, message: "a bearing is in whole degrees, minutes and seconds" }
  }

  if text.to_int() is some(number) and number <= most {
    _ = eat_mark(edit line, marks)
    return number
  }

  fail Misread { at, message: "the {name} of a bearing go up to {most}, but this is {text}" }
}

fn read_angle(edit line: Scanner) -> Angle {
  at = next_offset(edit line)
  degrees = read_angle_part(edit line, "degrees", 90, ["°", "º", "-"])
    else fail Misread { at, message: "expected the degrees of a bearing, as in N 12°34'56\" E" }
  minutes = read_angle_part(edit line, "minutes", 59, ["'", "’", "′", "-"]) else 0
  seconds = read_angle_part(edit line, "seconds", 59, ["\"", "”", "\u{2033}", "''"]) else 0
  course.angle_of(degrees, minutes, seconds)
    else fail Misread { at, message: "a bearing can't be more than 90 degrees" }
}

fn read_cardinal(edit line: Scanner) -> Bearing {
  if eat_pole(edit line) is some(pole) { return Bearing { pole, angle: 0, toward: :east } }
  toward =
    eat_east_or_west(edit line) else fail misread(edit line, "expected north, south, east or west")
  Bearing { pole: :north, angle: course.right_angle, toward }
}

fn read_bearing(edit line: Scanner) -> Bearing? {
  pole = try eat_pole(edit line)
  angle = read_angle(edit line)
  toward =
    eat_east_or_west(edit line) else fail misread(edit line, "expected E or W to end the bearing")
  Bearing { pole, angle, toward }
}

fn read_distance(edit line: Scanner) -> Distance {
  at = next_offset(edit line)
  thousandths = parse_number(eat_number(edit line), 3)
    else fail Misread { at, message: "expected a distance in feet, with up to three decimals" }
  distance = Distance.of(thousandths)
    else fail Misread { at, message: "a distance has to be over 0 and under 100,000,000 feet" }
  _ = eat_keyword(edit line, ["ft", "feet"]) or eat_mark(edit line, ["'", "’", "′"])
  distance
}

// The zero in 0.25 isn't padding.
fn style_of(is_due: Bool, number: Str) -> Style {
  (whole, fraction) = number.cut('.')
  zeros = whole.bytes.find_where(digit => digit != '0') else max(whole.size - 1, 0)
  Style {
    is_due,
    leading_zeros: min(zeros, course.most_leading_zeros),
    has_third_decimal: (fraction else "").size >= 3,
  }
}

fn read_styled_distance(edit line: Scanner, is_due: Bool = false) -> (Distance, Style) {
  var ahead = copy line
  style = style_of(is_due, eat_number(edit ahead))
  (read_distance(edit line), style)
}

pub data Written { course: Course, style: Style, curve: Curve? = none }

// Returns none, and consumes nothing, if what comes next doesn't begin like a course.
pub fn read_course(edit line: Scanner) -> Written? {
  is_due = eat_keyword(edit line, ["due"])
  bearing = if is_due { read_cardinal(edit line) } else { try read_bearing(edit line) }
  _ = line.eat_token(",")
  (distance, style) = read_styled_distance(edit line, is_due)
  Written { course: Course { bearing, distance }, style }
}

fn read_turn(edit line: Scanner) -> Turn {
  for turn in Turn.all {
    if eat_keyword(edit line, [turn.name]) { return turn }
  }

  fail misread(edit line, "expected \"left\" or \"right\"")
}

// Reads a curve or a course. Returns none, and consumes nothing, if neither comes next.
pub fn read_written(edit line: Scanner) -> Written? {
  if not eat_keyword(edit line, ["curve"]) { return read_course(edit line) }
  turn = read_turn(edit line)
  expect_keyword(edit line, "radius")
  (radius, radius_style) = read_styled_distance(edit line)
  expect_keyword(edit line, "arc")
  (arc, arc_style) = read_styled_distance(edit line)
  expect_keyword(edit line, "chord")
  chord = read_course(edit line) else fail misread(edit line, "expected the bearing of the chord")
  Written { ..chord, curve: Curve { turn, radius, arc, radius_style, arc_style } }
}

fn eat_area_unit(edit line: Scanner) -> area.Unit? {
  if eat_keyword(edit line, ["acres", "acre", "ac"]) { return :acres }
  if eat_keyword(edit line, ["sq", "square"]) and eat_keyword(edit line, ["ft", "feet"]) {
    return :square_feet
  }

  none
}

pub fn read_area(edit line: Scanner) -> area.Stated {
  unclear = misread(edit line, "expected an area over 0, with up to six decimals")
  number = eat_number(edit line)
  places = area.Places.of((number.cut('.').1 else "").size) else fail unclear
  figure = parse_number(number, places) else fail unclear
  positive = area.Digits.of(figure) else fail unclear
  no_unit = misread(edit line, "expected \"acres\" or \"sq ft\"")
  unit = eat_area_unit(edit line) else fail no_unit
  area.Stated { digits: positive, places, unit }
}
