// Lists what a course might have been before one slip in retyping it.
import decimal
import ./course { Bearing, Course, Distance, Style }

// A lower rank is a better explanation. A slip that can turn a course into only a few others
// seldom closes an outline by chance, while some wrong digit often does.
pub table Slip    | rank: Int | description: Str {
  reversed        | 0         | "reversed direction"
  wrong_direction | 0         | "wrong direction"
  wrong_side      | 0         | "east and west mixed up"
  wrong_pole      | 0         | "north and south mixed up"
  swapped_digits  | 1         | "swapped digits"
  moved_point     | 1         | "misplaced decimal point"
  swapped_parts   | 1         | "swapped parts of the angle"
  wrong_digit     | 2         | "one wrong digit"
  extra_digit     | 3         | "an extra digit"
  dropped_digit   | 3         | "a dropped digit"
}

pub data Guess { slip: Slip, course: Course }

fn spliced(text: Str, from: Size, to: Size, replacement: Str) -> Text {
  "{text[..from]}{replacement}{text[to..]}"
}

// Each number that differs by swapping two digits in a row, even across the decimal point.
fn with_digits_swapped(number: Str) -> List<Text> {
  var found = List<Text>()
  for first in 0..number.size - 1 {
    if number[first] == '.' { continue }
    second = if number[first + 1] == '.' { first + 2 } else { first + 1 }
    swapped = "{Char(number[second])}{number[first + 1..second]}{Char(number[first])}"
    found.push(spliced(number, first, second + 1, swapped))
  }

  found
}

// Each number that has one of the replacements in place of one of its digits.
fn with_digit_replaced(number: Str, replacements: [Text]) -> List<Text> {
  var found = List<Text>()
  for at in 0..number.size {
    if number[at] == '.' { continue }
    for replacement in replacements { found.push(spliced(number, at, at + 1, replacement)) }
  }

  found
}

const digits: List<Text> = ["0", "1", "2", "3", "4", "5", "6", "7", "8", "9"]

fn with_digit_inserted(number: Str) -> List<Text> {
  var found = List<Text>()
  for at in 0..=number.size {
    for digit in digits { found.push(spliced(number, at, at, digit)) }
  }

  found
}

fn with_parts(typed: Course, parts: [Int; 3]) -> Course? {
  angle = try course.angle_of(parts[0], parts[1], parts[2])
  Course { ..typed, bearing: Bearing { ..typed.bearing, angle } }
}

fn with_distance(typed: Course, thousandths: Int) -> Course? {
  Course { ..typed, distance: try Distance.of(thousandths) }
}

// Retypes one number at a time: the distance, and any degrees, minutes and seconds. What
// wouldn't be a valid course is left out.
fn with_number_retyped(typed: Course, style: Style, retype: fn(Str) -> List<Text>) -> List<Course> {
  var found = retype(style.padded(typed.distance))
    .filter_map(text => with_distance(typed, try decimal.read(text, 3)))
  if style.is_due { return found }
  for at, part in typed.bearing.parts() {
    for text in retype(part.zero_pad(2)) {
      var parts = typed.bearing.parts()
      parts[at] = text.to_int() else panic("only digits were put in")
      if with_parts(typed, parts) is some(changed) { found.push(changed) }
    }
  }

  found
}

fn with_point_moved(typed: Course) -> List<Course> {
  var distances = List<Int>()

  // Zeros may follow the third decimal, so the point can be anywhere: 1.250000 for 12500.00.
  for places in 1..=10 {
    factor = 10.pow(places)
    if typed.distance.checked_mul(factor) is some(larger) { distances.push(larger) }
    if typed.distance % factor == 0 { distances.push(typed.distance / factor) }
  }

  distances.filter_map(distance => with_distance(typed, distance))
}

fn with_parts_swapped(typed: Course) -> List<Course> {
  [degrees, minutes, seconds] = typed.bearing.parts()
  [[minutes, degrees, seconds], [degrees, seconds, minutes]].filter_map(
    parts => with_parts(typed, parts)
  )
}

// The two directions that are square to a due one.
fn with_quarter_turn(typed: Course) -> List<Course> {
  angle = course.right_angle - typed.bearing.angle
  turned = Course { ..typed, bearing: Bearing { ..typed.bearing, angle } }
  [turned, turned.reversed()]
}

// The courses that this slip could have turned into the typed one.
fn undo(slip: Slip, typed: Course, style: Style) -> List<Course> {
  bearing = typed.bearing
  match slip {
    :reversed => [typed.reversed()]
    :wrong_direction => if style.is_due { with_quarter_turn(typed) } else { [] }
    :wrong_side | :wrong_pole | :swapped_parts if style.is_due => []
    :wrong_side => [
      Course { ..typed, bearing: Bearing { ..bearing, side: bearing.side.opposite() } },
    ]
    :wrong_pole => [
      Course { ..typed, bearing: Bearing { ..bearing, pole: bearing.pole.opposite() } },
    ]
    :swapped_digits => with_number_retyped(typed, style, number => with_digits_swapped(number))
    :moved_point => with_point_moved(typed)
    :swapped_parts => with_parts_swapped(typed)
    :wrong_digit => with_number_retyped(typed, style, number => with_digit_replaced(number, digits))
    :extra_digit => with_number_retyped(typed, style, number => with_digit_replaced(number, [""]))
    :dropped_digit => with_number_retyped(typed, style, number => with_digit_inserted(number))
  }
}

// Each different line is listed once, under the first slip that explains it.
pub fn guesses(typed: Course, style: Style) -> List<Guess> {
  // No digit is blamed in a bearing that has none.
  claim every guess in result {
    if style.is_due and guess.course.bearing != typed.bearing {
      guess.slip is :reversed | :wrong_direction
    }
  }

  var found = List<Guess>(), seen = Set.of([(typed.bearing.azimuth(), typed.distance)])
  for slip in Slip.all {
    for meant in undo(slip, typed, style) {
      if seen.add((meant.bearing.azimuth(), meant.distance)) {
        found.push(Guess { slip, course: meant })
      }
    }
  }

  found
}
