// Lists what a course or a curve might have been before one slip in retyping it.
import decimal
import ./course { Bearing, Course, Distance, Style }
import ./curve { Curve }

// A lower rank is a better explanation. A slip that can turn a course into only a few others
// seldom closes an outline by chance, while some wrong digit often does.
pub table Slip    | rank: Int | description: Str {
  reversed        | 0         | "reversed direction"
  wrong_direction | 0         | "wrong direction"
  east_for_west   | 0         | "east and west mixed up"
  north_for_south | 0         | "north and south mixed up"
  left_for_right  | 0         | "left and right mixed up"
  swapped_digits  | 1         | "swapped digits"
  moved_point     | 1         | "misplaced decimal point"
  swapped_parts   | 1         | "swapped parts of the angle"
  wrong_digit     | 2         | "one wrong digit"
  extra_digit     | 3         | "an extra digit"
  dropped_digit   | 3         | "a dropped digit"
}

pub data Guess { slip: Slip, course: Course }

fn spliced(text: Str, from: Size, to: Size, replacement: Str) -> Text {
  "{text[..from]}{replacement}{text[to..]}"
}

// Each number that differs by swapping two digits in a row, even across the decimal point.
fn with_digits_swapped(number: Str) -> List<Text> {
  var found = List<Text>()
  for first in 0..number.size - 1 {
    if number[first] == '.' { continue }
    second = if number[first + 1] == '.' { first + 2 } else { first + 1 }
    swapped = "{Char(number[second])}{number[first + 1..second]}{Char(number[first])}"
    found.push(spliced(number, first, second + 1, swapped))
  }

  found
}

// Each number that has one of the replacements in place of one of its digits.
fn with_digit_replaced(number: Str, replacements: [Text]) -> List<Text> {
  var found = List<Text>()
  for at in 0..number.size {
    if number[at] == '.' { continue }
    for replacement in replacements { found.push(spliced(number, at, at + 1, replacement)) }
  }

  found
}

const digits: List<Text> = ["0", "1", "2", "3", "4", "5", "6", "7", "8", "9"]

fn with_digit_inserted(number: Str) -> List<Text> {
  var found = List<Text>()
  for at in 0..=number.size {
    for digit in digits { found.push(spliced(number, at, at, digit)) }
  }

  found
}

// The numbers that this slip could have turned into the typed one, if it's a slip in the digits.
fn undo_in_digits(slip: Slip, number: Str) -> List<Text> {
  match slip {
    :swapped_digits => with_digits_swapped(number)
    :wrong_digit => with_digit_replaced(number, digits)
    :extra_digit => with_digit_replaced(number, [""])
    :dropped_digit => with_digit_inserted(number)
    else => []
  }
}

fn with_parts(typed: Course, parts: [Int; 3]) -> Course? {
  angle = try course.angle_of(parts[0], parts[1], parts[2])
  Course { ..typed, bearing: Bearing { ..typed.bearing, angle } }
}

fn with_point_moved(typed: Distance) -> List<Int> {
  var distances = List<Int>()

  // Zeros may follow the third decimal, so the point can be anywhere: 1.250000 for 12500.00.
  for places in 1..=10 {
    factor = 10.pow(places)
    if typed.checked_mul(factor) is some(larger) { distances.push(larger) }
    if typed % factor == 0 { distances.push(typed / factor) }
  }

  distances
}

// The valid distances that this slip could have turned into the typed one.
fn undo_in_distance(slip: Slip, typed: Distance, style: Style) -> List<Distance> {
  numbers = if slip == :moved_point {
    with_point_moved(typed)
  } else {
    undo_in_digits(slip, style.padded(typed)).filter_map(text => decimal.read(text, 3))
  }

  numbers.filter_map(thousandths => Distance.of(thousandths))
}

// Retypes one number at a time: the distance, and any degrees, minutes and seconds. What
// wouldn't be a valid course is left out.
fn with_number_retyped(slip: Slip, typed: Course, style: Style) -> List<Course> {
  var found =
    undo_in_distance(slip, typed.distance, style).map(distance => Course { ..typed, distance })
  if style.is_due { return found }
  for at, part in typed.bearing.parts() {
    for text in undo_in_digits(slip, part.zero_pad(2)) {
      var parts = typed.bearing.parts()
      parts[at] = text.to_int() else panic("only digits were put in")
      if with_parts(typed, parts) is some(changed) { found.push(changed) }
    }
  }

  found
}

fn with_parts_swapped(typed: Course) -> List<Course> {
  [degrees, minutes, seconds] = typed.bearing.parts()
  [[minutes, degrees, seconds], [degrees, seconds, minutes]].filter_map(
    parts => with_parts(typed, parts)
  )
}

// The two directions that are square to a due one.
fn with_quarter_turn(typed: Course) -> List<Course> {
  angle = course.right_angle - typed.bearing.angle
  turned = Course { ..typed, bearing: Bearing { ..typed.bearing, angle } }
  [turned, turned.reversed()]
}

// The courses that this slip could have turned into the typed one.
fn undo(slip: Slip, typed: Course, style: Style) -> List<Course> {
  bearing = typed.bearing
  match slip {
    :reversed => [typed.reversed()]
    :wrong_direction => if style.is_due { with_quarter_turn(typed) } else { [] }
    :east_for_west | :north_for_south | :swapped_parts if style.is_due => []
    :east_for_west => [
      Course { ..typed, bearing: Bearing { ..bearing, toward: bearing.toward.opposite() } },
    ]
    :north_for_south => [
      Course { ..typed, bearing: Bearing { ..bearing, pole: bearing.pole.opposite() } },
    ]
    :left_for_right => []
    :swapped_parts => with_parts_swapped(typed)
    :swapped_digits | :moved_point | :wrong_digit | :extra_digit | :dropped_digit => {
      with_number_retyped(slip, typed, style)
    }
  }
}

// Each different line is listed once, under the first slip that explains it.
pub fn guesses(typed: Course, style: Style) -> List<Guess> {
  // No digit is blamed in a bearing that has none.
  claim every guess in result {
    if style.is_due and guess.course.bearing != typed.bearing {
      guess.slip is :reversed | :wrong_direction
    }
  }

  var found = List<Guess>(), seen = Set.of([(typed.bearing.azimuth(), typed.distance)])
  for slip in Slip.all {
    for meant in undo(slip, typed, style) {
      if seen.add((meant.bearing.azimuth(), meant.distance)) {
        found.push(Guess { slip, course: meant })
      }
    }
  }

  found
}

pub data CurveGuess { slip: Slip, curve: Curve }

spec fn parts_changed(typed: Curve, meant: Curve) -> Int {
  (if typed.turn == meant.turn { 0 } else { 1 })
    + (if typed.radius == meant.radius { 0 } else { 1 })
    + (if typed.arc == meant.arc { 0 } else { 1 })
}

// The same for a curve's side, radius and arc. Its chord is a course.
pub fn curve_guesses(typed: Curve) -> List<CurveGuess> {
  claim every guess in result { parts_changed(typed, guess.curve) == 1 }

  var found: List<CurveGuess> = [CurveGuess { slip: :left_for_right, curve: typed.reversed() }]
  var radii = Set<Distance>(), arcs = Set<Distance>()
  for slip in Slip.all {
    for radius in undo_in_distance(slip, typed.radius, typed.radius_style) {
      if radius != typed.radius and radii.add(radius) {
        found.push(CurveGuess { slip, curve: Curve { ..typed, radius } })
      }
    }

    for arc in undo_in_distance(slip, typed.arc, typed.arc_style) {
      if arc != typed.arc and arcs.add(arc) {
        found.push(CurveGuess { slip, curve: Curve { ..typed, arc } })
      }
    }
  }

  found
}
