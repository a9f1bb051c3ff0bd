import scan
import ./notation
import ./samples { course_of, legs_of }

fn slip_between(typed: Str, meant: Str) -> Slip? {
  guesses(course_of(typed), Style {}).first_where(guess => guess.course == course_of(meant))?.slip
}

test "each kind of slip is recognized" {
  typed = "N 12-34-50 E 176.25"
  expect slip_between(typed, "S 12-34-50 W 176.25") == :reversed
  expect slip_between(typed, "N 12-34-50 W 176.25") == :east_for_west
  expect slip_between(typed, "S 12-34-50 E 176.25") == :north_for_south
  expect slip_between(typed, "N 21-34-50 E 176.25") == :swapped_digits
  expect slip_between(typed, "N 12-34-05 E 176.25") == :swapped_digits
  expect slip_between(typed, "N 12-34-50 E 172.65") == :swapped_digits
  expect slip_between(typed, "N 12-34-50 E 1762.5") == :moved_point
  expect slip_between(typed, "N 12-34-50 E 176250") == :moved_point
  expect slip_between(typed, "N 12-50-34 E 176.25") == :swapped_parts
  expect slip_between(typed, "N 34-12-50 E 176.25") == :swapped_parts
  expect slip_between(typed, "N 12-39-50 E 176.25") == :wrong_digit
  expect slip_between(typed, "N 12-34-50 E 16.25") == :extra_digit
  expect slip_between(typed, "N 12-34-50 E 1776.25") == :dropped_digit
  expect slip_between("N 7 E 17625", "N 7 E 176.25") == :moved_point
  expect slip_between("N 7 E 5", "N 73 E 5") == :dropped_digit
}

expect slip_between("N 12 E 176.25", "N 21 E 167.25") is none
expect slip_between("N 0 E 5", "N 0 W 5") is none

test "a guess changes the letters, the angle or the distance, and only one of them" (
  typed: Course,
  style: Style,
) {
  for guess in guesses(typed, style) {
    (was, now) = (typed.bearing, guess.course.bearing)
    var changes: List<Bool> = [typed.distance != guess.course.distance]
    if style.is_due {
      changes.push(was != now)  // One word gives both the letters and the angle.
    } else {
      changes += [(was.pole, was.toward) != (now.pole, now.toward), was.angle != now.angle]
    }

    expect changes.count(is_changed => is_changed) == 1
  }
}

expect Slip.all.map(slip => slip.rank).is_sorted()

// The model goes the other way: it makes each of README.md's slips in the text of a true call.

data Mistyped { slip: Slip, text: Text }

// Each way to mistype the digits of one number.
fn digit_slips(number: Str) -> List<Mistyped> {
  var found = List<Mistyped>()
  for at in 0..=number.size {
    (before, rest) = (number[..at], number[at..])
    for digit in 0..10 {
      found.push(Mistyped { slip: :extra_digit, text: "{before}{digit}{rest}" })
    }

    if rest.is_empty() or rest.starts_with(".") { continue }
    found.push(Mistyped { slip: :dropped_digit, text: "{before}{rest[1..]}" })
    for digit in 0..10 {
      found.push(Mistyped { slip: :wrong_digit, text: "{before}{digit}{rest[1..]}" })
    }

    if rest.size < 2 { continue }
    var swapped = copy number.bytes
    swapped.swap(at, if rest[1] == '.' { at + 2 } else { at + 1 })
    found.push(Mistyped { slip: :swapped_digits, text: swapped.utf8_lossy() })
  }

  found
}

fn point_slips(number: Str) -> List<Mistyped> {
  bare = number.replace(".", "")
  List.filled_by(bare.size + 1, at => Mistyped {
    slip: :moved_point,
    text: "{bare[..at]}.{bare[at..]}",
  })
}

// Each way to mistype a call of the form "N 12 34 56 E 78.90".
fn mistypings(call: Str) -> List<Mistyped> {
  [pole, d, m, s, side, feet] = call.words().list() else panic("not a call")
  var found = ["{pole} {m} {d} {s} {side} {feet}", "{pole} {d} {s} {m} {side} {feet}"].map(
    text => Mistyped { slip: :swapped_parts, text }
  )
  for (a, b) in [("N", "E"), ("N", "W"), ("S", "E"), ("S", "W")] {
    slip: Slip = if a == pole {
      :east_for_west
    } else if b == side {
      :north_for_south
    } else {
      :reversed
    }

    found.push(Mistyped { slip, text: "{a} {d} {m} {s} {b} {feet}" })
  }

  found += digit_slips(d).map(x => Mistyped { ..x, text: "{pole} {x.text} {m} {s} {side} {feet}" })
  found += digit_slips(m).map(x => Mistyped { ..x, text: "{pole} {d} {x.text} {s} {side} {feet}" })
  found += digit_slips(s).map(x => Mistyped { ..x, text: "{pole} {d} {m} {x.text} {side} {feet}" })
  found += (digit_slips(feet) + point_slips(feet)).map(x => Mistyped {
    ..x,
    text: "{pole} {d} {m} {s} {side} {x.text}",
  })

  found
}

fn is_same_line(one: Course, other: Course) -> Bool {
  one.bearing.azimuth() == other.bearing.azimuth() and one.distance == other.distance
}

// The slips in a call that can be read, and that no guess undoes as a kind that's at least as
// telling.
fn missed_slips(call: Str) -> List<Mistyped> {
  meant = course_of(call)
  mistypings(call).filter(mistyped => {
    var line = scan.new(mistyped.text)
    typed = (notation.read_course(edit line) catch _ { none }) else return false
    not is_same_line(typed.course, meant)
      and not guesses(typed.course, typed.style)
        .any(guess => is_same_line(guess.course, meant) and guess.slip.rank <= mistyped.slip.rank)
  })
}

test "every slip in a call is undone by a guess, which is ranked no lower than its kind" {
  call = each(
    "N 12 34 56 E 176.25",
    "S 89 59 07 W 9876.543",
    "S 00 00 00 E 0.125",
    "N 90 00 00 W 60",
    "N 05 40 09 W 1234",
    "N 10 00 00 E 105.25",
    "N 10 00 00 E 3000.007",
    "N 10 00 00 E 10000002",
    "N 10 00 00 E 12500.00",
    "N 10 00 00 E 90000000.000",
  )
  expect missed_slips(call) == []
}

type Zeros = Int where 0 <= it <= 7

test "every slip in a generated call is undone by a guess" (meant: Course, zeros: Zeros) {
  // Random distances seldom have a run of zeros, which is where a slip changes the most.
  distance = max(meant.distance - meant.distance / 10 % 10.pow(zeros) * 10, 1)
  Bearing { pole, toward, .. } = meant.bearing
  angle = meant.bearing.parts().map(part => part.zero_pad(2)).join(" ")
  expect missed_slips("{pole.letter} {angle} {toward.letter} {course.feet_text(distance)}") == []
}

fn guesses_for(call: Str) -> List<Guess> {
  var line = scan.new(call)
  typed = notation.read_course(edit line) else panic("not a course")
  guesses(typed.course, typed.style)
}

test "a due call may have been any other direction, and its distance has the usual slips" {
  (call, degrees) = each(
    ("due north", "N 0 E"),
    ("Due East", "N 90 E"),
    ("DUE S", "S 0 E"),
    ("due west,", "N 90 W"),
  )
  feet = each("54", "05.25", "12.390", "9,876.543")
  typed = course_of("{call} {feet}")
  found = guesses_for("{call} {feet}")
  turns = found.filter(guess => guess.course.distance == typed.distance).map(guess => {
    turn = (guess.course.bearing.azimuth() - typed.bearing.azimuth()).floor_mod(360 * 3600)
    "{F64(turn) / 3600.0}: {guess.slip.description}, rank {guess.slip.rank}"
  })

  expect turns.sorted() == [
    "180: reversed direction, rank 0",
    "270: wrong direction, rank 0",
    "90: wrong direction, rank 0",
  ]
  expect found.filter(guess => guess.course.distance != typed.distance)
    == guesses_for("{degrees} {feet}").filter(guess => guess.course.distance != typed.distance)
}

test "a curve may have turned the other way, and its radius and arc have a distance's slips" {
  (radius, arc) = each(("25", "39.27"), ("05.25", "12.390"), ("1,250.000", "007"))
  typed =
    legs_of("curve left radius {radius} arc {arc} chord N 1 E 5")[0].curve else panic("a curve")
  var expected: List<CurveGuess> = [
    CurveGuess { slip: :left_for_right, curve: Curve { ..typed, turn: :right } },
  ]
  for Guess { slip, course } in guesses_for("due north {radius}") {
    if course.distance == typed.radius { continue }
    expected.push(CurveGuess { slip, curve: Curve { ..typed, radius: course.distance } })
  }

  for Guess { slip, course } in guesses_for("due north {arc}") {
    if course.distance == typed.arc { continue }
    expected.push(CurveGuess { slip, curve: Curve { ..typed, arc: course.distance } })
  }

  expect curve_guesses(typed) == expected.sorted_by(guess => Int(guess.slip))
}

expect Slip.left_for_right.rank == Slip.reversed.rank
