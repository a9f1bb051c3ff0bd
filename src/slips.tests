import ./samples { course_of }

fn slip_between(typed: Str, meant: Str) -> Slip? {
  guesses(course_of(typed)).first_where(guess => guess.course == course_of(meant))?.slip
}

test "each kind of slip is recognized" {
  typed = "N 12-34-50 E 176.25"
  expect slip_between(typed, "S 12-34-50 W 176.25") == :reversed
  expect slip_between(typed, "N 12-34-50 W 176.25") == :wrong_side
  expect slip_between(typed, "S 12-34-50 E 176.25") == :wrong_pole
  expect slip_between(typed, "N 21-34-50 E 176.25") == :swapped_digits
  expect slip_between(typed, "N 12-34-05 E 176.25") == :swapped_digits
  expect slip_between(typed, "N 12-34-50 E 172.65") == :swapped_digits
  expect slip_between(typed, "N 12-34-50 E 1762.5") == :moved_point
  expect slip_between(typed, "N 12-50-34 E 176.25") == :swapped_parts
  expect slip_between(typed, "N 12-39-50 E 176.25") == :wrong_digit
  expect slip_between(typed, "N 12-34-50 E 16.25") == :extra_digit
  expect slip_between(typed, "N 12-34-50 E 1776.25") == :dropped_digit
  expect slip_between("N 7 E 17625", "N 7 E 176.25") == :moved_point
  expect slip_between("N 7 E 5", "N 73 E 5") == :dropped_digit
}

expect slip_between("N 12 E 176.25", "N 21 E 167.25") is none
expect slip_between("N 0 E 5", "N 0 W 5") is none

test "a guess changes the letters, the angle or the distance, and only one of them" (
  typed: Course,
) {
  for guess in guesses(typed) {
    (was, now) = (typed.bearing, guess.course.bearing)
    changes = [
      (was.pole, was.side) != (now.pole, now.side),
      was.angle != now.angle,
      typed.distance != guess.course.distance,
    ]
    expect changes.count(is_changed => is_changed) == 1
  }
}

expect Slip.all.map(slip => slip.rank).is_sorted()
