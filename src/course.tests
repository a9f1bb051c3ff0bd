fn course(pole: Pole, degrees: Int, toward: EastOrWest, distance: Distance) -> Course {
  Course { bearing: Bearing { pole, angle: degrees * 3600, toward }, distance }
}

expect angle_of(12, 34, 56) == 45_296
expect angle_of(90, 0, 0) == right_angle
expect angle_of(90, 0, 1) is none
expect angle_of(12, 60, 0) is none
expect angle_of(12, 0, 60) is none

expect "{course(:south, 5, :west, 150_250)}" == "S 05°00'00\" W 150.25"
expect "{course(:north, 90, :east, 1)}" == "N 90°00'00\" E 0.001"

test "a course along an axis moves along that axis alone" (distance: Distance) {
  expect course(:north, 0, :west, distance).offset() == Offset { north: distance * 1000, east: 0 }
  expect course(:south, 90, :west, distance).offset() == Offset { north: 0, east: -distance * 1000 }
}

test "an offset agrees with the sine and cosine of the azimuth" (any_course: Course) {
  radians = (F64(any_course.bearing.azimuth()) / 3600.0).to_radians()
  length = F64(any_course.distance) * 1000.0
  offset = any_course.offset()
  expect F64(offset.north).is_near(length * radians.cos(), 1.0)
  expect F64(offset.east).is_near(length * radians.sin(), 1.0)
}

test "an offset gives back its course" (angle: Angle) {
  walked = Course { bearing: Bearing { pole: :south, angle, toward: :west }, distance: 250_125 }
  expect walked.offset().length() == 250_125
  expect walked.offset().bearing().azimuth() == walked.bearing.azimuth()
}
