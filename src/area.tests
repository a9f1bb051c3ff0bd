import ./samples { legs_of }

test "a concave outline has the same area whichever way it's walked" {
  legs = legs_of(
    each(
      "due north 20; due east 10; due south 10; due east 10; due south 10; due west 20",
      "due east 20; due north 10; due west 10; due north 10; due west 10; due south 20",
    )
  )
  expect enclosed(legs) == 300.0
}

test "a tilted rectangle's area is its length times its width" (length: u8, width: u8) {
  (long, wide) = (Int(length) + 1, Int(width) + 1)
  legs = legs_of("N 27-30 E {long}; S 62-30 E {wide}; S 27-30 W {long}; N 62-30 W {wide}")
  expect enclosed(legs).is_near(F64(long * wide), 0.001)
}

test "the margin is a percentage of the stated area" {
  stated = Stated { digits: 10_000, places: 0, unit: :square_feet }
  expect stated.matches(each(9990.0, 10_010.0), 0.1)
  expect not stated.matches(each(9989.9, 9989.998, 10_010.002, 10_010.1), 0.1)
}

test "an area that rounds to the stated one matches" {
  quarter = Stated { digits: 25, places: 2, unit: :acres }
  expect quarter.matches(each(0.245, 0.255) * 43_560.0, 0.0)
  expect not quarter.matches(each(0.2449, 0.2551) * 43_560.0, 0.0)
  expect not Stated { digits: 2500, places: 4, unit: :acres }.matches(0.251 * 43_560.0, 0.0)
}

test "whole acres are read to the hundredth" {
  one = Stated { digits: 1, places: 0, unit: :acres }
  expect one.matches(1.004 * 43_560.0, 0.0)
  expect not one.matches(1.006 * 43_560.0, 0.0)
}
