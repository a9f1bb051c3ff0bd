import math { pi }
import ./samples { legs_of }

test "a concave outline has the same area whichever way it's walked" {
  legs = legs_of(
    each(
      "due north 20; due east 10; due south 10; due east 10; due south 10; due west 20",
      "due east 20; due north 10; due west 10; due north 10; due west 10; due south 20",
    )
  )
  expect enclosed(legs) == 300.0
}

test "a tilted rectangle's area is its length times its width" (length: u8, width: u8) {
  (long, wide) = (Int(length) + 1, Int(width) + 1)
  legs = legs_of("N 27-30 E {long}; S 62-30 E {wide}; S 27-30 W {long}; N 62-30 W {wide}")
  expect enclosed(legs).is_near(F64(long * wide), 0.001)
}

test "a curve adds to an outline or takes from it, by the way that it turns" {
  square =
    "due north 100; due east 100; curve _ radius 50 arc 157.080 chord due south 100; due west 100"
  half_circle = pi * 50.0 * 50.0 / 2.0
  expect enclosed(legs_of(square.replace("_", "right"))).is_near(10_000.0 + half_circle, 0.05)
  expect enclosed(legs_of(square.replace("_", "left"))).is_near(10_000.0 - half_circle, 0.05)
}

test "a curve may be more than half a circle" {
  legs = legs_of("due north 50; curve right radius 50 arc 235.619 chord S 45 E 70.711; due west 50")
  expect signed(legs).is_near(-(0.75 * pi + 1.0) * 50.0 * 50.0, 0.1)
}

test "the arc joins the ends of the typed chord, whatever its radius would give" {
  legs = legs_of("curve left radius 50 arc 157.080 chord due north 100.04; due south 100.04")
  expect signed(legs).is_near(pi * 50.02 * 50.02 / 2.0, 0.05)
}

test "over three quarters of a circle, it's the radius that counts and not the arc" {
  under = legs_of("curve left radius 50 arc 235.619 chord due north 70")
  expect signed(under).is_near((0.75 * pi + 0.5) * 70.0 * 70.0 / 2.0, 0.1)
  over = legs_of("curve left radius 50 arc {each("235.62", "300")} chord due north 50")
  expect signed(over).is_near((5.0 * pi / 6.0 + 0.75.sqrt() / 2.0) * 50.0 * 50.0, 0.001)
}

test "over three quarters of a circle, the arc counts if the radius can't join the chord's ends" {
  // With an arc of 5.236, it turns through five sixths of a circle.
  curve = "curve left radius 1 arc 5.236 chord due north"
  expect signed(legs_of("{curve} 2")).is_near(pi / 2.0, 0.001)
  expect signed(legs_of("{curve} 2.001")).is_near((5.0 * pi / 6.0 + 0.433) * 2.001 * 2.001, 0.01)
}

test "a curve adds the same area when it's the last call, and there's a gap" {
  (bulb, neck) = ("curve left radius 50 arc 310 chord due north 4.158", "due south 4.12")
  expect signed(legs_of("{neck}; {bulb}")) == signed(legs_of("{bulb}; {neck}"))
}

test "the margin is a percentage of the stated area" {
  stated = Stated { digits: 10_000, places: 0, unit: :square_feet }
  expect stated.matches(each(9990.0, 10_010.0), 0.1)
  expect not stated.matches(each(9989.9, 9989.998, 10_010.002, 10_010.1), 0.1)
}

test "an area that rounds to the stated one matches" {
  quarter = Stated { digits: 25, places: 2, unit: :acres }
  expect quarter.matches(each(0.245, 0.255) * 43_560.0, 0.0)
  expect not quarter.matches(each(0.2449, 0.2551) * 43_560.0, 0.0)
  expect not Stated { digits: 2500, places: 4, unit: :acres }.matches(0.251 * 43_560.0, 0.0)
}

test "whole acres are read to the hundredth" {
  one = Stated { digits: 1, places: 0, unit: :acres }
  expect one.matches(1.004 * 43_560.0, 0.0)
  expect not one.matches(1.006 * 43_560.0, 0.0)
}
