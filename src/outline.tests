import ./course { Bearing }
import ./samples { legs_of }

test "the gap is where the last leg ends" {
  legs = legs_of("due north 100; due east 150; due south 97; due west 154")
  expect gap(legs) == Offset { north: 3_000_000, east: -4_000_000 }
  expect closes(legs, :feet(5000))
  expect not closes(legs, :feet(4999))
  expect perimeter(legs) == 501_000
}

test "an equilateral triangle closes with no tolerance" {
  expect closes(legs_of("N 10 E 333.33; S 50 E 333.33; S 70 W 333.33"), :feet(0))
}

test "a gap of exactly the tolerance passes on every bearing" (bearing: Bearing) {
  legs = legs_of("{bearing} 150.05; {bearing.reversed()} 150")
  expect closes(legs, :feet(50))
  expect not closes(legs, :feet(49))
}

test "a curve closes by its chord, but its arc counts toward the way around" {
  legs = legs_of("due north 30; due east 40; curve right radius 25 arc 78.5 chord due south 30")
  expect gap(legs) == Offset { north: 0, east: 40_000_000 }
  expect perimeter(legs) == 148_500
}

test "a ratio goes by the figure once it's rounded" {
  // The ways around are 499.974 and 499.975 ft, so the figures are 9,999.48 and 9,999.5.
  sides = "due north 150; due east 99.962; due south 150.05; due west"
  expect not closes(legs_of("{sides} 99.962"), :ratio(10_000))
  expect closes(legs_of("{sides} 99.962"), :ratio(9999))
  expect closes(legs_of("{sides} 99.963"), :ratio(10_000))
}

test "a figure that ends in a half rounds up, unless going to feet and back leaves it short" {
  offset = Offset { north: 50_000, east: 0 }
  expect one_in(offset, 64_175) == 1284  // This is 1,283.5.
  expect one_in(offset, 64_225) == 1284  // This is 1,284.5.
}

test "a gap that's printed as none closes by any ratio" {
  legs = legs_of("N 10 E 0.01; S 50 E 0.01; S 71 W 0.01")
  expect gap(legs) != Offset { north: 0, east: 0 }
  expect closes(legs, :ratio(1_000_000))
}

type Gap = Int where 1 <= it <= 100_000

test "a ratio agrees with whole-number arithmetic on each side of its limit" (
  least: Ratio,
  thousandths: Gap,
) {
  offset = Offset { north: thousandths * 600, east: thousandths * -800 }

  // These are the nearest ways around that give a figure over and under `least` less a half.
  twice = (2 * least - 1) * thousandths
  expect Closure.ratio(least).allows(offset, twice / 2 + 1)
  expect not Closure.ratio(least).allows(offset, (twice - 1) / 2)
}
