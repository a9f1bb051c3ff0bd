import ./course { Bearing }
import ./samples { legs_of }

test "the gap is where the last leg ends" {
  legs = legs_of("due north 100; due east 150; due south 97; due west 154")
  expect gap(legs) == Offset { north: 3_000_000, east: -4_000_000 }
  expect closes(legs, 5000)
  expect not closes(legs, 4999)
  expect perimeter(legs) == 501.0
}

test "an equilateral triangle closes with no tolerance" {
  expect closes(legs_of("N 10 E 333.33; S 50 E 333.33; S 70 W 333.33"), 0)
}

test "a gap of exactly the tolerance passes on every bearing" (bearing: Bearing) {
  legs = legs_of("{bearing} 150.05; {bearing.reversed()} 150")
  expect closes(legs, 50)
  expect not closes(legs, 49)
}

test "a curve closes by its chord, but its arc counts toward the way around" {
  legs = legs_of("due north 30; due east 40; curve right radius 25 arc 78.5 chord due south 30")
  expect gap(legs) == Offset { north: 0, east: 40_000_000 }
  expect perimeter(legs) == 148.5
}
