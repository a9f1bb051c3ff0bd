import ./course { Angle, Bearing, Course, right_angle }
import ./deed { Place }
import ./samples { legs_of }

expect find(legs_of("N 10 E 50; S 50 E 50; S 70 W 50")) is none

expect find(legs_of("N 30 E 100; due west 50; S 30 E 100; due west 50"))
  == Crossing { earlier: 0, later: 2 }

test "overshooting the beginning a little isn't a crossing" {
  expect find(legs_of("due north 10; due east 10; due south 9.98; due west 10.03")) is none
}

test "a spike at the beginning is found despite a small gap" {
  legs = legs_of("due north 20; due east 10; due south 10; due west 9.98; due south 10")
  expect find(legs) is not none
}

test "a strip a thousandth of a foot wide doesn't touch itself" {
  expect find(legs_of("N 33 E 500; S 57 E 0.001; S 33 W 500; N 57 W 0.001")) is none
}

// The west side leans east by a second of arc, so it's nearer to a notch that's further north.
fn notched_at(north: Int) -> List<Leg> {
  notch = "due west 9.999; due south 1; due east 9.999"
  east_side = "due south {200 - north}; {notch}; due south {north - 1}"
  legs_of("N 0-0-1 E 200; due east 9.999; {east_side}; due west 10")
}

test "lines touch at 0.00046 ft apart, and not at 0.00053 ft" {
  expect find(notched_at(105)) is not none
  expect find(notched_at(90)) is none
}

// The model walks on a grid, where an outline meets itself just if it comes to some point twice.
table Heading | north: Int | east: Int {
  up          | 1          | 0
  right       | 0          | 1
  down        | -1         | 0
  left        | 0          | -1
}

type Blocks = Int where 1 <= it <= 3

fn grid_leg(heading: Heading, blocks: Int, tilt: Angle) -> Leg {
  bearing = match heading {
    :up => Bearing { pole: :north, angle: tilt, side: :east }
    :right => Bearing { pole: :south, angle: right_angle - tilt, side: :east }
    :down => Bearing { pole: :south, angle: tilt, side: :west }
    :left => Bearing { pole: :north, angle: right_angle - tilt, side: :west }
  }

  place = Place { file: 0, line: 1 }
  Leg { course: Course { bearing, distance: blocks * 33_330 }, call: place, source: place }
}

fn agrees_with_the_grid(walk: [(Heading, Int)], tilt: Angle) -> Bool {
  var moves = copy walk
  north = walk.sum(((heading, blocks)) => heading.north * blocks)
  east = walk.sum(((heading, blocks)) => heading.east * blocks)
  if north != 0 {
    moves.push((if north > 0 { :down } else { :up }, north.abs()))
  }

  if east != 0 {
    moves.push((if east > 0 { :left } else { :right }, east.abs()))
  }

  var visited = Set<(Int, Int)>(), here = (0, 0), meets_itself = moves.size == 2
  for (heading, blocks) in moves {
    for _ in 0..blocks {
      here = (here.0 + heading.north, here.1 + heading.east)
      if not visited.add(here) { meets_itself = true }
    }
  }

  legs = moves.map(((heading, blocks)) => grid_leg(heading, blocks, tilt))
  (find(legs) is not none) == meets_itself
}

test "agrees with a walk on a tilted grid" (walk: List<(Heading, Blocks)>, tilt: Angle) {
  expect agrees_with_the_grid(walk.map(((heading, blocks)) => (heading, Int(blocks))), tilt)
}

// Most long walks cross somewhere, so the short ones are all tried too.
test "agrees with every walk of five moves" {
  for code in 0..8.pow(5) {
    walk = List.filled_by(5, at => {
      digit = code / 8.pow(at) % 8
      (Heading.all[digit % 4], 1 + digit / 4)
    })

    expect agrees_with_the_grid(walk, code * 7919 % right_angle)
  }
}
