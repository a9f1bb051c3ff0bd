import ./course { Angle, Bearing, Course, right_angle }
import ./deed { Place }
import ./fit
import ./samples { legs_of }

expect find(legs_of("N 10 E 50; S 50 E 50; S 70 W 50")) is none

expect find(legs_of("N 30 E 100; due west 50; S 30 E 100; due west 50"))
  == Crossing { earlier: 0, later: 2 }

test "overshooting the beginning a little isn't a crossing" {
  expect find(legs_of("due north 10; due east 10; due south 9.98; due west 10.03")) is none
}

test "a spike at the beginning is found despite a small gap" {
  legs = legs_of("due north 20; due east 10; due south 10; due west 9.98; due south 10")
  expect find(legs) is not none
}

test "a strip a thousandth of a foot wide doesn't touch itself" {
  expect find(legs_of("N 33 E 500; S 57 E 0.001; S 33 W 500; N 57 W 0.001")) is none
}

// The west side leans east by a second of arc, so it's nearer to a notch that's further north.
fn notched_at(north: Int) -> List<Leg> {
  notch = "due west 9.999; due south 1; due east 9.999"
  east_side = "due south {200 - north}; {notch}; due south {north - 1}"
  legs_of("N 0-0-1 E 200; due east 9.999; {east_side}; due west 10")
}

test "lines touch at 0.00046 ft apart, and not at 0.00053 ft" {
  expect find(notched_at(105)) is not none
  expect find(notched_at(90)) is none
}

// The model walks on a grid, where an outline meets itself just if it comes to some point twice.
table Heading | north: Int | east: Int {
  up          | 1          | 0
  right       | 0          | 1
  down        | -1         | 0
  left        | 0          | -1
}

type Blocks = Int where 1 <= it <= 3

fn grid_leg(heading: Heading, blocks: Int, tilt: Angle) -> Leg {
  bearing = match heading {
    :up => Bearing { pole: :north, angle: tilt, toward: :east }
    :right => Bearing { pole: :south, angle: right_angle - tilt, toward: :east }
    :down => Bearing { pole: :south, angle: tilt, toward: :west }
    :left => Bearing { pole: :north, angle: right_angle - tilt, toward: :west }
  }

  place = Place { file: 0, line: 1 }
  Leg { course: Course { bearing, distance: blocks * 33_330 }, call: place, source: place }
}

fn agrees_with_the_grid(walk: [(Heading, Int)], tilt: Angle) -> Bool {
  var moves = copy walk
  north = walk.sum(((heading, blocks)) => heading.north * blocks)
  east = walk.sum(((heading, blocks)) => heading.east * blocks)
  if north != 0 {
    moves.push((if north > 0 { :down } else { :up }, north.abs()))
  }

  if east != 0 {
    moves.push((if east > 0 { :left } else { :right }, east.abs()))
  }

  var visited = Set<(Int, Int)>(), here = (0, 0), meets_itself = moves.size == 2
  for (heading, blocks) in moves {
    for _ in 0..blocks {
      here = (here.0 + heading.north, here.1 + heading.east)
      if not visited.add(here) { meets_itself = true }
    }
  }

  legs = moves.map(((heading, blocks)) => grid_leg(heading, blocks, tilt))
  (find(legs) is not none) == meets_itself
}

test "crossings agree with a walk on a tilted grid" (walk: List<(Heading, Blocks)>, tilt: Angle) {
  expect agrees_with_the_grid(walk.map(((heading, blocks)) => (heading, Int(blocks))), tilt)
}

// Most long walks cross somewhere, so the short ones are all tried too.
test "crossings agree with every walk of five moves on a grid" {
  for code in 0..8.pow(5) {
    walk = List.filled_by(5, at => {
      digit = code / 8.pow(at) % 8
      (Heading.all[digit % 4], 1 + digit / 4)
    })

    expect agrees_with_the_grid(walk, code * 7919 % right_angle)
  }
}

// Whether an outline crosses itself. That mustn't depend on where it begins, or on its direction.
fn crosses(text: Str) -> Bool {
  legs = legs_of(text)
  back = legs.reversed().map(leg => {
    Leg { ..leg, course: leg.course.reversed(), curve: leg.curve.map(curve => curve.reversed()) }
  })

  expect outline.closes(legs, :feet(50)) and fit.misfits(legs, 50).is_empty()
  answer = find(legs) is not none
  for at in 0..legs.size {
    expect (find(legs[at..] + legs[..at]) is not none) == answer
    expect (find(back[at..] + back[..at]) is not none) == answer
  }

  answer
}

// The curve rises 13.39749 ft from its chord, and 13.39763 ft with an arc of 104.721.
const arch = "curve left radius 100 arc 104.72 chord due west 100"

test "a curve touches a line that it comes within 0.0005 ft of" {
  strip = "due north _; due east 100; due south _; {arch}"
  expect crosses(strip.replace("_", each("10", "13.397")))
  expect crosses(strip.replace("_", "13.398").replace("104.72", "104.721"))
  expect not crosses(strip.replace("_", "13.398"))
}

test "two curves touch if they swell to within 0.0005 ft of each other" {
  waist = "due north _; {arch.replace("west", "east")}; due south _; {arch}"
  expect crosses(waist.replace("_", each("20", "26.795")))
  expect not crosses(waist.replace("_", "26.796"))
}

test "a line may cross a curve's chord" {
  notch = "due east 40; due south 15; due east 20; due north 15; due east 40"
  expect not crosses("due north 10; {notch}; due south 10; {arch.replace("left", "right")}")
}

test "a sharp point may cross beside its corner, by up to 0.01 ft" {
  // A quarter circle would be 39.27 long, and tangent. These cross by 0.0094 ft and 0.0103 ft.
  corner = "curve right radius _ chord S 45 E 35.355; due north 25; due west 25"
  expect not crosses(corner.replace("_", each("25 arc 39.27", "25 arc 39.28", "24.33 arc 39.569")))
  expect crosses(corner.replace("_", "24.30 arc 39.583"))
}

test "a sharp point between two curves may cross beside its corner, by up to 0.01 ft" {
  // With an arc of 78.54, the two would be tangent. These cross by 0.0094 ft and 0.0106 ft.
  horn = "curve right radius 50 arc 157.08 chord due east 100; "
    + "curve left radius 25 arc _ chord due west 50; due west 50"
  expect not crosses(horn.replace("_", each("78.53", "78.54", "78.55", "79.51")))
  expect crosses(horn.replace("_", "79.57"))
}

test "a curve that leaves its neighbor may not come back to it" {
  hook = "due east 100; curve _ radius 10 arc 47.124 chord S 45 W 14.142; due west 90; due north 10"
  expect crosses(hook.replace("_", "left"))
  expect not crosses(hook.replace("_", "right"))
}

const quarter = "curve right radius 25 arc 39.27 chord S 45 E 35.36"

test "running back along the same arc is doubling back" {
  back = "curve left radius 25 arc {each("39.27", "39.28")} chord N 45 W {each("35.36", "35.35")}"
  expect crosses("{quarter}; {back}")
}

test "running back along a part of an arc is doubling back, whichever way that's rounded" {
  back =
    "curve left radius 25 arc {each("19.63", "19.64")} chord N 22-30 W {each("19.13", "19.14")}"
  expect crosses("{quarter}; {back}; due north 20; due west 17.68; due south 12.68")
}

test "doubling back is found on a curve so long that a second of its bearing is over 0.01 ft" {
  out = "curve right radius 5000.00 arc 3142.29 chord S 83-40-58 W 3090.84"
  back = "curve left radius 5000.00 arc 2432.13 chord N 87-45-7 E 2408.22"
  expect crosses("{out}; {back}; N 38-47-3 E 413.74; S 79-17-18 E 413.74")
}

test "two lines may make a crescent or a sliver, but mayn't touch all the way" {
  expect not crosses("{quarter}; curve left radius 26 arc 38.88 chord N 45 W 35.36")
  expect not crosses("curve left radius 10,000 arc 10 chord due north 10; due south 10")
  expect crosses("curve left radius 100,000 arc 10 chord due north 10; due south 10")
}

test "curves may go on around one circle, but only once" {
  third = "curve right radius 100 arc 209.44 chord _ 173.21"
  expect not crosses(["N 30 E", "S 30 E", "due west"].map(way => third.replace("_", way)).join(";"))
  most = "curve right radius 100 arc 471.239 chord _ 141.421"
  expect crosses("{most.replace("_", "S 45 E")}; {most.replace("_", "N 45 E")}; due west 200")
}
