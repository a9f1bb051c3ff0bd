// Judges outlines with curves by a plain model, which finds each circle's center, and walks around
// it in small steps. It shares no geometry with the checker.
import math { pi }
import random { Rng }
import ./area
import ./course { Offset, Point, feet_text }
import ./crossing
import ./outline { Leg }
import ./samples { legs_of, survey_of }

const steps = 600

// `turn` is in radians, to the left, and is 0 for a straight line.
data Path { from: Point, to: Point, turn: F64 }

fn turned(way: Point, radians: F64) -> Point {
  way.rotate(Point { x: radians.cos(), y: radians.sin() })
}

fn Path.backward(self) -> Path { Path { from: @to, to: @from, turn: -@turn } }

fn Path.center(self) -> Point {
  chord = @to - @from
  (@from + @to) * 0.5 + Point { x: -chord.y, y: chord.x } * (0.5 / (@turn / 2.0).tan())
}

fn Path.walk(self) -> List<Point> {
  List.filled_by(steps + 1, step => {
    share = F64(step) / F64(steps)
    if @turn == 0.0 { return @from.mix(@to, share) }
    @center() + turned(@from - @center(), @turn * share)
  })
}

// How far each point is to one side of the path's whole line or circle.
fn Path.sides(self, points: [Point]) -> List<F64> {
  if @turn == 0.0 {
    return points.map(p => (@to - @from).cross(p - @from) / (@to - @from).length())
  }

  center = @center()
  points.map(p => (p - center).length() - (@from - center).length())
}

// Whether a point of that line or circle is on the path.
fn Path.has(self, point: Point) -> Bool {
  if @turn == 0.0 { return (point - @from).dot(point - @to) < 0.0 }
  (@to - @from).cross(point - @from) * @turn < 0.0
}

// For each place where a path goes through the other, how far it had been from it until then.
fn Path.crossings(self, other: Path) -> List<F64> {
  points = @walk()
  sides = other.sides(points)
  var found = List<F64>(), widest = 0.0
  for at in 1..=steps {
    (before, after) = (sides[at - 1], sides[at])
    widest = max(widest, before.abs())
    if before * after < 0.0
        and other.has(points[at - 1].mix(points[at], before / (before - after))) {
      found.push(widest)
    }
  }

  found
}

// The widths of all crossings, which are infinite between lines that share no corner.
fn crossing_widths(paths: [Path]) -> List<F64> {
  var found = List<F64>()
  for at, path in paths {
    found += path.crossings(paths[(at + paths.size - 1) % paths.size])
    for ahead in 2..paths.size - 1 {
      found += path.crossings(paths[(at + ahead) % paths.size]).map(_ => F64.infinity())
    }
  }

  found
}

fn walked_area(paths: [Path]) -> F64 {
  points = paths.flat_map(path => path.walk())
  List.filled_by(points.size - 1, at => points[at].cross(points[at + 1])).sum() / 2.0
}

// Over three quarters of a circle, a curve is the longer arc of its radius, if that joins its ends.
fn path_of(leg: Leg, from: Point, to: Point) -> Path {
  curve = leg.curve else return Path { from, to, turn: 0.0 }
  (radius, half_chord) = (F64(curve.radius) / 1000.0, (to - from).length() / 2.0)
  var turn = F64(curve.arc) / F64(curve.radius)
  if turn > 1.5 * pi and half_chord <= radius {
    to_center = (radius * radius - half_chord * half_chord).sqrt()
    turn = 2.0 * half_chord.atan2(-to_center)
  }

  Path { from, to, turn: if curve.turn == :left { turn } else { -turn } }
}

fn paths_of(legs: [Leg]) -> List<Path> {
  points = outline.positions(legs).map(position => position.point())
  List.filled_by(legs.size, at => path_of(legs[at], points[at], points[(at + 1) % legs.size]))
}

// As a deed would have it, to the second and the thousandth.
fn Path.call(self) -> Text {
  east = ((@to.x - @from.x) * 1e6).to_int() else panic("it's finite")
  north = ((@to.y - @from.y) * 1e6).to_int() else panic("it's finite")
  offset = Offset { north, east }
  chord = "{offset.bearing()} {feet_text(offset.length())}"
  if @turn == 0.0 { return chord }
  radius = (@from - @center()).length()
  turn = if @turn > 0.0 { "left" } else { "right" }
  "curve {turn} radius {radius.to_fixed(3)} arc {(radius * @turn.abs()).to_fixed(3)} chord {chord}"
}

// The turn that would make a path set out straight back along the one before it.
fn turn_for_a_point(before: Path, chord: Point) -> F64 {
  back = turned(before.from - before.to, before.turn / 2.0)
  2.0 * back.cross(chord).atan2(back.dot(chord))
}

// Many of its corners are sharp points, or nearly.
fn random_paths(edit rng: Rng) -> List<Path> {
  var corners = List<Point>(), paths = List<Path>()
  for _ in 0..rng.between(3, 5) {
    corners.push(Point { x: rng.float(), y: rng.float() } * 200.0)
  }

  for at, from in corners {
    to = corners[(at + 1) % corners.size]
    var turn = (rng.float() - 0.5) * [0.0, 0.0, 2.0, 10.0][rng.below(4)]
    if at > 0 and rng.chance(0.4) {
      turn = turn_for_a_point(paths[at - 1], to - from) + (rng.float() - 0.5) * 0.15
    }

    paths.push(Path { from, to, turn: if turn.abs() < 1.7 * pi { turn } else { 0.0 } })
  }

  paths
}

test "crossings and areas agree with a walk along each curve" {
  set_time_limit(120s)
  var clear = 0, slivers = 0, barely = 0
  for seed in 0..u64(3000) {
    var rng = random.new(seed)
    legs = legs_of(random_paths(edit rng).map(path => path.call()).join(";"))
    paths = paths_of(legs)
    widest = crossing_widths(paths).max() else 0.0
    expect (seed, crossing.find(legs) is not none) == (seed, widest > 0.01)

    // The walk cuts a little off each curve, and the last chord is shifted by the gap.
    swept = paths.sum(path => walked_area([path, Path { ..path.backward(), turn: 0.0 }]).abs())
    expect area.signed(legs).is_near(walked_area(paths), 0.01 + swept * 0.001)
    if widest < 1e-6 {
      clear += 1
    } else if widest <= 0.01 {
      slivers += 1
    } else if widest < 0.02 {
      barely += 1
    }
  }

  // These show that the generator still reaches each kind.
  expect clear >= 500 and slivers >= 50 and barely >= 20
}

// A round pond on a short neck, with its figures rounded as a deed's are. It's `room` feet from the
// fence on each side, which is a crossing if that's under 0.
fn fenced_circle(radius: Int, neck: F64, arc_error: F64, room: F64) -> List<Text> {
  r = F64(radius)
  arc = r * (2.0 * pi - 2.0 * (neck / 2.0 / r).asin()) + arc_error
  (depth, width) = ((2.0 * r + 10.0).to_fixed(2), (r + room - neck / 2.0).to_fixed(3))
  [
    "curve right radius {radius} arc {arc.to_fixed(2)} chord due east {neck.to_fixed(2)}",
    "due south 5",
    "due east {width}",
    "due north {depth}",
    "due west {(2.0 * (r + room)).to_fixed(3)}",
    "due south {depth}",
    "due east {width}",
    "due north 5",
  ]
}

test "a curve that's nearly a circle has the size of its radius, for area and for crossing" {
  for seed in 0..u64(1000) {
    var rng = random.new(seed)
    (radius, neck) = (rng.between(5, 2000), F64(rng.between(2, [9, 300][rng.below(2)])) / 100.0)
    room = [-0.05, 0.05][rng.below(2)]
    calls = fenced_circle(radius, neck, -0.01 - 0.02 * rng.float(), room)
    start = rng.below(calls.size)
    legs = legs_of((calls[start..] + calls[..start]).join(";"))
    expect (seed, crossing.find(legs) is not none) == (seed, room < 0.0)

    // The neck cuts less than a square foot off the circle.
    expect area.added_by(legs_of(calls[0])[0]).is_near(-pi * F64(radius * radius), 1.0)
  }
}

test "a near circle keeps its radius as the last line, when a gap moves one of its ends" {
  (room, gap) = (each(-0.05, 0.05), each("0.02", "0.08"))
  calls = fenced_circle(50, 0.05, 0.0, room)
  curve = calls[0].replace("east 0.05", "east {gap}")
  expect (crossing.find(legs_of((calls[1..] + [curve]).join(";"))) is not none) == (room < 0.0)
}

// Rule 3. West's first line is the one that East follows.
fn areas_beside(line: Str) -> (F64, F64) {
  text = """
    parcel West
    begin at A
    {line} to B
    due west 900
    due south 100
    due east 900
    parcel East
    due north 100
    due west 900
    along West backward from B to A
    due east 900
    """
  checked = survey_of(text)
  expect checked.faults(0) == [] and checked.faults(1) == []
  (area.enclosed(checked.tracings[0].legs), area.enclosed(checked.tracings[1].legs))
}

test "what a curve adds to one lot, it takes from the lot that follows it backward" {
  path = Path {
    from: Point.zero(),
    to: Point { x: 0.0, y: 100.0 },
    turn: each(-3.1, -1.0, 0.001, 2.0),
  }

  (west, east) = areas_beside(path.call())
  added = walked_area([path])
  expect (west - 90_000.0).is_near(added, 0.1) and (west + east).is_near(180_000.0, 1e-6)
}
