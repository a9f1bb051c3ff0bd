// Generates the deeds of a few lots on a grid of corners. The lots may overlap, which their
// stated areas allow, so they follow each other in many ways: either direction, past a beginning,
// and at second hand.
import random { Rng }
import ./course { Course, Offset }

// Corner 12 is in column 1 and row 2.
type Corner = Int

// The corners around a rectangle of the grid, either way around and from any of them.
fn random_ring(edit rng: Rng) -> List<Corner> {
  (west, south) = (rng.between(0, 2), rng.between(0, 1))
  (east, north) = (rng.between(west + 1, 3), rng.between(south + 1, 2))
  var ring = List<Corner>()
  for y in south..north { ring.push(10 * west + y) }
  for x in west..east { ring.push(10 * x + north) }
  for y in reverse south + 1..north + 1 { ring.push(10 * east + y) }
  for x in reverse west + 1..east + 1 { ring.push(10 * x + south) }
  if rng.chance(0.5) { ring.reverse() }
  start = rng.below(ring.size)
  ring[start..] + ring[..start]
}

// Where each corner is, in feet to the east and north. On a regular grid, the opposite sides of a
// lot explain a slip equally well, which gives the ranking something to do.
fn random_ground(edit rng: Rng) -> Map<Corner, (F64, F64)> {
  jitter = if rng.chance(0.5) { 20.0 } else { 0.01 }
  var ground = Map<Corner, (F64, F64)>()
  for x in 0..=3 {
    for y in 0..=2 {
      east = 61.0 * F64(x) + 9.0 * F64(y) + jitter * rng.float()
      ground[10 * x + y] = (east, 105.0 * F64(y) + jitter * rng.float())
    }
  }

  ground
}

// To the nearest second and hundredth of a foot, so an outline has a small gap, as real ones do.
fn course_between(from: (F64, F64), to: (F64, F64)) -> Course {
  east = ((to.0 - from.0) * 1e6).to_int() else panic("it's finite")
  north = ((to.1 - from.1) * 1e6).to_int() else panic("it's finite")
  offset = Offset { north, east }
  Course { bearing: offset.bearing(), distance: (offset.length() + 5) / 10 * 10 }
}

fn area_of(ring: [Corner], ground: Map<Corner, (F64, F64)>) -> F64 {
  var doubled = 0.0
  for at, corner in ring {
    (a, b) = (ground[corner], ground[ring[(at + 1) % ring.size]])
    doubled += a.0 * b.1 - a.1 * b.0
  }

  doubled.abs() / 2.0
}

// How many of a path's lines a ring has too, if it's walked by `step` from the path's first corner.
fn lines_in_common(path: [Corner], ring: [Corner], step: Int) -> Int {
  start = ring.find(path[0]) else return 0
  var count = 0
  while count + 1 < path.size
      and path[count + 1] == ring[(start + step * (count + 1)).floor_mod(ring.size)] {
    count += 1
  }

  count
}

// A call that follows one of the neighbors from the start of a path, and how many lines it covers.
fn random_reference(
  edit rng: Rng,
  path: [Corner],
  neighbors: [List<Corner>],
  slip_rate: F64,
) -> (Text, Int)? {
  var choices = List<(Int, Int, Int)>()
  for neighbor, ring in neighbors {
    for step in [1, -1] {
      for count in 1..=min(lines_in_common(path, ring, step), 3) {
        choices.push((neighbor, step, count))
      }
    }
  }

  (neighbor, step, count) = try rng.choice(choices)
  direction = if (step == 1) != rng.chance(3.0 * slip_rate) { "forward" } else { "backward" }
  ("along Lot {neighbor} {direction} from P{path[0]} to P{path[count]}", count)
}

// The lines of a deed file. With a `slip_rate` of 0, every lot is sound. Otherwise some calls go
// the wrong way around a neighbor, have a wrong digit, or give their corner another's name.
pub fn random_deeds(edit rng: Rng, slip_rate: F64) -> List<Text> {
  ground = random_ground(edit rng)
  var rings = List<List<Corner>>(), deeds = List<List<Text>>()
  for lot in 0..rng.between(2, 5) {
    ring = random_ring(edit rng)
    var lines: List<Text> = ["parcel Lot {lot}", "area {area_of(ring, ground).to_fixed(0)} sq ft"]
    var path = ring + [ring[0]]
    while path.size > 1 {
      if rng.chance(0.8) and random_reference(edit rng, path, rings, slip_rate) is some(found) {
        lines.push(found.0)
        path.remove_range(0, found.1)
        continue
      }

      var written = course_between(ground[path[0]], ground[path[1]])
      if rng.chance(slip_rate / 2.0) { written.distance += 10.pow(rng.between(1, 4)) }
      name = if rng.chance(slip_rate) { 10 * rng.below(4) + rng.below(3) } else { path[1] }
      lines.push("{written} to P{name}")
      _ = path.remove(0)
    }

    rings.push(ring)
    deeds.push(lines)
  }

  // A lot may come before one that it follows.
  rng.shuffle(edit deeds)
  deeds.flat_map(lines => lines)
}

// The same, but about half of the lots state no area.
pub fn random_deeds_with_few_areas(edit rng: Rng, slip_rate: F64) -> List<Text> {
  var lines = List<Text>()
  for line in random_deeds(edit rng, slip_rate) {
    if not line.starts_with("area ") or rng.chance(0.5) { lines.push(line) }
  }

  lines
}
