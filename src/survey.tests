import random
import ./course
import ./samples { survey_of }

// The model judges outlines of any shape in whole feet, where its arithmetic is exact.
type Spot = (Int, Int)

// Twice the area of a triangle, which is negative if it turns to the right.
fn turn(a: Spot, b: Spot, c: Spot) -> Int { (b.0 - a.0) * (c.1 - a.1) - (b.1 - a.1) * (c.0 - a.0) }

// No three are in a line, since a written course is rounded, and so might or might not touch.
// crossing.tests has the outlines that do touch.
fn random_spots(edit rng: random.Rng) -> List<Spot> {
  var spots = List<Spot>()
  count = rng.between(3, 7)
  while spots.size < count {
    new = (rng.below(40), rng.below(40))
    if spots.has(new) or spots.any(a => spots.any(b => a != b and turn(a, b, new) == 0)) {
      continue
    }

    spots.push(new)
  }

  spots
}

fn crosses_itself(spots: [Spot]) -> Bool {
  sides = List.filled_by(spots.size, at => (spots[at], spots[(at + 1) % spots.size]))
  sides.any(((a, b)) => sides.any(((c, d)) => {
    turn(a, b, c) * turn(a, b, d) < 0 and turn(c, d, a) * turn(c, d, b) < 0
  }))
}

fn doubled_area(spots: [Spot]) -> Int {
  List
    .filled_by(spots.size, at => turn((0, 0), spots[at], spots[(at + 1) % spots.size]))
    .sum()
    .abs()
}

// The last call ends `miss` feet north of the beginning.
fn deed_of(spots: [Spot], doubled_square_feet: Int, miss: F64) -> Text {
  var text = "parcel P\narea {(F64(doubled_square_feet) / 2.0).to_fixed(1)} sq ft\n"
  for at, from in spots {
    to = spots[(at + 1) % spots.size]
    north = F64(to.1 - from.1) + if at == spots.size - 1 { miss } else { 0.0 }
    offset = Offset {
      north: (north * 1e6).to_int() else panic("it's finite"),
      east: (to.0 - from.0) * 1_000_000,
    }

    text += "{offset.bearing()} {course.feet_text(offset.length())}\n"
  }

  text
}

fn faults_of(text: Str) -> List<Fault> { survey_of(text).faults(0) }

test "an outline of any shape passes just if it closes, doesn't cross and has its area" {
  for seed in 0..u64(2000) {
    var rng = random.new(seed)
    spots = random_spots(edit rng)
    doubled = max(doubled_area(spots), 1)
    expect faults_of(deed_of(spots, doubled, 0.06)) is [:open(_)]
    if crosses_itself(spots) {
      expect faults_of(deed_of(spots, doubled, 0.0)) is [:crosses(_)]
    } else {
      expect faults_of(deed_of(spots, doubled, 0.0)) == []
      expect faults_of(deed_of(spots, doubled + 1 + doubled / 400, 0.0)) is [:wrong_area(_, _)]
    }
  }
}
