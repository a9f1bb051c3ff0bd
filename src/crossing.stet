// Finds where a closed outline crosses or touches itself.
import ./course { Point }
import ./outline { Leg }

// Lines that come this close, in feet, are touching. It's less than any distance that can be
// written, and far more than the rounding in a position, so the answer doesn't depend on which way
// the parcel faces.
const touching = 0.0005

// The positions of two legs.
pub data Crossing { earlier: Size, later: Size }

data Segment { start: Point, end: Point }

fn Segment.touches(self, point: Point) -> Bool {
  along = @end - @start
  from_start = point - @start
  if along.dot(from_start) <= 0.0 { return from_start.length() < touching }
  if along.dot(point - @end) >= 0.0 { return (point - @end).length() < touching }
  along.cross(from_start).abs() < touching * along.length()
}

// Whether the other's ends are on opposite sides of this one's line.
fn Segment.separates(self, other: Segment) -> Bool {
  along = @end - @start
  first = along.cross(other.start - @start)
  second = along.cross(other.end - @start)

  // Two stretches of one straight line are on opposite sides of each other only by rounding.
  first * second < 0.0 and max(first.abs(), second.abs()) >= touching * along.length()
}

fn Segment.meets(self, other: Segment) -> Bool {
  (@separates(other) and other.separates(self))
    or @touches(other.start)
    or @touches(other.end)
    or other.touches(@start)
    or other.touches(@end)
}

// Two legs in a row share a corner, so they only overlap if the second runs back along the first.
// The bearings are compared too, since a small gap at the beginning shifts the last leg's end.
fn doubles_back(legs: [Leg], segments: [Segment], first: Size, second: Size) -> Bool {
  legs[first].course.bearing.reversed().azimuth() == legs[second].course.bearing.azimuth()
    or segments[first].touches(segments[second].end)
    or segments[second].touches(segments[first].start)
}

fn conflict(legs: [Leg], segments: [Segment], pair: Crossing) -> Bool {
  if pair.later == pair.earlier + 1 {
    doubles_back(legs, segments, pair.earlier, pair.later)
  } else if pair.earlier == 0 and pair.later == legs.size - 1 {
    doubles_back(legs, segments, pair.later, pair.earlier)
  } else {
    segments[pair.earlier].meets(segments[pair.later])
  }
}

// A rectangle around a leg, with room for touching.
data Bounds { leg: Size, west: F64, east: F64, south: F64, north: F64 }

fn Segment.bounds(self, leg: Size) -> Bounds {
  low = @start.min(@end)
  high = @start.max(@end)
  Bounds { leg, west: low.x, east: high.x + touching, south: low.y, north: high.y + touching }
}

// Returns two legs that meet where they shouldn't, if any do. The last leg is taken to end exactly
// at the beginning, so that overshooting it within the tolerance isn't a crossing.
pub fn find(legs: [Leg]) -> Crossing? {
  points = outline.positions(legs).map(position => position.point())
  segments = List.filled_by(points.size, at => Segment {
    start: points[at],
    end: points[(at + 1) % points.size],
  })

  // Sweep from west to east, and compare only the legs whose rectangles overlap.
  var sweep = List.filled_by(segments.size, at => segments[at].bounds(at))
  sweep.sort_by(bounds => bounds.west)
  for at, one in sweep {
    for other in sweep[at + 1..] {
      if other.west > one.east { break }
      if other.south > one.north or one.south > other.north { continue }
      pair = Crossing { earlier: min(one.leg, other.leg), later: max(one.leg, other.leg) }
      if conflict(legs, segments, pair) { return pair }
    }
  }

  none
}
