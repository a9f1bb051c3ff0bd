// Finds where a closed outline crosses or touches itself.
import math { pi }
import ./arc { Arc }
import ./course { Point }
import ./outline { Leg }

// Lines that come this close, in feet, are touching. It's less than any distance that can be
// written, and far more than the rounding in a position, so the answer doesn't depend on which way
// the parcel faces.
const touching = 0.0005

// Where a curve comes to a sharp point with its neighbor, rounding can push one through the other.
// They may meet beside their corner if they've stayed this close, in feet, all the way there.
const sliver = 0.01

// In radians. Two bearings that are each rounded to the second can be this far out between them.
const one_second = pi / 180.0 / 3600.0

// The positions of two legs.
pub data Crossing { earlier: Size, later: Size }

data Segment { start: Point, end: Point }

fn Segment.touches(self, point: Point) -> Bool {
  along = @end - @start
  from_start = point - @start
  if along.dot(from_start) <= 0.0 { return from_start.length() < touching }
  if along.dot(point - @end) >= 0.0 { return (point - @end).length() < touching }
  along.cross(from_start).abs() < touching * along.length()
}

// Whether the other's ends are on opposite sides of this one's line.
fn Segment.separates(self, other: Segment) -> Bool {
  along = @end - @start
  first = along.cross(other.start - @start)
  second = along.cross(other.end - @start)

  // Two stretches of one straight line are on opposite sides of each other only by rounding.
  first * second < 0.0 and max(first.abs(), second.abs()) >= touching * along.length()
}

fn Segment.meets(self, other: Segment) -> Bool {
  (@separates(other) and other.separates(self))
    or @touches(other.start)
    or @touches(other.end)
    or other.touches(@start)
    or other.touches(@end)
}

// Two legs in a row share a corner, so they only overlap if the second runs back along the first.
// The bearings are compared too, since a small gap at the beginning shifts the last leg's end.
fn doubles_back(legs: [Leg], segments: [Segment], first: Size, second: Size) -> Bool {
  legs[first].course.bearing.reversed().azimuth() == legs[second].course.bearing.azimuth()
    or segments[first].touches(segments[second].end)
    or segments[second].touches(segments[first].start)
}

// The line that a leg takes between these ends.
fn Segment.arc(self, leg: Leg) -> Arc {
  curve = leg.curve else return Arc(@start, @end, 0.0)
  angle = curve.angle_on_ground(leg.course.distance, (@end - @start).length())
  Arc(@start, @end, if curve.turn == :left { angle } else { -angle })
}

// If two arcs meet, this is true of one of them at least.
fn reaches(one: Arc, other: Arc) -> Bool {
  one.stations(other).any(point => other.distance_to(point) < touching)
}

// Whether an arc that starts at the same corner as the other leaves it, and then meets it again.
fn returns_to(one: Arc, other: Arc) -> Bool {
  is_sharp = one.heading().dot(other.heading()) > 0.0
  var has_left = false
  for point in one.stations(other) {
    distance = other.distance_to(point)
    apart = if is_sharp { distance } else { (point - one.start).length() }
    if apart > sliver { has_left = true }
    if has_left and distance < touching { return true }
  }

  false
}

fn typed_arc(leg: Leg) -> Arc {
  Segment { start: Point.zero(), end: leg.course.offset().point() }.arc(leg)
}

// Whether a curve runs back along the one before it. This goes by the typed figures, since a small
// gap at the beginning shifts the last leg's end.
fn runs_back(first: Leg, second: Leg) -> Bool {
  (some(there), some(back)) = (first.curve, second.curve) else return false
  if there.radius != back.radius or there.turn == back.turn { return false }
  (behind, onward) = (typed_arc(first).reversed().heading(), typed_arc(second).heading())

  // Equal circles through one point part from each other for a quarter of a turn.
  reach = F64(there.radius) / 1000.0 * min(min(there.angle(), back.angle()), pi / 2.0).sin()
  behind.dot(onward) > 0.0 and (behind.cross(onward).abs() - one_second) * reach <= sliver
}

// The same as `conflict`, where either leg is a curve.
fn curves_conflict(legs: [Leg], segments: [Segment], pair: Crossing) -> Bool {
  (first, second) = if pair.earlier == 0 and pair.later == legs.size - 1 {
    (pair.later, pair.earlier)
  } else {
    (pair.earlier, pair.later)
  }

  (one, other) = (segments[first].arc(legs[first]), segments[second].arc(legs[second]))
  if (first + 1) % legs.size != second { return reaches(one, other) or reaches(other, one) }
  if runs_back(legs[first], legs[second]) { return true }

  // Two arcs with the same two ends are farthest apart at their middles.
  if legs.size == 2 { return other.distance_to(one.middle) < touching }
  returns_to(one.reversed(), other) or returns_to(other, one.reversed())
}

fn conflict(legs: [Leg], segments: [Segment], pair: Crossing) -> Bool {
  if legs[pair.earlier].curve is not none or legs[pair.later].curve is not none {
    curves_conflict(legs, segments, pair)
  } else if pair.later == pair.earlier + 1 {
    doubles_back(legs, segments, pair.earlier, pair.later)
  } else if pair.earlier == 0 and pair.later == legs.size - 1 {
    doubles_back(legs, segments, pair.later, pair.earlier)
  } else {
    segments[pair.earlier].meets(segments[pair.later])
  }
}

// A rectangle around a leg, with room for touching.
data Bounds { leg: Size, west: F64, east: F64, south: F64, north: F64 }

fn Segment.bounds(self, leg: Leg, at: Size) -> Bounds {
  var low = @start.min(@end), high = @start.max(@end)
  if leg.curve is not none {
    for point in @arc(leg).extremes() {
      low = low.min(point)
      high = high.max(point)
    }
  }

  Bounds { leg: at, west: low.x, east: high.x + touching, south: low.y, north: high.y + touching }
}

// Returns two legs that meet where they shouldn't, if any do. The last leg is taken to end exactly
// at the beginning, so that overshooting it within the tolerance isn't a crossing.
pub fn find(legs: [Leg]) -> Crossing? {
  points = outline.positions(legs).map(position => position.point())
  segments = List.filled_by(points.size, at => Segment {
    start: points[at],
    end: points[(at + 1) % points.size],
  })

  // Sweep from west to east, and compare only the legs whose rectangles overlap.
  var sweep = List.filled_by(segments.size, at => segments[at].bounds(legs[at], at))
  sweep.sort_by(bounds => bounds.west)
  for at, one in sweep {
    for other in sweep[at + 1..] {
      if other.west > one.east { break }
      if other.south > one.north or one.south > other.north { continue }
      pair = Crossing { earlier: min(one.leg, other.leg), later: max(one.leg, other.leg) }
      if conflict(legs, segments, pair) { return pair }
    }
  }

  none
}
