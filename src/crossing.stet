// Finds where a closed outline crosses or touches itself.
import math { pi }
import ./arc { Arc }
import ./course { Course, Point }
import ./curve { Curve }
import ./outline { Leg }
import ./units { to_feet }

// Lines that come this close, in feet, are touching. It's less than any distance that can be
// written, and far more than the rounding in a position, so the answer doesn't depend on which way
// the parcel faces.
const touching = 0.0005

// Where a curve comes to a sharp point with its neighbor, rounding can push one through the other.
// They may meet beside their corner if they've stayed this close, in feet, all the way there.
const sliver = 0.01

// In radians. Two bearings that are each rounded to the second can be this far out between them.
const one_second = pi / 180.0 / 3600.0

// The positions of two legs.
pub data Crossing { earlier: Size, later: Size }

pub data Segment { start: Point, end: Point }

fn Segment.touches(self, point: Point) -> Bool {
  along = @end - @start
  from_start = point - @start
  if along.dot(from_start) <= 0.0 { return from_start.length() < touching }
  if along.dot(point - @end) >= 0.0 { return (point - @end).length() < touching }
  along.cross(from_start).abs() < touching * along.length()
}

// Whether the other's ends are on opposite sides of this one's line.
fn Segment.separates(self, other: Segment) -> Bool {
  along = @end - @start
  first = along.cross(other.start - @start)
  second = along.cross(other.end - @start)

  // Two stretches of one straight line are on opposite sides of each other only by rounding.
  first * second < 0.0 and max(first.abs(), second.abs()) >= touching * along.length()
}

fn Segment.meets(self, other: Segment) -> Bool {
  (@separates(other) and other.separates(self))
    or @touches(other.start)
    or @touches(other.end)
    or other.touches(@start)
    or other.touches(@end)
}

// A leg as it lies on the map, and its position in its outline.
pub data PlacedLeg { at: Size, course: Course, curve: Curve?, segment: Segment }

// Two legs in a row share a corner, so they only overlap if the second runs back along the first.
// The bearings are compared too, since a small gap at the beginning shifts the last leg's end.
fn doubles_back(first: PlacedLeg, second: PlacedLeg) -> Bool {
  first.course.bearing.reversed().azimuth() == second.course.bearing.azimuth()
    or first.segment.touches(second.segment.end)
    or second.segment.touches(first.segment.start)
}

// The way that it takes between its ends.
fn PlacedLeg.arc(self) -> Arc {
  Segment { start, end } = @segment
  curve = @curve else return Arc(start, end, 0.0)
  angle = curve.angle_on_ground(@course.distance, (end - start).length())
  Arc(start, end, if curve.turn == :left { angle } else { -angle })
}

// If two arcs meet, this is true of one of them at least.
fn reaches(one: Arc, other: Arc) -> Bool {
  one.stations(other).any(point => other.distance_to(point) < touching)
}

// Whether an arc that starts at the same corner as the other leaves it, and then meets it again.
fn returns_to(one: Arc, other: Arc) -> Bool {
  is_sharp = one.heading().dot(other.heading()) > 0.0
  var has_left = false
  for point in one.stations(other) {
    distance = other.distance_to(point)
    apart = if is_sharp { distance } else { (point - one.start).length() }
    if apart > sliver { has_left = true }
    if has_left and distance < touching { return true }
  }

  false
}

fn typed_arc(leg: PlacedLeg) -> Arc {
  PlacedLeg {
    ..leg,
    segment: Segment { start: Point.zero(), end: leg.course.offset().point() },
  }.arc()
}

// Whether a curve runs back along the one before it. This goes by the typed figures, since a small
// gap at the beginning shifts the last leg's end.
fn runs_back(first: PlacedLeg, second: PlacedLeg) -> Bool {
  (some(there), some(back)) = (first.curve, second.curve) else return false
  if there.radius != back.radius or there.turn == back.turn { return false }
  (behind, onward) = (typed_arc(first).reversed().heading(), typed_arc(second).heading())

  // Equal circles through one point part from each other for a quarter of a turn.
  reach = to_feet(there.radius) * min(min(there.angle(), back.angle()), pi / 2.0).sin()
  behind.dot(onward) > 0.0 and (behind.cross(onward).abs() - one_second) * reach <= sliver
}

// The same as `conflict`, where either leg is a curve.
fn curves_conflict(first: PlacedLeg, second: PlacedLeg, are_in_a_row: Bool, count: Int) -> Bool {
  (one, other) = (first.arc(), second.arc())
  if not are_in_a_row { return reaches(one, other) or reaches(other, one) }
  if runs_back(first, second) { return true }

  // Two arcs with the same two ends are farthest apart at their middles.
  if count == 2 { return other.distance_to(one.middle) < touching }
  returns_to(one.reversed(), other) or returns_to(other, one.reversed())
}

// Whether two of an outline's `count` legs meet where they shouldn't.
fn conflict(earlier: PlacedLeg, later: PlacedLeg, count: Int) -> Bool {
  wraps = earlier.at == 0 and later.at == count - 1
  is_next = later.at == earlier.at + 1
  if earlier.curve is not none or later.curve is not none {
    (first, second) = if wraps { (later, earlier) } else { (earlier, later) }
    curves_conflict(first, second, wraps or is_next, count)
  } else if is_next {
    doubles_back(earlier, later)
  } else if wraps {
    doubles_back(later, earlier)
  } else {
    earlier.segment.meets(later.segment)
  }
}

// A rectangle around a leg, with room for touching.
data Bounds { leg: Size, west: F64, east: F64, south: F64, north: F64 } where west <= east

fn PlacedLeg.bounds(self) -> Bounds {
  claim result.leg == @at

  Segment { start, end } = @segment
  var low = start.min(end), high = start.max(end)
  if @curve is not none {
    for point in @arc().extremes() {
      low = low.min(point)
      high = high.max(point)
    }
  }

  Bounds { leg: @at, west: low.x, east: high.x + touching, south: low.y, north: high.y + touching }
}

fn Bounds.overlap(self, other: Bounds) -> Bool {
  not (other.west > @east or @west > other.east or other.south > @north or @south > other.north)
}

// An outline's legs and the rectangle around each, for finding those that meet.
pub type CrossingIndex { pub readonly legs: List<PlacedLeg>, bounds: List<Bounds> }
  claim @bounds.size == @legs.size
  claim every at, leg in @legs {
    leg.at == at and @bounds[at].leg == at and identical(@bounds[at], leg.bounds())
  }

// The last leg is taken to end exactly at the beginning, so that overshooting it within the
// tolerance isn't a crossing.
pub fn CrossingIndex.of(legs: [Leg]) -> CrossingIndex {
  points = outline.positions(legs).map(position => position.point())
  placed = List.filled_by(points.size, at => PlacedLeg {
    at,
    course: legs[at].course,
    curve: legs[at].curve,
    segment: Segment { start: points[at], end: points[(at + 1) % points.size] },
  })

  CrossingIndex { bounds: placed.map(leg => leg.bounds()), legs: placed }
}

// Gives one leg another curve between the same ends.
pub fn CrossingIndex.bend(edit self, at: Size, curve: Curve?) {
  require at < @legs.size
  claim identical(@legs, (old @legs).with_item_at(at, PlacedLeg { ..(old @legs)[at], curve }))

  @legs[at].curve = curve
  @bounds[at] = @legs[at].bounds()
}

// Whether two legs meet where they shouldn't.
fn CrossingIndex.meet(self, earlier: Size, later: Size) -> Bool {
  @bounds[earlier].overlap(@bounds[later]) and conflict(@legs[earlier], @legs[later], @legs.size)
}

// What it means for an outline not to cross itself.
pub spec fn CrossingIndex.is_clear(self) -> Bool {
  every later in 0..@legs.size {
    every earlier in 0..later { not @meet(earlier, later) }
  }
}

// Whether one leg meets any other where it shouldn't.
fn CrossingIndex.crosses_at(self, at: Size) -> Bool {
  require at < @legs.size
  claim result
    == any other in 0..@legs.size { other != at and @meet(min(at, other), max(at, other)) }

  for other in 0..@legs.size {
    if other != at and @meet(min(at, other), max(at, other)) { return true }
  }

  false
}

// Whether an outline crosses itself, if it didn't before these legs were bent.
pub fn CrossingIndex.crosses_at_any(self, bent: [Size], before: CrossingIndex) -> Bool {
  proved require before.is_clear() and before.legs.size == @legs.size
  proved require every at in bent { at < @legs.size }
  proved require every at, leg in @legs { bent.has(at) or identical(leg, before.legs[at]) }
  claim result != @is_clear()

  for at in bent {
    if @crosses_at(at) { return true }
  }

  false
}

// Returns two legs that meet where they shouldn't, if any do.
pub fn find(legs: [Leg]) -> Crossing? {
  claim (result is none) == CrossingIndex.of(legs).is_clear()

  CrossingIndex.of(legs).first_crossing()
}

// Sweeps from west to east, and compares only the legs whose rectangles overlap.
pub fn CrossingIndex.first_crossing(self) -> Crossing? {
  claim (result is none) == @is_clear()

  sweep = @bounds.sorted_by(bounds => bounds.west)

  // This is why the inner loop may stop at the first rectangle that lies wholly to the east.
  prove every b in 0..sweep.size {
    every a in 0..b { sweep[a].west <= sweep[b].west }
  }

  prove every each in sweep { each.leg < @legs.size and identical(each, @bounds[each.leg]) }

  prove every leg in 0..@legs.size {
    any a in 0..sweep.size { sweep[a].leg == leg }
  }

  for at, one in sweep {
    invariant every a in 0..at {
      every b in a + 1..sweep.size {
        not @meet(min(sweep[a].leg, sweep[b].leg), max(sweep[a].leg, sweep[b].leg))
      }
    }

    for next in at + 1..sweep.size {
      // This leg meets none of those that it has been compared with so far.
      invariant every b in at + 1..next {
        not @meet(min(one.leg, sweep[b].leg), max(one.leg, sweep[b].leg))
      }

      other = sweep[next]
      if other.west > one.east { break }
      if not one.overlap(other) { continue }
      (earlier, later) = (min(one.leg, other.leg), max(one.leg, other.leg))
      if @meet(earlier, later) { return Crossing { earlier, later } }
    }
  }

  none
}
