// Follows a neighbor's boundary from one named corner to another.
import ./area
import ./course { right_angle }
import ./outline { Leg }

// Forward is the order in which the neighbor's own description goes around.
pub type Direction = forward | backward

pub fn Direction.opposite(self) -> Direction {
  if self == :forward { :backward } else { :forward }
}

// Whether one path is the other, walked the opposite way.
pub spec fn retraces(back: [Leg], there: [Leg]) -> Bool {
  back.size == there.size
    and every at in 0..back.size { is_opposite(back[at], there[there.size - 1 - at]) }
}

spec fn is_opposite(back: Leg, there: Leg) -> Bool {
  (back.course.bearing.azimuth() - there.course.bearing.azimuth()).abs() == 2 * right_angle
    and back.course.distance == there.course.distance
    and is_same_arc(back, there)
    and back.source == there.source
    and back.is_backward != there.is_backward
    and back.from == there.to
    and back.to == there.from
}

// Whether both are straight, or else have the same radius and arc, and turn opposite ways.
spec fn is_same_arc(back: Leg, there: Leg) -> Bool {
  if back.curve is some(one) and there.curve is some(other) {
    one.turn != other.turn and one.radius == other.radius and one.arc == other.arc
  } else {
    back.curve is none and there.curve is none
  }
}

fn turned_around(leg: Leg) -> Leg {
  claim is_opposite(result, leg)

  Leg {
    ..leg,
    course: leg.course.reversed(),
    curve: leg.curve.map(curve => curve.reversed()),
    is_backward: not leg.is_backward,
    from: leg.to,
    to: leg.from,
  }
}

fn reversed(legs: [Leg]) -> List<Leg> {
  claim retraces(result, legs)

  List.filled_by(legs.size, at => turned_around(legs[legs.size - 1 - at]))
}

// Whether each leg starts at the corner where the one before it ends.
pub spec fn is_unbroken(legs: [Leg]) -> Bool {
  every at in 1..legs.size { legs[at - 1].to == legs[at].from }
}

pub spec fn leads(legs: [Leg], from: Str, to: Str) -> Bool {
  legs.size > 0 and legs[0].from == from and legs[legs.size - 1].to == to and is_unbroken(legs)
}

// Whether a run has an outline's legs from `first` on, in order, and goes around at most once.
spec fn is_run_of(run: [Leg], legs: [Leg], first: Int) -> Bool {
  0 <= first < legs.size
    and run.size <= legs.size
    and every at in 0..run.size { run[at] == legs[(first + at) % legs.size] }
}

// Whether an outline has no part missing.
spec fn is_whole(legs: [Leg]) -> Bool {
  legs.size > 0 and is_unbroken(legs) and legs[legs.size - 1].to == legs[0].from
}

// The legs from one corner to another, going on past the beginning if need be.
fn stretch(legs: [Leg], from: Str, to: Str) -> List<Leg>? {
  claim if result is some(run) { leads(run, from, to) }
  claim if result is some(run) {
    legs.find_where(leg => leg.from == from) is some(first) and is_run_of(run, legs, first)
  }

  claim if result is some(run) {
    every leg in run { legs.has(leg) }
  }

  claim if is_whole(legs) and legs.any(leg => leg.from == from) and legs.any(leg => leg.to == to) {
    result is not none
  }

  first = try legs.find_where(leg => leg.from == from)
  last = try legs.find_where(leg => leg.to == to)
  run = if first <= last { copy legs[first..=last] } else { legs[first..] + legs[..=last] }
  for at in 1..run.size {
    if run[at - 1].to != run[at].from { return none }
  }

  run
}

// Returns none if the neighbor lacks a corner, or if a part of the way between them is missing
// because it hasn't been resolved yet.
pub fn along(neighbor: [Leg], direction: Direction, from: Str, to: Str) -> List<Leg>? {
  claim if result is some(run) { leads(run, from, to) }
  claim if direction == :forward { result == stretch(neighbor, from, to) }

  match direction {
    :forward => stretch(neighbor, from, to)
    :backward => reversed(try stretch(neighbor, to, from))
  }
}

pub proof fn backward_retraces_forward(neighbor: [Leg], here: Str, there: Str) {
  claim if along(neighbor, :forward, here, there) is some(out) {
    along(neighbor, :backward, there, here) is some(back) and retraces(back, out)
  } else {
    along(neighbor, :backward, there, here) is none
  }
}

// What a curve adds to one lot, it takes from a lot that follows it backward.
pub proof fn backward_takes_what_forward_adds(back: [Leg], there: [Leg], at: Size) {
  require retraces(back, there), at < there.size, there[at].curve is not none
  claim identical(area.added_by(back[there.size - 1 - at]), -area.added_by(there[at]))
}
