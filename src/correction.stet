// Changes to a single call, and what they do to an outline.
import ./area
import ./course { Course, Style }
import ./curve { Curve }
import ./deed { Parcel, Place, Reference }
import ./follow
import ./outline { Closure, Leg, Tolerance }
import ./resolve { Tracing }
import ./slips { CurveGuess, Guess, Slip }

// A new course for the call at `source`, which may be a neighbor's.
pub data Retyping { source: Place, typed: Course, style: Style, is_chord: Bool, guess: Guess }

// Turns a course as it's written into the way that a leg walks it, or back.
fn oriented(course: Course, leg: Leg) -> Course {
  if leg.is_backward { course.reversed() } else { course }
}

pub fn Retyping.apply(self, legs: [Leg]) -> List<Leg> {
  claim result.size == legs.size
  claim if legs.all(leg => leg.source != @source) { result == legs }
  claim every at, leg in legs {
    if leg.source != @source { result[at] == leg }
  }

  claim every at, leg in legs {
    if leg.source == @source {
      result[at].course == if leg.is_backward { @guess.course.reversed() } else { @guess.course }
    }
  }

  legs.map(leg => {
    if leg.source == @source { Leg { ..leg, course: oriented(@guess.course, leg) } } else { leg }
  })
}

// Every slip whose undoing leaves the outline closed and, if it closes already, narrows the gap.
// Each guess is judged by how far it moves the outline's end and what it adds to the way around, so
// the outline isn't walked again for each one. They're in the outline's order, and for one curve,
// the closer fit comes first.
pub fn retypings(legs: [Leg], closure: Closure) -> List<Retyping> {
  (gap, perimeter) = (outline.gap(legs), outline.perimeter(legs))
  is_open = not closure.allows(gap, perimeter)
  if gap.length() == 0 { return [] }  // There's nothing to narrow.
  var found = List<Retyping>()
  for leg in legs {
    rest = gap.minus(leg.course.offset())
    typed = oriented(leg.course, leg)
    (is_chord, first) = (leg.curve is not none, found.size)
    for guess in slips.guesses(typed, leg.style) {
      new_gap = rest.plus(oriented(guess.course, leg).offset())
      added = if is_chord { 0 } else { guess.course.distance - typed.distance }
      if closure.allows(new_gap, perimeter + added)
          and (is_open or new_gap.length() < gap.length()) {
        found.push(Retyping { source: leg.source, typed, style: leg.style, is_chord, guess })
      }
    }

    if leg.curve is some(curve) {
      found[first..].sort_by(change => curve.miss(change.guess.course.distance))
    }
  }

  found
}

// A new side, radius or arc for the curve at `source`, which may be a neighbor's.
pub data Reshaping { source: Place, typed: Curve, guess: CurveGuess }

fn oriented_curve(curve: Curve, leg: Leg) -> Curve {
  if leg.is_backward { curve.reversed() } else { curve }
}

// What it makes of a leg that has the curve.
pub fn Reshaping.bend(self, leg: Leg) -> Leg {
  Leg { ..leg, curve: oriented_curve(@guess.curve, leg) }
}

pub fn Reshaping.apply(self, legs: [Leg]) -> List<Leg> {
  claim result.size == legs.size
  claim if legs.all(leg => leg.source != @source) { result == legs }
  claim every at, leg in legs {
    result[at].course == leg.course and if leg.source != @source { result[at] == leg }
  }

  claim every at, leg in legs {
    if leg.source == @source {
      result[at].curve == if leg.is_backward { @guess.curve.reversed() } else { @guess.curve }
    }
  }

  legs.map(leg => if leg.source == @source { @bend(leg) } else { leg })
}

// The way around an outline once it's made.
pub fn Reshaping.perimeter(self, legs: [Leg]) -> i128 {
  claim result == outline.perimeter(@apply(legs))

  legs.sum(leg => i128(if leg.source == @source { @guess.curve.arc } else { leg.length() }))
}

// What it adds to the signed area of an outline, at a leg that has the curve.
pub fn Reshaping.gain(self, leg: Leg) -> F64 { area.added_by(@bend(leg)) - area.added_by(leg) }

// Every slip in a leg's curve whose undoing leaves it fit, with the closer fit first.
pub fn reshapings(leg: Leg, tolerance: Tolerance) -> List<Reshaping> {
  typed = oriented_curve(leg.curve else return [], leg)
  slips.curve_guesses(typed)
    .filter(guess => guess.curve.fits(leg.course.distance, tolerance))
    .sorted_by(guess => guess.curve.miss(leg.course.distance))
    .map(guess => Reshaping { source: leg.source, typed, guess })
}

// Those that close an open outline. They move no corner, so it takes a ratio and a longer arc.
pub fn closing_arcs(legs: [Leg], closure: Closure, tolerance: Tolerance) -> List<Reshaping> {
  if closure is :feet(_) { return [] }
  (gap, perimeter) = (outline.gap(legs), outline.perimeter(legs))
  legs
    .flat_map(leg => reshapings(leg, tolerance))
    .filter(change => closure.allows(gap, perimeter + change.guess.curve.arc - change.typed.arc))
}

// The other way around a neighbor, for the call at `call`, and the legs that it would give.
pub data Rerouting { call: Place, typed: Reference, neighbor: Size, stretch: List<Leg> }

pub fn Rerouting.apply(self, legs: [Leg]) -> List<Leg> {
  claim result.filter(leg => leg.call != @call) == legs.filter(leg => leg.call != @call)
  claim if legs.any(leg => leg.call == @call) {
    result.filter(leg => leg.call == @call) == @stretch.map(leg => Leg { ..leg, call: @call })
  }

  var changed = List<Leg>(), is_replaced = false
  for at, leg in legs {
    invariant changed.filter(each => each.call != @call)
      == legs[..at].filter(each => each.call != @call)
    invariant is_replaced == legs[..at].any(each => each.call == @call)
    invariant changed.filter(each => each.call == @call)
      == if is_replaced { @stretch.map(new => Leg { ..new, call: @call }) } else { [] }

    if leg.call != @call {
      changed.push(leg)
    } else if not is_replaced {
      changed += @stretch.map(new => Leg { ..new, call: @call })
      is_replaced = true
    }
  }

  changed
}

// The deeds as they'd be with the change typed in.
pub fn Rerouting.typed_into(self, take parcels: List<Parcel>) -> List<Parcel> {
  swapped = Reference { ..@typed, direction: @typed.direction.opposite() }
  for edit parcel in parcels {
    for edit call in parcel.calls {
      if call.place == @call { call.kind = :along(swapped) }
    }
  }

  parcels
}

// Adds the corner where a leg starts, and returns whether it was there already.
fn is_repeat(edit corners: Set<Text>, leg: Leg) -> Bool {
  leg.from is some(name) and not corners.add(name)
}

// Whether it would leave an outline that comes to a corner twice. The wrong way can take in a whole
// road, so this is asked before that outline is built.
fn Rerouting.repeats_a_corner(self, legs: [Leg]) -> Bool {
  var corners = Set<Text>()
  legs.any(leg => leg.call != @call and is_repeat(edit corners, leg))
    or @stretch.any(leg => is_repeat(edit corners, leg))
}

// Each way to swap forward and backward in one of a parcel's calls, which give it these legs.
pub fn reroutings(tracings: [Tracing], index: Size, typed_legs: [Leg]) -> List<Rerouting> {
  tracings[index].followed.filter_map(call => {
    typed = call.reference
    neighbor = tracings[call.neighbor].legs
    stretch = try follow.along(neighbor, typed.direction.opposite(), typed.from, typed.to)
    change = Rerouting { call: call.place, typed, neighbor: call.neighbor, stretch }
    if change.repeats_a_corner(typed_legs) { return none }
    legs = change.apply(typed_legs)
    if legs.size < resolve.fewest_legs(legs) { none } else { change }
  })
}

pub type Correction = retype(Retyping) | reshape(Reshaping) | reroute(Rerouting)

// The one call that's changed.
pub fn Correction.place(self) -> Place {
  match self {
    :retype(change) => change.source
    :reshape(change) => change.source
    :reroute(change) => change.call
  }
}

pub fn Correction.apply(self, legs: [Leg]) -> List<Leg> {
  match self {
    :retype(change) => change.apply(legs)
    :reshape(change) => change.apply(legs)
    :reroute(change) => change.apply(legs)
  }
}

// Following a neighbor the wrong way is a reversed direction too.
pub fn Correction.slip(self) -> Slip {
  match self {
    :retype(change) => change.guess.slip
    :reshape(change) => change.guess.slip
    :reroute(_) => :reversed
  }
}
