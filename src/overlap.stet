// Checks that a parcel doesn't lie on the same side of a followed line as its neighbor does.
//
// An outline that goes around clockwise has its land on the right of every line. So the two ways
// around, and the direction of the call, are all that it takes to tell.
import ./area
import ./crossing
import ./deed { Place }
import ./fit
import ./follow { Direction }
import ./outline { Closure, Leg, Tolerance }
import ./resolve { Followed }

pub type Winding = clockwise | counterclockwise

pub fn Winding.of(signed_area: F64) -> Winding {
  if signed_area < 0.0 { :clockwise } else { :counterclockwise }
}

// Which way an outline goes around. This means nothing unless it has an inside.
fn way_around(legs: [Leg]) -> Winding { Winding.of(area.signed(legs)) }

// Returns none for an outline that has no inside to overlap.
pub fn winding(legs: [Leg], closure: Closure, tolerance: Tolerance) -> Winding? {
  if outline.closes(legs, closure)
      and fit.misfits(legs, tolerance).is_empty()
      and crossing.find(legs) is none {
    way_around(legs)
  } else {
    none
  }
}

// Whether a parcel that follows a neighbor in this direction has its land on the neighbor's side.
fn is_same_side(ours: Winding, direction: Direction, theirs: Winding) -> Bool {
  (ours == theirs) == (direction == :forward)
}

// The calls where a parcel may not overlap, and the winding of each neighbor that they follow.
pub data Borders { calls: List<Followed> = [], windings: Map<Size, Winding?> = Map() }

// What it means for an outline to overlap at one call, if its neighbor goes around this way.
pub spec fn shares_a_side(legs: [Leg], call: Followed, theirs: Winding?) -> Bool {
  theirs is some(way) and legs.size <= Size.max_items() and match call.reference.direction {
    :forward => way_around(legs) == way
    :backward => way_around(legs) != way
  }
}

pub spec fn Borders.overlap(self, legs: [Leg]) -> Bool {
  opaque

  any call in @calls {
    @windings.get(call.neighbor) is some(theirs) and shares_a_side(legs, call, theirs)
  }
}

// The first call, as they're written, where a closed outline that doesn't cross itself overlaps.
pub fn Borders.first_overlap(self, legs: [Leg]) -> Followed? {
  claim (result is not none) == @overlap(legs)

  if @calls.is_empty() { return none }
  ours = way_around(legs)
  @calls
    .filter(call => {
      @windings[call.neighbor] is some(theirs)
        and is_same_side(ours, call.reference.direction, theirs)
    })
    .min_by(call => call.place.line)
}

pub fn Borders.swap_direction(edit self, place: Place) {
  for edit call in @calls {
    if call.place == place {
      call.reference.direction = call.reference.direction.opposite()
    }
  }
}
