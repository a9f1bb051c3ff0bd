// Lists the changes that are worth judging for a parcel that fails.
//
// Judging a change walks the whole outline, and a long one has thousands of changes. But one that
// closes already only gets corrections that mend everything, so a change is passed over if it can't
// mend the first fault. That only saves time: shortlist.tests checks that it changes no answer.
import ./area
import ./correction { Correction, Reshaping, Retyping }
import ./course { Course }
import ./deed { Place }
import ./outline { Leg }
import ./overlap
import ./survey { Fault, Survey }
import ./units { to_feet }

// A change to be judged.
pub data Trial { change: Correction, has_to_mend_all: Bool }

// What has been learned about one survey's calls. Many failing lots may share a call, as they do
// along a road.
pub type Shortlist {
  most_gain_by_curve: Map<Place, F64> = Map(),
  upsets_by_change: Map<(Size, Place, Course), Bool> = Map(),
}

pub fn Shortlist.new() -> Shortlist { Shortlist {} }

// The most that a new course can change the area of an outline that has this leg once, if no two of
// its corners are more than `span` feet apart. It shifts all the corners after the leg alike.
fn most_gain(change: Retyping, leg: Leg, span: F64) -> F64 {
  shift = change.guess.course.offset().minus(change.typed.offset()).feet()
  shift * span + (area.added_by(change.apply([leg])[0]) - area.added_by(leg)).abs()
}

// Whether a new course would leave a neighbor going around the other way, or with no inside. Either
// can end an overlap with it.
fn Shortlist.upsets(edit self, survey: Survey, neighbor: Size, change: Retyping) -> Bool {
  @upsets_by_change.get_or_insert_by((neighbor, change.source, change.guess.course), () => {
    if not survey.users.of_call(change.source).has(neighbor) { return false }
    moved = change.apply(survey.tracings[neighbor].legs)
    overlap.winding(moved, survey.limits.closure(), survey.limits.tolerance)
      != survey.winding(neighbor)
  })
}

// The new courses that have a chance of mending an outline that closes, by its first fault. Each
// only narrows a small gap, so few can change the area enough.
fn Shortlist.retypings(edit self, survey: Survey, index: Size, fault: Fault) -> List<Retyping> {
  legs = survey.tracings[index].legs
  changes = correction.retypings(legs, survey.limits.closure())
  least_gain = match fault {
    :wrong_area(stated, square_feet) => {
      stated.figure.miss(square_feet, survey.limits.area_margin_percent)
    }
    :overlaps(_) => area.enclosed(legs)  // That would turn it inside out.
    else => return changes
  }

  // An outline can come to one written call twice, by following it out and back. A change to it
  // then moves two legs, so `most_gain` is no bound.
  leg_by_source = Map.of(legs, leg => (leg.source, leg))
  has_a_call_twice = leg_by_source.size < legs.size
  if has_a_call_twice { return changes }

  span = legs.sum(leg => to_feet(leg.course.distance))
  changes.filter(change => {
    most_gain(change, leg_by_source[change.source], span) >= least_gain
      or (fault is :overlaps(call) and @upsets(survey, call.neighbor, change))
  })
}

// The changes to a leg's curve that fit, and that add or take at least this many square feet.
fn Shortlist.reshapings_of(edit self, survey: Survey, leg: Leg, least: F64) -> List<Reshaping> {
  if @most_gain_by_curve.get(leg.source) is some(known) and known < least { return [] }
  var found = List<Reshaping>(), most = 0.0
  for change in correction.reshapings(leg, survey.limits.tolerance) {
    gain = change.gain(leg).abs()
    most = max(most, gain)
    if gain >= least { found.push(change) }
  }

  @most_gain_by_curve[leg.source] = most
  found
}

// The changes to curves that have a chance of mending a parcel's first fault. A flat curve has
// dozens of guesses that fit.
fn Shortlist.reshapings(edit self, survey: Survey, index: Size, fault: Fault) -> List<Reshaping> {
  legs = survey.tracings[index].legs
  suspects = match fault {
    :open(_) | :disagrees(_) => return []  // A curve's shape moves no corner.
    :unfit(misfits) => legs.filter(leg => misfits.all(misfit => misfit.source == leg.source))
    :crosses(found) => [legs[found.earlier], legs[found.later]]
    :wrong_area(_, _) | :overlaps(_) => legs.filter(leg => leg.curve is not none)
  }

  signed = area.signed(legs)

  // A neighbor that passes has to keep its shape. So an overlap with it only ends if one of the two
  // is turned inside out, by a change that's as large as its whole area.
  var least_gain = 0.0
  if fault is :overlaps(call) and survey.faults(call.neighbor).is_empty() {
    least_gain = min(signed.abs(), area.enclosed(survey.tracings[call.neighbor].legs))
  } else if fault is :wrong_area(stated, square_feet) {
    // Half of it is well clear of any rounding.
    least_gain = stated.figure.miss(square_feet, survey.limits.area_margin_percent) / 2.0
  }

  suspects.flat_map(leg => {
    changes = @reshapings_of(survey, leg, least_gain)
    :wrong_area(stated, _) = fault else return changes
    changes.filter(change => {
      stated.figure.matches((signed + change.gain(leg)).abs(), survey.limits.area_margin_percent)
    })
  })
}

// The swaps of forward and backward to try.
//
// The two ways around a neighbor differ only by its gap. So the wrong one usually still closes, and
// if the neighbor is open, the other way may only avoid the neighbor's own mistake. Then it takes
// the stated area to show that it's the right one. So it does if the other way only avoids a curve
// that doesn't fit.
fn swaps(
  survey: Survey,
  index: Size,
  typed: [Leg],
  closes: Bool,
  is_only_unfit: Bool,
) -> List<Trial> {
  correction.reroutings(survey.tracings, index, typed).filter_map(change => {
    needs_area = is_only_unfit or (not closes and not survey.closes(change.neighbor))
    if needs_area and survey.parcels[index].area is none { return none }
    Trial { change: :reroute(change), has_to_mend_all: closes or needs_area }
  })
}

// The changes to judge for a parcel whose calls give it these legs. There are none if it passes.
pub fn Shortlist.trials(edit self, survey: Survey, index: Size, legs: [Leg]) -> List<Trial> {
  // The wrong way around a neighbor can bring it to a corner twice, or leave it too few lines. The
  // call that's refused needn't be the wrong one.
  if not survey.tracings[index].problems.is_empty() {
    return swaps(survey, index, legs, closes: false, is_only_unfit: false)
  }

  closure = survey.limits.closure()
  faults = survey.faults(index)
  fault = faults.first() else return []
  closes = not faults.any(each => each is :open(_))
  (retypings, reshapings) = if closes {
    (@retypings(survey, index, fault), @reshapings(survey, index, fault))
  } else {
    arcs = correction.closing_arcs(legs, closure, survey.limits.tolerance)
    (correction.retypings(legs, closure), arcs)
  }

  // If it closes already, a change explains nothing unless it mends the rest.
  retypings.map(each => Trial { change: :retype(each), has_to_mend_all: closes })
    + reshapings.map(each => Trial { change: :reshape(each), has_to_mend_all: closes })
    + swaps(survey, index, legs, closes, is_only_unfit: faults is [:unfit(_)])
}
