// Finds the curves whose radius and arc don't agree with their chords.
import ./course { Distance }
import ./curve { Curve }
import ./deed { Call, Place }
import ./outline { Leg, Tolerance }

// A curve that doesn't fit, where it's written, and its typed chord.
pub data Misfit { source: Place, curve: Curve, chord: Distance }

// What it means for all of an outline's curves to fit.
pub spec fn all_fit(legs: [Leg], tolerance: Int) -> Bool {
  every leg in legs {
    if leg.curve is some(curve) { curve.fits(leg.course.distance, tolerance) }
  }
}

// In the outline's order. A curve that the outline passes twice is listed once.
pub fn misfits(legs: [Leg], tolerance: Tolerance) -> List<Misfit> {
  claim result.is_empty() == all_fit(legs, tolerance)

  var found = List<Misfit>(), sources = Set<Place>()
  for at, Leg { source, course, curve, .. } in legs {
    invariant found.is_empty() == all_fit(legs[..at], tolerance)
    invariant found.size == sources.size

    if curve is some(bend) and not bend.fits(course.distance, tolerance) and sources.add(source) {
      found.push(Misfit { source, curve: bend, chord: course.distance })
    }
  }

  found
}

// The same, for the curves that these calls write out.
pub fn written_misfits(calls: [Call], tolerance: Tolerance) -> List<Misfit> {
  calls.filter_map(call => {
    :written(course, some(curve), _) = call.kind else return none
    if curve.fits(course.distance, tolerance) { return none }
    Misfit { source: call.place, curve, chord: course.distance }
  })
}
