// Finds the corrections that would close an outline, and ranks them.
import ./area
import ./corners { Plans }
import ./correction { Correction, Reshaping, Retyping, legs_as_typed }
import ./effect { Effect, may_move }
import ./memo { Memo }
import ./outline { Leg }
import ./overlap { Borders }
import ./ranking { Suggestion, is_best_first, ranked }
import ./safety { is_safe }
import ./survey { Fault, Survey }

// Whether a fault is a dispute with a neighbor that the change may move too.
fn may_be_settled(survey: Survey, index: Size, change: Correction, fault: Fault) -> Bool {
  fault is :disagrees(dispute) and may_move(survey, index, change, dispute.neighbor)
}

// Walks the whole corrected outline, so nothing is suggested on the search's word alone.
fn judge(
  edit memo: Memo,
  index: Size,
  typed: [Leg],
  change: Correction,
  has_to_mend_all: Bool,
) -> Suggestion? {
  require has_to_mend_all
    or change is not :reshape(_)
    or (memo.survey.limits.ratio is not none
      and not outline.closes(typed, memo.survey.limits.closure()))
  claim if result is some(found) {
    found.correction == change and is_safe(memo.survey, index, typed, change)
  }

  survey = memo.survey
  legs = change.apply(typed)
  if not outline.closes(legs, survey.limits.closure()) { return none }

  // The effect can be slow to find, so the faults that don't depend on it are looked for first.
  if has_to_mend_all {
    alone = survey.faults_with(index, legs, Borders {}, Plans())
    if not alone.all(fault => may_be_settled(survey, index, change, fault)) { return none }
  }

  Effect { also_closes, moves, borders } = try Effect.of(edit memo, index, change, legs)
  faults = survey.faults_with(index, legs, borders, moves)
  if has_to_mend_all and not faults.is_empty() { return none }
  Suggestion { correction: change, gap: outline.gap(legs).length(), faults, also_closes }
}

// The new courses that have a chance of mending an outline that closes, by its first fault. Each
// only narrows a small gap, so few can mend an area, and a long outline has thousands.
fn likely_retypings(edit memo: Memo, index: Size, fault: Fault) -> List<Retyping> {
  survey = memo.survey
  legs = survey.tracings[index].legs
  changes = correction.retypings(legs, survey.limits.closure())
  least_change = match fault {
    :wrong_area(stated, square_feet) => {
      stated.figure.miss(square_feet, survey.limits.area_margin_percent)
    }
    :overlaps(_) => area.enclosed(legs)  // That would turn it inside out.
    else => return changes
  }

  leg_at = Map.of(legs, leg => (leg.source, leg))
  if leg_at.size < legs.size { return changes }
  span = legs.sum(leg => F64(leg.course.distance) / 1000.0)
  changes.filter(change => {
    change.most_gain(leg_at[change.source], span) >= least_change
      or (fault is :overlaps(call) and memo.upsets(call.neighbor, change))
  })
}

// The changes to curves that have a chance of mending a parcel's first fault. A flat curve has
// dozens of guesses that fit, and this saves walking a long outline for each of them.
fn likely_reshapings(edit memo: Memo, index: Size, fault: Fault) -> List<Reshaping> {
  survey = memo.survey
  legs = survey.tracings[index].legs
  suspects = match fault {
    :open(_) | :disagrees(_) => return []  // A curve's shape moves no corner.
    :unfit(misfits) => legs.filter(leg => misfits.all(misfit => misfit.source == leg.source))
    :crosses(found) => [legs[found.earlier], legs[found.later]]
    :wrong_area(_, _) | :overlaps(_) => legs.filter(leg => leg.curve is not none)
  }

  signed = area.signed(legs)

  // A neighbor that passes has to keep its shape. So an overlap with it only ends if one of the two
  // is turned inside out, by a change that's as large as its whole area.
  var least_change = 0.0
  if fault is :overlaps(call) and survey.faults(call.neighbor).is_empty() {
    least_change = min(signed.abs(), area.enclosed(survey.tracings[call.neighbor].legs))
  } else if fault is :wrong_area(stated, square_feet) {
    // Half of it is well clear of any rounding.
    least_change = stated.figure.miss(square_feet, survey.limits.area_margin_percent) / 2.0
  }

  suspects.flat_map(leg => {
    changes = memo.reshapings(leg, least_change)
    :wrong_area(stated, _) = fault else return changes
    changes.filter(change => {
      stated.figure.matches((signed + change.gain(leg)).abs(), survey.limits.area_margin_percent)
    })
  })
}

// A change to be judged.
data Trial { change: Correction, has_to_mend_all: Bool }

// The swaps of forward and backward to try.
//
// The two ways around a neighbor differ only by its gap. So the wrong one usually still closes, and
// if the neighbor is open, the other way may only avoid the neighbor's own mistake. Then it takes
// the stated area to show that it's the right one. So it does if the other way only avoids a curve
// that doesn't fit.
fn swaps(survey: Survey, index: Size, typed: [Leg], is_only_unfit: Bool) -> List<Trial> {
  closes = survey.closes(index)
  correction.reroutings(survey.tracings, index, typed).filter_map(change => {
    needs_area = is_only_unfit or (not closes and not survey.closes(change.neighbor))
    if needs_area and survey.parcels[index].area is none { return none }
    Trial { change: :reroute(change), has_to_mend_all: closes or needs_area }
  })
}

// Those of the changes that are worth suggesting, best first.
fn judge_all(edit memo: Memo, index: Size, typed: [Leg], trials: [Trial]) -> List<Suggestion> {
  claim every found in result { is_safe(memo.survey, index, typed, found.correction) }
  claim is_best_first(result)

  var found = List<Suggestion>()
  for Trial { change, has_to_mend_all } in trials {
    invariant every each in found { is_safe(memo.survey, index, typed, each.correction) }

    if judge(edit memo, index, typed, change, has_to_mend_all) is some(one) { found.push(one) }
  }

  best_first = ranked(found)
  prove every at in 0..best_first.size {
    is_safe(memo.survey, index, typed, best_first[at].correction)
  }

  best_first
}

// The corrections for a parcel that has faults, best first. Ties are in the outline's order.
pub fn suggestions(edit memo: Memo, index: Size) -> List<Suggestion> {
  claim every found in result {
    is_safe(memo.survey, index, memo.survey.tracings[index].legs, found.correction)
  }

  claim is_best_first(result)

  survey = memo.survey
  legs = survey.tracings[index].legs
  closure = survey.limits.closure()
  closes = outline.closes(legs, closure)
  faults = survey.faults(index)
  fault = faults.first() else return []
  (retypings, reshapings) = if closes {
    (likely_retypings(edit memo, index, fault), likely_reshapings(edit memo, index, fault))
  } else {
    arcs = correction.closing_arcs(legs, closure, survey.limits.tolerance)
    (correction.retypings(legs, closure), arcs)
  }

  // If it closes already, a change explains nothing unless it mends the rest.
  trials = retypings.map(each => Trial { change: :retype(each), has_to_mend_all: closes })
    + reshapings.map(each => Trial { change: :reshape(each), has_to_mend_all: closes })
    + swaps(survey, index, legs, is_only_unfit: faults is [:unfit(_)])
  judge_all(edit memo, index, legs, trials)
}

// The same for a parcel that doesn't resolve. The wrong way around a neighbor can bring it to a
// corner twice, or leave it too few lines. The call that's refused needn't be the wrong one.
pub fn suggestions_to_resolve(edit memo: Memo, index: Size) -> List<Suggestion> {
  claim every found in result {
    is_safe(memo.survey, index, legs_as_typed(memo.survey.tracings, index), found.correction)
  }

  claim is_best_first(result)

  survey = memo.survey
  if not survey.tracings[index].has_every_way() { return [] }
  typed = legs_as_typed(survey.tracings, index)
  judge_all(edit memo, index, typed, swaps(survey, index, typed, is_only_unfit: false))
}
