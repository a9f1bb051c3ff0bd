// Finds what a correction would do to the other parcels.
import ./corners { CornersByParcel }
import ./correction { Correction, Rerouting, Reshaping }
import ./outline { Leg }
import ./overlap { Borders, Winding }
import ./profile { Profile, Profiles }
import ./resolve
import ./safety { does_harm, keeps_its_shape, opens_no_other, spoils_no_other, stays_closed }
import ./survey { Survey }

pub data Effect {
  also_closes: List<Size> = [],  // The other parcels that it would close.
  // Where it would put the corners of those that close already.
  moves: CornersByParcel = CornersByParcel(),
  borders: Borders,  // Its own parcel's, once it's made.
}

// Notes whether a neighbor closes before a correction and after it. Returns false if it's opened,
// since a neighbor that closes with the call as it's typed is good evidence that the call is right.
fn Effect.note_closing(edit self, other: Size, closed_before: Bool, closes_after: Bool) -> Bool {
  claim result == if closed_before { closes_after }

  if closes_after and not closed_before { @also_closes.push(other) }
  closes_after or not closed_before
}

// A neighbor's new winding is slow to find, and only matters if the corrected parcel borders on it.
fn Effect.note_winding(edit self, other: Size, find: fn() -> Winding?) {
  if @borders.windings.has(other) { @borders.windings[other] = find() }
}

// Notes what new legs would do to a neighbor that resolves. Returns false if they would open it.
fn Effect.add_moved(edit self, survey: Survey, other: Size, moved: [Leg]) -> Bool {
  claim result
    == if outline.ends_within(survey.tracings[other].legs, survey.limits.closure()) {
      outline.ends_within(moved, survey.limits.closure())
    }

  closure = survey.limits.closure()
  closed_before = outline.closes(survey.tracings[other].legs, closure)
  if not @note_closing(other, closed_before, outline.closes(moved, closure)) { return false }
  if closed_before { @moves.add(other, moved) }
  @note_winding(other, () => overlap.winding(moved, closure, survey.limits.tolerance))
  true
}

// Notes what a curve's new shape would do to a neighbor. Returns false if it would spoil one that
// passes, or open one that closes. The neighbor may be a whole road, so this goes by its profile.
fn Effect.add_reshaped(
  edit self,
  survey: Survey,
  other: Size,
  profile: Profile,
  change: Reshaping,
) -> Bool {
  proved require profile.is_of(survey, other)
  claim if result { keeps_its_shape(survey, other, change) }
  claim if result {
    stays_closed(survey.tracings[other].legs, :reshape(change), survey.limits.closure())
  }

  claim if not result and survey.tracings[other].problems.is_empty() {
    does_harm(survey, other, change.apply(survey.tracings[other].legs))
  }

  (legs, closure) = (survey.tracings[other].legs, survey.limits.closure())
  proof outline.courses_decide_corners(legs, change.apply(legs))

  // The gap stays as it is, but a ratio counts the arc too.
  closes_after = match closure {
    :feet(_) => profile.closes
    :ratio(_) => closure.allows(profile.gap, change.perimeter(legs))
  }

  if not @note_closing(other, profile.closes, closes_after) { return false }
  shape = profile.shape else {
    // It fails already, so it can't be spoiled.
    tolerance = survey.limits.tolerance
    @note_winding(other, () => overlap.winding(change.apply(legs), closure, tolerance))
    return true
  }

  signed = shape.area_with(legs, change) else return false
  @note_winding(other, () => Winding.of(signed))
  stated = survey.parcels[other].area else return true
  stated.figure.matches(signed.abs(), survey.limits.area_margin_percent)
}

// Whether a correction to one parcel may move another's corners. This is quick, unlike its effect.
pub fn may_move(survey: Survey, index: Size, change: Correction, other: Size) -> Bool {
  match change {
    :retype(retyping) => survey.users.of_call(retyping.source).has(other)
    :reshape(_) => false
    :reroute(rerouting) => survey.swap_may_move_others(index, rerouting.call)
  }
}

// A rerouting changes which corners its parcel has, so the linked deeds are resolved again with it
// typed in. Returns none if it would open another parcel, or not give its own the expected legs.
fn effect_of_rerouting(survey: Survey, index: Size, change: Rerouting, expected: [Leg]) -> Effect? {
  var effect = Effect { borders: survey.borders(index) }
  effect.borders.swap_direction(change.call)
  if not survey.swap_may_move_others(index, change.call) { return effect }

  around = survey.links.around(index)
  for at, after in resolve.resolve(change.typed_into(around.map(other => survey.parcels[other]))) {
    other = around[at]
    before = survey.tracings[other]
    is_allowed = if other == index {
      after.problems.is_empty() and after.legs == expected
    } else if not before.problems.is_empty() {
      true
    } else if not after.problems.is_empty() {
      effect.note_closing(other, survey.closes(other), closes_after: false)
    } else {
      after.legs == before.legs or effect.add_moved(survey, other, after.legs)
    }

    if not is_allowed { return none }
  }

  effect
}

// What a correction would do to the others, if it gives its own parcel the `corrected` legs.
// Returns none if it would open one, or if it's a curve's new shape that would spoil one.
pub fn Effect.of(
  survey: Survey,
  edit profiles: Profiles,
  index: Size,
  change: Correction,
  corrected: [Leg],
) -> Effect? {
  proved require profiles.are_of(survey)
  claim profiles.are_of(survey)
  claim if result is not none and change is not :reroute(_) {
    opens_no_other(survey, index, change)
  }

  claim if result is not none and change is :reshape(reshaping) {
    spoils_no_other(survey, index, reshaping)
  }

  if change is :reroute(rerouting) {
    return effect_of_rerouting(survey, index, rerouting, corrected)
  }

  // A new course or shape only reaches the outlines that have the written call.
  var effect = Effect { borders: survey.borders(index) }
  users = survey.users.of_call(change.place())
  for at, other in users {
    invariant profiles.are_of(survey)
    invariant every done in users[..at] {
      done == index
        or (done < survey.tracings.size
          and stays_closed(survey.tracings[done].legs, change, survey.limits.closure()))
    }

    invariant if change is :reshape(reshaping) {
      every done in users[..at] { done == index or keeps_its_shape(survey, done, reshaping) }
    }

    if other == index { continue }
    is_allowed = if change is :reshape(reshaping) {
      effect.add_reshaped(survey, other, profiles.get(survey, other), reshaping)
    } else {
      effect.add_moved(survey, other, change.apply(survey.tracings[other].legs))
    }

    if not is_allowed { return none }
  }

  prove every other, tracing in survey.tracings {
    if tracing.problems.is_empty() and not users.has(other) {
      tracing.legs.all(leg => leg.source != change.place())
    }
  }

  effect
}
