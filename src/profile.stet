// Keeps what's known about each neighbor whose curves the search tries to change. Many failing lots
// may share one, as they do along a road, so it's only walked once.
import ./checked_shape { CheckedShape }
import ./course { Offset }
import ./outline
import ./survey { Survey }

// What it takes to judge a new shape for one of a parcel's curves. Only one that passes has a
// `shape` to spoil.
pub data Profile { gap: Offset, closes: Bool, shape: CheckedShape? }

pub spec fn Profile.is_of(self, survey: Survey, index: Int) -> Bool {
  survey.tracings.get(index) is some(tracing)
    and outline.is_end_of(@gap, tracing.legs)
    and @closes == outline.ends_within(tracing.legs, survey.limits.closure())
    and (if tracing.problems.is_empty() { (@shape is not none) == survey.passes(index) })
    and if @shape is some(shape) { shape.is_of(tracing.legs) }
}

fn profile_of(survey: Survey, index: Size) -> Profile {
  claim result.is_of(survey, index)

  legs = survey.tracings[index].legs
  var shape: CheckedShape? = none
  if survey.faults(index).is_empty() {
    shape = CheckedShape.of(legs) else panic("a parcel that passes doesn't cross itself")
  }

  Profile { gap: outline.gap(legs), closes: outline.closes(legs, survey.limits.closure()), shape }
}

// The profiles that have been asked for so far.
pub type Profiles { by_parcel: Map<Size, Frozen<Profile>> = Map() }

pub fn Profiles.new() -> Profiles { Profiles {} }

pub spec fn Profiles.are_of(self, survey: Survey) -> Bool {
  every index, profile in @by_parcel { profile.is_of(survey, index) }
}

// A parcel's profile, which is made the first time that it's asked for.
pub fn Profiles.get(edit self, survey: Survey, index: Size) -> Frozen<Profile> {
  proved require @are_of(survey)
  claim @are_of(survey) and result.is_of(survey, index)

  if not @by_parcel.has(index) { @by_parcel[index] = Frozen.of(profile_of(survey, index)) }
  @by_parcel[index]
}
