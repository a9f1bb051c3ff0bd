// Keeps what the search for corrections learns about a line or a neighbor. Many failing lots may
// share those, as they do along a road.
import ./correction { Reshaping, Retyping }
import ./course { Course, Offset }
import ./deed { Place }
import ./drawing { Drawing }
import ./outline { Leg }
import ./overlap
import ./survey { Survey }

// What it takes to judge a new shape for one of a parcel's curves. Only one that passes is drawn.
pub data Profile { gap: Offset, closes: Bool, drawing: Drawing? }

pub spec fn Profile.is_of(self, survey: Survey, index: Int) -> Bool {
  survey.tracings.get(index) is some(tracing)
    and outline.is_end_of(@gap, tracing.legs)
    and @closes == outline.ends_within(tracing.legs, survey.limits.closure())
    and (if tracing.problems.is_empty() { (@drawing is not none) == survey.passes(index) })
    and if @drawing is some(drawing) { drawing.is_of(tracing.legs) }
}

fn profile_of(survey: Survey, index: Size) -> Profile {
  claim result.is_of(survey, index)

  legs = survey.tracings[index].legs
  var drawing: Drawing? = none
  if survey.faults(index).is_empty() {
    drawing = Drawing.of(legs) else panic("a parcel that passes doesn't cross itself")
  }

  Profile { gap: outline.gap(legs), closes: outline.closes(legs, survey.limits.closure()), drawing }
}

pub type Memo {
  pub readonly survey: read Survey,
  pub readonly profiles: Map<Size, Profile> = Map(),
  most_gains: Map<Place, F64> = Map(),
  upsets: Map<(Size, Place, Course), Bool> = Map(),
}
  claim every index, profile in @profiles { profile.is_of(@survey, index) }

pub fn Memo.new(survey: Survey) -> Memo { Memo { survey } }

// Makes sure that a parcel has its profile.
pub fn Memo.study(edit self, index: Size) {
  claim @profiles.has(index)

  if not @profiles.has(index) { @profiles[index] = profile_of(@survey, index) }
}

// The changes to a leg's curve that fit, and that add or take at least this many square feet.
pub fn Memo.reshapings(edit self, leg: Leg, least_gain: F64) -> List<Reshaping> {
  if @most_gains.get(leg.source) is some(most) and most < least_gain { return [] }
  var found = List<Reshaping>(), most_gain = 0.0
  for change in correction.reshapings(leg, @survey.limits.tolerance) {
    gain = change.gain(leg).abs()
    most_gain = max(most_gain, gain)
    if gain >= least_gain { found.push(change) }
  }

  @most_gains[leg.source] = most_gain
  found
}

// Whether a new course would leave a neighbor going around the other way, or with no inside.
pub fn Memo.upsets(edit self, neighbor: Size, change: Retyping) -> Bool {
  checked = @survey
  @upsets.get_or_insert_by((neighbor, change.source, change.guess.course), () => {
    if not checked.users.of_call(change.source).has(neighbor) { return false }
    moved = change.apply(checked.tracings[neighbor].legs)
    overlap.winding(moved, checked.limits.closure(), checked.limits.tolerance)
      != checked.winding(neighbor)
  })
}
