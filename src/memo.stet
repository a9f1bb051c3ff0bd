// Keeps what the search for corrections learns about a line or a neighbor. Many failing lots may
// share those, as they do along a road.
import ./correction { Reshaping, Retyping }
import ./course { Course, Offset }
import ./deed { Place }
import ./drawing { Drawing }
import ./outline { Leg }
import ./overlap
import ./survey { Survey }

// What it takes to judge a new shape for one of a parcel's curves. Only one that passes is drawn.
pub data Profile { gap: Offset, closes: Bool, drawing: Drawing? }

fn profile_of(survey: Survey, index: Size) -> Profile {
  legs = survey.tracings[index].legs
  Profile {
    gap: outline.gap(legs),
    closes: outline.closes(legs, survey.limits.closure()),
    drawing: if survey.faults(index).is_empty() { Drawing.of(legs) } else { none },
  }
}

pub type Memo {
  pub readonly survey: read Survey,
  pub readonly profiles: Map<Size, Profile> = Map(),
  most_gains: Map<Place, F64> = Map(),
  upsets: Map<(Size, Place, Course), Bool> = Map(),
}

pub fn Memo.new(survey: Survey) -> Memo { Memo { survey } }

// Makes sure that a parcel has its profile.
pub fn Memo.study(edit self, index: Size) {
  if not @profiles.has(index) { @profiles[index] = profile_of(@survey, index) }
}

// The changes to a leg's curve that fit, and that add or take at least this many square feet.
pub fn Memo.reshapings(edit self, leg: Leg, least_gain: F64) -> List<Reshaping> {
  if @most_gains.get(leg.source) is some(most) and most < least_gain { return [] }
  var found = List<Reshaping>(), most_gain = 0.0
  for change in correction.reshapings(leg, @survey.limits.tolerance) {
    gain = change.gain(leg).abs()
    most_gain = max(most_gain, gain)
    if gain >= least_gain { found.push(change) }
  }

  @most_gains[leg.source] = most_gain
  found
}

// Whether a new course would leave a neighbor going around the other way, or with no inside.
pub fn Memo.upsets(edit self, neighbor: Size, change: Retyping) -> Bool {
  checked = @survey
  @upsets.get_or_insert_by((neighbor, change.source, change.guess.course), () => {
    if not checked.users.of_call(change.source).has(neighbor) { return false }
    moved = change.apply(checked.tracings[neighbor].legs)
    overlap.winding(moved, checked.limits.closure(), checked.limits.tolerance)
      != checked.winding(neighbor)
  })
}
