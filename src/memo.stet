// Keeps what the search for corrections learns about a line or a neighbor. Many failing lots may
// share those, as they do along a road.
import ./course { Offset }
import ./drawing { Drawing }
import ./outline
import ./shortlist { Shortlist }
import ./survey { Survey }

// What it takes to judge a new shape for one of a parcel's curves. Only one that passes is drawn.
pub data Profile { gap: Offset, closes: Bool, drawing: Drawing? }

pub spec fn Profile.is_of(self, survey: Survey, index: Int) -> Bool {
  survey.tracings.get(index) is some(tracing)
    and outline.is_end_of(@gap, tracing.legs)
    and @closes == outline.ends_within(tracing.legs, survey.limits.closure())
    and (if tracing.problems.is_empty() { (@drawing is not none) == survey.passes(index) })
    and if @drawing is some(drawing) { drawing.is_of(tracing.legs) }
}

fn profile_of(survey: Survey, index: Size) -> Profile {
  claim result.is_of(survey, index)

  legs = survey.tracings[index].legs
  var drawing: Drawing? = none
  if survey.faults(index).is_empty() {
    drawing = Drawing.of(legs) else panic("a parcel that passes doesn't cross itself")
  }

  Profile { gap: outline.gap(legs), closes: outline.closes(legs, survey.limits.closure()), drawing }
}

pub type Memo {
  pub readonly survey: read Survey,
  pub readonly profiles: Map<Size, Profile> = Map(),
  pub shortlist: Shortlist = Shortlist(),
}
  claim every index, profile in @profiles { profile.is_of(@survey, index) }

pub fn Memo.new(survey: Survey) -> Memo { Memo { survey } }

// Makes sure that a parcel has its profile.
pub fn Memo.study(edit self, index: Size) {
  claim @profiles.has(index)

  if not @profiles.has(index) { @profiles[index] = profile_of(@survey, index) }
}
