// Finds the corrections for a parcel that fails, by judging each change on its shortlist.
import ./correction { Correction }
import ./effect { Effect, may_move }
import ./outline { Leg }
import ./profile { Profiles }
import ./ranking { Suggestion, is_best_first, ranked }
import ./safety { is_safe }
import ./shortlist { Shortlist, Trial }
import ./survey { Survey, own_faults }

// A search for corrections in one survey, and what it has learned so far.
pub type Search { pub readonly survey: read Survey, shortlist: Shortlist, profiles: Profiles }
  claim @profiles.are_of(@survey)

pub fn Search.new(survey: Survey) -> Search {
  Search { survey, shortlist: Shortlist(), profiles: Profiles() }
}

// Whether a change that gives a parcel these legs may mend everything. Its effect on the neighbors
// can be slow to find, so this only looks for the faults that no such effect could end.
fn may_mend_all(survey: Survey, index: Size, change: Correction, legs: [Leg]) -> Bool {
  if not own_faults(legs, survey.parcels[index], survey.limits).is_empty() { return false }
  dispute = survey.disagreement(index, legs) else return true
  may_move(survey, index, change, dispute.neighbor)
}

// Walks the whole corrected outline, so nothing is suggested on the search's word alone.
fn Search.judge(
  edit self,
  index: Size,
  typed: [Leg],
  change: Correction,
  has_to_mend_all: Bool,
) -> Suggestion? {
  require has_to_mend_all
    or change is not :reshape(_)
    or (@survey.limits.ratio is not none and not outline.closes(typed, @survey.limits.closure()))
  claim if result is some(found) {
    found.correction == change and is_safe(@survey, index, typed, change)
  }

  legs = change.apply(typed)
  if not outline.closes(legs, @survey.limits.closure()) { return none }
  if has_to_mend_all and not may_mend_all(@survey, index, change, legs) { return none }
  Effect { also_closes, moves, borders } =
    try Effect.of(@survey, edit @profiles, index, change, legs)
  faults = @survey.faults_with(index, legs, borders, moves)
  if has_to_mend_all and not faults.is_empty() { return none }
  Suggestion { correction: change, gap: outline.gap(legs).length(), faults, also_closes }
}

// This is a lemma because the prover is slow to see it among all that `judge_all` knows.
proof fn ranking_keeps_safety(
  survey: Survey,
  index: Size,
  typed: [Leg],
  found: [Suggestion],
  best_first: [Suggestion],
) {
  require every each in found { is_safe(survey, index, typed, each.correction) }
  require every one in best_first {
    any each in found { identical(each, one) }
  }

  claim every one in best_first { is_safe(survey, index, typed, one.correction) }
}

// Those of the changes that are worth suggesting, best first.
fn Search.judge_all(edit self, index: Size, typed: [Leg], trials: [Trial]) -> List<Suggestion> {
  claim every found in result { is_safe(@survey, index, typed, found.correction) }
  claim is_best_first(result)

  var found = List<Suggestion>()
  for Trial { change, has_to_mend_all } in trials {
    invariant every each in found { is_safe(@survey, index, typed, each.correction) }

    if @judge(index, typed, change, has_to_mend_all) is some(one) { found.push(one) }
  }

  best_first = ranked(found)
  proof ranking_keeps_safety(@survey, index, typed, found, best_first)
  best_first
}

// The corrections for a parcel that fails, best first. Ties are in the outline's order. There are
// none if a call's way can't be found, since the neighbor has to be mended first.
pub fn Search.suggestions(edit self, index: Size) -> List<Suggestion> {
  claim every found in result {
    @survey.tracings[index].legs_as_typed() is some(typed)
      and is_safe(@survey, index, typed, found.correction)
  }

  claim is_best_first(result)

  typed = @survey.tracings[index].legs_as_typed() else return []
  trials = @shortlist.trials(@survey, index, typed)
  @judge_all(index, typed, trials)
}
