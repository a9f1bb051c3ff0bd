// Says what a safe correction is. These are the words of the claims in effect.stet and
// suggest.stet, and none of them ever runs.
import ./correction { Correction, Reshaping }
import ./outline { Closure, Leg }
import ./survey { Survey, is_sound, shape_fault }

// Whether a correction closes a parcel's legs and, if it changes a course or a curve, opens no
// other. If it changes a curve's shape, it also has to spoil no other, and to leave its own outline
// sound if that closed already.
pub spec fn is_safe(survey: Survey, index: Size, legs: [Leg], change: Correction) -> Bool {
  opaque

  index < survey.parcels.size
    and outline.ends_within(change.apply(legs), survey.limits.closure())
    and match change {
      :retype(_) => opens_no_other(survey, index, change)
      :reshape(reshaping) => {
        opens_no_other(survey, index, change)
          and spoils_no_other(survey, index, reshaping)
          and if survey.limits.ratio is none or outline.ends_within(legs, survey.limits.closure()) {
            is_sound(change.apply(legs), survey.parcels[index], survey.limits)
          }
      }
      :reroute(_) => true
    }
}

pub spec fn opens_no_other(survey: Survey, index: Size, change: Correction) -> Bool {
  every other, tracing in survey.tracings {
    if other != index and tracing.problems.is_empty() {
      stays_closed(tracing.legs, change, survey.limits.closure())
    }
  }
}

// A curve's new shape is judged by a shortcut, so the program never walks the changed neighbor, and
// the prover can't tell that the walk would return: it panics on 90 million calls. So `returns`
// says what the walk would find if it ended, here and in `does_harm`.
pub spec fn stays_closed(legs: [Leg], change: Correction, closure: Closure) -> Bool {
  if outline.ends_within(legs, closure) {
    if outline.closes(change.apply(legs), closure) returns still_closes { still_closes }
  }
}

pub spec fn spoils_no_other(survey: Survey, index: Size, change: Reshaping) -> Bool {
  every other in 0..survey.tracings.size {
    if other != index { keeps_its_shape(survey, other, change) }
  }
}

pub spec fn keeps_its_shape(survey: Survey, index: Int, change: Reshaping) -> Bool {
  if survey.passes(index) {
    reshaped = change.apply(survey.tracings[index].legs)
    shape_fault(reshaped, survey.parcels[index], survey.limits) is none
  }
}

// Whether new legs would open a parcel that closes, or spoil one that passes. The shortcut only
// withholds a correction for that.
pub spec fn does_harm(survey: Survey, index: Int, changed: [Leg]) -> Bool {
  closure = survey.limits.closure()
  if outline.closes(changed, closure) returns still_closes {
    if shape_fault(changed, survey.parcels[index], survey.limits) returns fault {
      (outline.ends_within(survey.tracings[index].legs, closure) and not still_closes)
        or (survey.passes(index) and fault is not none)
    }
  }
}
