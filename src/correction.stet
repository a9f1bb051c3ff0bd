// Changes to a single call, and what they do to an outline.
import ./course { Course }
import ./deed { Place }
import ./outline { Leg, Tolerance }
import ./slips { Guess }

// A new course for the call at `source`, which may be a neighbor's.
pub data Retyping { source: Place, typed: Course, guess: Guess }

// Turns a course as it's written into the way that a leg walks it, or back.
fn oriented(course: Course, leg: Leg) -> Course {
  if leg.is_backward { course.reversed() } else { course }
}

pub fn Retyping.apply(self, legs: [Leg]) -> List<Leg> {
  claim result.size == legs.size
  claim if legs.all(leg => leg.source != @source) { result == legs }
  claim every at, leg in legs {
    if leg.source != @source { result[at] == leg }
  }

  claim every at, leg in legs {
    if leg.source == @source {
      result[at].course == if leg.is_backward { @guess.course.reversed() } else { @guess.course }
    }
  }

  legs.map(leg => {
    if leg.source == @source { Leg { ..leg, course: oriented(@guess.course, leg) } } else { leg }
  })
}

// Every slip whose undoing narrows the gap and leaves it within the tolerance. Each guess is judged
// by how far it moves the outline's end, so the outline isn't walked again for each one.
pub fn retypings(legs: [Leg], tolerance: Tolerance) -> List<Retyping> {
  gap = outline.gap(legs)
  var found = List<Retyping>()
  for leg in legs {
    rest = gap.minus(leg.course.offset())
    typed = oriented(leg.course, leg)
    for guess in slips.guesses(typed) {
      new_gap = rest.plus(oriented(guess.course, leg).offset())
      if outline.is_within(new_gap, tolerance) and new_gap.length() < gap.length() {
        found.push(Retyping { source: leg.source, typed, guess })
      }
    }
  }

  found
}
