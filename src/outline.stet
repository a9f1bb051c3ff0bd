// An outline is a list of legs, which are straight lines or curves that are walked one after
// another.
import ./course { Course, Distance, Offset, Style }
import ./curve { Curve }
import ./deed { Place }
import ./units { millionths_per_thousandth, thousandths_per_foot }

pub data Leg {
  course: Course,             // As this outline walks it. For a curve, this is the chord.
  curve: Curve? = none,       // As this outline walks it too.
  call: Place,                // The call in this parcel's description that the leg belongs to.
  source: Place,              // The call where the course is written, which may be a neighbor's.
  is_backward: Bool = false,  // Whether `course` is the reverse of what's written there.
  style: Style = Style {},    // Of the course that's written there.
  from: Text? = none,         // The corners at its ends, if they have names.
  to: Text? = none,
}

// Thousandths of a foot.
pub type Tolerance = Int where 0 <= it < 100_000_000_000

// The N of "1 in N".
pub type Ratio = Int where 100 <= it <= 1_000_000

// How nearly an outline has to close.
pub type Closure = feet(Tolerance) | ratio(Ratio)

pub spec fn is_end_of(end: Offset, legs: [Leg]) -> Bool {
  end.north == legs.sum(leg => leg.course.offset().north)
    and end.east == legs.sum(leg => leg.course.offset().east)
}

// Where the legs end, measured from where they begin.
pub fn gap(legs: [Leg]) -> Offset {
  claim result.north == legs.sum(leg => leg.course.offset().north)
  claim result.east == legs.sum(leg => leg.course.offset().east)

  var total = Offset { north: 0, east: 0 }
  for leg in legs { total = total.plus(leg.course.offset()) }
  total
}

// Whether an offset's length, to the nearest thousandth of a foot, is at most the tolerance.
// Without that rounding, a gap of exactly the tolerance would pass on some bearings and not others.
fn is_within(offset: Offset, tolerance: Tolerance) -> Bool {
  claim never panics
  claim result == is_shorter(offset.north, offset.east, first_too_long(tolerance))

  limit = i128(tolerance) * millionths_per_thousandth + millionths_per_thousandth / 2
  -limit < offset.north < limit
    and -limit < offset.east < limit
    and offset.north * offset.north + offset.east * offset.east < limit * limit
}

// The fewest millionths of a foot that round to more than this many thousandths. It has its own
// figures, so that a slip in units.stet can't change both the code and its claim.
spec fn first_too_long(thousandths: Int) -> Int { thousandths * 1000 + 500 }

spec fn is_shorter(north: Int, east: Int, limit: Int) -> Bool {
  north * north + east * east < limit * limit
}

// Along the arc, for a curve.
pub fn Leg.length(self) -> Distance { @curve?.arc else @course.distance }

// In thousandths of a foot.
pub fn perimeter(legs: [Leg]) -> i128 { legs.sum(leg => i128(leg.length())) }

// The "1 in" figure, which is how surveyors judge a closure. The report prints this, and a ratio is
// compared with it. Returns none for an outline that closes exactly.
pub fn one_in(offset: Offset, way_around: i128) -> Int? {
  claim (result is none) == (offset.length() == 0)

  thousandths = offset.length()
  if thousandths == 0 { return none }

  // Going to feet and back can leave the way around a hair short, so a few figures that end in
  // exactly a half round down. Reports have always printed those so, and a ratio judges by them.
  feet = F64(way_around) / thousandths_per_foot
  (feet * thousandths_per_foot / F64(thousandths)).round().to_int()
    else panic("an outline has fewer than 90 million calls")
}

// Whether an outline with this gap and this perimeter closes.
pub fn Closure.allows(self, offset: Offset, way_around: i128) -> Bool {
  match self {
    :feet(tolerance) => is_within(offset, tolerance)
    :ratio(least) => one_in(offset, way_around) is not some(figure) or figure >= least
  }
}

// What it means for an outline to close.
pub spec fn ends_within(legs: [Leg], closure: Closure) -> Bool {
  match closure {
    :feet(tolerance) => is_shorter(
      legs.sum(leg => leg.course.offset().north),
      legs.sum(leg => leg.course.offset().east),
      first_too_long(tolerance),
    )
    :ratio(least) => {
      gap(legs).length() == 0
        or (one_in(gap(legs), perimeter(legs)) is some(figure) and figure >= least)
    }
  }
}

pub fn closes(legs: [Leg], closure: Closure) -> Bool {
  claim result == ends_within(legs, closure)

  closure.allows(gap(legs), perimeter(legs))
}

// Where each leg starts, measured from where the first one does.
pub fn positions(legs: [Leg]) -> List<Offset> {
  claim result.size == legs.size
  claim every at, start in result { is_end_of(start, legs[..at]) }

  var starts = List<Offset>(), here = Offset { north: 0, east: 0 }
  for at, leg in legs {
    invariant is_end_of(here, legs[..at])

    starts.push(here)
    here = here.plus(leg.course.offset())
  }

  starts
}

// Whether two outlines differ at most in their curves' shapes.
pub spec fn have_same_courses(one: [Leg], other: [Leg]) -> Bool {
  one.size == other.size and every at, leg in one { leg.course == other[at].course }
}

pub proof fn courses_decide_corners(one: [Leg], other: [Leg]) {
  require have_same_courses(one, other)
  claim if positions(one) returns ours {
    if positions(other) returns theirs { ours == theirs }
  }

  claim every end: Offset { is_end_of(end, one) == is_end_of(end, other) }
}
