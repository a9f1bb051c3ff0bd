// Judges the printed report by a model that stands beside a followed line, and asks whose land that
// is. It doesn't look at the words forward and backward, or at which way an outline goes around.
import random
import ./course { Point }
import ./samples { report_of, survey_of }
import ./subdivision { random_deeds_with_few_areas }
import ./survey { Survey }

// Whether the ground that's a step from the middle of a leg is inside the outline. If it is, a ray
// from there crosses the outline an odd number of times.
fn owns_ground(legs: [Leg], leg: Size, step: Point) -> Bool {
  points = outline.positions(legs).map(position => position.point())
  spot = (points[leg] + points[(leg + 1) % points.size]) * 0.5 + step
  var is_inside = false
  for at, a in points {
    b = points[(at + 1) % points.size]
    if (a.y > spot.y) != (b.y > spot.y)
        and spot.x < a.x + (b.x - a.x) * (spot.y - a.y) / (b.y - a.y) {
      is_inside = not is_inside
    }
  }

  is_inside
}

fn shares_ground(ours: [Leg], call: Place, theirs: [Leg]) -> Bool {
  our_leg = ours.find_where(leg => leg.call == call) else panic("the call is resolved")
  their_leg = theirs.find_where(leg => leg.source == ours[our_leg].source) else panic("it's theirs")
  along = ours[our_leg].course.offset().point()
  step = Point { x: -along.y, y: along.x } * 0.001
  [step, step * -1.0].any(
    each => owns_ground(ours, our_leg, each) and owns_ground(theirs, their_leg, each)
  )
}

fn has_a_shape(checked: Survey, index: Size) -> Bool {
  tracing = checked.tracings[index]
  tracing.problems.is_empty()
    and outline.closes(tracing.legs, checked.limits.closure())
    and crossing.find(tracing.legs) is none
}

fn expected_finding(checked: Survey, index: Size) -> Text? {
  parcel = checked.parcels[index]
  if parcel.area is not none or not has_a_shape(checked, index) { return none }
  for call in parcel.calls {
    :along(reference) = call.kind else continue
    name = reference.neighbor
    other = checked.parcels.find_where(each => each.name == name) else panic("it's resolved")
    if has_a_shape(checked, other)
        and shares_ground(checked.tracings[index].legs, call.place, checked.tracings[other].legs) {
      finding = "overlaps {name}, which it follows, and states no area"
      return "deeds:{call.place.line}: {parcel.name}: {finding}"
    }
  }

  none
}

test "a lot with no area fails first for an overlap, just if it shares ground with one it follows" {
  set_time_limit(120s)
  var overlaps = 0, with_more = 0
  for seed in 0..u64(1500) {
    var rng = random.new(seed)
    checked = survey_of(random_deeds_with_few_areas(edit rng, 0.04).join("\n"))
    report = report_of(checked, top: 0)
    for index, parcel in checked.parcels {
      findings = report.lines().filter(line => line.contains(": {parcel.name}: "))
      expected = expected_finding(checked, index) else {
        expect not findings.any(line => line.contains("overlaps"))
        continue
      }

      expect findings[0] == expected
      expect findings[1..].all(line => line.contains(": disagrees with "))
      overlaps += 1
      if findings.size > 1 { with_more += 1 }
    }
  }

  // These show that the generator still reaches each kind.
  expect overlaps >= 100 and with_more >= 10
}
