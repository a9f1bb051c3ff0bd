// Judges every change, and expects the shortlist to have each one that's accepted.
import random
import ./course { feet_text }
import ./samples { survey_of }
import ./suggest { that_mend }

test "no change to a curve is passed over that would have been accepted" {
  var kinds = Set<Text>()
  for feet in ["1.00", "10.00", "100.00"] {
    for bend in ["left radius 100.00", "right radius 100.00", "left radius 10.00"] {
      for stated in ["", "area 9,094 sq ft", "area 10,880 sq ft", "area 1,906 sq ft"] {
        checked = survey_of("""
          parcel Lot
          {stated}
          curve left radius 9000.00 arc 100.00 chord due north 100.00
          due east {feet} to A
          curve {bend} arc 104.72 chord due south 100.00 to B
          due west {feet}
          parcel Next
          along Lot backward from B to A
          due south 100
          """)
        var listed = Shortlist()
        for index in 0..2 {
          fault = checked.faults(index).first() else continue
          legs = checked.tracings[index].legs
          changes = legs.flat_map(leg => correction.reshapings(leg, 50))
          accepted = that_mend(checked, index, changes.map(each => Correction.reshape(each)))
          likely = listed.reshapings(checked, index, fault).map(each => Correction.reshape(each))
          expect likely.filter(change => accepted.has(change)) == accepted
          if not accepted.is_empty() { kinds.add("{fault}".cut('(').0) }
        }
      }
    }
  }

  // An unfit curve, a crossing, a wrong area and an overlap were each mended.
  expect kinds.size == 4
}

// What's accepted for a parcel's first fault, which has to be the same without the shortcut.
fn mending_courses(checked: Survey, index: Size) -> List<Correction> {
  var listed = Shortlist()
  fault = checked.faults(index).first() else return []
  legs = checked.tracings[index].legs
  changes = correction.retypings(legs, checked.limits.closure())
  accepted = that_mend(checked, index, changes.map(each => Correction.retype(each)))
  likely = listed.retypings(checked, index, fault).map(each => Correction.retype(each))
  expect likely.filter(change => accepted.has(change)) == accepted
  accepted
}

test "no new course is passed over that would have mended an area" {
  var mended = 0
  for seed in 0..u64(200) {
    var rng = random.new(seed)
    side = [
      "due east",
      "curve left radius 60 arc 118.2 chord due east",
      "curve left radius 50 arc 157.1 chord due east",
    ][rng.below(3)]

    // The area is the one that it would have with this width, and no gap.
    (depth, width) = (rng.between(1, 300), feet_text(100_000 + 100 * rng.below(10)))
    calls = ["due north {depth}", "{side} _", "due south {depth}", "due west {width}"]
    start = rng.below(4)
    text = "parcel Lot\n{(calls[start..] + calls[..start]).join("\n")}\n"
    meant = area.enclosed(survey_of(text.replace("_", width)).tracings[0].legs)
    typed =
      "{text.replace("_", feet_text(100_000 + 100 * rng.below(10)))}area {meant.to_fixed(1)} sq ft"
    checked = survey_of(typed, tolerance: 1000, area_margin_percent: 0.0)
    if mending_courses(checked, 0) != [] { mended += 1 }
  }

  expect mended >= 50
}

test "no new course is passed over that would end an overlap by turning a sliver inside out" {
  base = "parcel Base\nbegin at A\ndue north 100 to B\ndue east 50\ndue south 100\ndue west 50\n"
  sliver = "parcel Sliver\nalong Base forward from A to B\ndue east 0.01\nS 0-0-50 E 100"
  expect mending_courses(survey_of(base + sliver), 1) != []
}

test "no new course is passed over that would end an overlap by leaving the neighbor no inside" {
  // Base's notch is 0.01 ft from its west side, and Lot takes in all of Base.
  text = """
    parcel Base
    begin at A
    due north 100
    due east 50.01 to B
    due south 40
    due west 50
    due south 10
    due east 50
    due south 50 to C
    due west 50.01
    parcel Lot
    along Base forward from A to B
    due east 10
    due south 100
    due west 60
    """
  expect mending_courses(survey_of(text), 1).any(change => change.place().line == 4)
}
