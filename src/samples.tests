// Helpers that the tests share.
import scan
import ./course { Course }
import ./deed { Parcel, Place }
import ./notation
import ./outline { Leg, Ratio, Tolerance }
import ./parse { Deeds }
import ./report { Report }
import ./survey { Limits, Survey }

pub fn course_of(text: Str) -> Course {
  var line = scan.new(text)
  notation.read_course(edit line)?.course else panic("not a course")
}

// Makes legs from courses and curves that are separated by semicolons, as if they were on lines 1,
// 2, 3 and so on.
pub fn legs_of(text: Str) -> List<Leg> {
  var legs = List<Leg>()
  for part in text.split(';') {
    place = Place { file: 0, line: legs.size + 1 }
    var line = scan.new(part)
    written = notation.read_written(edit line) else panic("not a course or a curve")
    legs.push(Leg { course: written.course, curve: written.curve, call: place, source: place })
  }

  legs
}

pub fn parcels_of(text: Str) -> List<Parcel> {
  var deeds = Deeds()
  deeds.read_file(0, text)
  if deeds.problems.first() is some(problem) { panic("a sample can't be read: {problem.message}") }
  deeds.parcels
}

// The limits are the command's own, unless they're given. A tolerance is in thousandths of a foot.
pub fn survey_of(
  text: Str,
  tolerance: Tolerance = 50,
  ratio: Ratio? = none,
  area_margin_percent: F64 = 0.1,
) -> Survey {
  Survey(parcels_of(text), Limits { tolerance, ratio, area_margin_percent })
}

// The report for a file that's called "deeds", with every correction unless `top` is given.
pub fn report_of(checked: Survey, top: Size = 1_000_000) -> Text {
  var printed = Report(["deeds"])
  printed.add_survey(checked, top)
  printed.text
}
