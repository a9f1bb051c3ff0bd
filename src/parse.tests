import random
import ./area
import ./course { Course, Distance }
import ./curve { Turn }
import ./samples { course_of, report_of, survey_of }
import ./subdivision { random_deeds_with_few_areas }

fn read(files: [Str]) -> Deeds {
  var deeds = Deeds()
  for index, text in files { deeds.read_file(index, text) }
  deeds
}

fn problems(files: [Str]) -> List<Text> {
  read(files).problems.map(p => "{p.place.line}:{p.column else 0}: {p.message}")
}

test "a parcel has a name, a beginning and calls" {
  deeds = read([
    "\u{feff}// A note\r\nPARCEL Lot #1\r\n\r\n begin at A\r\n N 1\u{a0}E 5 to old oak // big\r\nS 1 W 5",
  ])
  expect deeds.problems == []
  [parcel] = deeds.parcels else panic("expected one parcel")
  expect parcel.name == "Lot #1" and parcel.beginning == "A"
  expect parcel.calls == [
    Call {
      place: Place { file: 0, line: 5 },
      kind: :written(course_of("N 1 E 5"), none, "old oak"),
    },
    Call { place: Place { file: 0, line: 6 }, kind: :written(course_of("S 1 W 5"), none, none) },
  ]
}

test "a call can follow a neighbor" {
  deeds = read(["parcel 2\nAlong Lot 1 BACKWARD from iron pin to B"])
  expect deeds.parcels[0].calls[0].kind
    == :along(Reference { neighbor: "Lot 1", direction: :backward, from: "iron pin", to: "B" })
}

test "a name keeps its first spelling" {
  deeds = read(["parcel 1\nbegin at Old  Oak\nN 1 E 5 to old oak"])
  expect deeds.parcels[0].calls[0].to() == "Old Oak"
}

test "every bad line is reported, with its column" {
  text = """
    parcel Lot 1
    begin A
    N 10°75' E 5
    N 10 E 5 meters
    N 10 E 5 to
    spiral left
    begin at A
    parcel lot 1
    parcel Road to Mill
    area 1 acre
    area 2 acres
    along Lot 1 from A to B
    along Lot 1 forward from A
    """
  expect problems([text]) == [
    "2:7: expected \"at\"",
    "3:6: the minutes of a bearing go up to 59, but this is 75",
    "4:10: unexpected \"meters\"",
    "5:12: expected the name of a corner",
    "6:1: expected a bearing, \"curve\", \"along\", \"begin at\", \"area\" or \"parcel\"",
    "7:1: a parcel begins once, before its first call",
    "8:8: Lot 1 is already described",
    "9:13: unexpected \"to Mill\"",
    "11:1: the area is already stated",
    "12:13: expected \"forward\" or \"backward\"",
    "13:27: expected \"to\"",
  ]
}

test "a curve needs all of its parts, in order" {
  text = """
    parcel Lot 1
    curve radius 25 arc 39.27 chord S 45 E 35.36
    curve left
    curve left arc 39.27 radius 25 chord S 45 E 35.36
    curve left radius 25 chord S 45 E 35.36
    curve left radius 25 arc 39.27 S 45 E 35.36
    curve left radius 25 arc 39.27 chord 35.36
    curve left radius 25 arc 39.27 chord S 45 E
    curve left radius 0 arc 39.27 chord S 45 E 35.36
    curve left radius 25 arc 39.27, chord S 45 E 35.36
    curve left radius 25 arc 39.27 chord S 45 E 35.36 delta 90
    """
  expect problems([text]) == [
    "2:7: expected \"left\" or \"right\"",
    "3:11: expected \"radius\"",
    "4:12: expected \"radius\"",
    "5:22: expected \"arc\"",
    "6:32: expected \"chord\"",
    "7:38: expected the bearing of the chord",
    "8:44: expected a distance in feet, with up to three decimals",
    "9:19: a distance has to be over 0 and under 100,000,000 feet",
    "10:26: expected a distance in feet, with up to three decimals",
    "11:51: unexpected \"delta 90\"",
  ]
}

expect problems(["parcel 1\nalong Lot 2 backward, from A to B"])
  == ["2:21: unexpected mark after \"backward\""]

test "a parcel doesn't run on into the next file" {
  expect problems(["parcel 1", "N 1 E 5"])
    == ["1:1: expected a heading such as \"parcel Lot 1\" before this"]
}

test "a line in another encoding is reported" {
  var deeds = Deeds()
  deeds.read_file(0, concat(["parcel 1\nN 1", [0xb0], " E 5"]))
  expect deeds.problems
    == [Problem { place: Place { file: 0, line: 2 }, message: "this line isn't UTF-8 text" }]
}

test "a line break of another kind can't hide a statement in a name or a comment" {
  mark = each("\r", "\u{b}", "\u{c}", "\u{85}", "\u{2028}", "\u{2029}")
  expect problems(["parcel 1\nN 1 E 5 {each("to oak", "// 1902")}{mark}area 5 acres"])
    == ["2:0: this line has a carriage return or another break inside it"]
}

expect problems(["parcel 1\r\r\n\rN 1 E 5 // 1902\u{c}\r\n"]) == []

test "any text can be read without a crash" (text: Text) { _ = read(["parcel 1\n{text}"]) }

// Each is a line of a file. `stray` has something left over at its end.
type Statement =
  | heading
  | beginning
  | area
  | course(Course, has_corner: Bool)
  | curve(Turn, radius: Distance, arc: Distance, Course, has_corner: Bool)
  | reference(Direction)
  | comment
  | blank
  | stray(Course)

fn curve_text(turn: Turn, radius: Distance, arc: Distance) -> Text {
  "curve {turn.name} radius {course.feet_text(radius)} arc {course.feet_text(arc)} chord "
}

// Its numbers and names come from the line's number, so that no two lines say the same.
fn Statement.text(self, number: Int) -> Text {
  match self {
    :heading => "parcel Lot {number}"
    :beginning => "begin at pin {number}"
    :area => "area {number} acres"
    :course(written, has_corner) => "{written}{if has_corner { " to pin {number}" } else { "" }}"
    :curve(turn, radius, arc, chord, has_corner) => {
      curve_text(turn, radius, arc) + Statement.course(chord, has_corner).text(number)
    }
    :reference(direction) => "along Lot {number} {direction.name} from pin {number} to oak {number}"
    :comment => "// N 1 E {number}"
    :blank => " \t"
    :stray(written) => "{written} {number}"
  }
}

// Writes out again all that was read, each with the line of its parcel's heading.
fn statements_in(deeds: Deeds) -> List<(Int, Text)> {
  var found = List<(Int, Text)>()
  for parcel in deeds.parcels {
    var texts: List<Text> = ["parcel {parcel.name}"]
    if parcel.beginning is some(name) { texts.push("begin at {name}") }
    if parcel.area is some(stated) { texts.push("area {stated.figure}") }
    for call in parcel.calls {
      texts.push(match call.kind {
        :written(written, bend, to) => {
          start = bend.map(each => curve_text(each.turn, each.radius, each.arc)) else ""
          "{start}{written}{to.map(name => " to {name}") else ""}"
        }
        :along(way) => "along {way.neighbor} {way.direction.name} from {way.from} to {way.to}"
      })
    }

    found += texts.map(text => (parcel.place.line, text))
  }

  found
}

type Statements = List<Statement> where it.size <= 30

test "each line is kept as it was typed, under its own heading, or else reported" (
  statements: Statements,
) {
  var lines: List<Text> = ["parcel First"]
  for statement in statements { lines.push(statement.text(lines.size + 1)) }
  deeds = read([lines.join("\n")])
  var kept = statements_in(deeds), heading = 1
  for at, statement in statements {
    number = at + 2
    is_reported = deeds.problems.any(problem => problem.place.line == number)
    if statement is :heading { heading = number }
    match statement {
      :comment | :blank => expect not is_reported
      :stray(_) => expect is_reported
      :beginning | :area => expect is_reported != kept.has((heading, lines[at + 1]))
      :heading | :course(_, _) | :curve(_, _, _, _, _) | :reference(_) => {
        expect not is_reported
        _ = kept.remove(kept.find((heading, lines[at + 1])) else panic("line {number} is lost"))
      }
    }
  }
}

// Either could be lost in a name without making the outline fail.
test "an area or a beginning that's run on to another statement is reported" (
  first: Statement,
  figure: area.Stated,
) {
  if first is :comment | :blank { return }
  second = each("area {figure}", "AREA {figure} more or less", "Begin at pin 3")
  line = "{first.text(2)}{each(" ", "\t", ",", "; ", " (", " - ", "—")}{second}"
  expect read(["parcel First\n{line}"]).problems.map(problem => problem.place.line) == [2]
}

test "a name may only look like a statement" {
  name = each("Common Area 2", "Subarea 5 acres", "North 40 Acres", "N2 E2 Sec 5", "Begin Farm")
  deeds = read(["parcel {name}\nN 1 E 5 to {name}"])
  expect deeds.problems == []
  expect deeds.parcels[0].name == name and deeds.parcels[0].calls[0].to() == name
}

// What a typist may leave after a name.
fn random_ending(edit rng: random.Rng) -> Text {
  pieces = [",", ";", ".", ",", ";", ".", " ", "\t", "\u{a0}", "\u{2009}"]
  var ending = ""
  for _ in 0..rng.below(5) { ending += pieces[rng.below(pieces.size)] }
  ending
}

test "marks at the ends of names change nothing in the report" (seed: u64) {
  var rng = random.new(seed), marked = List<Text>()
  lines = random_deeds_with_few_areas(edit rng, 0.08)
  for line in lines {
    var text = "", previous = ""
    for word in line.words() {
      // The generator's names are like "Lot 1" and "P12".
      ends_a_name = previous == "Lot" or word.starts_with("P")
      text += "{word}{if ends_a_name { random_ending(edit rng) } else { "" }} "
      previous = word
    }

    marked.push(text)
  }

  expect report_of(survey_of(marked.join("\n"))) == report_of(survey_of(lines.join("\n")))
}

test "marks at the end of a name don't change what it is, or whether its line can be read" {
  line = each(
    "parcel _",
    "begin at _",
    "N 1 E 5 to _ // a note",
    "curve left radius 9 arc 5 chord N 1 E 5 to _",
    "along _ forward from A to B",
    "along L backward from _ to B",
    "along L forward from A to _",
  )
  name = each("", "oak", "no. 4, rebar", ";é", "first", "Road to", "forward", "area 5 ac")
  plain = read(["parcel First\n{line.replace("_", name)}"])
  marked = read(["parcel First\n{line.replace("_", name + each(",", ";", ".", " .;\t, "))}"])
  expect marked.problems.map(problem => problem.place) == plain.problems.map(each => each.place)
  if plain.problems.is_empty() { expect marked.parcels == plain.parcels }
}

const odd_spaces = "\u{a0}\u{1680}\u{2000}\u{2001}\u{2002}\u{2003}\u{2004}\u{2005}\u{2006}\u{2007}"
  + "\u{2008}\u{2009}\u{200a}\u{202f}\u{205f}\u{3000}"

const invisibles = "\u{200b}\u{200c}\u{200d}\u{2060}\u{feff}"

// The same text to the eye, as a word processor might have it.
fn as_pasted(edit rng: random.Rng, text: Str) -> Text {
  var pasted = ""
  for c in text.chars {
    look_alikes = match c {
      '\'' => "'‘’".char_list()
      '"' => "\"“”".char_list()
      ' ' => odd_spaces.char_list()
      else => [c]
    }

    pasted.push_char(look_alikes[rng.below(look_alikes.size)])
    if rng.chance(0.2) { pasted.push_char(invisibles.char_list()[rng.below(5)]) }
  }

  pasted
}

test "curly quotes, odd spaces and invisible characters change no verdict or correction" (
  seed: u64,
) {
  var rng = random.new(seed), pasted = List<Text>()
  lines = random_deeds_with_few_areas(edit rng, 0.08)
    .map(line => line.replace("Lot ", "Ann's \"lot\" ").replace(" P", " O'Day \"pin\" "))

  // A bearing has its own rules for quotes, so it's left as it is.
  for line in lines {
    start = if line.contains("°") { line.cut_text(" to ").0.size } else { 0 }
    pasted.push(line[..start] + as_pasted(edit rng, line[start..]))
  }

  // A name is printed with the quotes that it was first given.
  straight =
    report_of(survey_of(pasted.join("\n"))).replace("‘", "'").replace("’", "'").replace("“", "\"")
  expect straight.replace("”", "\"") == report_of(survey_of(lines.join("\n")))
}

test "odd spaces and invisible characters don't change whether a line can be read" (seed: u64) {
  var rng = random.new(seed)
  for name in ["", ";", "oak.", "Road to Mill", "Road to.", "oak area 5 ac", "oak // to"] {
    line = "N 1 E 5 to {name}"
    pasted = read(["parcel First\n{as_pasted(edit rng, line)}"])
    plain = read(["parcel First\n{line}"])
    expect pasted.problems.map(each => each.message) == plain.problems.map(each => each.message)
    expect pasted.parcels == plain.parcels
  }
}

test "a column counts the invisible characters before it" {
  expect problems(["parcel \u{200b}Old\u{2009}Ro\u{2060}ad \u{feff}to Mill"])
    == ["1:20: unexpected \"to Mill\""]
}

test "names that differ by a prime, a dash or another look-alike are different names" {
  other = each("O′Day 1-A", "O`Day 1-A", "OʼDay 1-A", "O'Day 1–A", "O'Day 1-А", "O'D\u{ad}ay 1-A")
  expect problems(["parcel O'Day 1-A\nparcel {other}"]) == []
}
