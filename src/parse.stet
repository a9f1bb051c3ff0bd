// Reads deed files, which have one statement on each line.
import scan { Scanner }
import unicode
import ./deed { Call, Parcel, Place, Problem, Reference, StatedArea }
import ./follow { Direction }
import ./notation { Misread, Written, eat_keyword, expect_keyword, misread, next_offset }

// These end a name, so they can't be part of one.
const reserved_words: List<Text> = ["to", "from", "forward", "backward"]

const blanks = ascii_set(" \t\r")

// The first spelling of each name, by its key.
type Spellings { by_key: Map<Text, Text> = Map() }

// Names that have the same key are one name.
fn key_of(name: Str) -> Text {
  straight = name.replace("‘", "'").replace("’", "'").replace("“", "\"").replace("”", "\"")
  unicode.name_key(straight)
}

// The keyword of an area or a beginning, if the text starts with one. A course isn't looked for,
// since names such as "N2 E2" are usual, and an outline that lacks one doesn't close.
fn leading_statement(text: Str) -> Text? {
  var line = scan.new(text)
  if eat_keyword(edit line, ["begin"]) {
    return if eat_keyword(edit line, ["at"]) { "begin at" } else { none }
  }

  if not eat_keyword(edit line, ["area"]) { return none }
  _ = notation.read_area(edit line) catch _ { return none }
  "area"
}

// A name runs to the end of its line, so a statement that came after it would never be checked.
fn refuse_hidden_statement(line: Scanner) {
  rest = line.rest
  for at, byte in rest.bytes {
    starts_a_word = byte.is_letter() and (at == 0 or not rest[at - 1].is_letter())
    if starts_a_word and leading_statement(rest[at..]) is some(keyword) {
      fail Misread { at: line.offset() + at, message: "\"{keyword}\" needs a line of its own" }
    }
  }
}

// Deeds end their calls with punctuation, and typists copy it.
fn without_end_marks(text: Str) -> Str {
  var size = 0, kept = 0
  for c in text.chars {
    size += c.utf8_size()
    if not (c is ',' | ';' | '.' or c.is_space()) { kept = size }
  }

  text[..kept]
}

// Reads the words up to a reserved one or the end of the line.
fn Spellings.read_name(edit self, edit line: Scanner, kind: Str) -> Text {
  refuse_hidden_statement(line)
  at = next_offset(edit line)
  var words = List<Text>()
  while line.skip_to_token() is not none {
    var ahead = line
    word = ahead.eat_until_one_of(blanks)
    if reserved_words.has(word.lower_ascii()) { break }
    words.push(word)
    line = ahead
  }

  spelled = words.join(" ")
  name = without_end_marks(spelled)
  last_word = name.words().last() else fail Misread { at, message: "expected the name of a {kind}" }
  if reserved_words.has(last_word.lower_ascii()) {
    mark = at + without_end_marks(line.text_since(at)).size
    fail Misread { at: mark, message: "unexpected mark after \"{last_word}\"" }
  }

  @by_key.get_or_insert(key_of(name), name)
}

// There are two ways around a neighbor, and both close, so neither is assumed.
fn read_direction(edit line: Scanner) -> Direction {
  for direction in Direction.all {
    if eat_keyword(edit line, [direction.name]) { return direction }
  }

  fail misread(edit line, "expected \"forward\" or \"backward\"")
}

// All that has been read. If there are problems, the parcels are incomplete.
pub type Deeds {
  pub readonly parcels: List<Parcel> = [],
  pub readonly problems: List<Problem> = [],
  parcel_names: Spellings = Spellings {},
  corner_names: Spellings = Spellings {},
  described: Set<Text> = Set(),
}

pub fn Deeds.new() -> Deeds { Deeds {} }

fn Deeds.read_heading(edit self, edit line: Scanner, place: Place) {
  // The parcel is added first, so that a bad heading doesn't give its calls to the one before.
  @parcels.push(Parcel { name: "", place })
  at = next_offset(edit line)
  name = @parcel_names.read_name(edit line, "parcel")
  if not @described.add(name) { fail Misread { at, message: "{name} is already described" } }
  @parcels[@parcels.size - 1].name = name
}

fn Deeds.read_statement(edit self, edit line: Scanner, place: Place) {
  at = next_offset(edit line)
  if eat_keyword(edit line, ["parcel"]) { return @read_heading(edit line, place) }
  if not (@parcels.last() is some(last) and last.place.file == place.file) {
    fail Misread { at, message: "expected a heading such as \"parcel Lot 1\" before this" }
  }

  edit parcel = @parcels[@parcels.size - 1]
  if eat_keyword(edit line, ["begin"]) {
    if parcel.beginning is not none or not parcel.calls.is_empty() {
      fail Misread { at, message: "a parcel begins once, before its first call" }
    }

    expect_keyword(edit line, "at")
    parcel.beginning = @corner_names.read_name(edit line, "corner")
  } else if eat_keyword(edit line, ["area"]) {
    if parcel.area is not none { fail Misread { at, message: "the area is already stated" } }
    parcel.area = StatedArea { place, figure: notation.read_area(edit line) }
  } else if notation.read_written(edit line) is some(Written { course, style, curve }) {
    var to: Text? = none
    if eat_keyword(edit line, ["to"]) { to = @corner_names.read_name(edit line, "corner") }
    parcel.calls.push(Call { place, kind: :written(course, curve, to), style })
  } else if eat_keyword(edit line, ["along"]) {
    neighbor = @parcel_names.read_name(edit line, "parcel")
    direction = read_direction(edit line)
    expect_keyword(edit line, "from")
    from = @corner_names.read_name(edit line, "corner")
    expect_keyword(edit line, "to")
    to = @corner_names.read_name(edit line, "corner")
    parcel.calls.push(Call { place, kind: :along(Reference { neighbor, direction, from, to }) })
  } else {
    fail Misread {
      at,
      message: "expected a bearing, \"curve\", \"along\", \"begin at\", \"area\" or \"parcel\"",
    }
  }
}

fn Deeds.read_line(edit self, text: Str, place: Place) {
  var line = scan.new(text)
  if line.skip_to_token() is none { return }
  @read_statement(edit line, place)
  if line.skip_to_token() is not none {
    fail misread(edit line, "unexpected \"{line.rest.trim()}\"")
  }
}

fn is_line_break(c: Char) -> Bool {
  c is '\r' | '\u{b}' | '\u{c}' | '\u{85}' | '\u{2028}' | '\u{2029}'
}

fn is_invisible(c: Char) -> Bool { c is '\u{200b}'..='\u{200d}' | '\u{2060}' | '\u{feff}' }

// A line as its typist sees it. Pasted text has odd spaces, and characters that don't show.
fn as_seen(line: Str) -> Text {
  if line.is_ascii() { return line }
  var seen = ""
  for c in line.chars {
    if is_invisible(c) { continue }
    seen.push_char(if c.is_space() and c != '\t' and not is_line_break(c) { ' ' } else { c })
  }

  seen
}

// The column in a line of the character that's seen after `count` others.
fn column_after(line: Str, count: Size) -> Size {
  var column: Size = 1, seen = 0
  for c in line.chars {
    if not is_invisible(c) { seen += 1 }
    if seen > count { break }
    column += 1
  }

  column
}

// Adds a file's parcels, and a problem for each line that can't be read.
pub fn Deeds.read_file(edit self, file: Size, contents: [u8]) {
  without_mark = contents.strip_prefix("\u{feff}") else contents
  for index, bytes in without_mark.split('\n').list() {
    place = Place { file, line: index + 1 }
    whole = bytes.utf8() else {
      @problems.push(Problem { place, message: "this line isn't UTF-8 text" })
      continue
    }

    // An editor shows what follows as a new line, but it would pass for part of a name or a
    // comment.
    if unicode.trim(whole).chars.any(c => is_line_break(c)) {
      message = "this line has a carriage return or another break inside it"
      @problems.push(Problem { place, message })
      continue
    }

    seen = as_seen(whole)
    text = seen.cut_text("//").0
    @read_line(text, place) catch e {
      column = column_after(whole, text[..e.at].char_count())
      @problems.push(Problem { place, column, message: e.message })
    }
  }
}
