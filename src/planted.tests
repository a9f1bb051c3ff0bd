// Plants a slip in the text of two sound deeds, and judges the printed report by a plain model,
// which works on the text with ordinary trigonometry and shares no code with the checker.
import ./outline { Ratio }
import ./samples { report_of, survey_of }

type Radius = Int where 40 <= it <= 900
type Degrees = Int where 0 <= it < 360
type Digit = Int where 0 <= it <= 9

type Typo =
  | swap(u8)
  | mistype(u8, Digit)
  | drop(u8)
  | insert(u8, Digit)
  | lose_point
  | move_point(u8)
  | swap_degrees_and_minutes
  | swap_minutes_and_seconds
  | flip_pole
  | flip_side
  | flip_both

// Writes a call in the form "N 12 34 56 E 78.90".
fn call_between(from: (F64, F64), to: (F64, F64)) -> Text {
  (east, north) = (to.0 - from.0, to.1 - from.1)
  seconds =
    (east.abs().atan2(north.abs()).to_degrees() * 3600.0).round().to_int() else panic("finite")
  angle = [seconds / 3600, seconds / 60 % 60, seconds % 60].map(part => part.zero_pad(2)).join(" ")
  pole = if north < 0.0 { "S" } else { "N" }
  side = if east < 0.0 { "W" } else { "E" }
  "{pole} {angle} {side} {east.hypot(north).to_fixed(2)}"
}

// The east and north that a call moves, or none if it isn't a valid call.
fn movement(call: Str) -> (F64, F64)? {
  [pole, d, m, s, side, feet] = call.words().list() else return none
  (degrees, minutes, seconds) = (try d.to_float(), try m.to_float(), try s.to_float())
  distance = try feet.to_float()
  angle = degrees + minutes / 60.0 + seconds / 3600.0
  if angle > 90.0 or minutes >= 60.0 or seconds >= 60.0 or distance == 0.0 { return none }
  east = distance * angle.to_radians().sin()
  north = distance * angle.to_radians().cos()
  (if side == "E" { east } else { -east }, if pole == "N" { north } else { -north })
}

// Calls 0 to 4 go around the lot. The annex follows calls 1 and 0 backward, and adds calls 5 and 6.
const lot_signs = [1.0, 1.0, 1.0, 1.0, 1.0, 0.0, 0.0]
const annex_signs = [-1.0, -1.0, 0.0, 0.0, 0.0, 1.0, 1.0]
const rerouted_annex_signs = [0.0, 0.0, 1.0, 1.0, 1.0, 1.0, 1.0]
const call_lines = [3, 4, 5, 6, 7, 10, 11]

fn deeds(calls: [Text]) -> Text {
  "parcel Lot\nbegin at A\n{calls[0]}\n{calls[1]} to C\n{calls[2..5].join("\n")}\n"
    + "parcel Annex\nalong Lot backward from C to A\n{calls[5..].join("\n")}"
}

fn model_gap(calls: [Text], signs: [F64]) -> F64 {
  var east = 0.0, north = 0.0
  for at, call in calls {
    moved = movement(call) else panic("not a valid call: {call}")
    east += signs[at] * moved.0
    north += signs[at] * moved.1
  }

  east.hypot(north)
}

fn sound_calls(radii: [Radius; 5], turn: Degrees) -> List<Text> {
  points = List.filled_by(6, at => {
    (radius, step) = if at < 5 { (radii[at], at) } else { (4000, 1) }
    angle = F64(turn + 72 * step).to_radians()
    (F64(radius) * angle.sin(), F64(radius) * angle.cos())
  })

  [(0, 1), (1, 2), (2, 3), (3, 4), (4, 0), (0, 5), (5, 2)].map(
    ((from, to)) => call_between(points[from], points[to])
  )
}

fn exchanged(text: Str, one: Str, other: Str) -> Text {
  if text.contains(one) { text.replace(one, other) } else { text.replace(other, one) }
}

fn with_typo(call: Str, typo: Typo) -> Text {
  var bytes = copy call.bytes
  places = List.filled_by(bytes.size, at => at).filter(at => bytes[at].is_digit())
  match typo {
    :swap(choice) => {
      at = places[Int(choice) % (places.size - 1)]
      next = if bytes[at + 1] == '.' { at + 2 } else { at + 1 }
      if bytes[next].is_digit() { bytes.swap(at, next) }
    }
    :mistype(choice, digit) => bytes[places[Int(choice) % places.size]] = '0' + u8(digit)
    :drop(choice) => _ = bytes.remove(places[Int(choice) % places.size])
    :insert(choice, digit) => bytes.insert(places[Int(choice) % places.size], '0' + u8(digit))
    :lose_point => return call.replace(".", "")
    :move_point(choice) => {
      _ = bytes.remove(bytes.size - 3)
      bytes.insert(bytes.size - 1 - Int(choice) % 3, '.')
    }
    :swap_degrees_and_minutes => return "{call[..2]}{call[5..8]}{call[2..5]}{call[8..]}"
    :swap_minutes_and_seconds => return "{call[..5]}{call[8..11]}{call[5..8]}{call[11..]}"
    :flip_pole => return exchanged(call, "N", "S")
    :flip_side => return exchanged(call, "E", "W")
    :flip_both => return exchanged(exchanged(call, "N", "S"), "E", "W")
  }

  bytes.into_text() else panic("it's ASCII")
}

const reroute = "     change backward to forward along Lot"

// The calls as they'd be after each new course that's printed under a parcel.
fn corrected_versions(printed: Str, parcel: Str, calls: [Text]) -> List<List<Text>> {
  var versions = List<List<Text>>(), is_inside = false
  lines = printed.lines()
  for at, line in lines {
    if not line.starts_with(" ") { is_inside = line.contains(": {parcel}: ") }
    if not (is_inside and line.starts_with("     change ")) { continue }
    if line == reroute { continue }
    number = lines[at - 1].split(':').get(1)?.to_int() else panic("no line number")
    new = line.cut_text(" to ").1 else panic("no new course")
    var version = copy calls
    version[call_lines.find(number) else panic("not a call")] =
      new.replace("°", " ").replace("'", " ").replace("\"", "")
    versions.push(version)
  }

  versions
}

// With a tolerance of 0.05, gaps round down up to 0.0505. The model's own rounding is left a little
// room on each side of that.
const surely_closed = 0.05049
const surely_open = 0.05051

// With a ratio, a gap is judged by the way around, once each has been rounded as it's printed.
fn meets(ratio: Ratio, feet: F64, gap: F64) -> Bool {
  thousandths = (gap * 1000.0).round()
  thousandths == 0.0 or feet * 1000.0 / thousandths >= F64(ratio) - 0.5
}

// Whether the calls close, or none if that's too near for the model to tell.
fn model_closes(calls: [Text], signs: [F64], ratio: Ratio?) -> Bool? {
  gap = model_gap(calls, signs)
  least = ratio else {
    return if gap < surely_closed { true } else if gap > surely_open { false } else { none }
  }

  var feet = 0.0
  for at, call in calls {
    feet += signs[at].abs() * (call.words().last()?.to_float() else panic("no distance"))
  }

  at_worst = meets(least, feet - 1e-6, gap + 1e-5)
  if at_worst == meets(least, feet + 1e-6, max(gap - 1e-5, 0.0)) { at_worst } else { none }
}

fn check_planted(sound: [Text], victim: Size, typo: Typo, ratio: Ratio? = none) {
  var calls = copy sound
  calls[victim] = with_typo(sound[victim], typo)
  if movement(calls[victim]) is none { return }

  report = report_of(survey_of(deeds(calls), ratio: ratio))
  if report.contains(reroute) {
    expect model_closes(calls, rerouted_annex_signs, ratio) != false
  }

  for (parcel, signs) in [("Lot", lot_signs), ("Annex", annex_signs)] {
    versions = corrected_versions(report, parcel, calls)
    closes = model_closes(calls, signs, ratio)
    if closes == true {
      // A ratio can let a slip through that's large enough to make the annex cross itself.
      crosses = ratio is not none and report.contains("{parcel}: crosses itself")
      expect report.contains("{parcel}: ok") or crosses
    }

    if closes == false {
      expect report.contains("{parcel}: doesn't close")
      expect versions.any(version => is_same_line(version[victim], sound[victim]))
    }

    for version in versions {
      expect model_closes(version, signs, ratio) != false
      for other in [lot_signs, annex_signs] {
        if model_closes(calls, other, ratio) == true {
          expect model_closes(version, other, ratio) != false
        }
      }
    }
  }
}

// Due north can be written N 00 00 00 E or N 00 00 00 W.
fn is_same_line(one: Str, other: Str) -> Bool {
  (some(a), some(b)) = (movement(one), movement(other)) else return false
  (a.0 - b.0).hypot(a.1 - b.1) < 1e-7
}

test "a planted slip is suggested, and every suggestion closes and opens nothing" (
  radii: [Radius; 5],
  turn: Degrees,
  victim: u8,
  typo: Typo,
) {
  check_planted(sound_calls(radii, turn), Int(victim) % 7, typo)
}

// Sound calls are rounded to the hundredth, so the smallest lot may be no better than 1 in 8,000.
type UsualRatio = Int where 100 <= it <= 8000

test "with a ratio, a planted slip is suggested, and every suggestion closes and opens nothing" (
  radii: [Radius; 5],
  turn: Degrees,
  victim: u8,
  typo: Typo,
  ratio: UsualRatio,
) {
  check_planted(sound_calls(radii, turn), Int(victim) % 7, typo, ratio)
}

test "a slip in any digit of any call of one pair of deeds is suggested" {
  sound = sound_calls([310, 127, 480, 95, 266], 17)
  for victim in 0..7 {
    for choice in 0..u8(12) {
      typos: List<Typo> = [:swap(choice), :mistype(choice, 1), :drop(choice), :insert(choice, 2)]
      for typo in typos { check_planted(sound, victim, typo) }
    }
  }
}

test "a slip in the point, the letters or the angle's parts of any call is suggested" {
  typo: Typo = each(
    :lose_point,
    :move_point(0),
    :move_point(2),
    :swap_degrees_and_minutes,
    :swap_minutes_and_seconds,
    :flip_pole,
    :flip_side,
    :flip_both,
  )
  for victim in 0..7 {
    check_planted(sound_calls([310, 127, 480, 95, 266], 17), victim, typo)
  }
}

test "a slip that's too small to open the lot may open the annex" {
  check_planted(sound_calls([55, 240, 40, 60, 50], 0), 0, :insert(9, 0))
}
