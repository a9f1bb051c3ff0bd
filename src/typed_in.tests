// Types each printed correction into the text of the deeds, and checks all the parcels again.
import random
import ./area
import ./corners
import ./course { Style, feet_text }
import ./deed { Place }
import ./outline { Ratio, Tolerance }
import ./samples { course_of, report_of, survey_of }
import ./subdivision { random_deeds, random_deeds_with_few_areas }
import ./survey { Survey }

fn is_resolved(checked: Survey, index: Size) -> Bool { checked.tracings[index].problems.is_empty() }

fn is_closed(checked: Survey, index: Size) -> Bool {
  is_resolved(checked, index)
    and outline.closes(checked.tracings[index].legs, checked.limits.closure())
}

fn is_ok(checked: Survey, index: Size) -> Bool {
  is_resolved(checked, index) and checked.faults(index).is_empty()
}

// A correction, as the report words it. `at` counts lines from 0.
data Printed { at: Size, slip: Text, typed: Text, meant: Text, outcome: Text }

fn Printed.is_reroute(self) -> Bool { @typed == "forward" or @typed == "backward" }

fn Printed.is_reshape(self) -> Bool {
  ["curve ", "radius ", "arc "].any(part => @typed.starts_with(part))
}

// The corrections under each parcel.
fn printed_corrections(checked: Survey) -> List<List<Printed>> {
  var found = List.filled(checked.parcels.size, List<Printed>()), index = 0
  report = report_of(checked)
  lines = report.lines()
  for row, line in lines {
    if line.starts_with("deeds:") {
      name = line.split_text(": ").list()[1]
      index = checked.parcels.find_where(parcel => parcel.name == name) else panic("no such lot")
    }

    change = line.strip_prefix("     change ") else continue
    [_, number, slip] = lines[row - 1].split(':').list() else panic("no line number")
    [typed, meant] = change.cut_text(" along ").0.split_text(" to ").list() else panic("no change")
    at = (number.to_int() else panic("not a number")) - 1
    found[index].push(Printed { at, slip: slip.trim(), typed, meant, outcome: lines[row + 1] })
  }

  found
}

fn typed_in(lines: [Text], at: Size, typed: Str, meant: Str) -> List<Text> {
  var changed = copy lines
  changed[at] = lines[at].replace(typed, meant)
  changed
}

// Whether a parcel that passed has come to cross itself or to miss its area.
fn spoils_any(before: Survey, after: Survey) -> Bool {
  for index in 0..before.parcels.size {
    if is_ok(before, index)
        and after.faults(index).any(each => each is :crosses(_) | :wrong_area(_, _)) {
      return true
    }
  }

  false
}

// Whether two parcels disagree, whatever the others do.
fn disagree(checked: Survey, index: Size, other: Size) -> Bool {
  var closed = corners.CornersByParcel()
  closed.add(other, checked.tracings[other].legs)
  atlas = corners.Atlas(closed)
  atlas.disagreement(index, checked.tracings[index].legs, checked.limits.tolerance) is not none
}

// A correction warns of a disagreement just if it leaves one with a neighbor that closed already.
fn check_warning_of_dispute(before: Survey, after: Survey, index: Size, printed: Printed) {
  var rivals = List<Text>()
  for other, parcel in before.parcels {
    if is_closed(before, other) and disagree(after, index, other) { rivals.push(parcel.name) }
  }

  match printed.outcome.cut_text("but disagrees with ").1 {
    some(rest) => expect rivals.has(rest.cut(',').0)
    none => expect rivals == []
  }
}

fn check_correction(lines: [Text], before: Survey, index: Size, printed: Printed) {
  expect lines[printed.at].contains(printed.typed)
  changed = typed_in(lines, printed.at, printed.typed, printed.meant)
  after = survey_of(changed.join("\n"), before.limits.tolerance, before.limits.ratio)
  expect is_closed(after, index)
  if is_closed(before, index) {
    // A neighbor that had no closed outline until now couldn't be compared with.
    for fault in after.faults(index) {
      expect fault is :disagrees(dispute) and not is_closed(before, dispute.neighbor)
    }
  }

  if printed.is_reshape() {
    expect not spoils_any(before, after)

    // Only with a ratio can an arc close an outline, its own or a neighbor's.
    if before.limits.ratio is none { expect is_ok(after, index) }
  }

  expect printed.outcome.count("but a curve doesn't fit")
    == after.faults(index).count(fault => fault is :unfit(_))

  overlapped = after.faults(index).filter_map(fault => {
    if fault is :overlaps(call) { "but overlaps {call.reference.neighbor}" } else { none }
  })

  said = printed.outcome.split_text(", ").filter(part => part.contains("overlaps"))
  expect said.join(", ") == overlapped.join(", ")

  check_warning_of_dispute(before, after, index, printed)
  place = Place { file: 0, line: printed.at + 1 }
  for other, parcel in before.parcels {
    if other == index or not is_resolved(before, other) { continue }
    if is_closed(before, other) {
      expect is_closed(after, other)
      if printed.is_reroute() and not before.tracings[index].lent.has(place) {
        expect after.tracings[other].legs == before.tracings[other].legs
      }
    }

    expect printed.outcome.contains("also closes {parcel.name}")
      == (is_closed(after, other) and not is_closed(before, other))
  }
}

// README.md's kinds of slip, from the most telling to the least.
const kinds: List<List<Text>> = [
  [
    "reversed direction",
    "east and west mixed up",
    "north and south mixed up",
    "wrong direction",
    "left and right mixed up",
  ],
  ["swapped digits", "misplaced decimal point", "swapped parts of the angle"],
  ["one wrong digit"],
  ["an extra digit", "a dropped digit"],
]

// What README.md says that corrections are ordered by, as it's printed.
fn Printed.standing(self) -> (Bool, Int, Int, Int, F64) {
  kind = kinds.find_where(names => names.has(@slip)) else panic("an unknown slip")
  gap = @outcome.words().get(2)?.to_float() else 0.0
  crosses = @outcome.contains("but crosses")
  (crosses, @outcome.count(", but "), -@outcome.count("also closes"), kind, gap)
}

// Rule 5.
fn opens_none(before: Survey, after: Survey) -> Bool {
  for index in 0..before.parcels.size {
    if is_closed(before, index) and not is_closed(after, index) { return false }
  }

  true
}

// Swaps the direction of each of a failed parcel's calls, and expects to be told of those that
// help.
fn check_no_swap_is_missed(lines: [Text], before: Survey, index: Size, printed: [Printed]) {
  for call in before.parcels[index].calls {
    :along(reference) = call.kind else continue
    neighbor = before.parcels.find_where(each => each.name == reference.neighbor) else continue
    (at, typed) = (call.place.line - 1, reference.direction)
    changed = typed_in(lines, at, typed.name, typed.opposite().name)
    after = survey_of(changed.join("\n"), before.limits.tolerance, before.limits.ratio)
    needs_area = not is_closed(before, index) or before.faults(index) is [:unfit(_)]
    is_confirmed =
      is_ok(after, index) and (not needs_area or before.parcels[index].area is not none)
    helps = is_confirmed
      or (not is_closed(before, index) and is_closed(after, index) and is_closed(before, neighbor))

    if helps and opens_none(before, after) { expect printed.any(each => each.at == at) }
  }
}

// Whether a parcel is told that a call comes to a corner twice, or that it has too few lines.
fn is_misrouted(checked: Survey, index: Size) -> Bool {
  checked.tracings[index].problems.any(
    problem => problem.message.starts_with("going ") or problem.message.contains("needs at least")
  )
}

// Returns the corrections that were tried.
fn check_corrections(lines: [Text], tolerance: Tolerance, ratio: Ratio? = none) -> List<Printed> {
  before = survey_of(lines.join("\n"), tolerance, ratio)
  corrections = printed_corrections(before)
  for index, list in corrections {
    expect list.map(printed => printed.standing()).is_sorted()
    for printed in list { check_correction(lines, before, index, printed) }
    if (is_resolved(before, index) and not is_ok(before, index)) or is_misrouted(before, index) {
      check_no_swap_is_missed(lines, before, index, list)
    } else {
      expect list == []
    }
  }

  corrections.flat_map(list => list)
}

fn random_line_with(edit rng: random.Rng, lines: [Text], part: Str) -> Size? {
  rng.choice(List.filled_by(lines.size, at => at).filter(at => lines[at].contains(part)))
}

test "lots that were typed without a slip are all ok" (seed: u64) {
  var rng = random.new(seed)
  checked = survey_of(random_deeds(edit rng, 0.0).join("\n"), tolerance: 100)
  for index in 0..checked.parcels.size { expect is_ok(checked, index) }
}

test "a correction that's typed in closes its outline, and opens no other" {
  set_time_limit(120s)
  var tried = List<Printed>()
  for seed in 0..u64(1500) {
    var rng = random.new(seed)
    tried += check_corrections(random_deeds(edit rng, 0.08), [8, 50][rng.below(2)])
  }

  // These show that the generator still reaches each kind.
  expect tried.count(printed => printed.typed == "forward") >= 10
  expect tried.count(printed => printed.typed == "backward") >= 10
  expect tried.count(printed => printed.outcome.contains("also closes")) >= 10
}

test "a correction that's typed in leaves an overlap just if it said that it would" {
  set_time_limit(120s)
  var tried = List<Printed>()
  for seed in 0..u64(1500) {
    var rng = random.new(seed)
    tried += check_corrections(random_deeds_with_few_areas(edit rng, 0.08), 50)
  }

  // In some, the neighbor that's overlapped only closes once the correction is made.
  overlapping = tried.filter(printed => printed.outcome.contains("but overlaps"))
  expect overlapping.count(printed => printed.outcome.contains("also closes")) >= 10
  expect overlapping.count(printed => not printed.outcome.contains("also closes")) >= 10
}

test "a swap is suggested by the same rules where the wrong way leaves no outline" {
  set_time_limit(120s)
  var tried = List<Printed>(), elsewhere = 0
  for seed in 0..u64(1500) {
    var rng = random.new(seed)
    var lines = random_deeds_with_few_areas(edit rng, [0.0, 0.04][rng.below(2)])
    victim = random_line_with(edit rng, lines, " forward ") else continue
    lines[victim] = lines[victim].replace("forward", "backward")
    _ = check_corrections(lines, 50)
    checked = survey_of(lines.join("\n"))
    for index, list in printed_corrections(checked) {
      if is_resolved(checked, index) { continue }
      tried += list
      refused = checked.tracings[index].problems.map(problem => problem.place.line - 1)
      elsewhere += list.count(printed => not refused.has(printed.at))
    }
  }

  // These show that the generator still reaches each kind. The call that's refused needn't be the
  // wrong one.
  expect tried.size >= 100 and elsewhere >= 10
  expect tried.count(printed => printed.outcome.contains("but overlaps")) >= 10
}

const compass: List<Text> = ["north", "east", "south", "west"]

// Types about half of the written calls as due, mostly toward the nearest of the four directions.
fn with_due_calls(edit rng: random.Rng, lines: [Text]) -> List<Text> {
  var changed = copy lines
  for at, line in lines {
    [pole, angle, side, ..] = line.words().list() else continue
    if not angle.contains("°") or rng.chance(0.5) { continue }
    nearest = (course_of(line).bearing.azimuth() + 45 * 3600) / (90 * 3600) % 4
    direction = compass[if rng.chance(0.1) { rng.below(4) } else { nearest }]
    changed[at] = line.replace("{pole} {angle} {side}", "due {direction}")
  }

  changed
}

// The quarter turns from north, and the distance.
fn read_due(call: Str) -> (Int, Text) {
  ["due", direction, feet] = call.words().list() else panic("not due: {call}")
  (compass.find(direction) else panic("not a direction"), feet)
}

test "a correction to a due call says due, and blames either its direction or its distance" {
  set_time_limit(120s)
  var seen = Set<Text>()
  for seed in 0..u64(1000) {
    var rng = random.new(seed)
    sound = random_deeds(edit rng, 0.04)
    lines = with_due_calls(edit rng, sound)
    for printed in check_corrections(lines, 50) {
      if not lines[printed.at].starts_with("due ") {
        expect not printed.meant.contains("due") and printed.slip != "wrong direction"
        continue
      }

      ((was, typed_feet), (now, meant_feet)) = (read_due(printed.typed), read_due(printed.meant))
      expect (was == now) != (typed_feet == meant_feet)
      expect match (now - was).abs() {
        0 => printed.slip.contains("digit") or printed.slip == "misplaced decimal point"
        2 => printed.slip == "reversed direction"
        else => printed.slip == "wrong direction"
      }

      seen.add(printed.slip)
    }
  }

  expect ["reversed direction", "wrong direction", "one wrong digit"].all(slip => seen.has(slip))
}

// Makes about half of the written calls into curves, and states the areas that they then give.
fn with_curves(edit rng: random.Rng, lines: [Text]) -> List<Text> {
  var changed = copy lines
  for at, line in lines {
    if not line.contains("°") or rng.chance(0.5) { continue }
    angle = 0.1 + 1.5 * rng.float()
    radius = F64(course_of(line).distance) / 2000.0 / (angle / 2.0).sin()
    figures = "radius {radius.to_fixed(2)} arc {(radius * angle).to_fixed(2)}"
    changed[at] = "curve {["left", "right"][rng.below(2)]} {figures} chord {line}"
  }

  checked = survey_of(changed.join("\n"))
  for index, parcel in checked.parcels {
    stated = parcel.area else continue

    // One that's broken, or that goes out and back, has no area to state.
    if survey.winding_of(checked.tracings[index], checked.limits) is none { continue }
    square_feet = area.enclosed(checked.tracings[index].legs)
    changed[stated.place.line - 1] = "area {square_feet.to_fixed(0)} sq ft"
  }

  changed
}

// Turns a curve the other way, or mistypes one digit of its radius, its arc or its chord's length.
fn with_slip(edit rng: random.Rng, curve: Str) -> Text {
  var words = curve.words().map(word => "{word}")
  at = [1, 3, 5, 10][rng.below(4)]
  if at == 1 {
    words[at] = if words[at] == "left" { "right" } else { "left" }
  } else {
    hundredths = words[at].replace(".", "").to_int() else panic("not a distance")
    place = 10.pow(rng.below(4))
    words[at] = feet_text(10 * (hundredths + (rng.between(1, 9) - hundredths / place % 10) * place))
  }

  words.join(" ")
}

// Some deeds before and after a slip in one line, which is at `victim`.
data Planted { sound: List<Text>, lines: List<Text>, victim: Size }

// Returns none if the deeds happen to have no curve.
fn plant_slip_in_a_curve(edit rng: random.Rng) -> Planted? {
  straight = random_deeds_with_few_areas(edit rng, [0.0, 0.08][rng.below(2)])
  sound = with_curves(edit rng, straight)
  victim = try random_line_with(edit rng, sound, "curve ")
  var lines = copy sound
  lines[victim] = with_slip(edit rng, sound[victim])
  Planted { sound, lines, victim }
}

fn Planted.is_in_chord(self) -> Bool {
  @lines[@victim].cut_text("chord").1 != @sound[@victim].cut_text("chord").1
}

fn Planted.is_undone_by_any(self, printed: [Printed]) -> Bool {
  printed.any(each => typed_in(@lines, each.at, each.typed, each.meant) == @sound)
}

// Rule 1, for curves, from the words of a call.
fn is_far_from_fitting(call: Str) -> Bool {
  ["curve", _, _, radius, _, arc, _, _, _, _, chord, ..] = call.words().list() else return false
  [r, a, c] = [radius, arc, chord].filter_map(word => word.to_float()) else panic("not numbers")
  a / r >= 6.2832 or (2.0 * r * (a / r / 2.0).sin() - c).abs() > 0.051
}

test "a slip in a curve is among the corrections, and each does what it says when it's typed in" {
  set_time_limit(120s)
  var tried = List<Printed>(), found = 0
  for seed in 0..u64(800) {
    var rng = random.new(seed)
    planted = plant_slip_in_a_curve(edit rng) else continue
    Planted { sound, lines, .. } = planted
    tried += check_corrections(lines, 50)

    (meant, typed) = (survey_of(sound.join("\n")), survey_of(lines.join("\n")))
    for index, list in printed_corrections(typed) {
      if typed.tracings[index].legs.any(leg => is_far_from_fitting(lines[leg.source.line - 1])) {
        expect not is_ok(typed, index)
      }

      if not is_ok(meant, index) or is_ok(typed, index) or not opens_none(typed, meant) { continue }

      // In an outline that closes, a chord has to narrow the gap, and a shape to spoil no other.
      if is_closed(typed, index) {
        gaps = [meant, typed].map(each => outline.gap(each.tracings[index].legs).length())
        is_chord = planted.is_in_chord()
        is_withheld = if is_chord { gaps[0] >= gaps[1] } else { spoils_any(typed, meant) }
        if is_withheld { continue }
      }

      expect planted.is_undone_by_any(list)
      found += 1
    }
  }

  // These show that the generator still reaches each kind.
  expect found >= 300
  for part in ["curve ", "radius ", "arc ", "chord "] {
    expect tried.count(printed => printed.typed.starts_with(part)) >= 50
  }

  expect tried.count(printed => printed.is_reroute()) >= 10
  expect tried.count(printed => printed.outcome.contains("but a curve")) >= 10
}

// Each parcel's printed figure, by its name. One that closes exactly or doesn't resolve has none.
fn printed_figures(checked: Survey) -> Map<Text, Int> {
  var figures = Map<Text, Int>()
  for line in report_of(checked, top: 0).lines() {
    rest = line.cut_text("(1 in ").1 else continue
    figure = rest.cut(')').0.replace(",", "").to_int() else panic("not a figure")
    figures[line.split_text(": ").list()[1]] = figure
    expect line.contains(": ok: ") == (figure >= (checked.limits.ratio else 0))
  }

  figures
}

test "with a ratio, the verdict goes by the printed figure, and corrections do what they say" {
  set_time_limit(120s)
  var tried = List<Printed>(), found = 0
  for seed in 0..u64(700) {
    var rng = random.new(seed)
    planted = plant_slip_in_a_curve(edit rng) else continue
    Planted { sound, lines, .. } = planted

    // The ratio is one that a lot only just meets, so that a change to its way around matters.
    figure =
      rng.choice(printed_figures(survey_of(sound.join("\n"), ratio: 100)).values()) else continue
    ratio = Ratio.of(figure + rng.below(2)) else continue
    (meant, typed) =
      (survey_of(sound.join("\n"), ratio: ratio), survey_of(lines.join("\n"), ratio: ratio))
    _ = printed_figures(meant)
    tried += check_corrections(lines, 50, ratio)

    // Rule 6.
    for index, list in printed_corrections(typed) {
      if is_closed(typed, index) or not is_closed(meant, index) { continue }
      is_chord = planted.is_in_chord()
      if not opens_none(typed, meant) or (not is_chord and spoils_any(typed, meant)) { continue }
      expect planted.is_undone_by_any(list)
      if not is_chord { found += 1 }
    }
  }

  // These show that the generator still reaches each kind.
  expect found >= 10
  arcs = tried.filter(printed => printed.typed.starts_with("arc "))
  expect arcs.any(printed => printed.outcome.contains("also closes"))
  expect arcs.any(printed => printed.outcome.contains(", but "))
  expect tried.count(printed => printed.is_reroute()) >= 10
}

// Each lot passes by the ratio with a slip that's far over the tolerance for its corners.
test "a small slip in a shared line is corrected, with no word of a dispute that it ends" {
  set_time_limit(120s)
  var found = 0, warnings = 0
  for seed in 0..u64(300) {
    var rng = random.new(seed)
    straight = random_deeds(edit rng, 0.0)
    sound = with_curves(edit rng, straight)
    victim = random_line_with(edit rng, sound, "°") else continue
    feet = sound[victim].cut_text(" to ").0.cut_last(' ').1 else panic("no distance")
    tenths = (feet[feet.size - 2] - '0' + u8(rng.between(3, 7))) % 10
    var lines = copy sound
    slipped = "{feet[..feet.size - 2]}{tenths}{feet[feet.size - 1..]}"
    lines[victim] = sound[victim].replace("{feet} to ", "{slipped} to ")
    planted = Planted { sound, lines, victim }
    tried = check_corrections(lines, 50, 800)
    warnings += tried.count(printed => printed.outcome.contains("but disagrees"))

    (meant, typed) =
      (survey_of(sound.join("\n"), ratio: 800), survey_of(lines.join("\n"), ratio: 800))
    for index, list in printed_corrections(typed) {
      has_slip = typed.tracings[index].legs.any(leg => leg.source.line == victim + 1)
      if not has_slip or is_ok(typed, index) or not is_ok(meant, index) { continue }
      expect planted.is_undone_by_any(list)
      found += 1
    }
  }

  // These show that the generator still reaches each kind.
  expect found >= 100 and warnings >= 10
}

// Yard goes the long way around Base, and so has the wrong area.
const yard = """
  parcel Base
  due north 100 to B
  due east 50 to C
  due south 100 to D
  due west 50 to A
  parcel Yard
  area 1,000 sq ft
  begin at E
  due south 100 to F
  due west 10
  along Base forward from D to C
  due east 10
  """

// Spells a distance as the report does, so that a correction can be typed over it.
fn respelled(line: Str) -> Text {
  if not line.starts_with("due ") { return line }
  corner = line.cut_text(" to ").1.map(name => " to {name}") else ""
  "{course_of(line).worded(Style { is_due: true })}{corner}"
}

// The lines where a change of direction is suggested.
fn reroutes(text: Str) -> List<Size> {
  check_corrections(text.lines().map(line => respelled(line)), 50)
    .filter(printed => printed.is_reroute())
    .map(printed => printed.at + 1)
}

expect reroutes(yard) == [11]

test "the wrong way is found when it adds a neighbor's small gap to the outline's own" {
  text = yard.replace("north 100 to B", "north 100.04 to B").replace("100 to F", "99.97 to F")
  expect not is_closed(survey_of(text), 1)
  expect reroutes(text) == [11]
}

test "a call isn't rerouted if the other way would leave only two lines" {
  base = yard.replace("north 100 to B", "north 100.04 to B").cut_text("parcel Yard").0
  expect reroutes("{base}parcel Slit\nalong Base forward from D to C\ndue south 99.97") == []
}

test "a call is rerouted if its follower would be moved and still close, or would only then close" {
  follower = "parcel Over\nalong Yard forward from F to C\ndue east 5\ndue south 100\ndue east 5"
  expect reroutes("{yard}\n{follower}") == [11]

  text = "{yard}\n{follower}"
    .replace("north 100 to B", "north 100.04 to B")
    .replace("east 5\ndue south 100\n", "east 5\ndue south 99.97\n")
  expect reroutes(text) == [11, 14]
  expect printed_corrections(survey_of(text))[1][0].outcome.ends_with("also closes Over")
}

test "a call isn't rerouted if the outline comes back along it by way of a follower" {
  // Each way around has two lines and no named corner, so only the crossing is wrong with Slit.
  base = "parcel Base\ndue north 100\ndue east 50 to C\ndue south 100\ndue west 50 to D\n"
  slit = "parcel Slit\nalong Base forward from D to C\nalong Over backward from C to D"
  over = "parcel Over\nalong Slit forward from D to C\n"
    + "due east 5\ndue south 50\ndue west 10\ndue south 50\ndue west 45"

  // Either swap seems to give this area. But swapping its first call would move its second too, so
  // only the second is suggested.
  expect reroutes("{base}{slit}\narea 5,000 sq ft\n{over}") == [8]

  // With no area, the second leaves it on top of Base.
  expect reroutes("{base}{slit}\n{over}") == []
}

test "a rerouting says that it leaves an overlap with a follower that it closes" {
  text = yard
      .replace("north 100 to B", "north 100.04 to B")
      .replace("area 1,000 sq ft\n", "")
      .replace("due south 100 to F", "along Over forward from E to F")
    + "\nparcel Over\nalong Yard forward from F to C\ndue east 10 to E\ndue south 99.97"
  expect reroutes(text).has(10)
  expect printed_corrections(survey_of(text))[1].any(
    printed => printed.at == 9 and printed.outcome.ends_with("overlaps Over, also closes Over")
  )
}

test "a call is left alone if a follower only comes to it after another" {
  follower = "parcel Tail\nalong Yard forward from F to A\ndue south 5\ndue east 60\ndue north 5"
  expect reroutes("{yard}\n{follower}") == []
}

test "a call isn't rerouted through a corner that the outline already has" {
  // Backward from D to C now passes M, which is also what Yard calls its second corner.
  text = yard.replace("due south 100 to D", "due south 40 to M\ndue south 60 to D")
  expect reroutes(text) == [12]
  expect reroutes(text.replace("to F", "to M")) == []
}

// Twice has only one call resolved, until Yard is rerouted through M. Then both come to N, so one
// is refused, and it may be the one that Shed follows.
test "a call isn't rerouted if that would take a line from a parcel at second hand" {
  split = "due south 40 to M\ndue south 20 to N\ndue south 40 to D"
  text = yard.replace("due south 100 to D", split)
    + "\nparcel Twice\nalong Yard forward from D to M\nalong Base forward from M to D"
  shed = "\nparcel Shed\nalong Twice forward from M to N\ndue east 5\ndue north 20\ndue west 5"
  expect reroutes(text) == [13]
  expect reroutes(text + shed) == []

  // With a corner between them, the two calls no longer meet.
  expect reroutes(text.replace("from D to M", "from D to N\ndue north 20") + shed) == [13]
}
