import ./course { feet_text }
import ./samples { survey_of }

fn found_for(checked: Survey, index: Size) -> List<Suggestion> {
  var search = Search(checked)
  search.suggestions(index)
}

// The suggestions for one parcel, each as its line and what it should say.
fn described(checked: Survey, index: Size) -> List<Text> {
  found_for(checked, index).map(found => match found.correction {
    :retype(change) => "{change.source.line}: {change.guess.course}"
    :reshape(change) => {
      meant = change.guess.curve
      "{change.source.line}: {meant.turn.name} {feet_text(meant.radius)} {feet_text(meant.arc)}"
    }
    :reroute(change) => "{change.call.line}: {change.typed.direction.opposite().name}"
  })
}

fn suggested(text: Str, index: Size) -> List<Text> { described(survey_of(text), index) }

// The changes that mend everything in a parcel, whatever the shortlist would say.
pub fn that_mend(checked: Survey, index: Size, changes: [Correction]) -> List<Correction> {
  var search = Search(checked)
  legs = checked.tracings[index].legs
  changes.filter(change => search.judge(index, legs, change, has_to_mend_all: true) is not none)
}

// Either the first call or the third could be the wrong one.
const lot = """
  parcel Lot
  N 10 E 105 to B
  S 80 E 60 to C
  S 10 W 150 to D
  N 80 W 60 to A

  """

const lengthen = "2: N 10°00'00\" E 150.00"
const shorten = "4: S 10°00'00\" W 105.00"

expect suggested(lot, 0) == [lengthen, shorten]

test "the stated area decides between two corrections" {
  expect suggested("{lot}area 9,000 sq ft", 0) == [lengthen, shorten]
  expect suggested("{lot}area 6,300 sq ft", 0) == [shorten, lengthen]
}

test "a neighbor's own measure of a shared line decides between two corrections" {
  neighbor = "parcel Next\nbegin at D\nN 10 E 105 to C\nS 80 E 9\nS 10 W 105\nN 80 W 9"
  expect suggested(lot + neighbor, 0) == [shorten, lengthen]
}

fn follower(depth: Int) -> Text {
  "parcel Next\nalong Lot backward from D to C\nS 80 E 9\nS 10 W {depth}\nN 80 W 9"
}

test "a correction that closes two parcels comes first for both, as it's written" {
  expect suggested(lot + follower(105), 0) == [shorten, lengthen]
  expect suggested(lot + follower(105), 1) == [shorten, "9: S 10°00'00\" W 150.00"]
  expect found_for(survey_of(lot + follower(105)), 1)[0].also_closes == [0]
}

// This closes if 12 is 21, by swapped digits, or if 19 is 10, which is a less telling slip.
const uneven = """
  parcel Lot
  N 10 E 12 to B
  S 80 E 60 to C
  S 10 W 19 to M
  S 10 W 2 to D
  N 80 W 60 to A

  """

const by_swap = "2: N 10°00'00\" E 21.00"
const by_digit = "4: S 10°00'00\" W 10.00"

expect suggested(uneven, 0) == [by_swap, by_digit]

test "closing a neighbor counts for more than the kind of slip, and the area for more still" {
  next = "parcel Next\nalong Lot backward from M to C\nS 80 E 9\nS 10 W 10\nN 80 W 9"
  expect suggested(uneven + next, 0) == [by_digit, by_swap]
  expect suggested("{uneven}area 1,260 sq ft\n{next}", 0) == [by_swap, by_digit]
}

test "a zero that a slip left in front of a distance is kept, even for a follower" {
  text =
    lot.replace("105", "105.25").replace("150", "05.25") + follower(105).replace("105", "105.25")
  expect suggested(text, each(0, 1))[0] == "4: S 10°00'00\" W 105.25"
}

test "a swap that leaves a zero in the third decimal is ranked as a swap" {
  text = lot.replace("105", "12.390").replace("150", "12.309")
  expect suggested(text, 0)[..2] == ["2: N 10°00'00\" E 12.309", "4: S 10°00'00\" W 12.39"]
}

test "a correction that would open a neighbor isn't suggested" {
  expect suggested(lot + follower(150), 0) == [lengthen]
}

test "a correction that leaves a crossing comes last" {
  text = "parcel L\ndue north 30\ndue east 10\ndue south 40\ndue east 10\ndue south 10\ndue west 20"
  found = found_for(survey_of(text), 0)
  expect found.map(each => each.correction.place().line) == [2, 4, 6]
  expect found[2].correction.slip() == :reversed and found[2].faults is [:crosses(_)]

  // That's so even if each of the others leaves a fault too.
  expect found_for(survey_of("{text}\narea 1 sq ft"), 0)[2].faults is [:crosses(_)]
}

test "two slips get no suggestion" {
  expect suggested(lot.replace("S 80 E 60", "S 80 E 47"), 0) == []
}

test "an outline that closes isn't nudged toward a wrong area" {
  expect suggested("{lot.replace("105", "150.02")}area 9,900 sq ft", 0) == []
}

// The second parcel goes the long way around the first, and so takes it in.
fn wrong_way() -> Text {
  "{lot.replace("105", "150")}{follower(150).replace("backward", "forward")}\narea 1,350 sq ft\n"
}

expect suggested(wrong_way(), 1) == ["7: backward"]

test "a correction that leaves an overlap comes after one that doesn't" {
  // Next closes inside Lot if its first written call is reversed, and beside it if its last is.
  next = "parcel Next\nalong Lot backward from D to C\nS 80 E 9\nS 10 W 150\nS 80 E 9"
  found = found_for(survey_of(lot.replace("105", "150") + next), 1)
  expect found.map(each => each.correction.place().line) == [10, 8]
  expect found[0].faults == [] and found[1].faults is [:overlaps(_)]
}

test "a call isn't rerouted if its follower needs the corners along it" {
  strip = "parcel Strip\nalong Next backward from B to A\nN 80 W 1\nN 10 E 150\nS 80 E 1"
  expect suggested(wrong_way() + strip, 1) == []
}

test "each of two lots in a row that go the wrong way gets its correction" {
  next =
    wrong_way().replace("S 80 E 9", "S 80 E 9 to E").replace("150\nN 80 W 9", "150 to F\nN 80 W 9")
  last =
    "parcel Last\nalong Next forward from F to E\nS 80 E 9\nS 10 W 150\nN 80 W 9\narea 1,350 sq ft"
  expect suggested(next + last, 1) == ["7: backward"]
  expect suggested(next + last, 2) == ["13: backward"]
}

// No one slip explains the gap in Lot, and Next only has that gap by going the wrong way.
fn around_an_open_lot() -> Text { wrong_way().replace("N 10 E 150 to B", "N 10 E 187 to B") }

test "the wrong way around an open neighbor is found by the area" {
  expect suggested(around_an_open_lot(), 1) == ["7: backward"]
}

test "the way around an open neighbor isn't swapped unless a stated area confirms it" {
  expect suggested(around_an_open_lot().replace("area 1,350 sq ft", each("", "area 9 acres")), 1)
    == []
}

test "all the curves that a correction leaves unfit are one fault" {
  text = lot
    .replace("S 80 E 60", "curve left radius 500 arc 99 chord S 80 E 60")
    .replace("N 80 W 60", "curve left radius 500 arc 99 chord N 80 W 60")
  expect suggested(text, 0) == [lengthen, shorten]
  expect found_for(survey_of(text), 0).all(found => found.faults is [:unfit([_, _])])
}

// The chord should be 101.02 long. Of the two that are 0.01 from that, the arc decides.
test "of two chords that tie, the closer fit comes first" {
  (arc, best, next) = each(("101.03", "101.03", "101.01"), ("101.01", "101.01", "101.03"))
  text = """
    parcel Lot
    curve left radius 90,000 arc {arc} chord due north 101.09
    due east 60
    due south 101.02
    due west 60
    """
  expect suggested(text, 0).filter(found => found.starts_with("2: "))[..3]
    == ["101.02", best, next].map(feet => "2: N 00°00'00\" E {feet}")
}

// The curve swells 13.4 ft to the east, which would give Lot 10,906 sq ft.
const swollen = """
  parcel Lot
  area 9,094 sq ft
  due north 100
  due east 100 to A
  curve right radius 100.00 arc 104.72 chord due south 100.00 to B
  due west 100

  """

const turn_left = "5: left 100.00 104.72"

expect suggested(swollen, 0) == [turn_left]

test "a curve's shape is only changed if that mends everything" {
  expect suggested(swollen.replace("due west 100", "due west 147"), 0) == []
  unfit = "curve left radius 5 arc 80 chord due west 100"
  expect suggested(swollen.replace("due west 100", unfit), 0) == []
}

test "a curve's shape isn't changed if a neighbor that passes would miss its area" {
  next = "parcel Next\nalong Lot backward from B to A\ndue east 100\ndue south 100\ndue west 100\n"
  expect suggested("{swollen}{next}area 9,094 sq ft", 0) == []
  expect suggested("{swollen}{next}{each("", "area 10,906 sq ft", "area 5 acres")}", 0)
    == [turn_left]
}

test "a curve's shape isn't changed if a neighbor that passes would cross itself" {
  strip = "parcel Strip\nalong Lot forward from A to B\ndue west 10\ndue north 100\ndue east 10\n"
  expect suggested("{swollen}{strip}area 1,906 sq ft", 0) == []

  // With no area, Strip already fails, for lying on top of Lot.
  expect suggested(swollen + strip, 0) == [turn_left]
}

test "a follower's correction gives the side as it's written" {
  next = "parcel Next\nalong Lot backward from B to A\ndue east 10\ndue south 100\ndue west 10"
  expect suggested(swollen + next, 1) == [turn_left]
}

test "a curve's change is judged against the neighbor as it would leave it" {
  // Turning the curve puts Cap on the other side of its chord, and then Next no longer overlaps.
  cap =
    "parcel Cap\ncurve right radius 100 arc 104.72 chord due south 100 to B\ndue north 100 to A\n"
  next = "parcel Next\nalong Cap backward from B to A\ndue west 50\ndue south 100\ndue east 50"
  expect suggested(cap + next, 1) == ["2: left 100.00 104.72", "5: forward"]
}

test "the other way around a curve that doesn't fit needs the area to confirm it" {
  text = wrong_way().replace("S 80 E 60", "curve left radius 7 arc 888 chord S 80 E 60")
  expect suggested(text, 1) == ["7: backward"]
  expect suggested(text.replace("area 1,350 sq ft", each("", "area 9 acres")), 1) == []
}

test "the other way around a curve that doesn't fit needs no area if it also ends a dispute" {
  unfit = wrong_way().replace("S 80 E 60", "curve left radius 7 arc 888 chord S 80 E 60")
  far = "parcel Far\nbegin at A\nN 10 E 77 to B\nS 80 E 9\nS 10 W 77\nN 80 W 9"
  expect suggested(unfit.replace("area 1,350 sq ft", far), 1) == ["7: backward"]
}

// It's 0.05 ft out, and 499.95 ft around. That's 1 in 9,999.
const just_out = """
  parcel Lot
  due north 150.05
  due east 99.90 to A
  due south 150.10 to B
  due west 99.90

  """

const overshoot = "2: N 00°00'00\" E 150.15"

test "with a ratio, a longer line can close an outline without narrowing its gap" {
  found = described(survey_of(just_out, ratio: 10_000), 0)
  expect found.has(overshoot)

  // This leaves the same gap, but a shorter way around.
  expect not found.has("4: S 00°00'00\" E 150.00")
}

test "with a ratio, a new course for an outline that closes still has to narrow its gap" {
  // Only the overshoot gives this area. The lot is now 1 in 10,003.
  text = "{just_out.replace("99.90", "100.00")}area 15,012.5 sq ft"
  meant = text.replace("150.05", "150.15")
  expect survey_of(meant, ratio: 10_000, area_margin_percent: 0.0).faults(0) == []
  checked = survey_of(text, ratio: 10_000, area_margin_percent: 0.0)
  expect checked.faults(0) is [:wrong_area(_, _)]
  expect not described(checked, 0).has(overshoot)
}

// The arc should be 104.72, which makes it 404.72 ft around. Lot closes exactly with any arc.
fn with_arc(arc: Str, next_gap: Str) -> Text {
  """
    parcel Lot
    due north 100
    due east 100 to A
    curve right radius 100.00 arc {arc} chord due south 100.00 to B
    due west 100
    parcel Next
    along Lot backward from B to A
    due east 100
    due south 100{next_gap}
    due west 100

    """
}

const true_arc = "4: right 100.00 104.72"

test "with a ratio, a shorter arc is withheld if it would open a neighbor" {
  expect described(survey_of(with_arc("604.72", ".04"), ratio: 10_000), 0).has(true_arc)
  expect not described(survey_of(with_arc("604.72", ".05"), ratio: 10_000), each(0, 1))
    .has(true_arc)
}

test "with a ratio, a longer arc says which neighbors it closes" {
  checked = survey_of(with_arc("14.72", ".04"), ratio: 10_000)
  expect checked.faults(1) is [:unfit(_), :open(_)]
  expect described(checked, 0) == [true_arc]
  expect found_for(checked, 0)[0].also_closes == [1]
}

test "with a ratio, a longer arc that fits is suggested for an outline that it closes" {
  checked = survey_of(with_arc("14.72", ".04"), ratio: 10_000)

  // Going the long way around Lot closes Next too, and is a more telling kind of slip.
  expect described(checked, 1)[..2] == ["7: forward", true_arc]
  found = found_for(checked, 1).filter(each => each.correction is :reshape(_))
  expect found is [only] and only.faults == [] and only.gap == 40

  expect not described(survey_of(with_arc("14.72", ".05"), ratio: 10_000), 1).has(true_arc)
}

test "a longer arc that closes an outline is suggested even if it leaves another fault" {
  checked = survey_of("{with_arc("14.72", ".04")}area 5 acres", ratio: 10_000)
  at = described(checked, 1).find(true_arc) else panic("it isn't suggested")
  expect found_for(checked, 1)[at].faults is [:wrong_area(_, _)]
}

// Half a circle fits its chord with an arc of 1570.80 or of 1579.80. Pond is 1 in 9,965.
const pond = """
  parcel Pond
  begin at A
  due north 1000.258 to B
  curve right radius 500.00 arc 1570.80 chord due south 1000.00
  parcel Field
  along Pond backward from A to B
  due north 100
  due east 600
  due south 1200
  due west 600
  due north 100

  """

test "a longer arc that closes an outline is withheld if a passing neighbor would miss its area" {
  longer = "4: right 500.00 1579.80"
  expect described(survey_of(pond, ratio: 10_000), 0).has(longer)
  checked = survey_of("{pond}area 327,300 sq ft", ratio: 10_000)
  expect checked.faults(1) == []
  expect not described(checked, 0).has(longer)
}
