import random
import ./samples { parcels_of }
import ./subdivision { random_deeds }

// Each parcel's problems, or else its legs.
fn traced(text: Str) -> List<Text> {
  resolve(parcels_of(text)).map(tracing => {
    if tracing.problems.is_empty() {
      tracing.legs.map(leg => "{leg.from else "?"} {leg.course.distance / 1000}").join(", ")
    } else {
      tracing.problems.map(problem => "{problem.place.line}: {problem.message}").join("; ")
    }
  })
}

const base = "parcel Base\nbegin at A\nN 1 E 1 to B\nN 2 E 2 to C\nN 3 E 3 to D\nN 4 E 4"

test "a reference brings the neighbor's legs and corners, even through a later parcel" {
  text = """
    parcel Far
    along Near backward from B to D
    S 1 E 9
    parcel Near
    S 1 E 7
    along Base backward from D to A
    S 1 E 8
    {base}
    """
  expect traced(text) == ["B 2, C 3, D 9", "? 7, D 3, C 2, B 1, A 8", "A 1, B 2, C 3, D 4"]
}

test "two parcels may follow each other along different lines" {
  text = """
    parcel West
    N 1 E 1 to B
    along East backward from B to C
    S 1 W 3 to A
    parcel East
    along West backward from B to A
    S 1 W 4 to C
    N 1 W 2
    """
  expect traced(text) == ["A 1, B 2, C 3", "B 1, A 4, C 2"]
}

test "a line that nobody writes out is a circle" {
  text = """
    parcel West
    along East backward from A to B
    N 1 E 1
    parcel East
    N 1 E 1
    along West backward from B to A
    parcel Onlooker
    along East backward from A to B
    N 1 E 1
    """
  expect traced(text) == [
    "2: this follows East's call on line 6, which leads back here",
    "6: this follows West's call on line 2, which leads back here",
    "8: this follows East's call on line 6, which isn't resolved",
  ]
}

test "each bad reference is explained" {
  text = """
    parcel Lost
    along Nowhere forward from P to Q
    along Lost forward from Q to R
    along Base forward from R to S
    along Empty forward from S to P
    parcel Empty
    parcel Round
    along Base forward from A to C
    N 1 E 1 to B
    along Lost forward from B to Q
    N 1 E 1
    {base}
    """
  expect traced(text)[..3] == [
    "2: no parcel is called Nowhere; 3: a parcel can't follow itself; "
      + "4: Base has no corner called R; 5: Empty can't be followed until its own errors are fixed",
    "6: an outline needs at least three lines",
    "8: going forward along Base comes to B a second time; "
      + "10: Lost has no corner called B, unless an unresolved call passes it",
  ]
}

test "a follower is told of the first call on its way that's refused or unresolved" {
  (from, to, line) = each(("A", "C", 2), ("E", "C", 2), ("C", "F", 4), ("B", "F", 4))
  text = """
    parcel Round
    along Base forward from A to C
    N 1 E 1 to B
    along Nowhere forward from B to E
    N 1 E 1 to F
    N 1 E 1
    parcel Next
    along Round forward from {from} to {to}
    N 1 E 1
    {base}
    """
  expect traced(text)[1] == "8: this follows Round's call on line {line}, which isn't resolved"
}

test "a reference has to start where the call before it ended" {
  expect traced("parcel P\nN 1 E 1 to A\nalong Base forward from B to D\n{base}")[0]
    == "3: one corner is called both A and B"
}

test "an outline needs only two lines if one is a curve, written or followed" {
  text = """
    parcel Half
    curve left radius 2 arc 6.28 chord N 1 E 4 to A
    S 1 W 4 to B
    parcel Follower
    along Half backward from A to B
    N 1 E 4
    parcel Straight
    along Half backward from B to A
    S 1 W 4
    parcel Alone
    curve left radius 2 arc 12.55 chord N 1 E 0.02
    """
  expect traced(text) == [
    "B 4, A 4",
    "A 4, B 4",
    "7: an outline needs at least three lines",
    "10: an outline with a curve needs at least two lines",
  ]
}

type Corner = a | b | c | d | e
type Lot = Int where 0 <= it <= 2

// Each side is the corner where it starts, and the neighbor that it follows, if any.
type Sides = List<(Corner, (Lot, follow.Direction)?)>

fn describe(lot: Lot, sides: Sides) -> Text {
  var text = "parcel {lot}\n", seen = Set<Corner>()
  distinct = sides.filter(side => seen.add(side.0))
  for at, (from, reference) in distinct {
    to = distinct[(at + 1) % distinct.size].0
    if reference is some((neighbor, direction)) {
      text += "along {neighbor} {direction.name} from {from.name} to {to.name}\n"
    } else {
      text += "N {lot} E {at + 1} to {to.name}\n"
    }
  }

  text
}

test "any tangle gives joined outlines or problems, in whatever order it's written" (
  lots: (Sides, Sides, Sides),
) {
  texts = [describe(0, lots.0), describe(1, lots.1), describe(2, lots.2)]
  parcels = parcels_of(texts.join(""))
  in_reverse = resolve(parcels.reversed()).reversed()
  for index, tracing in resolve(parcels) {
    expect tracing.problems.is_empty() == in_reverse[index].problems.is_empty()
    if not tracing.problems.is_empty() { continue }
    legs = tracing.legs
    expect legs == in_reverse[index].legs
    expect Set.of(legs.map(leg => leg.call)).size == parcels[index].calls.size
    for at, leg in legs { expect leg.to == legs[(at + 1) % legs.size].from }
  }
}

// A call may be resolved while its neighbor is still incomplete, so this looks again at the end.
test "a reference has the legs that its neighbor ends up with, and no outline is broken" {
  for seed in 0..u64(1500) {
    var rng = random.new(seed)
    tracings = resolve(parcels_of(random_deeds(edit rng, 0.08).join("\n")))
    for tracing in tracings {
      for Followed { place, reference, neighbor } in tracing.followed {
        Reference { direction, from, to, .. } = reference
        stretch = follow.along(tracings[neighbor].legs, direction, from, to) else []
        own = stretch.map(leg => Leg { ..leg, call: place })
        if tracing.problems.any(problem => problem.place == place) {
          expect tracing.legs.all(leg => leg.call != place) and tracing.refused.has(own)
          continue
        }

        expect tracing.legs.filter(leg => leg.call == place) == own
        expect stretch.all(leg => tracings[neighbor].lent.has(leg.call))
      }

      if not tracing.problems.is_empty() { continue }
      legs = tracing.legs
      for at, leg in legs { expect leg.to == legs[(at + 1) % legs.size].from }
      expect Set.of(legs.map(leg => leg.from)).size == legs.size
    }
  }
}
