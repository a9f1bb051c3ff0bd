import random
import ./course { feet_text }
import ./resolve
import ./samples { parcels_of, survey_of }

// For each parcel, the corners that it's in dispute over, with a tolerance of 0.05 ft.
fn disputes(text: Str) -> List<Text> {
  tracings = resolve.resolve(parcels_of(text))
  var closed = CornersByParcel()
  for index, tracing in tracings { closed.add(index, tracing.legs) }
  atlas = Atlas(closed)
  List.filled_by(tracings.size, index => {
    atlas.disagreement(index, tracings[index].legs, 50).map(d => "{d.from}-{d.to}") else ""
  })
}

fn rectangle(name: Str, depth: Str, corners: Str) -> Text {
  [sw, nw, ne, se] = corners.words().list() else panic("a rectangle has four corners")
  """
    parcel {name}
    due north {depth} to {nw}
    due east 50 to {ne}
    due south {depth} to {se}
    due west 50 to {sw}

    """
}

test "neighbors have to agree on a line that both write out" {
  west = rectangle("West", "100", "A B C D")
  expect disputes(west + rectangle("East", "100.05", "D C E F")) == ["", ""]
  expect disputes(west + rectangle("East", "100.06", "D C E F")) == ["C-D", "D-C"]
}

test "one shared corner is no dispute" {
  expect disputes(rectangle("1", "100", "POB B C D") + rectangle("2", "70", "POB E F G"))
    == ["", ""]
}

test "two corners are compared even if a third lies between them" {
  text = """
    parcel One
    due north 50 to M
    due north 50 to B
    due west 10
    due south 100
    due east 10 to A
    parcel Two
    due north 49.96 to M
    due north 50.08 to B
    due east 10
    due south 100.04
    due west 10 to A
    """
  expect disputes(text) == ["M-B", "M-B"]
}

test "gaps within the tolerance don't put a followed line in dispute" {
  text = """
    parcel One
    begin at A
    due east 50
    due north 100.05
    due west 50 to B
    due south 100
    parcel Two
    begin at B
    due west 50
    due south 99.95
    due east 50 to A
    along One backward from A to B
    """
  expect disputes(text) == ["", ""]
}

// The model tries every pair of corners of every pair of parcels, in whole thousandths of a foot.
data Stake { name: Int, north: Int, east: Int }

// The corners in the order that they're walked, and how far north of the first the walk ends.
data Sketch { stakes: List<Stake>, gap: Int }

// Each corner is near its true place, so whether two parcels agree is often a close call.
fn random_sketch(edit rng: random.Rng) -> Sketch {
  var stakes = List<Stake>()
  for name in rng.sample([0, 1, 2, 3, 4, 5], rng.between(2, 5)) {
    north = 10_000 * name + 10 * rng.between(-3, 3)
    east = 7000 * name + 10 * rng.between(-2, 2)
    stakes.push(Stake { name, north, east })
  }

  Sketch { stakes, gap: [0, 0, 0, 10, 20, 60][rng.below(6)] }
}

fn Sketch.text(self, name: Int) -> Text {
  var text = "parcel {name}\n"
  for at, from in @stakes {
    to = @stakes[(at + 1) % @stakes.size]
    north = to.north - from.north + if at == @stakes.size - 1 { @gap } else { 0 }
    east = to.east - from.east
    text += "due {if north > 0 { "north" } else { "south" }} {feet_text(north.abs())}\n"
    text += "due {if east > 0 { "east" } else { "west" }} {feet_text(east.abs())} to {to.name}\n"
  }

  text
}

fn Sketch.line(self, from: Int, to: Int) -> (Int, Int)? {
  start = try @stakes.first_where(stake => stake.name == from)
  end = try @stakes.first_where(stake => stake.name == to)
  (end.north - start.north, end.east - start.east)
}

fn Sketch.disputes(self, other: Sketch, from: Int, to: Int) -> Bool {
  (some(ours), some(theirs)) = (@line(from, to), other.line(from, to)) else return false
  squared = (ours.0 - theirs.0).pow(2) + (ours.1 - theirs.1).pow(2)
  @gap <= 50 and other.gap <= 50 and 4 * squared > (2 * (50 + @gap + other.gap) + 1).pow(2)
}

fn Sketch.disagrees_with(self, other: Sketch) -> Bool {
  @stakes.any(from => @stakes.any(to => @disputes(other, from.name, to.name)))
}

fn check_against_every_pair(sketches: [Sketch]) {
  text = List.filled_by(sketches.size, at => sketches[at].text(at)).join("")
  checked = survey_of(text)
  for index, sketch in sketches {
    faults = checked.faults(index)
    if faults.last() is some(:disagrees(found)) {
      (from, to) = (found.from.to_int() else -1, found.to.to_int() else -1)
      expect sketch.disputes(sketches[found.neighbor], from, to)
      expect sketch.line(from, to) == (Int(found.ours.north / 1000), Int(found.ours.east / 1000))
    } else {
      expect not sketches.any(other => sketch.disagrees_with(other))
    }
  }
}

test "a parcel is in dispute just when some pair of corners is, with a neighbor that closes" {
  for seed in 0..u64(2000) {
    var rng = random.new(seed)
    var sketches = List<Sketch>()
    for _ in 0..rng.between(2, 4) { sketches.push(random_sketch(edit rng)) }
    check_against_every_pair(sketches)
  }
}

// The line from a to b is written once. Each lot has its own gap, and begins at any of its corners.
test "a parcel never disagrees with a neighbor about a line that it follows, with no tolerance" {
  for seed in 0..u64(3000) {
    var rng = random.new(seed), text = ""
    angle = "{rng.below(90)} {rng.below(60)}"
    ahead = "N {angle} {rng.below(60)} E"
    direction = ["forward", "backward"][rng.below(2)]
    shared: List<List<Text>> = [
      ["{ahead} 40", "{ahead} 60 to b"],
      ["along 0 {direction} from a to b"],
    ]

    for name, first in shared {
      // The gaps are often in one line, which is when they add up to the most.
      back = "S {angle} {rng.below(60)} W {["100", "100", "100.003"][rng.below(3)]}"
      calls = first + ["due east 50", back, "due west 50 to a"]
      start = rng.below(calls.size)
      text += "parcel {name}\n{(calls[start..] + calls[..start]).join("\n")}\n"
    }

    checked = survey_of(text, tolerance: 0, ratio: 100)
    for index in 0..2 {
      expect checked.tracings[index].problems == []
      expect not checked.faults(index).any(fault => fault is :open(_) | :disagrees(_))
    }
  }
}

test "a thousandth more than the tolerance and the two gaps is a dispute" {
  west = rectangle("West", "100", "A B C D").replace("north 100", "north 100.004")
  east = rectangle("East", "100.061", "D C E F").replace("south 100.061", "south 100.067")
  expect disputes(west + east) == ["C-D", "D-C"]
  expect disputes(west + east.replace("100.061", "100.060").replace("100.067", "100.066"))
    == ["", ""]
}
