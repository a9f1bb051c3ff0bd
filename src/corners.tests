import ./resolve
import ./samples { parcels_of }

// For each parcel, the corners that it's in dispute over, with a tolerance of 0.05 ft.
fn disputes(text: Str) -> List<Text> {
  tracings = resolve.resolve(parcels_of(text))
  var atlas = Atlas()
  for index, tracing in tracings { atlas.add(index, tracing.legs) }
  List.filled_by(tracings.size, index => {
    atlas.disagreement(index, tracings[index].legs, 50).map(d => "{d.from}-{d.to}") else ""
  })
}

fn rectangle(name: Str, depth: Str, corners: Str) -> Text {
  [sw, nw, ne, se] = corners.words().list() else panic("a rectangle has four corners")
  """
    parcel {name}
    due north {depth} to {nw}
    due east 50 to {ne}
    due south {depth} to {se}
    due west 50 to {sw}

    """
}

test "neighbors have to agree on a line that both write out" {
  west = rectangle("West", "100", "A B C D")
  expect disputes(west + rectangle("East", "100.05", "D C E F")) == ["", ""]
  expect disputes(west + rectangle("East", "100.06", "D C E F")) == ["C-D", "D-C"]
}

test "one shared corner is no dispute" {
  expect disputes(rectangle("1", "100", "POB B C D") + rectangle("2", "70", "POB E F G"))
    == ["", ""]
}

test "two corners are compared even if a third lies between them" {
  text = """
    parcel One
    due north 50 to M
    due north 50 to B
    due west 10
    due south 100
    due east 10 to A
    parcel Two
    due north 49.96 to M
    due north 50.08 to B
    due east 10
    due south 100.04
    due west 10 to A
    """
  expect disputes(text) == ["M-B", "M-B"]
}

test "gaps within the tolerance don't put a followed line in dispute" {
  text = """
    parcel One
    begin at A
    due east 50
    due north 100.05
    due west 50 to B
    due south 100
    parcel Two
    begin at B
    due west 50
    due south 99.95
    due east 50 to A
    along One backward from A to B
    """
  expect disputes(text) == ["", ""]
}
