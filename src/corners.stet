// Checks that parcels agree about the corners that they share.
//
// Deeds give no coordinates, so one shared corner can't be wrong. But two outlines that name the
// same two corners have to agree on the line from one to the other.
import ./course { Offset, Point }
import ./outline { Leg, Tolerance }
import ./units { millionths_per_foot, to_feet }

// The line between two corners, by one outline and by its neighbor.
pub data Disagreement { neighbor: Size, from: Text, to: Text, ours: Offset, theirs: Offset }

// Where a closed outline puts its named corners, and its gap.
data Corners { positions: Map<Text, Offset>, gap: Offset }

fn Corners.of(legs: [Leg]) -> Corners {
  var positions = Map<Text, Offset>()
  for at, position in outline.positions(legs) {
    if legs[at].from is some(name) { positions[name] = position }
  }

  Corners { positions, gap: outline.gap(legs) }
}

data SharedCorner { name: Str, ours: Offset, theirs: Offset }

// The corners that two outlines share, with only one of each set that agree exactly.
fn Corners.shared_with(self, other: Corners) -> List<SharedCorner> {
  var found = List<SharedCorner>(), shifts = Set<Offset>()
  smaller = if @positions.size <= other.positions.size { @positions } else { other.positions }
  for name, _ in smaller {
    if @positions.get(name) is some(ours) and other.positions.get(name) is some(theirs) {
      if shifts.add(ours.minus(theirs)) { found.push(SharedCorner { name, ours, theirs }) }
    }
  }

  found
}

// Whether two outlines may differ by this much about a line. The way around from one corner to
// another may include the gap, which was already accepted, so a line that they share differs by up
// to both gaps. Those can each round down while their sum rounds up, so the exact figures count
// too, with a millionth of a foot for the arithmetic's own rounding.
fn Corners.allows(self, other: Corners, difference: Offset, tolerance: Tolerance) -> Bool {
  difference.length() <= tolerance + @gap.length() + other.gap.length()
    or difference.feet()
      <= to_feet(tolerance) + @gap.feet() + other.gap.feet() + 1.0 / millionths_per_foot
}

fn Corners.compare(self, other: Corners, neighbor: Size, tolerance: Tolerance) -> Disagreement? {
  common = @shared_with(other)
  for at, from in common {
    for to in common[at + 1..] {
      (ours, theirs) = (to.ours.minus(from.ours), to.theirs.minus(from.theirs))
      if not @allows(other, ours.minus(theirs), tolerance) {
        return Disagreement { neighbor, from: from.name, to: to.name, ours, theirs }
      }
    }
  }

  none
}

pub type CornersByParcel { by_parcel: Map<Size, Corners> = Map() }

pub fn CornersByParcel.new() -> CornersByParcel { CornersByParcel {} }

pub fn CornersByParcel.add(edit self, parcel: Size, legs: [Leg]) {
  @by_parcel[parcel] = Corners.of(legs)
}

// A corner's place on one map of all the parcels, and those that meet there, with their strains.
data Site { position: Offset, parcels: List<(Size, F64)> = [], most_strain: F64 = -F64.infinity() }

// The corners of the outlines that close, by parcel and by name.
pub type Atlas { closed: CornersByParcel, sites: Map<Text, Site> }

// How many feet an outline may be from the map about a line, less its gap. Two outlines can only
// disagree if their strains add up to more than the tolerance, however well or badly the map was
// drawn. That saves comparing every pair of many long outlines that have the same corners.
fn Corners.strain(self, sites: Map<Text, Site>) -> F64 {
  shifts = @positions.filter_map((name, position) => position.minus((try sites.get(name)).position))
  first = shifts.first() else return 0.0
  var low = Point.zero(), high = Point.zero()
  for shift in shifts {
    point = shift.minus(first).point()
    low = low.min(point)
    high = high.max(point)
  }

  (high - low).length() - @gap.feet()
}

// Puts an outline's new corners on the map, measured from one that's there already.
fn Corners.draw_on(self, edit sites: Map<Text, Site>) {
  known = @positions.filter_map((name, position) => (try sites.get(name)).position.minus(position))
  shift = known.first() else Offset { north: 0, east: 0 }
  for name, position in @positions {
    if not sites.has(name) { sites[name] = Site { position: position.plus(shift) } }
  }
}

pub fn Atlas.new(take closed: CornersByParcel) -> Atlas {
  // The largest go first, since they hold the others together.
  var sites = Map<Text, Site>()
  for parcel in closed.by_parcel.keys().sorted_by(each => -closed.by_parcel[each].positions.size) {
    closed.by_parcel[parcel].draw_on(edit sites)
  }

  for parcel, corners in closed.by_parcel {
    strain = corners.strain(sites)
    for name, _ in corners.positions {
      edit site = sites[name]
      site.parcels.push((parcel, strain))
      site.most_strain = max(site.most_strain, strain)
    }
  }

  Atlas { closed, sites }
}

// Every parcel that disagrees with an outline, and some others that share a corner with it.
fn Atlas.suspects(self, corners: Corners, tolerance: Tolerance) -> Set<Size> {
  names = corners.positions.keys().filter(name => @sites.has(name))
  harmless = to_feet(tolerance) - corners.strain(@sites)

  // One corner can be left out, which saves comparing every pair if all deeds begin at "POB".
  busiest = names.find_max_by(name => @sites[name].parcels.size)
  var found = Set<Size>()
  for at, name in names {
    site = @sites[name]
    if at == busiest or site.most_strain <= harmless { continue }
    for (parcel, strain) in site.parcels {
      if strain > harmless { found.add(parcel) }
    }
  }

  found
}

// The first neighbor that would disagree with a parcel, if these were its legs. `moves` has new
// corners for the neighbors that would move too.
pub fn Atlas.disagreement(
  self,
  parcel: Size,
  legs: [Leg],
  tolerance: Tolerance,
  moves: CornersByParcel = CornersByParcel(),
) -> Disagreement? {
  corners = Corners.of(legs)
  var neighbors = @suspects(corners, tolerance)
  neighbors.extend(moves.by_parcel.keys())
  for neighbor in neighbors {
    if neighbor == parcel { continue }
    theirs = moves.by_parcel.get(neighbor) else @closed.by_parcel[neighbor]
    if corners.compare(theirs, neighbor, tolerance) is some(found) { return found }
  }

  none
}
