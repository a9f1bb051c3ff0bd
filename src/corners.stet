// Checks that parcels agree about the corners that they share.
//
// Deeds give no coordinates, so one shared corner can't be wrong. But two outlines that name the
// same two corners have to agree on the line from one to the other.
import ./course { Offset }
import ./outline { Leg, Tolerance }

// The line between two corners, by one outline and by its neighbor.
pub data Disagreement { neighbor: Size, from: Text, to: Text, ours: Offset, theirs: Offset }

// Where a closed outline puts its named corners, and its gap.
data Plan { corners: Map<Text, Offset>, gap: Offset }

fn Plan.of(legs: [Leg]) -> Plan {
  var corners = Map<Text, Offset>()
  for at, position in outline.positions(legs) {
    if legs[at].from is some(name) { corners[name] = position }
  }

  Plan { corners, gap: outline.gap(legs) }
}

data SharedCorner { name: Str, ours: Offset, theirs: Offset }

// The corners that two plans share, with only one of each set that agree exactly.
fn Plan.shared_with(self, other: Plan) -> List<SharedCorner> {
  var found = List<SharedCorner>(), shifts = Set<Offset>()
  smaller = if @corners.size <= other.corners.size { @corners } else { other.corners }
  for name, _ in smaller {
    if @corners.get(name) is some(ours) and other.corners.get(name) is some(theirs) {
      if shifts.add(ours.minus(theirs)) { found.push(SharedCorner { name, ours, theirs }) }
    }
  }

  found
}

fn feet(offset: Offset) -> F64 { offset.point().length() }

// Whether two plans may differ by this much about a line. The way around from one corner to another
// may include the gap, which was already accepted, so a line that they share differs by up to both
// gaps. Those can each round down while their sum rounds up, so the exact figures count too, with a
// millionth of a foot for the arithmetic's own rounding.
fn Plan.allows(self, other: Plan, difference: Offset, tolerance: Tolerance) -> Bool {
  difference.length() <= tolerance + @gap.length() + other.gap.length()
    or feet(difference) <= F64(tolerance) / 1000.0 + feet(@gap) + feet(other.gap) + 1e-6
}

fn Plan.compare(self, other: Plan, neighbor: Size, tolerance: Tolerance) -> Disagreement? {
  common = @shared_with(other)
  for at, from in common {
    for to in common[at + 1..] {
      (ours, theirs) = (to.ours.minus(from.ours), to.theirs.minus(from.theirs))
      if not @allows(other, ours.minus(theirs), tolerance) {
        return Disagreement { neighbor, from: from.name, to: to.name, ours, theirs }
      }
    }
  }

  none
}

// The plans of the outlines that close, by parcel, and the parcels that meet at each corner.
pub type Atlas { plans: Map<Size, Plan> = Map(), parcels_at: Map<Text, List<Size>> = Map() }

pub fn Atlas.new() -> Atlas { Atlas {} }

pub fn Atlas.add(edit self, parcel: Size, legs: [Leg]) {
  plan = Plan.of(legs)
  for name, _ in plan.corners { @parcels_at.get_or_insert(name, []).push(parcel) }
  @plans[parcel] = plan
}

// Every parcel that shares two corners or more with a plan, and some that share only one.
fn Atlas.neighbors(self, plan: Plan) -> Set<Size> {
  names = plan.corners.keys().filter(name => @parcels_at.has(name))

  // One corner can be left out, which saves comparing every pair if all deeds begin at "POB".
  busiest = names.find_max_by(name => @parcels_at[name].size)
  var found = Set<Size>()
  for at, name in names {
    if at != busiest { found.extend(@parcels_at[name]) }
  }

  found
}

// The new plans of the neighbors that a correction would move.
pub type Moves { plans: Map<Size, Plan> = Map() }

pub fn Moves.new() -> Moves { Moves {} }

pub fn Moves.add(edit self, parcel: Size, legs: [Leg]) { @plans[parcel] = Plan.of(legs) }

// The first neighbor that would disagree with a parcel, if these were its legs.
pub fn Atlas.disagreement(
  self,
  parcel: Size,
  legs: [Leg],
  tolerance: Tolerance,
  moves: Moves = Moves(),
) -> Disagreement? {
  plan = Plan.of(legs)
  var neighbors = @neighbors(plan)
  neighbors.extend(moves.plans.keys())
  for neighbor in neighbors {
    if neighbor == parcel { continue }
    theirs = moves.plans.get(neighbor) else @plans[neighbor]
    if plan.compare(theirs, neighbor, tolerance) is some(found) { return found }
  }

  none
}
