// Checks that parcels agree about the corners that they share.
//
// Deeds give no coordinates, so one shared corner can't be wrong. But two outlines that name the
// same two corners have to agree on the line from one to the other.
import ./course { Offset, Point }
import ./outline { Leg, Tolerance }

// The line between two corners, by one outline and by its neighbor.
pub data Disagreement { neighbor: Size, from: Text, to: Text, ours: Offset, theirs: Offset }

// Where a closed outline puts its named corners, and its gap.
data Plan { corners: Map<Text, Offset>, gap: Offset }

fn Plan.of(legs: [Leg]) -> Plan {
  var corners = Map<Text, Offset>()
  for at, position in outline.positions(legs) {
    if legs[at].from is some(name) { corners[name] = position }
  }

  Plan { corners, gap: outline.gap(legs) }
}

data SharedCorner { name: Str, ours: Offset, theirs: Offset }

// The corners that two plans share, with only one of each set that agree exactly.
fn Plan.shared_with(self, other: Plan) -> List<SharedCorner> {
  var found = List<SharedCorner>(), shifts = Set<Offset>()
  smaller = if @corners.size <= other.corners.size { @corners } else { other.corners }
  for name, _ in smaller {
    if @corners.get(name) is some(ours) and other.corners.get(name) is some(theirs) {
      if shifts.add(ours.minus(theirs)) { found.push(SharedCorner { name, ours, theirs }) }
    }
  }

  found
}

fn feet(offset: Offset) -> F64 { offset.point().length() }

// Whether two plans may differ by this much about a line. The way around from one corner to another
// may include the gap, which was already accepted, so a line that they share differs by up to both
// gaps. Those can each round down while their sum rounds up, so the exact figures count too, with a
// millionth of a foot for the arithmetic's own rounding.
fn Plan.allows(self, other: Plan, difference: Offset, tolerance: Tolerance) -> Bool {
  difference.length() <= tolerance + @gap.length() + other.gap.length()
    or feet(difference) <= F64(tolerance) / 1000.0 + feet(@gap) + feet(other.gap) + 1e-6
}

fn Plan.compare(self, other: Plan, neighbor: Size, tolerance: Tolerance) -> Disagreement? {
  common = @shared_with(other)
  for at, from in common {
    for to in common[at + 1..] {
      (ours, theirs) = (to.ours.minus(from.ours), to.theirs.minus(from.theirs))
      if not @allows(other, ours.minus(theirs), tolerance) {
        return Disagreement { neighbor, from: from.name, to: to.name, ours, theirs }
      }
    }
  }

  none
}

// The plans of some parcels.
pub type Plans { by_parcel: Map<Size, Plan> = Map() }

pub fn Plans.new() -> Plans { Plans {} }

pub fn Plans.add(edit self, parcel: Size, legs: [Leg]) { @by_parcel[parcel] = Plan.of(legs) }

// A corner's place on one map of all the parcels, and those that meet there, with their strains.
data Site { position: Offset, parcels: List<(Size, F64)> = [], most_strain: F64 = -F64.infinity() }

// The plans of the outlines that close, and their corners.
pub type Atlas { plans: Plans, sites: Map<Text, Site> }

// How many feet a plan may be from the map about a line, less its gap. Two plans can only disagree
// if their strains add up to more than the tolerance, however well or badly the map was drawn. That
// saves comparing every pair of many long outlines that have the same corners.
fn Plan.strain(self, sites: Map<Text, Site>) -> F64 {
  shifts = @corners.filter_map((name, position) => position.minus((try sites.get(name)).position))
  first = shifts.first() else return 0.0
  var low = Point.zero(), high = Point.zero()
  for shift in shifts {
    point = shift.minus(first).point()
    low = low.min(point)
    high = high.max(point)
  }

  (high - low).length() - feet(@gap)
}

// Puts a plan's new corners on the map, measured from one that's there already.
fn Plan.draw_on(self, edit sites: Map<Text, Site>) {
  known = @corners.filter_map((name, position) => (try sites.get(name)).position.minus(position))
  shift = known.first() else Offset { north: 0, east: 0 }
  for name, position in @corners {
    if not sites.has(name) { sites[name] = Site { position: position.plus(shift) } }
  }
}

pub fn Atlas.new(take plans: Plans) -> Atlas {
  // The largest go first, since they hold the others together.
  var sites = Map<Text, Site>()
  for parcel in plans.by_parcel.keys().sorted_by(each => -plans.by_parcel[each].corners.size) {
    plans.by_parcel[parcel].draw_on(edit sites)
  }

  for parcel, plan in plans.by_parcel {
    strain = plan.strain(sites)
    for name, _ in plan.corners {
      edit site = sites[name]
      site.parcels.push((parcel, strain))
      site.most_strain = max(site.most_strain, strain)
    }
  }

  Atlas { plans, sites }
}

// Every parcel that disagrees with a plan, and some others that share a corner with it.
fn Atlas.suspects(self, plan: Plan, tolerance: Tolerance) -> Set<Size> {
  names = plan.corners.keys().filter(name => @sites.has(name))
  harmless = F64(tolerance) / 1000.0 - plan.strain(@sites)

  // One corner can be left out, which saves comparing every pair if all deeds begin at "POB".
  busiest = names.find_max_by(name => @sites[name].parcels.size)
  var found = Set<Size>()
  for at, name in names {
    site = @sites[name]
    if at == busiest or site.most_strain <= harmless { continue }
    for (parcel, strain) in site.parcels {
      if strain > harmless { found.add(parcel) }
    }
  }

  found
}

// The first neighbor that would disagree with a parcel, if these were its legs. `moves` has new
// plans for the neighbors that would move too.
pub fn Atlas.disagreement(
  self,
  parcel: Size,
  legs: [Leg],
  tolerance: Tolerance,
  moves: Plans = Plans(),
) -> Disagreement? {
  plan = Plan.of(legs)
  var neighbors = @suspects(plan, tolerance)
  neighbors.extend(moves.by_parcel.keys())
  for neighbor in neighbors {
    if neighbor == parcel { continue }
    theirs = moves.by_parcel.get(neighbor) else @plans.by_parcel[neighbor]
    if plan.compare(theirs, neighbor, tolerance) is some(found) { return found }
  }

  none
}
