// Checks the outlines of a set of parcels.
import ./area
import ./corners { Atlas, Disagreement, CornersByParcel }
import ./course { Offset }
import ./crossing { Crossing }
import ./deed { Parcel, Place, StatedArea }
import ./fit { Misfit }
import ./links { Links }
import ./outline { Closure, Leg, Ratio, Tolerance }
import ./overlap { Borders, Winding }
import ./resolve { Followed, Tracing }
import ./users { Users }

pub data Limits { tolerance: Tolerance, ratio: Ratio? = none, area_margin_percent: F64 }

// A ratio takes the place of the feet for closing, but not for a curve's fit or for shared corners.
pub fn Limits.closure(self) -> Closure {
  claim if @ratio is none { result == :feet(@tolerance) }

  if @ratio is some(least) { :ratio(least) } else { :feet(@tolerance) }
}

pub type Fault =
  | unfit(List<Misfit>)
  | open(gap: Offset)
  | crosses(Crossing)
  | wrong_area(StatedArea, square_feet: F64)
  | overlaps(Followed)
  | disagrees(Disagreement)

// Parcels are known by their positions in `parcels`, and `tracings` is in the same order.
pub type Survey {
  pub readonly parcels: List<Parcel>,
  pub readonly tracings: List<Tracing>,
  pub readonly limits: Limits,
  atlas: Atlas,
  windings: Map<Size, Winding?>,  // Of each parcel that's followed by one with no stated area.
  pub readonly users: Users,
  pub readonly links: Links,
  any_swap_may_move_others: Bool,
}
  claim @users.covers(@tracings)
  claim @tracings.size == @parcels.size
  claim every index, found in @windings {
    index < @tracings.size and found == winding_of(@tracings[index], @limits)
  }
  claim every index, tracing in @tracings {
    if tracing.problems.is_empty() { resolve.traces(tracing.legs, @parcels[index].calls) }
  }

// A parcel that doesn't resolve has no outline to go around.
pub fn winding_of(tracing: Tracing, limits: Limits) -> Winding? {
  claim (result is not none)
    == (tracing.problems.is_empty()
      and outline.ends_within(tracing.legs, limits.closure())
      and fit.all_fit(tracing.legs, limits.tolerance)
      and crossing.find(tracing.legs) is none)

  if not tracing.problems.is_empty() { return none }
  overlap.winding(tracing.legs, limits.closure(), limits.tolerance)
}

pub fn Survey.new(take parcels: List<Parcel>, limits: Limits) -> Survey {
  claim result.parcels == parcels and identical(result.limits, limits)

  tracings = resolve.resolve(parcels)
  var closed = CornersByParcel()
  for index, tracing in tracings {
    if tracing.problems.is_empty() and outline.closes(tracing.legs, limits.closure()) {
      closed.add(index, tracing.legs)
    }
  }

  var windings = Map<Size, Winding?>()
  for index, tracing in tracings {
    if parcels[index].area is not none { continue }
    for Followed { neighbor, .. } in tracing.followed {
      if not windings.has(neighbor) { windings[neighbor] = winding_of(tracings[neighbor], limits) }
    }
  }

  atlas = Atlas(closed)
  users = Users.of(tracings)
  links = Links.of(parcels)
  any_swap_may_move_others = tracings.any(tracing => tracing.could_strand_a_follower())
  Survey { parcels, tracings, limits, atlas, windings, users, links, any_swap_may_move_others }
}

// What it means for legs to be a sound outline for a parcel.
pub spec fn is_sound(legs: [Leg], parcel: Parcel, limits: Limits) -> Bool {
  fit.all_fit(legs, limits.tolerance)
    and outline.ends_within(legs, limits.closure())
    and has_sound_shape(legs, parcel, limits)
}

// Whether they don't cross themselves, and match any stated area.
pub spec fn has_sound_shape(legs: [Leg], parcel: Parcel, limits: Limits) -> Bool {
  crossing.find(legs) is none
    and if parcel.area is some(stated) {
      stated.figure.matches(area.enclosed(legs), limits.area_margin_percent)
    }
}

// What it means for a parcel with a sound outline to overlap a neighbor that it follows.
spec fn Survey.overlaps(self, index: Int) -> Bool {
  opaque

  @tracings.get(index) is some(tracing) and any call in tracing.followed {
    @tracings.get(call.neighbor) is some(neighbor)
      and overlap.shares_a_side(tracing.legs, call, winding_of(neighbor, @limits))
  }
}

// What it means for a parcel to pass: its calls make an outline that's sound and in no dispute, and
// that only overlaps a neighbor if it states its area.
pub spec fn Survey.passes(self, index: Int) -> Bool {
  0 <= index < @parcels.size
    and @tracings[index].problems.is_empty()
    and is_sound(@tracings[index].legs, @parcels[index], @limits)
    and (@parcels[index].area is not none or not @overlaps(index))
    and @atlas.disagreement(index, @tracings[index].legs, @limits.tolerance) is none
}

pub spec fn Survey.failure_count(self) -> Int {
  range_list(0, @parcels.size).count(index => not @passes(index))
}

// The first thing that's wrong with the shape of an outline that closes, and whose curves fit. One
// that crosses itself has no area.
pub fn shape_fault(legs: [Leg], parcel: Parcel, limits: Limits) -> Fault? {
  claim (result is none) == has_sound_shape(legs, parcel, limits)

  if crossing.find(legs) is some(found) { return :crosses(found) }
  stated = try parcel.area
  square_feet = area.enclosed(legs)
  if stated.figure.matches(square_feet, limits.area_margin_percent) { return none }
  :wrong_area(stated, square_feet)
}

// What's wrong with an outline by itself, whatever its neighbors are like.
pub fn own_faults(legs: [Leg], parcel: Parcel, limits: Limits) -> List<Fault> {
  claim result.is_empty() == is_sound(legs, parcel, limits)

  var found = List<Fault>()
  misfits = fit.misfits(legs, limits.tolerance)
  if not misfits.is_empty() { found.push(:unfit(misfits)) }
  if not outline.closes(legs, limits.closure()) { return found + [:open(outline.gap(legs))] }

  // With a curve that doesn't fit, there's no shape to judge.
  if misfits.is_empty() and shape_fault(legs, parcel, limits) is some(fault) { found.push(fault) }
  found
}

// Whether a parcel resolves, and its outline closes.
pub fn Survey.closes(self, index: Size) -> Bool {
  @tracings[index].problems.is_empty() and outline.closes(@tracings[index].legs, @limits.closure())
}

// Whether swapping forward and backward in one of a parcel's calls may change another's legs. If it
// can't, the deeds needn't be resolved again to judge the swap.
pub fn Survey.swap_may_move_others(self, index: Size, call: Place) -> Bool {
  @tracings[index].lent.has(call) or @any_swap_may_move_others
}

// Which way a parcel goes around, for one that's followed by a parcel with no stated area.
pub fn Survey.winding(self, neighbor: Size) -> Winding? { @windings[neighbor] }

// A stated area shows that an overlap is meant, so a parcel that has one has no borders to keep.
pub fn Survey.borders(self, index: Size) -> Borders {
  claim result.overlap(@tracings[index].legs) == (@parcels[index].area is none and @overlaps(index))

  if @parcels[index].area is not none { return Borders {} }
  calls = @tracings[index].followed
  var windings = Map<Size, Winding?>()
  for at, call in calls {
    invariant every done in calls[..at] { windings.has(done.neighbor) }
    invariant every other, found in windings {
      other < @tracings.size and found == winding_of(@tracings[other], @limits)
    }

    windings[call.neighbor] = @windings[call.neighbor]
  }

  Borders { calls, windings }
}

// The curves that are known not to fit in a parcel that doesn't resolve. If its corners conflict,
// it has no legs, but its own calls can still be read.
pub fn Survey.known_misfits(self, index: Size) -> List<Misfit> {
  legs = @tracings[index].legs
  if legs.is_empty() {
    return fit.written_misfits(@parcels[index].calls, @limits.tolerance)
  }

  fit.misfits(legs, @limits.tolerance)
}

// The first neighbor, as it lies now, that a parcel would disagree with if these were its legs.
pub fn Survey.disagreement(self, index: Size, legs: [Leg]) -> Disagreement? {
  @atlas.disagreement(index, legs, @limits.tolerance)
}

// What's wrong with a parcel that resolves.
pub fn Survey.faults(self, index: Size) -> List<Fault> {
  claim if @tracings[index].problems.is_empty() { result.is_empty() == @passes(index) }

  @faults_with(index, @tracings[index].legs, @borders(index))
}

// What would be wrong with a parcel if these were its legs and its borders. `moves` has any
// neighbors that would move too.
pub fn Survey.faults_with(
  self,
  index: Size,
  legs: [Leg],
  borders: Borders,
  moves: CornersByParcel = CornersByParcel(),
) -> List<Fault> {
  claim result.is_empty()
    == (is_sound(legs, @parcels[index], @limits)
      and not borders.overlap(legs)
      and @atlas.disagreement(index, legs, @limits.tolerance, moves) is none)

  var found = own_faults(legs, @parcels[index], @limits)
  if found.last() is some(:open(_)) { return found }
  if found.is_empty() and borders.first_overlap(legs) is some(call) { found.push(:overlaps(call)) }
  if @atlas.disagreement(index, legs, @limits.tolerance, moves) is some(dispute) {
    found.push(:disagrees(dispute))
  }

  found
}
