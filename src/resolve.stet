// Turns each parcel's calls into the legs of its outline.
//
// References are resolved a call at a time, and not a parcel at a time, so two deeds may each
// follow the other, as long as every line is written out somewhere.
part resolve_lemmas

import graph
import ./deed { Call, Parcel, Place, Problem, Reference }
import ./follow
import ./outline { Leg }

// Two straight lines enclose nothing.
pub fn fewest_legs(legs: [Leg]) -> Int {
  if legs.any(leg => leg.curve is not none) { 2 } else { 3 }
}

// A call that follows a neighbor, whose way hasn't been found yet.
data Unresolved { place: Place, reference: Reference }

// A call whose way along its neighbor was found, and that neighbor's position.
pub data Followed { place: Place, reference: Reference, neighbor: Size }

spec fn legs_for(legs: [Leg], call: Place) -> [Leg] { legs.filter(leg => leg.call == call) }

// Whether these are the right legs for one call.
spec fn is_traced(call: Call, own: [Leg]) -> Bool {
  match call.kind {
    :written(course, curve, _) => {
      own.size == 1
        and own[0].course == course
        and own[0].curve == curve
        and own[0].source == call.place
        and not own[0].is_backward
    }
    :along(reference) => follow.leads(own, reference.from, reference.to)
  }
}

// Whether every leg belongs to one of the calls, and they're in the order of the calls' lines.
spec fn keeps_order(legs: [Leg], calls: [Call]) -> Bool {
  (every leg in legs {
    any call in calls { call.place == leg.call }
  })
    and every later in 0..legs.size {
      every earlier in 0..later { legs[earlier].call.line <= legs[later].call.line }
    }
}

// Whether an outline has each call once, in the order written, and nothing else.
pub spec fn traces(legs: [Leg], calls: [Call]) -> Bool {
  keeps_order(legs, calls) and every call in calls { is_traced(call, legs_for(legs, call.place)) }
}

// Whether each call either has its legs, or has none and is waiting for them.
spec fn accounts_for(calls: [Call], legs: [Leg], waiting: [Unresolved]) -> Bool {
  keeps_order(legs, calls)
    and (every call in calls {
      if any each in waiting { each.place == call.place } {
        legs_for(legs, call.place).size == 0
      } else {
        is_traced(call, legs_for(legs, call.place))
      }
    })
    and (every each in waiting {
      any call in calls {
        call.place == each.place and call.kind == :along(each.reference)
      }
    })
    and every later in 0..waiting.size {
      every earlier in 0..later { waiting[earlier].place != waiting[later].place }
    }
}

spec fn is_in_order(calls: [Call]) -> Bool {
  every later in 0..calls.size {
    every earlier in 0..later { calls[earlier].place.line < calls[later].place.line }
  }
}

// The legs are only a whole outline if there are no problems. Legs and unresolved calls are both in
// the order that they're written. A followed call is refused if its way comes to a corner a second
// time. Its legs are then set aside in `refused`, where no other parcel can follow them.
pub type Tracing {
  pub readonly legs: List<Leg> = [],
  pub readonly problems: List<Problem> = [],
  pub readonly followed: List<Followed> = [],
  pub readonly lent: Set<Place> = Set(),  // The calls that other parcels follow.
  corners: Set<Text> = Set(),
  unresolved: List<Unresolved> = [],
  refused: List<List<Leg>> = [],
  calls: ProofOnly<List<Call>> = proof_only([]),
}
  claim if @problems.is_empty() {
    is_in_order(@calls) and accounts_for(@calls, @legs, @unresolved)
  }

// Whether a swap of forward and backward in some other parcel could take away legs that are
// followed from this one. If two of its calls come to the same corner, the later one to be resolved
// is refused, and a swap can change which that is. It takes a parcel that has problems already.
pub fn Tracing.could_strand_a_follower(self) -> Bool {
  not @problems.is_empty() and @followed.any(call => @lent.has(call.place))
}

// The legs of all the calls, even the refused ones. Returns none if a call's way wasn't found.
pub fn Tracing.legs_as_typed(self) -> List<Leg>? {
  claim if @problems.is_empty() { result == @legs }

  if @problems.is_empty() { return copy @legs }
  if not @unresolved.is_empty() { return none }
  var legs = copy @legs
  for way in @refused { legs.extend(way) }
  legs.sort_by(leg => leg.call.line)
  legs
}

// Whether some call has no legs in the outline.
fn Tracing.lacks_a_call(self) -> Bool { not (@unresolved.is_empty() and @refused.is_empty()) }

fn Tracing.complain(edit self, place: Place, message: Str) {
  @problems.push(Problem { place, message })
}

// Records that a place gives a name to a corner, whose name so far is in `slot`.
fn Tracing.name_corner(edit self, edit slot: Text?, name: Str, place: Place) {
  if slot is some(known) {
    if known != name {
      @complain(place, "one corner is called both {known} and {name}")
    }
  } else if @corners.add(name) {
    slot = name
  } else {
    @complain(place, "the outline comes to {name} a second time")
  }
}

// Traces what a parcel writes out itself. If its corners' names conflict, it gets no legs at all.
fn Tracing.of(parcel: Parcel) -> Tracing {
  require every at in 1..parcel.calls.size {
    parcel.calls[at - 1].place.line < parcel.calls[at].place.line
  }

  claim if result.problems.is_empty() { result.calls == parcel.calls }

  var tracing = Tracing {}
  count = parcel.calls.size
  if count == 0 { return tracing }

  // The corner where each call starts. The last call ends where the first one starts.
  var starts = List<Text?>.filled(count, none)
  if parcel.beginning is some(name) { tracing.name_corner(edit starts[0], name, parcel.place) }
  for at, call in parcel.calls {
    if call.from() is some(name) { tracing.name_corner(edit starts[at], name, call.place) }
    if call.to() is some(name) {
      tracing.name_corner(edit starts[(at + 1) % count], name, call.place)
    }
  }

  if not tracing.problems.is_empty() { return tracing }

  prove is_in_order(parcel.calls)
  var legs = List<Leg>(), unresolved = List<Unresolved>()
  for at, call in parcel.calls {
    // This is where Tracing's claim comes from. After this, only `settle` has to keep it.
    invariant accounts_for(parcel.calls[..at], legs, unresolved)

    match call.kind {
      :written(course, curve, _) => {
        (from, to) = (starts[at], starts[(at + 1) % count])
        Call { place, style, .. } = call
        leg = Leg { course, curve, call: place, source: place, style, from, to }
        proof adding_a_leg(parcel.calls, at, legs, unresolved, leg)
        legs.push(leg)
      }
      :along(reference) => {
        waiting = Unresolved { place: call.place, reference }
        proof adding_a_reference(parcel.calls, at, legs, unresolved, waiting)
        unresolved.push(waiting)
      }
    }
  }

  Tracing { ..tracing, legs, unresolved, calls: proof_only(parcel.calls) }
}

// The first corner inside a stretch that the outline already has. Refusing those keeps a name
// from being ambiguous, and keeps an outline from doubling in size with each reference.
fn Tracing.repeated_corner(self, stretch: [Leg]) -> Text? {
  for leg in stretch[1..] {
    if leg.from is some(name) and @corners.has(name) { return name }
  }

  none
}

// Gives the unresolved call at `at` its legs, which come from the parcel at `neighbor`.
fn Tracing.settle(edit self, at: Size, neighbor: Size, stretch: [Leg]) {
  require at < @unresolved.size
  proved require follow.leads(stretch, @unresolved[at].reference.from, @unresolved[at].reference.to)
  claim @calls == old @calls and @problems == old @problems

  Unresolved { place, reference } = @unresolved.remove(at)
  @corners.extend(stretch.filter_map(leg => leg.from))
  split = @legs.partition_point(leg => leg.call.line < place.line)
  own = stretch.map(leg => Leg { ..leg, call: place })
  prove if @problems.is_empty() {
    accounts_for(@calls, @legs[..split] + own + @legs[split..], @unresolved)
  } by {
    settling_a_reference(@calls, @legs, old @unresolved, at, split, own)
  }

  after = @legs.split_off(split)
  @legs.append(own)
  @legs.append(after)
  @followed.push(Followed { place, reference, neighbor })
}

// The same for a call whose way comes to `corner` a second time. Its legs stay out of the outline.
fn Tracing.refuse(edit self, at: Size, neighbor: Size, take stretch: List<Leg>, corner: Str) {
  Unresolved { place, reference } = copy @unresolved[at]
  way = "{reference.direction.name} along {reference.neighbor}"
  @complain(place, "going {way} comes to {corner} a second time")
  for edit leg in stretch { leg.call = place }
  @refused.push(stretch)
  @followed.push(Followed { place, reference, neighbor })
  _ = @unresolved.remove(at)
}

fn Tracing.lend(edit self, stretch: [Leg]) {
  claim every leg in stretch { @lent.has(leg.call) }

  for leg in stretch { @lent.add(leg.call) }
}

// The first call after this line of the input that has no legs in the outline.
fn Tracing.missing_call_after(self, line: Size) -> Place? {
  var later = @refused.map(way => way[0].call).filter(call => call.line > line)
  if @unresolved.first_where(call => call.place.line > line) is some(call) {
    later.push(call.place)
  }

  later.min_by(call => call.line)
}

// Which call that has no legs in the outline is met first on the way forward from a corner.
fn Tracing.next_missing_call(self, corner: Str) -> Place {
  if @unresolved.first_where(call => call.reference.from == corner) is some(call) {
    return call.place
  }

  if @refused.first_where(way => way[0].from == corner) is some(way) { return way[0].call }
  leg = @legs.first_where(each => each.from == corner) else panic("a leg or a call starts there")

  // The way may go on past the beginning.
  @missing_call_after(leg.call.line) else @missing_call_after(0) else panic("the way is broken")
}

type Resolver { tracings: List<Tracing>, index_of: Map<Text, Size> }

type Attempt = settled | refused | not_yet

// Looks for the way of a parcel's unresolved call at `at`.
fn Resolver.try_call(edit self, index: Size, at: Size) -> Attempt {
  Reference { neighbor, direction, from, to } = @tracings[index].unresolved[at].reference
  other = @index_of.get(neighbor) else return :not_yet
  if other == index { return :not_yet }
  stretch = follow.along(@tracings[other].legs, direction, from, to) else return :not_yet
  if @tracings[index].repeated_corner(stretch) is some(name) {
    @tracings[index].refuse(at, other, stretch, name)
    return :refused
  }

  @tracings[index].settle(at, other, stretch)
  @tracings[other].lend(stretch)
  :settled
}

// Tries each of a parcel's unresolved calls, and returns whether its outline gained any legs.
fn Resolver.advance(edit self, index: Size) -> Bool {
  var at: Size = 0, has_gained = false
  while at < @tracings[index].unresolved.size {
    match @try_call(index, at) {
      :settled => has_gained = true
      :refused => {}
      :not_yet => at += 1
    }
  }

  has_gained
}

// Tries each parcel, and tries it again whenever a neighbor that it follows gains some legs.
fn Resolver.advance_all(edit self) {
  var followers = List.filled(@tracings.size, List<Size>()), queue = Deque<Size>()
  for index, tracing in @tracings {
    queue.push_back(index)
    for call in tracing.unresolved {
      if @index_of.get(call.reference.neighbor) is some(other) { followers[other].push(index) }
    }
  }

  var is_queued = List.filled(@tracings.size, true)
  while queue.pop_front() is some(index) {
    is_queued[index] = false
    if not @advance(index) { continue }
    for follower in followers[index] {
      if not replace(edit is_queued[follower], true) { queue.push_back(follower) }
    }
  }
}

// Why a reference can't be resolved: it's wrong itself, or it needs a call of the neighbor's.
type Obstacle = mistake(Text) | needs(Place)

fn Resolver.obstacle(self, index: Size, reference: Reference) -> Obstacle {
  Reference { neighbor, direction, from, to } = reference
  other = @index_of.get(neighbor) else return :mistake("no parcel is called {neighbor}")
  if other == index { return :mistake("a parcel can't follow itself") }
  tracing = @tracings[other]
  if tracing.legs.is_empty() and not tracing.lacks_a_call() {
    return :mistake("{neighbor} can't be followed until its own errors are fixed")
  }

  for corner in [from, to] {
    if tracing.corners.has(corner) { continue }
    doubt = if tracing.lacks_a_call() { ", unless an unresolved call passes it" } else { "" }
    return :mistake("{neighbor} has no corner called {corner}{doubt}")
  }

  :needs(tracing.next_missing_call(if direction == :forward { from } else { to }))
}

// Gives a problem to each call that's still unresolved.
fn Resolver.explain_the_rest(edit self) {
  claim every tracing in @tracings {
    tracing.unresolved.is_empty() or not tracing.problems.is_empty()
  }

  var stuck = List<(Size, Unresolved, Obstacle)>(), needs = List<(Place, Place)>()
  for index, tracing in @tracings {
    for at, call in tracing.unresolved {
      invariant every done in 0..index { is_explained(@tracings[done], done, stuck) }
      invariant at == 0 or is_explained(tracing, index, stuck)

      obstacle = @obstacle(index, call.reference)
      if obstacle is :needs(other) { needs.push((call.place, other)) }
      stuck.push((index, call, obstacle))
    }
  }

  calls = Set.of(needs.flat_map(((call, other)) => [call, other])).keys()
  groups = graph.strongly_connected_components(calls, needs)
  in_a_circle = Set.of(groups.filter(group => group.size > 1).flat_map(group => group))
  for at, (index, call, obstacle) in stuck {
    invariant every other, tracing in @tracings { is_explained(tracing, other, stuck[at..]) }

    @tracings[index].complain(call.place, match obstacle {
      :mistake(message) => message
      :needs(other) => {
        why = if in_a_circle.has(call.place) { "leads back here" } else { "isn't resolved" }
        "this follows {call.reference.neighbor}'s call on line {other.line}, which {why}"
      }
    })
  }
}

// Returns a tracing for each parcel, in the same order.
pub fn resolve(parcels: [Parcel]) -> List<Tracing> {
  claim result.size == parcels.size
  claim every index, tracing in result {
    if tracing.problems.is_empty() {
      (tracing.legs.size >= 3
          or (tracing.legs.size == 2 and tracing.legs.any(leg => leg.curve is not none)))
        and traces(tracing.legs, parcels[index].calls)
    }
  }

  var resolver = Resolver { tracings: parcels.map(parcel => Tracing.of(parcel)), index_of: Map() }
  for index, parcel in parcels { resolver.index_of[parcel.name] = index }
  resolver.advance_all()
  resolver.explain_the_rest()
  for index, edit tracing in resolver.tracings {
    fewest = fewest_legs(tracing.legs)
    if tracing.problems.is_empty() and tracing.legs.size < fewest {
      needs = if fewest == 2 { "with a curve needs at least two" } else { "needs at least three" }
      tracing.complain(parcels[index].place, "an outline {needs} lines")
    }

    tracing.problems.sort_by(problem => problem.place.line)
  }

  resolver.tracings
}
