// The steps of the proof that no call is lost, repeated or moved as an outline is resolved.
part of resolve

// Whether a tracing has nothing unresolved, has a problem already, or is about to be given one.
spec fn is_explained(tracing: Tracing, index: Int, stuck: [(Size, Unresolved, Obstacle)]) -> Bool {
  tracing.unresolved.is_empty()
    or not tracing.problems.is_empty()
    or any each in stuck { each.0 == index }
}

proof fn adding_a_leg(calls: [Call], at: Int, legs: [Leg], waiting: [Unresolved], leg: Leg) {
  require 0 <= at < calls.size, is_in_order(calls), accounts_for(calls[..at], legs, waiting)
  require leg.call == calls[at].place, is_traced(calls[at], [leg])
  claim accounts_for(calls[..at + 1], legs + [leg], waiting)

  prove every each in legs { each.call.line < leg.call.line }
}

proof fn adding_a_reference(
  calls: [Call],
  at: Int,
  legs: [Leg],
  waiting: [Unresolved],
  new: Unresolved,
) {
  require 0 <= at < calls.size, is_in_order(calls), accounts_for(calls[..at], legs, waiting)
  require new.place == calls[at].place, calls[at].kind == :along(new.reference)
  claim accounts_for(calls[..at + 1], legs, waiting + [new])
}

proof fn settling_a_reference(
  calls: [Call],
  legs: [Leg],
  waiting: [Unresolved],
  at: Int,
  split: Int,
  own: [Leg],
) {
  require 0 <= at < waiting.size, 0 <= split <= legs.size
  require is_in_order(calls), accounts_for(calls, legs, waiting)
  require every leg in own { leg.call == waiting[at].place }
  require follow.leads(own, waiting[at].reference.from, waiting[at].reference.to)
  require split == 0 or legs[split - 1].call.line < waiting[at].place.line
  require split == legs.size or legs[split].call.line >= waiting[at].place.line
  claim accounts_for(calls, legs[..split] + own + legs[split..], waiting.without(at))

  place = waiting[at].place
  joined = legs[..split] + own + legs[split..]
  prove legs == legs[..split] + legs[split..]
  prove legs_for(legs, place).size == 0
  prove legs_for(joined, place) == own
  prove every call in calls {
    if call.place != place { legs_for(joined, call.place) == legs_for(legs, call.place) }
  } by {
    prove legs_for(own, call.place).size == 0
  }
}
