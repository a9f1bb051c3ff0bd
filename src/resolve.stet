// Turns each parcel's calls into the legs of its outline.
import ./deed { Parcel, Place, Problem }
import ./outline { Leg }

// The legs are only a whole outline if there are no problems.
pub type Tracing {
  pub readonly legs: List<Leg> = [],
  pub readonly problems: List<Problem> = [],
  corners: Set<Text> = Set(),
}

fn Tracing.complain(edit self, place: Place, message: Str) {
  @problems.push(Problem { place, message })
}

// Records that a place gives a name to a corner, whose name so far is in `slot`.
fn Tracing.name_corner(edit self, edit slot: Text?, name: Str, place: Place) {
  if slot is some(known) {
    if known != name {
      @complain(place, "one corner is called both {known} and {name}")
    }
  } else if @corners.add(name) {
    slot = name
  } else {
    @complain(place, "the outline comes to {name} a second time")
  }
}

fn Tracing.of(parcel: Parcel) -> Tracing {
  var tracing = Tracing {}
  count = parcel.calls.size
  if count < 3 {
    tracing.complain(parcel.place, "an outline needs at least three lines")
    return tracing
  }

  // The corner where each call starts. The last call ends where the first one starts.
  var starts = List<Text?>.filled(count, none)
  if parcel.beginning is some(name) { tracing.name_corner(edit starts[0], name, parcel.place) }
  for at, call in parcel.calls {
    if call.to is some(name) {
      tracing.name_corner(edit starts[(at + 1) % count], name, call.place)
    }
  }

  for at, call in parcel.calls {
    from = starts[at]
    to = starts[(at + 1) % count]
    tracing.legs.push(Leg { course: call.course, call: call.place, from, to })
  }

  tracing
}

// Returns a tracing for each parcel, in the same order.
pub fn resolve(parcels: [Parcel]) -> List<Tracing> { parcels.map(parcel => Tracing.of(parcel)) }
