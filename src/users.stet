// Finds the parcels that a change to one written course would move.
import ./deed { Place }
import ./resolve { Tracing }

pub type Users { by_source: Map<Place, List<Size>> }

// The resolved parcels whose outlines include the course that's written at a place.
pub fn Users.of_call(self, source: Place) -> [Size] {
  if @by_source.get(source) is some(found) { found } else { [] }
}

// Whether no parcel is missing.
pub spec fn Users.covers(self, tracings: [Tracing]) -> Bool {
  every index, tracing in tracings {
    if tracing.problems.is_empty() {
      every leg in tracing.legs { @of_call(leg.source).has(index) }
    }
  }
}

fn Users.add(edit self, source: Place, index: Size) {
  claim @of_call(source).has(index)
  claim every place: Place {
    every other: Size {
      if (old self).of_call(place).has(other) { @of_call(place).has(other) }
    }
  }

  @by_source.get_or_insert(source, []).push(index)
}

pub fn Users.of(tracings: [Tracing]) -> Users {
  claim result.covers(tracings)

  var users = Users { by_source: Map() }
  for index, tracing in tracings {
    if not tracing.problems.is_empty() { continue }
    for at, leg in tracing.legs {
      invariant users.covers(tracings[..index])
      invariant every done in tracing.legs[..at] { users.of_call(done.source).has(index) }

      users.add(leg.source, index)
    }
  }

  users
}
