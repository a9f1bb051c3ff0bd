// Checks the outlines of a set of parcels.
import ./course { Offset }
import ./crossing { Crossing }
import ./deed { Parcel }
import ./outline { Leg, Tolerance }
import ./resolve { Tracing }

pub data Limits { tolerance: Tolerance }

pub type Fault = open(gap: Offset) | crosses(Crossing)

// Parcels are known by their positions in `parcels`, and `tracings` is in the same order.
pub type Survey {
  pub readonly parcels: List<Parcel>,
  pub readonly tracings: List<Tracing>,
  pub readonly limits: Limits,
}

pub fn Survey.new(take parcels: List<Parcel>, limits: Limits) -> Survey {
  tracings = resolve.resolve(parcels)
  Survey { parcels, tracings, limits }
}

// What's wrong with an outline. One that's open has no shape to judge, so that's its only fault.
pub fn Survey.faults(self, legs: [Leg]) -> List<Fault> {
  claim result.is_empty()
    == (outline.ends_within(legs, @limits.tolerance) and crossing.find(legs) is none)

  if not outline.closes(legs, @limits.tolerance) { return [:open(outline.gap(legs))] }
  if crossing.find(legs) is some(found) { return [:crosses(found)] }
  []
}
