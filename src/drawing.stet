// An outline as it lies on the map. A curve's new shape moves no corner, so it can be judged on the
// drawing without walking the whole outline again.
import ./area
import ./correction { Reshaping }
import ./crossing { Layout }
import ./outline { Leg }

pub data Drawing { layout: Layout, area: area.Parts }

pub fn Drawing.of(legs: [Leg]) -> Drawing {
  Drawing { layout: Layout.of(legs), area: area.parts(legs) }
}

// The signed area of the outline once a curve is changed, or none if it would then cross itself.
// The drawing is of these legs, which don't cross as they are.
pub fn Drawing.area_with(self, legs: [Leg], change: Reshaping) -> F64? {
  var changed = copy self, redrawn = List<Size>()
  for at, leg in legs {
    if leg.source != change.source { continue }
    bent = change.apply([leg])[0]
    changed.layout.bend(at, bent.curve)
    changed.area.added[at] = area.added_by(bent)
    redrawn.push(at)
  }

  if redrawn.any(at => changed.layout.crosses_at(at)) { return none }
  changed.area.signed()
}
