// Keeps the working of an outline's checks for crossing and area. A new side, radius or arc for a
// curve moves no corner, so only that curve's part of them has to be done again.
import ./area
import ./correction { Reshaping }
import ./crossing { CrossingIndex, PlacedLeg }
import ./outline { Leg }

pub type CheckedShape { index: CrossingIndex, area: area.Parts }
  claim @index.is_clear()

// Returns none for an outline that crosses itself.
pub fn CheckedShape.of(legs: [Leg]) -> CheckedShape? {
  index = CrossingIndex.of(legs)
  if index.first_crossing() is not none { return none }
  CheckedShape { index, area: area.parts(legs) }
}

pub spec fn CheckedShape.is_of(self, legs: [Leg]) -> Bool {
  CheckedShape.of(legs) is some(checked) and identical(self, checked)
}

// The signed area of the outline once a curve is changed, or none if it would then cross itself.
pub fn CheckedShape.area_with(self, legs: [Leg], change: Reshaping) -> F64? {
  proved require @is_of(legs)
  claim if crossing.find(change.apply(legs)) returns found {
    (result is none) == (found is not none)
  }

  claim if result is some(signed) {
    if area.signed(change.apply(legs)) returns walked { identical(signed, walked) }
  }

  spec after = change.apply(legs)
  var index = copy @index, added = copy @area.added, bent = List<Size>()
  for at, leg in legs {
    invariant index.legs.size == legs.size and added.size == legs.size

    invariant every each in 0..legs.size {
      identical(index.legs[each], PlacedLeg {
        ..@index.legs[each],
        curve: if each < at { after[each].curve } else { legs[each].curve },
      })
    }

    invariant every each in 0..legs.size {
      identical(added[each], area.added_by(if each < at { after[each] } else { legs[each] }))
    }

    if leg.source != change.source { continue }
    index.bend(at, change.bend(leg).curve)
    added[at] = area.added_by(change.bend(leg))
    bent.push(at)
  }

  proof outline.courses_decide_corners(legs, after)
  prove if CrossingIndex.of(after) returns whole { identical(index.legs, whole.legs) }
  prove if CrossingIndex.of(after) returns whole { identical(index, whole) }

  if index.crosses_at_any(bent, @index) { return none }
  prove if area.parts(after) returns whole { identical(added, whole.added) }
  area.Parts { polygon: @area.polygon, added }.signed()
}
