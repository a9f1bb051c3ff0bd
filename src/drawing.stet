// An outline as it lies on the map. A curve's new shape moves no corner, so it can be judged on the
// drawing without walking the whole outline again.
import ./area
import ./correction { Reshaping }
import ./crossing { Layout, Line }
import ./outline { Leg }

pub type Drawing { layout: Layout, area: area.Parts }
  claim @layout.is_clear()

// Returns none for an outline that crosses itself.
pub fn Drawing.of(legs: [Leg]) -> Drawing? {
  layout = Layout.of(legs)
  if layout.first_crossing() is not none { return none }
  Drawing { layout, area: area.parts(legs) }
}

pub spec fn Drawing.is_of(self, legs: [Leg]) -> Bool {
  Drawing.of(legs) is some(drawn) and identical(self, drawn)
}

// The signed area of the outline once a curve is changed, or none if it would then cross itself.
pub fn Drawing.area_with(self, legs: [Leg], change: Reshaping) -> F64? {
  proved require @is_of(legs)
  claim if crossing.find(change.apply(legs)) returns found {
    (result is none) == (found is not none)
  }

  claim if result is some(signed) {
    if area.signed(change.apply(legs)) returns walked { identical(signed, walked) }
  }

  spec after = change.apply(legs)
  var layout = copy @layout, added = copy @area.added, bent = List<Size>()
  for at, leg in legs {
    invariant layout.lines.size == legs.size and added.size == legs.size

    invariant every each in 0..legs.size {
      identical(layout.lines[each], Line {
        ..@layout.lines[each],
        curve: if each < at { after[each].curve } else { legs[each].curve },
      })
    }

    invariant every each in 0..legs.size {
      identical(added[each], area.added_by(if each < at { after[each] } else { legs[each] }))
    }

    if leg.source != change.source { continue }
    layout.bend(at, change.bend(leg).curve)
    added[at] = area.added_by(change.bend(leg))
    bent.push(at)
  }

  proof outline.courses_decide_corners(legs, after)
  prove if Layout.of(after) returns whole { identical(layout.lines, whole.lines) }
  prove if Layout.of(after) returns whole { identical(layout, whole) }

  if layout.crosses_at_any(bent, @layout) { return none }
  prove if area.parts(after) returns whole { identical(added, whole.added) }
  area.Parts { polygon: @area.polygon, added }.signed()
}
