// Compares the area inside an outline with the one that its deed states.
import decimal
import ./course { Offset }
import ./outline { Leg }

// A figure counts as rounded to at least `least_places`, so that 1 acre doesn't match 1.4.
pub table Unit | label: Str | in_square_feet: F64 | least_places: Int {
  square_feet  | "sq ft"    | 1.0                 | 0
  acres        | "acres"    | 43_560.0            | 2
}

pub const most_places = 6
pub type Places = Int where 0 <= it <= most_places
pub type Digits = Int where it > 0

// An area as it was written: 0.250 acres has the digits 250, and 3 places.
pub data Stated { digits: Digits, places: Places, unit: Unit }

pub Stated is Shown {
  fn text(self) -> Text {
    "{decimal.text(@digits, @places).with_commas()} {@unit.label}"
  }
}

// What a leg's curve adds to the signed area, in square feet.
pub fn added_by(leg: Leg) -> F64 {
  if leg.curve is some(curve) { curve.added_area(leg.course.distance) } else { 0.0 }
}

// The signed area inside an outline's corners, and what each leg adds to that.
pub data Parts { polygon: F64, added: List<F64> }

// The last leg is taken to end exactly at the beginning.
fn polygon_area(positions: [Offset]) -> F64 {
  points = positions.map(position => position.point())
  var doubled = 0.0
  for at in 1..points.size { doubled += points[at - 1].cross(points[at]) }
  doubled / 2.0
}

// What a curve adds goes by its typed chord even in the last leg, so that it's the same for the
// parcels on both sides.
pub fn parts(legs: [Leg]) -> Parts {
  Parts { polygon: polygon_area(outline.positions(legs)), added: legs.map(leg => added_by(leg)) }
}

// In square feet, and negative if the outline goes around clockwise.
pub fn Parts.signed(self) -> F64 {
  var total = @polygon
  for square_feet in @added { total += square_feet }
  total
}

pub fn signed(legs: [Leg]) -> F64 { parts(legs).signed() }

pub fn enclosed(legs: [Leg]) -> F64 { signed(legs).abs() }

// An area matches if it's within the margin of the stated one, or rounds to it.
pub fn Stated.matches(self, square_feet: F64, margin_percent: F64) -> Bool {
  @miss(square_feet, margin_percent) <= 0.0
}

// How many square feet an area is from the nearest one that matches, if it doesn't.
pub fn Stated.miss(self, square_feet: F64, margin_percent: F64) -> F64 {
  stated = F64.from_decimal(@digits, -@places)
  rounding = F64.from_decimal(5, -max(@places, @unit.least_places) - 1)
  allowed = max(rounding, stated * margin_percent / 100.0)

  // A thousandth of a square foot keeps the arithmetic's own rounding from deciding a tie.
  (square_feet - stated * @unit.in_square_feet).abs() - (allowed * @unit.in_square_feet + 0.001)
}

// Writes an area in the stated unit, with enough places to show how the two differ.
pub fn Stated.in_same_unit(self, square_feet: F64) -> Text {
  figure = (square_feet / @unit.in_square_feet).to_fixed(max(@places, @unit.least_places) + 1)
  "{figure.with_commas()} {@unit.label}"
}
