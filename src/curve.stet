// A curve is a circular arc from one end of a course to the other. That course is its chord.
import math { tau }
import ./course { Distance, Style }
import ./units { thousandths_per_foot, to_feet }

// The way that a curve turns as it's walked.
pub type Turn = left | right

pub fn Turn.opposite(self) -> Turn {
  if self == :left { :right } else { :left }
}

pub data Curve {
  turn: Turn,
  radius: Distance,
  arc: Distance,
  radius_style: Style = Style {},
  arc_style: Style = Style {},
}

pub fn Curve.reversed(self) -> Curve { Curve { ..self, turn: @turn.opposite() } }

// How far it turns, in radians.
pub fn Curve.angle(self) -> F64 { F64(@arc) / F64(@radius) }

// The chord that the radius and the arc give, in thousandths of a foot. Returns none if they make a
// full circle or more.
fn Curve.exact_chord(self) -> F64? {
  if @angle() < tau { 2.0 * F64(@radius) * (@angle() / 2.0).sin() } else { none }
}

// The same, to the nearest thousandth.
pub fn Curve.chord(self) -> Int? {
  (try @exact_chord()).round().to_int(0, 200_000_000_000) else panic("it's at most the diameter")
}

// Whether the radius and the arc agree with the typed chord.
pub fn Curve.fits(self, typed: Distance, tolerance: Int) -> Bool {
  claim result == (@chord() is some(given) and typed - tolerance <= given <= typed + tolerance)

  @chord() is some(given) and (given - typed).abs() <= tolerance
}

// How far the typed chord is from the one that's given, in thousandths of a foot.
pub fn Curve.miss(self, typed: Distance) -> F64 {
  if @exact_chord() is some(given) { (given - F64(typed)).abs() } else { F64.infinity() }
}

// Whether its shape on the ground goes by its radius, and not by how far it turns. Near a full
// circle, the chord and the turn say almost nothing about the size.
fn Curve.keeps_radius(self, chord: Distance) -> Bool {
  @angle() > 0.75 * tau and chord <= 2 * @radius
}

// How far its shape turns between ends that are `span` feet apart. That's the typed chord, unless a
// gap has moved one of them, which may leave them too far apart for more than half a circle.
pub fn Curve.angle_on_ground(self, chord: Distance, span: F64) -> F64 {
  if not @keeps_radius(chord) { return @angle() }
  share_of_diameter = span * thousandths_per_foot / F64(2 * @radius)
  tau - 2.0 * min(share_of_diameter, 1.0).asin()
}

// The square feet between the arc and its chord.
fn Curve.segment_area(self, chord: Distance) -> F64 {
  angle = @angle_on_ground(chord, to_feet(chord))
  radius = if @keeps_radius(chord) {
    to_feet(@radius)
  } else {
    to_feet(chord) / 2.0 / (angle / 2.0).sin()
  }

  radius * radius * (angle - angle.sin()) / 2.0
}

// What the arc adds to an outline that goes around counterclockwise. A curve that turns left swings
// out to the right of its chord.
pub fn Curve.added_area(self, chord: Distance) -> F64 {
  square_feet = @segment_area(chord)
  if @turn == :left { square_feet } else { -square_feet }
}
