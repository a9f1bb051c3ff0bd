// A course is a compass bearing and a distance. Both are whole numbers, so they're kept exactly.
import decimal
import vectors
import ./units { millionths_per_foot, millionths_per_thousandth }

pub const right_angle = 90 * 60 * 60

// Seconds of arc away from north or south.
pub type Angle = Int where 0 <= it <= right_angle

// Thousandths of a foot. The limit is about the distance around the earth.
pub type Distance = Int where 1 <= it < 100_000_000_000

// More zeros than this in front of a distance say nothing more.
pub const most_leading_zeros = 8
pub type LeadingZeros = Int where 0 <= it <= most_leading_zeros

// How a course was typed, which the search for slips needs. The zero in 05.25 may be all that's
// left of 105.25, and the one in 12.390 may belong in 12.309.
pub data Style {
  is_due: Bool = false,  // The bearing is a word, as in "due north", and so has no digits.
  leading_zeros: LeadingZeros = 0,
  has_third_decimal: Bool = false,
}

// Writes a distance with the zeros that were typed around it.
pub fn Style.padded(self, distance: Distance) -> Text {
  number = if @has_third_decimal { decimal.text(distance, 3) } else { feet_text(distance) }
  "0".repeat(@leading_zeros) + number
}

pub table Pole | letter: Str | sign: Int {
  north        | "N"         | 1
  south        | "S"         | -1
}

pub table EastOrWest | letter: Str | sign: Int {
  east               | "E"         | 1
  west               | "W"         | -1
}

pub fn Pole.opposite(self) -> Pole {
  if self == :north { :south } else { :north }
}

pub fn EastOrWest.opposite(self) -> EastOrWest {
  if self == :east { :west } else { :east }
}

// A quadrant bearing: N 30° E faces north, and then turns 30 degrees toward the east.
pub data Bearing { pole: Pole, angle: Angle, toward: EastOrWest }

// Seconds of arc clockwise from north. N 90° E and S 90° E have the same azimuth.
pub fn Bearing.azimuth(self) -> Int {
  claim 0 <= result < 4 * right_angle

  match (@pole, @toward) {
    (:north, :east) => @angle
    (:south, :east) => 2 * right_angle - @angle
    (:south, :west) => 2 * right_angle + @angle
    (:north, :west) => (4 * right_angle - @angle) % (4 * right_angle)
  }
}

pub fn Bearing.reversed(self) -> Bearing {
  claim (result.azimuth() - @azimuth()).abs() == 2 * right_angle

  Bearing { pole: @pole.opposite(), angle: @angle, toward: @toward.opposite() }
}

// The degrees, minutes and seconds.
pub fn Bearing.parts(self) -> [Int; 3] { [@angle / 3600, @angle / 60 % 60, @angle % 60] }

// Returns none unless the parts make an angle from 0 to 90 degrees.
pub fn angle_of(degrees: Int, minutes: Int, seconds: Int) -> Angle? {
  claim if result is some(angle) {
    angle / 3600 == degrees and angle / 60 % 60 == minutes and angle % 60 == seconds
  }

  claim if 0 <= degrees < 90 and 0 <= minutes < 60 and 0 <= seconds < 60 { result is not none }

  if not (0 <= degrees <= 90 and 0 <= minutes < 60 and 0 <= seconds < 60) { return none }
  Angle.of(degrees * 3600 + minutes * 60 + seconds)
}

pub Bearing is Shown {
  fn text(self) -> Text {
    [degrees, minutes, seconds] = @parts()
    angle = "{degrees.zero_pad(2)}°{minutes.zero_pad(2)}'{seconds.zero_pad(2)}\""
    "{@pole.letter} {angle} {@toward.letter}"
  }
}

// Writes thousandths of a foot as a deed would: to the hundredth, unless that would lose a digit.
pub fn feet_text(thousandths: Int) -> Text {
  if thousandths % 10 == 0 {
    decimal.text(thousandths / 10, 2)
  } else {
    decimal.text(thousandths, 3)
  }
}

pub data Course { bearing: Bearing, distance: Distance }

pub Course is Shown {
  fn text(self) -> Text { "{@bearing} {feet_text(@distance)}" }
}

// Writes a course with "due" if it was typed that way, and otherwise in degrees.
pub fn Course.worded(self, style: Style) -> Text {
  require not style.is_due or @bearing.angle % right_angle == 0

  if not style.is_due { return "{self}" }
  direction = if @bearing.angle == 0 { @bearing.pole.name } else { @bearing.toward.name }
  "due {direction} {feet_text(@distance)}"
}

pub fn Course.reversed(self) -> Course {
  claim result.distance == @distance
  claim (result.bearing.azimuth() - @bearing.azimuth()).abs() == 2 * right_angle

  Course { bearing: @bearing.reversed(), distance: @distance }
}

// A movement over the ground, in millionths of a foot. Whole numbers add up to the same total in
// any order, so a line that's walked backward cancels itself exactly.
pub data Offset { north: i128, east: i128 }

pub fn Offset.plus(self, other: Offset) -> Offset {
  Offset { north: @north + other.north, east: @east + other.east }
}

pub fn Offset.minus(self, other: Offset) -> Offset {
  Offset { north: @north - other.north, east: @east - other.east }
}

// How much of a distance lies along an axis that's `angle` away from it, in millionths of a foot.
fn component(distance: Distance, angle: Angle) -> Int {
  exact = F64(distance) * F64(millionths_per_thousandth) * (F64(angle) / 3600.0).to_radians().cos()
  exact.round().to_int(0, 100_000_000_000_000) else panic("a cosine here is from 0 to 1")
}

pub fn Course.offset(self) -> Offset {
  Offset {
    north: @bearing.pole.sign * component(@distance, @bearing.angle),
    east: @bearing.toward.sign * component(@distance, right_angle - @bearing.angle),
  }
}

pub proof fn reversing_undoes_a_course(course: Course) {
  claim course.reversed().reversed() == course
  claim if course.offset() returns there {
    if course.reversed().offset() returns back {
      back.north == -there.north and back.east == -there.east
    }
  }
}

// A position on a map, in feet, with x to the east and y to the north.
pub type Point = vectors.Vec2<F64>

pub fn Offset.point(self) -> Point {
  vectors.vec2(F64(@east) / millionths_per_foot, F64(@north) / millionths_per_foot)
}

// Its length in feet, with no rounding.
pub fn Offset.feet(self) -> F64 { @point().length() }

// In thousandths of a foot, to the nearest one.
pub fn Offset.length(self) -> Int {
  thousandths = F64(@north).hypot(F64(@east)) / F64(millionths_per_thousandth)
  thousandths.round().to_int() else panic("an outline has fewer than 90 million calls")
}

// To the nearest second.
pub fn Offset.bearing(self) -> Bearing {
  seconds = F64(@east).abs().atan2(F64(@north).abs()).to_degrees() * 3600.0
  Bearing {
    pole: if @north < 0 { :south } else { :north },
    angle: seconds.round().to_int(0, right_angle) else panic("the angle is in the first quadrant"),
    toward: if @east < 0 { :west } else { :east },
  }
}
