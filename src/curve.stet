// A curve is a circular arc from one end of a course to the other. That course is its chord.
import ./course { Distance, Style }

// The way that a curve turns as it's walked.
pub type Turn = left | right

pub fn Turn.opposite(self) -> Turn {
  if self == :left { :right } else { :left }
}

pub data Curve {
  turn: Turn,
  radius: Distance,
  arc: Distance,
  radius_style: Style = Style {},
  arc_style: Style = Style {},
}

pub fn Curve.reversed(self) -> Curve { Curve { ..self, turn: @turn.opposite() } }
