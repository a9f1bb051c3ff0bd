// Parcels as they're written, before any corner or reference has been resolved.
import ./area
import ./course { Course, Style }
import ./curve { Curve }
import ./follow { Direction }

// A line of the input. `file` is the file's position on the command line.
pub data Place { file: Size, line: Size }

// Something wrong at a place. `column` is given if one part of the line is at fault.
pub data Problem { place: Place, column: Size? = none, message: Text }

// A part of a neighbor's boundary.
pub data Reference { neighbor: Text, direction: Direction, from: Text, to: Text }

// A curve's course is its chord.
pub type CallKind = written(Course, curve: Curve?, to: Text?) | along(Reference)

// A call has a line of the input to itself, so its place identifies it.
pub data Call { place: Place, kind: CallKind, style: Style = Style {} }

pub fn Call.from(self) -> Text? {
  match @kind {
    :written(_, _, _) => none
    :along(reference) => reference.from
  }
}

pub fn Call.to(self) -> Text? {
  match @kind {
    :written(_, _, to) => to
    :along(reference) => reference.to
  }
}

// Names that differ only in case, spacing or curly quotes have one spelling, so `==` compares them.
pub data Parcel {
  name: Text,
  place: Place,
  beginning: Text? = none,
  calls: List<Call> = [],
  area: StatedArea? = none,
}

pub data StatedArea { place: Place, figure: area.Stated }
