// Parcels as they're written, before any corner or reference has been resolved.
import ./area
import ./course { Course }

// A line of the input. `file` is the file's position on the command line.
pub data Place { file: Size, line: Size }

// Something wrong at a place. `column` is given if one part of the line is at fault.
pub data Problem { place: Place, column: Size? = none, message: Text }

// A call has a line to itself, so its place identifies it.
pub data Call { place: Place, course: Course, to: Text? }

// Names that differ only in case or spacing have been given one spelling, so `==` compares them.
pub data Parcel {
  name: Text,
  place: Place,
  beginning: Text? = none,
  calls: List<Call> = [],
  area: StatedArea? = none,
}

pub data StatedArea { place: Place, figure: area.Stated }
