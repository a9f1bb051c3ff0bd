import ./samples { legs_of }

fn fits(call: Str, tolerance: Tolerance) -> Bool { misfits(legs_of(call), tolerance).is_empty() }

test "a chord fits up to exactly the tolerance from the one that's given, to the thousandth" {
  // These give 35.35540.
  start = "curve {each("left", "right")} radius 25 arc 39.27 chord S 45 E"
  expect fits("{start} {each("35.305", "35.405")}", 50)
  expect not fits("{start} {each("35.304", "35.406")}", 50)
  expect fits("{start} 35.355", 0)
}

test "a curve may be anything under a full circle" {
  expect fits("curve left radius 50 arc 261.80 chord due east 50", 1)
  expect fits("curve left radius 50 arc 314.159 chord due east 0.001", 1)
  expect fits("curve left radius 99,999,999 arc 0.001 chord due east 0.001", 0)
}

test "a full circle or more never fits, even where its sine gives the chord" {
  expect not fits("curve left radius 50 arc 314.160 chord due east 0.001", 99_999_999_999)
  expect not fits("curve left radius 50 arc 680.678 chord due east 50", 99_999_999_999)
}

test "no chord fits that's longer than its arc or its diameter" (curve: Curve, chord: Distance) {
  if chord > min(curve.arc, 2 * curve.radius) { expect not curve.fits(chord, 0) }
}

test "each curve that doesn't fit is listed once, in order" {
  (good, bad) =
    ("curve left radius 9 arc 1 chord N 1 E 1", "curve left radius 9 arc 2 chord N 1 E 1")
  legs = legs_of("{bad}; due east 5; {good}; {bad}")
  expect misfits(legs + legs, 50).map(misfit => misfit.source.line) == [1, 4]
}
