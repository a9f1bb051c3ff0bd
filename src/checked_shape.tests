import ./samples { legs_of }

// Its sides are close enough for a deep curve to reach another, next to it or across from it.
const calls: List<Text> = [
  "curve left radius 100.00 arc 104.72 chord due east 100",
  "curve right radius 90.00 arc 30.14 chord due south 30",
  "curve left radius 300.00 arc 100.47 chord due west 100",
  "curve right radius 15.00 arc 47.12 chord due north 30.01",
]

test "a new curve is judged on the checked shape just as it is by walking the whole outline" {
  var crossings = 0, clear = 0
  for turn in 0..2 * calls.size {
    start = turn / 2
    text = (calls[start..] + calls[..start]).join(";")

    // The second has straight ends, and is only 20 ft deep.
    strip = text.replace(calls[1], "due south 20").replace(calls[3], "due north 20")
    legs = legs_of(if turn % 2 == 0 { text } else { strip })
    shape = CheckedShape.of(legs) else panic("it doesn't cross itself as it's typed")
    for change in legs.flat_map(leg => correction.reshapings(leg, 60_000)) {
      changed = change.apply(legs)
      crosses = crossing.find(changed) is not none
      expect shape.area_with(legs, change) == if crosses { none } else { area.signed(changed) }
      if crosses { crossings += 1 } else { clear += 1 }
    }
  }

  expect crossings >= 20 and clear >= 20
}
