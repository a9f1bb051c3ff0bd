import ./course { Offset }
import ./samples { legs_of }

// The corners are A, B, one with no name, and D.
fn lot() -> List<Leg> {
  var legs = legs_of("N 1-2-3 E 10; S 88-0-1 E 20; S 3 W 30; N 80 W 40")
  corners: List<Text?> = ["A", "B", none, "D", "A"]
  for at, edit leg in legs {
    leg.from = corners[at]
    leg.to = corners[at + 1]
  }

  legs
}

fn courses(direction: Direction, from: Str, to: Str) -> Text? {
  (try along(lot(), direction, from, to)).map(leg => "{leg.course}").join("; ")
}

expect courses(:forward, "B", "D") == "S 88°00'01\" E 20.00; S 03°00'00\" W 30.00"
expect courses(:backward, "D", "B") == "N 03°00'00\" E 30.00; N 88°00'01\" W 20.00"
expect courses(:forward, "D", "B") == "N 80°00'00\" W 40.00; N 01°02'03\" E 10.00"
expect courses(:backward, "B", "D") == "S 01°02'03\" W 10.00; S 80°00'00\" E 40.00"
expect courses(:forward, "A", "Z") is none

test "going out and coming back cancels exactly" {
  out = along(lot(), :forward, "A", "D") else panic("the lot has those corners")
  back = along(lot(), :backward, "D", "A") else panic("the lot has those corners")
  expect outline.gap(out + back) == Offset { north: 0, east: 0 }
}

test "a curve that's followed backward turns the other way, with the same radius and arc" {
  var legs = legs_of("curve right radius 25 arc 39.27 chord S 45 E 35.36")
  legs[0].from = "PC"
  legs[0].to = "PT"
  back = (along(legs, :backward, "PT", "PC") else panic("it has those corners"))[0]
  typed = legs_of("curve left radius 25 arc 39.27 chord N 45 W 35.36")[0]
  expect back.course == typed.course and back.curve == typed.curve
  expect along(legs, :forward, "PC", "PT") == legs
}

test "a missing part isn't stepped over" {
  var legs = lot()
  _ = legs.remove(3)
  expect along(legs, :forward, "A", "D") is not none
  expect along(legs, :forward, "B", "A") is none
  legs[2].from = "C"
  legs[1].to = "C"
  expect along(legs, :forward, "C", "B") is none
}

// The model steps from corner to corner. Corner n is where side n starts, which is n + 1 feet long.
test "every way around an outline has each side that's passed, once and in order" {
  for count in 1..=7 {
    var legs = legs_of(List.filled_by(count, at => "N 5 E {at + 1}").join(";"))
    for at, edit leg in legs {
      leg.from = "{at}"
      leg.to = "{(at + 1) % count}"
    }

    for from in 0..count {
      for steps in 1..=count {
        ahead = along(legs, :forward, "{from}", "{(from + steps) % count}")
        expect ahead == List.filled_by(steps, step => legs[(from + step) % count])
        behind = along(legs, :backward, "{from}", "{(from - steps).floor_mod(count)}") else []
        expect behind.map(leg => "{leg.course}") == List.filled_by(
          steps,
          step => "S 05°00'00\" W {(from - step - 1).floor_mod(count) + 1}.00",
        )
      }
    }
  }
}
