import math { pi }

fn at(x: F64, y: F64) -> Point { vectors.vec2(x, y) }

fn has_point(points: [Point], x: F64, y: F64) -> Bool {
  points.any(point => (point - at(x, y)).length() < 1e-9)
}

// All of a circle of radius 5 around the origin, but for its southeast quarter.
fn three_quarters() -> Arc { Arc(at(5.0, 0.0), at(0.0, -5.0), 1.5 * pi) }

expect has_point([three_quarters().heading()], 0.0, 1.0)
expect has_point([three_quarters().reversed().heading()], -1.0, 0.0)

test "a distance is to the arc where a point is beside it, and otherwise to an end" {
  arc = each(three_quarters(), three_quarters().reversed())
  expect arc.distance_to(each(at(-6.0, 8.0), at(0.0, 0.0), at(8.0, 6.0))).is_near(5.0, 1e-9)
  expect arc.distance_to(at(5.0, -2.0)).is_near(2.0, 1e-9)
}

test "a line, and a curve that's all but straight, measure the same" {
  arc = Arc(at(0.0, 0.0), at(10.0, 0.0), each(0.0, 1e-14, -1e-14))
  expect arc.distance_to(each(at(4.0, 5.0), at(13.0, -4.0))).is_near(5.0, 1e-9)
}

test "an arc with no length is a point" {
  expect Arc(at(1.0, 1.0), at(1.0, 1.0), 1.0).distance_to(each(at(4.0, 5.0), at(1.0, 6.0))) == 5.0
}

test "the extremes include each side that the arc passes" {
  points = three_quarters().extremes()
  expect has_point(points, 0.0, 5.0) and has_point(points, -5.0, 0.0)
}

test "the stations are in order, and have each crossing and the farthest point between" {
  points = three_quarters().stations(Arc(at(-9.0, 3.0), at(9.0, 3.0), 0.0))
  expect has_point([points[1]], 4.0, 3.0)
  expect has_point([points[2]], 0.0, 5.0)
  expect has_point([points[3]], -4.0, 3.0)
}
