// The geometry of a circular arc on the map. A straight line is an arc that doesn't turn.
//
// Nothing here uses the circle's center, which is too far from a flat curve to measure from.
import vectors
import ./course { Point }

// Lengths are in feet, and a turn to the left is positive.
pub type Arc {
  pub readonly start: Point,
  pub readonly end: Point,
  pub readonly middle: Point,
  ahead: Point,    // The unit direction at the middle, which is also the chord's.
  bulge: F64,      // The tangent of a quarter of the angle that it turns through.
  curvature: F64,  // 1 over the radius.
}

fn left_of(direction: Point) -> Point { vectors.vec2(-direction.y, direction.x) }

// `angle` is in radians, and is less than a full circle either way.
pub fn Arc.new(start: Point, end: Point, angle: F64) -> Arc {
  chord = end - start
  ahead = chord.normalize() else return Arc {
    start,
    end,
    middle: start,
    ahead: vectors.vec2(1.0, 0.0),
    bulge: 0.0,
    curvature: 0.0,
  }

  bulge = (angle / 4.0).tan()
  middle = (start + end - left_of(chord) * bulge) * 0.5
  Arc { start, end, middle, ahead, bulge, curvature: 2.0 * (angle / 2.0).sin() / chord.length() }
}

pub fn Arc.reversed(self) -> Arc {
  Arc {
    ..self,
    start: @end,
    end: @start,
    ahead: @ahead * -1.0,
    bulge: -@bulge,
    curvature: -@curvature,
  }
}

// The unit direction in which it sets out.
pub fn Arc.heading(self) -> Point {
  squared = @bulge * @bulge
  (@ahead * (1.0 - squared) - left_of(@ahead) * (2.0 * @bulge)) * (1.0 / (1.0 + squared))
}

// This is 0 on the arc's circle, and is close to the distance to its right for a point that's near.
fn Arc.level(self, point: Point) -> F64 {
  from_middle = point - @middle
  @curvature * from_middle.length_squared() / 2.0 - left_of(@ahead).dot(from_middle)
}

// The gradient of `level`.
fn Arc.slope(self, point: Point) -> Point { (point - @middle) * @curvature - left_of(@ahead) }

pub fn Arc.distance_to(self, point: Point) -> F64 {
  is_after_start = (point - @start).dot(@heading()) >= 0.0
  is_before_end = (point - @end).dot(@reversed().heading()) >= 0.0
  is_beside = if @bulge.abs() > 1.0 {
    is_after_start or is_before_end
  } else {
    is_after_start and is_before_end
  }

  if not is_beside {
    return min((point - @start).length(), (point - @end).length())
  }

  2.0 * @level(point).abs() / (1.0 + @slope(point).length())
}

// Where a u² + b u + c is 0. A root that doesn't exist is infinite or NaN.
fn roots(a: F64, b: F64, c: F64) -> [F64; 2] {
  q = -(b + (b * b - 4.0 * a * c).sqrt().copysign(b)) / 2.0
  [q / a, c / q]
}

// A point of the arc's circle is known by u, the diameter times the tangent of half the turn from
// the middle to there. On a straight line that's the distance, and it makes each search a
// quadratic.
fn Arc.point_at(self, u: F64) -> Point {
  tangent = u * @curvature / 2.0
  @middle + (@ahead + left_of(@ahead) * tangent) * (u / (1.0 + tangent * tangent))
}

// The start, those of these points that are on the arc, and the end, in that order.
fn Arc.points_at(self, us: [F64]) -> List<Point> {
  reach = (@end - @start).length() * (1.0 + @bulge * @bulge) / 2.0
  inside = us.filter(u => u.abs() < reach).sorted_by(u => u)
  [@start] + inside.map(u => @point_at(u)) + [@end]
}

// Where a level stops rising or falling along the arc, given its slope at the middle.
fn Arc.turning_points(self, slope: Point, curvature: F64) -> [F64; 2] {
  rise = slope.dot(@ahead)
  bend = slope.dot(left_of(@ahead)) * @curvature + curvature
  roots(-rise * @curvature * @curvature / 4.0, bend, rise)
}

// Points of the arc that include the farthest north, south, east and west.
pub fn Arc.extremes(self) -> List<Point> {
  [a, b] = @turning_points(vectors.vec2(1.0, 0.0), 0.0)
  [c, d] = @turning_points(vectors.vec2(0.0, 1.0), 0.0)
  @points_at([a, b, c, d])
}

// The arc's ends, and where it crosses the other's circle or is nearest to it or farthest from it,
// in order. From each to the next, it only nears that circle or only leaves it.
pub fn Arc.stations(self, other: Arc) -> List<Point> {
  (level, slope) = (other.level(@middle), other.slope(@middle))
  bend = slope.dot(left_of(@ahead)) * @curvature + other.curvature
  [a, b] = roots(level * @curvature * @curvature / 4.0 + bend / 2.0, slope.dot(@ahead), level)
  [c, d] = @turning_points(slope, other.curvature)
  @points_at([a, b, c, d])
}
