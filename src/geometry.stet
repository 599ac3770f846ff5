// Points and cubic Bézier curves.

import vectors { Vec2 }
import ./promises { is_in_disc, point_on }

pub type Point = Vec2<F64>

pub fn distance(a: Point, b: Point) -> F64 { (a - b).length() }

// Dividing before squaring keeps the answer right for very large and very small numbers.
pub fn is_within(a: Point, b: Point, radius: F64) -> Bool {
  claim result == is_in_disc(a, b, radius)

  ((a - b) / radius).length_squared() <= 1.0
}

// Returns where you get to by going from `from` to `to`, but no further than `limit`.
pub fn toward(from: Point, to: Point, limit: F64) -> Point {
  away = distance(from, to)
  if away > limit { from + (to - from) * (limit / away) } else { to }
}

// Returns the point of the segment from `a` to `b` that's nearest to `point`.
pub fn nearest_on_segment(point: Point, a: Point, b: Point) -> Point {
  direction = (b - a).normalize() else return a
  a + direction * (point - a).dot(direction).clamp(0.0, distance(a, b))
}

// Returns true whenever some straight line is within the tolerance of all the points, and for a few
// that come close to that. Any three such points make a triangle that's at most two tolerances
// high, measured from its longest side.
pub fn may_be_straight(points: [Point], tolerance: F64) -> Bool {
  a = points.first() else return true
  b = points.max_by(point => (point - a).length_squared()) else return true

  // The extra is for rounding.
  (height, base) = (2.001 * tolerance, distance(a, b))
  points.all(point => (b - a).cross(point - a).abs() <= height * max(base, distance(b, point)))
}

// Returns the change of heading at `b`, from 0 for straight on to pi for straight back.
pub fn turn(a: Point, b: Point, c: Point) -> F64 {
  (before, after) = (b - a, c - b)
  before.cross(after).abs().atan2(before.dot(after))
}

// An upright rectangle. No two points in it are further apart than `low` and `high` are.
pub data Bounds { low: Point, high: Point }

pub fn Bounds.around(point: Point) -> Bounds { Bounds { low: point, high: point } }

pub fn Bounds.including(self, point: Point) -> Bounds {
  Bounds { low: @low.min(point), high: @high.max(point) }
}

pub fn Bounds.bits(self) -> [u64; 4] {
  [@low.x.bits(), @low.y.bits(), @high.x.bits(), @high.y.bits()]
}

// A cubic Bézier curve. Its points are in the order that SVG and canvases take them.
pub data Cubic { start: Point, control1: Point, control2: Point, end: Point }

// Returns the curve's point at `t`, which runs from 0 at the start to 1 at the end.
pub fn Cubic.at(self, t: F64) -> Point {
  claim identical(result, point_on(self, t))

  u = 1.0 - t
  @start * (u * u * u)
    + @control1 * (3.0 * u * u * t)
    + @control2 * (3.0 * u * t * t)
    + @end * (t * t * t)
}

// Returns the first derivative at `t`, which points along the curve.
pub fn Cubic.velocity(self, t: F64) -> Point {
  u = 1.0 - t
  (@control1 - @start) * (3.0 * u * u)
    + (@control2 - @control1) * (6.0 * u * t)
    + (@end - @control2) * (3.0 * t * t)
}

// Returns the second derivative at `t`.
pub fn Cubic.acceleration(self, t: F64) -> Point {
  middle = @control2 - @control1
  (middle - (@control1 - @start)) * (6.0 * (1.0 - t)) + (@end - @control2 - middle) * (6.0 * t)
}

// Returns the stretch between two values of `t` as a curve of its own.
pub fn Cubic.section(self, from: F64, to: F64) -> Cubic {
  (start, end, third) = (@at(from), @at(to), (to - from) / 3.0)
  Cubic {
    start,
    control1: start + @velocity(from) * third,
    control2: end - @velocity(to) * third,
    end,
  }
}
