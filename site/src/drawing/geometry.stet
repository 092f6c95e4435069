// Points in the drawing. The face's center is at the origin, and y grows downward.
import math { tau }
import ../rules/face { ticks_in_hour, ticks_in_turn }

// The drawing is a square with sides of this length.
pub const drawing_size = 1240.0

pub const face_radius = 500.0

// The middles of a notch and of a pin's head, which are both in the case.
pub const notch_radius = 516.0
pub const pin_radius = 548.0

// Letters stand between these two circles.
pub const letters_outer = 452.0
pub const letters_inner = 354.0

// Cracks run straight in as far as this circle, and wander only inside it.
pub const middle_radius = 298.0

pub data Point { x: F64, y: F64 }

pub const center = Point { x: 0.0, y: 0.0 }

pub fn at(tick: F64, radius: F64) -> Point {
  angle = degrees(tick).to_radians()
  Point { x: radius * angle.sin(), y: -radius * angle.cos() }
}

// Clockwise from straight up.
pub fn degrees(tick: F64) -> F64 { (tick - F64(ticks_in_hour / 2)) * 360.0 / F64(ticks_in_turn) }

// The tick that lies in this point's direction.
pub fn Point.tick(self) -> F64 {
  turns = @x.atan2(-@y) / tau
  (turns * F64(ticks_in_turn) + F64(ticks_in_hour / 2)).floor_mod(F64(ticks_in_turn))
}

pub fn Point.length(self) -> F64 { @x.hypot(@y) }

pub fn Point.plus(self, other: Point) -> Point { Point { x: @x + other.x, y: @y + other.y } }

pub fn Point.minus(self, other: Point) -> Point { Point { x: @x - other.x, y: @y - other.y } }

pub fn Point.times(self, factor: F64) -> Point { Point { x: @x * factor, y: @y * factor } }

pub fn Point.distance_to(self, other: Point) -> F64 { @minus(other).length() }

// An SVG path through the points.
pub fn line_path(points: [Point]) -> Text {
  "M" + points.map(point => "{point.x.to_fixed(1)} {point.y.to_fixed(1)}").join("L")
}

pub fn closed_path(points: [Point]) -> Text { line_path(points) + "Z" }

pub fn Point.dot(self, other: Point) -> F64 { @x * other.x + @y * other.y }

pub fn Point.cross(self, other: Point) -> F64 { @x * other.y - @y * other.x }

pub fn Point.distance_to_segment(self, from: Point, to: Point) -> F64 {
  (along, offset) = (to.minus(from), @minus(from))
  squared_length = along.dot(along)
  if squared_length == 0.0 { return offset.length() }
  share = (offset.dot(along) / squared_length).clamp(0.0, 1.0)
  offset.distance_to(along.times(share))
}

// Whether the point is inside a polygon, by counting the edges to its right.
pub fn Point.is_inside(self, polygon: [Point]) -> Bool {
  var is_inside = false
  for i, from in polygon {
    to = polygon[(i + 1) % polygon.size]
    if (from.y > @y) == (to.y > @y) { continue }
    if @x < from.x + (to.x - from.x) * (@y - from.y) / (to.y - from.y) { is_inside = not is_inside }
  }

  is_inside
}
