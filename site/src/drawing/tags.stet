// A tag, which has the arithmetic of a shard that's too thin to write on.
import ./geometry { Point }
import ./text_sizes { tag_height }

// On its shard, a tag lies between the letters and the notches.
const rim_radius = 479.0

// The room that a tag keeps on every side.
pub const margin = 4.0

// Its middle is `at`, and it's turned by `degrees`. It has a string only if it hangs. Like all
// that's drawn on a shard, its points leave out the shard's drift.
pub data Tag { text: Text, at: Point, degrees: F64, string: TagString? = none }

// It runs from a knot on the shard's rim to the middle of the tag's inner edge.
pub data TagString { knot: Point, eyelet: Point }

pub fn on_rim(tick: F64, text: Str) -> Tag {
  Tag { text, at: geometry.at(tick, rim_radius), degrees: upright(tick) }
}

pub fn Tag.width(self) -> F64 { text_sizes.tag_width(@text) }

// The tag, tied where it lay, and hanging at a place round the clock. That place doesn't move with
// the shard, so `drift` is taken off it.
pub fn Tag.hung(self, tick: F64, radius: F64, drift: Point) -> Tag {
  middle = geometry.at(tick, radius)
  eyelet = middle.times(1.0 - tag_height / 2.0 / middle.length())
  Tag {
    text: @text,
    at: middle.minus(drift),
    degrees: upright(tick),
    string: TagString { knot: @at, eyelet: eyelet.minus(drift) },
  }
}

// Whether it touches a tag whose middle is `offset` from its own. Two boxes are apart just when
// they're apart along one of their sides.
pub fn Tag.touches(self, other: Tag, offset: Point) -> Bool {
  [@sides(), other.sides()].flat_map(((along, across)) => [along, across].list()).all(direction => {
    offset.dot(direction).abs() < @reach(direction) + other.reach(direction)
  })
}

// The directions of its length and its height.
fn Tag.sides(self) -> (Point, Point) {
  (x, y) = (@degrees.to_radians().cos(), @degrees.to_radians().sin())
  (Point { x, y }, Point { x: -y, y: x })
}

// How far it and its margin go from its middle.
fn Tag.reach(self, direction: Point) -> F64 {
  (along, across) = @sides()
  (@width() * along.dot(direction).abs() + tag_height * across.dot(direction).abs()) / 2.0 + margin
}

// A tag lies along the rim, but never upside down.
fn upright(tick: F64) -> F64 {
  geometry.degrees(tick) + if geometry.at(tick, 1.0).y > 0.0 { 180.0 } else { 0.0 }
}
