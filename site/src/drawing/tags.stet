// Where the tags of thin shards go. Each lies on its shard's rim, unless any two would then touch.
// In that case they all hang round the outside of the clock, tied to their shards.
import math { tau }
import ../rules/face { ticks_in_turn }
import ./geometry { Point }
import ./pieces { Piece }
import ./text_sizes { tag_height }

// On its shard, a tag lies between the letters and the notches.
const rim_radius = 479.0

// The room that a tag keeps on every side.
const margin = 4.0

// Tags that hang stay within this circle, which fits in the drawing.
const outer_radius = geometry.drawing_size / 2.0 - margin

// A tag belongs to the piece at `index`. Its middle is `at`, and it's turned by `degrees`. If it
// hangs, `knot` is where it's tied. Both points are as they are once the piece has drifted.
pub data Tag { index: Int, text: Text, at: Point, degrees: F64, knot: Point? = none }

pub fn Tag.width(self) -> F64 { text_sizes.tag_width(@text) }

// Where a string meets the tag, which is the middle of its inner edge.
pub fn Tag.eyelet(self) -> Point { @at.times(1.0 - tag_height / 2.0 / @at.length()) }

pub fn place(all: [Piece], spread: F64) -> List<Tag> {
  var tags = List<Tag>()
  for index, piece in all {
    some(:tag(tick, text)) = piece.label else continue
    at = geometry.at(tick, rim_radius).plus(piece.drift.times(spread))
    tags.push(Tag { index, text, at, degrees: upright(tick) })
  }

  is_crowded = tags.any(one => tags.any(other => one.index < other.index and one.touches(other)))
  if is_crowded { hung(tags.sorted_by(tag => tag.at.tick())) } else { tags }
}

// `tags` go clockwise, and keep that order, so that their strings don't cross. Each gets a slice of
// the circle to itself, and the longest sets how far out they can all be.
fn hung(tags: [Tag]) -> List<Tag> {
  halves = tags.map(tag => tag.width() / 2.0 + margin)
  longest = halves.max_by(half => half.ordered_bits()) else panic("two tags touched")
  inner_radius = (outer_radius * outer_radius - longest * longest).sqrt() - tag_height
  reaches = halves.map(half => (half + margin).atan2(inner_radius) / tau * F64(ticks_in_turn))
  ticks = spaced(tags.map(tag => tag.at.tick()), reaches)
  List.filled_by(tags.size, i => {
    at = geometry.at(ticks[i], inner_radius + tag_height / 2.0)
    Tag { ..tags[i], at, degrees: upright(ticks[i]), knot: tags[i].at }
  })
}

// Moves ticks apart until each is clear of its neighbors by their reaches. Pushing them only
// clockwise would do, and so would pushing them only back, so this goes halfway between the two.
fn spaced(ticks: [F64], reaches: [F64]) -> List<F64> {
  var forward = ticks.list(), back = ticks.list()

  // A push can carry on past the place where the ticks start over, so this goes round twice.
  for step in 0..2 * ticks.size {
    (i, j) = (step % ticks.size, ticks.size - 1 - step % ticks.size)
    forward[next(i, ticks)] = max(forward[next(i, ticks)], forward[i] + least_step(i, reaches))
    back[j] = min(back[j], back[next(j, ticks)] - least_step(j, reaches))
  }

  List.filled_by(ticks.size, i => (forward[i] + back[i]) / 2.0)
}

fn next(i: Int, ring: [F64]) -> Int { (i + 1) % ring.size }

// How much more the next tick has to be than the ith.
fn least_step(i: Int, reaches: [F64]) -> F64 {
  reaches[i]
    + reaches[next(i, reaches)]
    - if next(i, reaches) == 0 { F64(ticks_in_turn) } else { 0.0 }
}

// Two boxes are apart just when they're apart along one of their sides.
fn Tag.touches(self, other: Tag) -> Bool {
  [@sides(), other.sides()].flat_map(((along, across)) => [along, across].list()).all(direction => {
    other.at.minus(@at).dot(direction).abs() < @reach(direction) + other.reach(direction)
  })
}

// The directions of its length and its height.
fn Tag.sides(self) -> (Point, Point) {
  (x, y) = (@degrees.to_radians().cos(), @degrees.to_radians().sin())
  (Point { x, y }, Point { x: -y, y: x })
}

// How far it and its margin go from its middle.
fn Tag.reach(self, direction: Point) -> F64 {
  (along, across) = @sides()
  (@width() * along.dot(direction).abs() + tag_height * across.dot(direction).abs()) / 2.0 + margin
}

// A tag lies along the rim, but never upside down.
fn upright(tick: F64) -> F64 {
  geometry.degrees(tick) + if geometry.at(tick, 1.0).y > 0.0 { 180.0 } else { 0.0 }
}
