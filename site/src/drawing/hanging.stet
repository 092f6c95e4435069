// Each tag lies on its shard's rim, unless any two would then touch. In that case they all hang
// round the outside of the clock, tied to their shards.
import math { tau }
import ../rules/face { ticks_in_turn }
import ./geometry { Point }
import ./pieces { Piece }
import ./tags { Tag, margin }
import ./text_sizes { tag_height }

// Tags that hang stay within this circle, which fits in the drawing.
const outer_radius = geometry.drawing_size / 2.0 - margin

// A tag that lies on the piece at `owner`, and how far that piece has drifted.
type Lying { owner: Int, tag: Tag, drift: Point }

// Where the player sees its middle.
fn Lying.seen_at(self) -> Point { @tag.at.plus(@drift) }

// The same pieces, with their tags hung if two would touch at this `spread`.
pub fn hang_if_crowded(take all: List<Piece>, spread: F64) -> List<Piece> {
  var lying = List<Lying>()
  for owner, piece in all {
    some(:tag(tag)) = piece.label else continue
    lying.push(Lying { owner, tag, drift: piece.drift.times(spread) })
  }

  if not is_crowded(lying) { return all }

  // The tags keep their order round the clock, so that their strings don't cross.
  lying.sort_by(one => one.seen_at().tick())
  (ticks, radius) = places_to_hang(lying)
  for i, one in lying {
    all[one.owner].label = :tag(one.tag.hung(ticks[i], radius, one.drift))
  }

  all
}

fn is_crowded(lying: [Lying]) -> Bool {
  lying.any(one => lying.any(other => {
    one.owner < other.owner and one.tag.touches(other.tag, other.seen_at().minus(one.seen_at()))
  }))
}

// A tick for each tag's middle, and the radius that they share. Each gets a slice of the circle to
// itself, and the longest sets how far out they can all be.
fn places_to_hang(clockwise: [Lying]) -> (List<F64>, F64) {
  half_widths = clockwise.map(one => one.tag.width() / 2.0 + margin)
  longest = half_widths.max_by(half => half.ordered_bits()) else panic("two tags touched")
  inner_radius = (outer_radius * outer_radius - longest * longest).sqrt() - tag_height
  half_slices =
    half_widths.map(half => (half + margin).atan2(inner_radius) / tau * F64(ticks_in_turn))
  ticks = spaced(clockwise.map(one => one.seen_at().tick()), half_slices)
  (ticks, inner_radius + tag_height / 2.0)
}

// Moves ticks apart until no two of their slices overlap. Those are measured in ticks too. Pushing
// them only clockwise would do, and so would pushing them only back, so this goes halfway between.
fn spaced(ticks: [F64], half_slices: [F64]) -> List<F64> {
  var forward = ticks.list(), back = ticks.list()

  // A push can carry on past the place where the ticks start over, so this goes round twice.
  for step in 0..2 * ticks.size {
    (i, j) = (step % ticks.size, ticks.size - 1 - step % ticks.size)
    forward[next(i, ticks)] = max(forward[next(i, ticks)], forward[i] + least_step(i, half_slices))
    back[j] = min(back[j], back[next(j, ticks)] - least_step(j, half_slices))
  }

  List.filled_by(ticks.size, i => (forward[i] + back[i]) / 2.0)
}

fn next(i: Int, ring: [F64]) -> Int { (i + 1) % ring.size }

// How much more the next tick has to be than the ith.
fn least_step(i: Int, half_slices: [F64]) -> F64 {
  half_slices[i]
    + half_slices[next(i, half_slices)]
    - if next(i, half_slices) == 0 { F64(ticks_in_turn) } else { 0.0 }
}
