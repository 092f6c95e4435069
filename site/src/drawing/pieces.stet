// All that's needed to draw a shard.
import ../rules/cracks { Crack, Sides }
import ../rules/face { Gap, ticks_in_turn }
import ../rules/puzzle { Puzzle }
import ../rules/shards { Shard }
import ./geometry { Point }
import ./labels { Label }
import ./outlines

const widest_crack = 58.0
const longest_drift = 72.0

// `drift` is how far the piece moves when the face falls apart. A face that's still whole has no
// label, since its hands are there.
pub data Piece { shard: Shard, path: Text, drift: Point, label: Label? }

pub fn pieces(puzzle: Puzzle, cracks: [Crack]) -> List<Piece> {
  shards = puzzle.shards(cracks)
  var farthest = longest_drift
  for shard in shards { farthest = max(farthest, push(shard.sides, cracks).length()) }

  shards.map(shard => {
    outline = outlines.outline(shard.sides, cracks)
    arcs = outlines.arcs(shard.sides, cracks)
    Piece {
      shard,
      path: geometry.closed_path(outline),
      drift: push(shard.sides, cracks).times(longest_drift / farthest),
      label: if cracks.is_empty() { none } else { labels.place(shard, outline, arcs) },
    }
  })
}

// How far a gap moves. If a crack has opened it, this is halfway between its two shards.
pub fn drift_of(gap: Gap, all: [Piece]) -> Point {
  drifts = [gap.before, gap.after].map(letter => {
    holder = all.find_where(piece => piece.shard.runs.any(run => run.letters.has(letter)))
      else panic("every letter is on a shard")
    all[holder].drift
  })

  drifts[0].plus(drifts[1]).times(0.5)
}

// Each crack pushes its two sides straight apart, and the smaller side moves more. Neighbors differ
// by the push of just the crack between them, so one never slides over the other.
fn push(sides: Sides, cracks: [Crack]) -> Point {
  var total = geometry.center
  for i, crack in cracks {
    share = F64(crack.to - crack.from) / F64(ticks_in_turn)
    distance = widest_crack * if sides[i] { 1.0 - share } else { -share }
    total = total.plus(geometry.at(F64(crack.from + crack.to) / 2.0, distance))
  }

  total
}
