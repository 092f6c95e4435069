// The outline of a shard, which is made of arcs of the rim and stretches of cracks.
import ../rules/cracks { Crack, Sides, sides_of }
import ../rules/face { ticks_in_turn }
import ./crack_lines
import ./geometry { Point, face_radius, middle_radius }

const ticks_in_step = 20

// Part of the rim between two cracks' ends. `to` may be more than a turn.
pub data Arc { from: Int, to: Int }

pub fn Arc.middle(self) -> F64 { F64(@from + @to) / 2.0 }

// `marker` is where the edge's middle was before the cracks were roughened and bowed.
type Edge { points: List<Point>, marker: Point }

// The outline runs clockwise.
pub fn outline(sides: Sides, cracks: [Crack]) -> List<Point> {
  if cracks.is_empty() { return along_rim(Arc { from: 0, to: ticks_in_turn }) }
  var edges = arcs(sides, cracks).map(rim_edge)
  for i in 0..cracks.size {
    if crack_edge(i, sides, cracks) is some(edge) { edges.push(edge) }
  }

  // Until then the shards are convex, so going round any point inside puts the edges in order.
  var inside = geometry.center
  for edge in edges {
    inside = inside.plus(edge.marker.times(1.0 / F64(edges.size)))
  }

  edges.sorted_by(edge => edge.marker.minus(inside).tick()).flat_map(edge => edge.points)
}

// The parts of the rim that belong to a shard.
pub fn arcs(sides: Sides, cracks: [Crack]) -> List<Arc> {
  ends = cracks.flat_map(crack => [Int(crack.from), Int(crack.to)]).sorted()
  all = List.filled_by(ends.size, i => {
    Arc { from: ends[i], to: ends.get(i + 1) else ends[0] + ticks_in_turn }
  })

  all.filter(arc => arc.from < arc.to and sides_of(arc.from + 1, cracks) == sides)
}

fn along_rim(arc: Arc) -> List<Point> {
  steps = (arc.to - arc.from).ceil_div(ticks_in_step)
  List.filled_by(steps + 1, i => {
    geometry.at(F64(arc.from) + F64((arc.to - arc.from) * i) / F64(steps), face_radius)
  })
}

// This goes out through the numerals, round the rim and back in.
fn rim_edge(arc: Arc) -> Edge {
  inner = [arc.from, arc.to].map(tick => geometry.at(F64(tick), middle_radius))
  Edge { points: [inner[0]] + along_rim(arc) + [inner[1]], marker: geometry.at(arc.middle(), 1.0) }
}

// The stretch of a crack that's on the shard's side of all the others, if there is one.
fn crack_edge(index: Int, sides: Sides, cracks: [Crack]) -> Edge? {
  crack = cracks[index]
  var from = 0.0, to = 1.0
  for i, other in cracks {
    if i == index { continue }
    if not crack.crosses(other) {
      is_enclosed = other.from <= crack.from and crack.to <= other.to
      if is_enclosed != sides[i] { return none }
    } else if other.encloses(crack.from) == sides[i] {
      to = min(to, crack_lines.crossing(crack, other, cracks))
    } else {
      from = max(from, crack_lines.crossing(crack, other, cracks))
    }
  }

  if from >= to { return none }
  points = crack_lines.stretch(crack, from, to, cracks)
  Edge {
    points: if sides[index] { points.reversed() } else { points },
    marker: crack_lines.on_course(crack, (from + to) / 2.0, cracks),
  }
}
