// Where a shard's arithmetic is written.
import ../rules/shards { Shard }
import ./geometry { Point, middle_radius }
import ./outlines { Arc }
import ./tags { Tag }
import ./text_sizes { line_height, sum_width, total_height, total_width, underline_depth }

const smallest_scale = 0.7
const largest_scale = 1.15

// A shard that's too thin to write on gets a tag. That lies on its rim, unless hanging.stet moves
// it.
pub type Label = written(at: Point, scale: F64, lines: List<Text>) | tag(Tag)

pub fn place(shard: Shard, outline: [Point], arcs: [Arc]) -> Label {
  (at, room) = roomiest_spot(outline, arcs)
  wrappings = [2, 3, 4].map(terms_in_line => wrapped_sum(shard, terms_in_line))
  lines =
    wrappings.min_by(lines => radius_needed(lines).ordered_bits()) else panic("there are three")

  // The circle leaves out the label's corners, so those may call for smaller writing.
  var scale = min(largest_scale, room / radius_needed(lines))
  while scale >= smallest_scale {
    around = outline.map(point => point.minus(at).times(1.0 / scale))
    if rows(lines, shard.total()).all(row => row.is_within(around)) {
      return :written(at, scale, lines)
    }

    scale -= 0.03
  }

  widest = arcs.max_by(arc => arc.to - arc.from) else panic("every shard reaches the rim")
  sum = if shard.runs.size > 1 { "{terms(shard).join(" + ")} = " } else { "" }
  :tag(tags.on_rim(widest.middle(), "{sum}{shard.total()}"))
}

pub fn terms(shard: Shard) -> List<Text> { shard.runs.map(run => "{run.value()}") }

pub fn height(lines: [Text]) -> F64 { F64(lines.size) * line_height + total_height }

// A single term is its own total, so there's no sum to write.
fn wrapped_sum(shard: Shard, terms_in_line: Int) -> List<Text> {
  var lines = List<Text>()
  if shard.runs.size == 1 { return lines }
  for chunk in terms(shard).chunks(terms_in_line) {
    lines.push("{if lines.is_empty() { "" } else { "+ " }}{chunk.join(" + ")}")
  }

  lines
}

fn radius_needed(lines: [Text]) -> F64 {
  var width = total_height
  for line in lines { width = max(width, sum_width(line)) }

  0.47 * width.hypot(height(lines))
}

// The box round a line of a label, measured from the label's middle.
type Row { half_width: F64, top: F64, bottom: F64 }

fn rows(lines: [Text], total: Int) -> List<Row> {
  bottom = height(lines) / 2.0
  sums = List.filled_by(lines.size, i => {
    top = F64(i) * line_height - bottom
    Row { half_width: sum_width(lines[i]) / 2.0, top, bottom: top + line_height }
  })

  half_width = total_width(total) / 2.0
  sums + [Row { half_width, top: bottom - total_height, bottom: bottom + underline_depth }]
}

fn Row.is_within(self, outline: [Point]) -> Bool {
  corners = [@top, @bottom].flat_map(y => [-@half_width, @half_width].map(x => Point { x, y }))
  corners.all(corner => corner.is_inside(outline))
    and not outline.any(point => point.x.abs() < @half_width and @top < point.y < @bottom)
}

// Tries spots on some rays toward the shard's arcs, and gives the best with the room round it.
fn roomiest_spot(outline: [Point], arcs: [Arc]) -> (Point, F64) {
  var best = geometry.center, most_room = 0.0
  for arc in arcs {
    for ray in 1..6 {
      tick = F64(arc.from) + F64((arc.to - arc.from) * ray) / 6.0
      for radius in 0..=270 by 18 {
        spot = geometry.at(tick, F64(radius))
        room = room_at(spot, outline, most_room)
        if room > most_room and spot.is_inside(outline) { (best, most_room) = (spot, room) }
      }
    }
  }

  (best, most_room)
}

// This gives up as soon as the room is known to be no more than `to_beat`.
fn room_at(spot: Point, outline: [Point], to_beat: F64) -> F64 {
  var room = middle_radius + 6.0 - spot.length()
  for i, from in outline {
    if room <= to_beat { break }
    room = min(room, spot.distance_to_segment(from, outline[(i + 1) % outline.size]))
  }

  room
}
