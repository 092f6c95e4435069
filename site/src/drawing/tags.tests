import random
import ../rules/cracks { Crack }
import ../rules/dealer { Serial, Ticket }
import ../rules/puzzle { Puzzle }
import ../rules/samples { crack, drawn_cracks, random_face }
import ./glyphs
import ./labels

// Allowed cracks whose ends are crowded at one or two places, so that they make thin shards.
fn crowded_cracks(puzzle: Puzzle, seed: Int) -> List<Crack> {
  var rng = random.new(seed), drawn = List<Crack>()
  gaps = puzzle.face.gaps
  starts = List.filled_by(1 + rng.below(2), _ => rng.below(gaps.size))
  reach = 4 + rng.below(8)
  for _ in 0..12 {
    ends = [starts[0], starts[rng.below(starts.size)]].map(
      start => gaps[(start + rng.below(reach)) % gaps.size].tick
    )
    more = drawn + [cracks.between(ends[0], ends[1]) else continue]
    if puzzle.fault(more) is none { drawn = more }
  }

  drawn
}

fn broken_face(seed: Int) -> List<Piece> {
  puzzle = Puzzle { face: random_face(seed), crack_limit: 4, shard_count: 2 }
  drawn = match each(0..3) {
    0 => crowded_cracks(puzzle, seed)
    kind => drawn_cracks(puzzle.face, seed, do_three_meet: kind == 2)
  }

  pieces.pieces(puzzle, drawn)
}

const spreads = [0.0, 0.2, 0.45, 1.0]

// Points all over a box.
fn points_in(middle: Point, width: F64, tall: F64, degrees: F64 = 0.0) -> List<Point> {
  along = Point { x: degrees.to_radians().cos(), y: degrees.to_radians().sin() }
  across = Point { x: -along.y, y: along.x }
  List.filled_by(41 * 5, i => {
    (x, y) = (F64(i / 5) / 40.0 - 0.5, F64(i % 5) / 4.0 - 0.5)
    middle.plus(along.times(x * width)).plus(across.times(y * tall))
  })
}

fn Tag.points(self) -> List<Point> { points_in(@at, @width(), tag_height, degrees: @degrees) }

fn Tag.covers(self, point: Point) -> Bool {
  along = Point { x: @degrees.to_radians().cos(), y: @degrees.to_radians().sin() }
  offset = point.minus(@at)
  offset.dot(along).abs() <= @width() / 2.0 and offset.cross(along).abs() <= tag_height / 2.0
}

// Points all over what's written on a shard, which is its letters' values and perhaps its sum.
fn writing(piece: Piece) -> List<Point> {
  var points = piece.shard.runs.flat_map(run => {
    ticks = run.letters[0].from + run.letters[run.letters.size - 1].to
    points_in(geometry.at(F64(ticks) / 2.0, 326.0), 38.0, 28.0)
  })

  if piece.label is some(:written(at, scale, lines)) {
    widest = lines.map(line => line.size).max() else 0
    points += points_in(at, max(114.0, 12.5 * F64(widest)) * scale, labels.height(lines) * scale)
  }

  points
}

test "each thin shard's tag is in the drawing, and covers no other arithmetic" (seed: Int) {
  set_time_limit(120s)
  all = broken_face(seed)
  for spread in spreads {
    tags = place(all, spread)
    for i, piece in all {
      texts = tags.filter(tag => tag.index == i).map(tag => tag.text)
      expect if piece.label is some(:tag(_, text)) { texts == [text] } else { texts.is_empty() }
    }

    written = all.flat_map(piece => writing(piece).map(at => at.plus(piece.drift.times(spread))))
    for tag in tags {
      others = tags.filter(other => other.index != tag.index).flat_map(other => other.points())
      expect not (others + written).any(point => tag.covers(point))
      expect tag.points().all(point => max(point.x.abs(), point.y.abs()) <= 620.0)
    }
  }
}

fn do_cross(one: (Point, Point), other: (Point, Point)) -> Bool {
  [(one, other), (other, one)].all((((from, to), (left, right))) => {
    to.minus(from).cross(left.minus(from)) * to.minus(from).cross(right.minus(from)) < 0.0
  })
}

// Each tag is on its own shard, or else hangs by a string from it, clear of every letter.
fn expect_plain_owners(all: [Piece], spread: F64) {
  tags = place(all, spread)
  letters = all.flat_map(piece => {
    corners = piece.shard.runs.flat_map(run => run.letters).flat_map(glyphs.polygons)
    corners.flat_map(polygon => polygon.map(point => point.plus(piece.drift.times(spread))))
  })

  for tag in tags {
    some(:tag(tick, _)) = all[tag.index].label else panic("it has a tag")
    on_shard = geometry.at(tick, 479.0).plus(all[tag.index].drift.times(spread))
    expect (tag.knot else tag.at) == on_shard
    knot = tag.knot else continue
    expect not letters.any(point => {
      tag.covers(point) or point.distance_to_segment(knot, tag.eyelet()) < 5.0
    })

    for other in tags.filter(other => other.index != tag.index) {
      expect not do_cross((knot, tag.eyelet()), (other.knot else other.at, other.eyelet()))
      expect not other.covers(knot) and not other.covers(tag.eyelet())
    }
  }
}

// Only a solved dial drifts all the way.
test "on an unsolved dial, it's plain whose each tag is" (seed: Int) {
  set_time_limit(120s)
  all = broken_face(seed)
  for spread in spreads[..3] { expect_plain_owners(all, spread) }
}

test "on a tower clock's answer, it's plain whose each tag is" (serial: Serial) {
  set_time_limit(120s)
  dial = dealer.deal(Ticket { level: :tower, serial })
  expect_plain_owners(pieces.pieces(dial.puzzle, dial.solution), 1.0)
}

test "tags that crowd the place where the ticks start over are pushed apart both ways" {
  expect spaced([10.0, 1800.0, 3590.0], [50.0, 50.0, 50.0]) == [50.0, 1800.0, 3550.0]
}
