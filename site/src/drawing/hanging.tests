import random
import ../rules/cracks { Crack }
import ../rules/dealer { Serial, Ticket }
import ../rules/puzzle { Puzzle }
import ../rules/samples { crack, drawn_cracks, random_face }
import ./glyphs
import ./labels

// Allowed cracks whose ends are crowded at one or two places, so that they make thin shards.
fn crowded_cracks(puzzle: Puzzle, seed: Int) -> List<Crack> {
  var rng = random.new(seed), drawn = List<Crack>()
  gaps = puzzle.face.gaps
  starts = List.filled_by(1 + rng.below(2), _ => rng.below(gaps.size))
  reach = 4 + rng.below(8)
  for _ in 0..12 {
    ends = [starts[0], starts[rng.below(starts.size)]].map(
      start => gaps[(start + rng.below(reach)) % gaps.size].tick
    )
    more = drawn + [cracks.between(ends[0], ends[1]) else continue]
    if puzzle.fault(more) is none { drawn = more }
  }

  drawn
}

fn broken_face(seed: Int) -> List<Piece> {
  puzzle = Puzzle { face: random_face(seed), crack_limit: 4, shard_count: 2 }
  drawn = match each(0..3) {
    0 => crowded_cracks(puzzle, seed)
    kind => drawn_cracks(puzzle.face, seed, do_three_meet: kind == 2)
  }

  pieces.pieces(puzzle, drawn)
}

const spreads = [0.0, 0.2, 0.45, 1.0]

// Points all over a box.
fn points_in(middle: Point, width: F64, tall: F64, degrees: F64 = 0.0) -> List<Point> {
  along = Point { x: degrees.to_radians().cos(), y: degrees.to_radians().sin() }
  across = Point { x: -along.y, y: along.x }
  List.filled_by(41 * 5, i => {
    (x, y) = (F64(i / 5) / 40.0 - 0.5, F64(i % 5) / 4.0 - 0.5)
    middle.plus(along.times(x * width)).plus(across.times(y * tall))
  })
}

// Each piece's tag, if it has one, where it's seen once the pieces have drifted.
fn tags_seen(all: [Piece], spread: F64) -> List<Tag?> {
  hang_if_crowded(all, spread).map(piece => {
    some(:tag(tag)) = piece.label else return none
    drift = piece.drift.times(spread)
    string = tag.string.map(it => {
      tags.TagString { knot: it.knot.plus(drift), eyelet: it.eyelet.plus(drift) }
    })

    Tag { ..tag, at: tag.at.plus(drift), string }
  })
}

fn all_but(seen: [Tag?], index: Int) -> List<Tag> {
  (seen[..index] + seen[index + 1..]).filter_map(tag => tag)
}

fn points_of(tag: Tag) -> List<Point> {
  points_in(tag.at, tag.width(), tag_height, degrees: tag.degrees)
}

fn covers(tag: Tag, point: Point) -> Bool {
  along = Point { x: tag.degrees.to_radians().cos(), y: tag.degrees.to_radians().sin() }
  offset = point.minus(tag.at)
  offset.dot(along).abs() <= tag.width() / 2.0 and offset.cross(along).abs() <= tag_height / 2.0
}

// Points all over what's written on a shard, which is its letters' values and perhaps its sum.
fn writing(piece: Piece) -> List<Point> {
  var points = piece.shard.runs.flat_map(run => {
    ticks = run.letters[0].from + run.letters[run.letters.size - 1].to
    points_in(geometry.at(F64(ticks) / 2.0, 326.0), 38.0, 28.0)
  })

  if piece.label is some(:written(at, scale, lines)) {
    widest = lines.map(line => line.size).max() else 0
    points += points_in(at, max(114.0, 12.5 * F64(widest)) * scale, labels.height(lines) * scale)
  }

  points
}

test "each thin shard's tag is in the drawing, and covers no other arithmetic" (seed: Int) {
  set_time_limit(120s)
  all = broken_face(seed)
  for spread in spreads {
    seen = tags_seen(all, spread)
    written = all.flat_map(piece => writing(piece).map(at => at.plus(piece.drift.times(spread))))
    for i, piece in all {
      expect seen[i]?.text == if piece.label is some(:tag(lying)) { some(lying.text) } else { none }
      tag = seen[i] else continue
      others = all_but(seen, i).flat_map(points_of)
      expect not (others + written).any(point => covers(tag, point))
      expect points_of(tag).all(point => max(point.x.abs(), point.y.abs()) <= 620.0)
    }
  }
}

fn do_cross(one: (Point, Point), other: (Point, Point)) -> Bool {
  [(one, other), (other, one)].all((((from, to), (left, right))) => {
    to.minus(from).cross(left.minus(from)) * to.minus(from).cross(right.minus(from)) < 0.0
  })
}

// Each tag is on its own shard, or else hangs by a string from it, clear of every letter.
fn expect_plain_owners(all: [Piece], spread: F64) {
  seen = tags_seen(all, spread)
  letters = all.flat_map(piece => {
    corners = piece.shard.runs.flat_map(run => run.letters).flat_map(glyphs.polygons)
    corners.flat_map(polygon => polygon.map(point => point.plus(piece.drift.times(spread))))
  })

  for i, piece in all {
    some(:tag(lying)) = piece.label else continue
    tag = seen[i] else panic("its tag is seen")
    expect (tag.string?.knot else tag.at) == lying.at.plus(piece.drift.times(spread))
    string = tag.string else continue
    (knot, eyelet) = (string.knot, string.eyelet)
    expect not letters.any(
      point => covers(tag, point) or point.distance_to_segment(knot, eyelet) < 5.0
    )
    for other in all_but(seen, i) {
      its = other.string else panic("if one tag hangs, they all do")
      expect not do_cross((knot, eyelet), (its.knot, its.eyelet))
      expect not covers(other, knot) and not covers(other, eyelet)
    }
  }
}

// Only a solved dial drifts all the way.
test "on an unsolved dial, it's plain whose each tag is" (seed: Int) {
  set_time_limit(120s)
  all = broken_face(seed)
  for spread in spreads[..3] { expect_plain_owners(all, spread) }
}

test "on a tower clock's answer, it's plain whose each tag is" (serial: Serial) {
  set_time_limit(120s)
  dial = dealer.deal(Ticket { level: :tower, serial })
  expect_plain_owners(pieces.pieces(dial.puzzle, dial.solution), 1.0)
}

test "tags that crowd the place where the ticks start over are pushed apart both ways" {
  expect spaced([10.0, 1800.0, 3590.0], [50.0, 50.0, 50.0]) == [50.0, 1800.0, 3550.0]
}
