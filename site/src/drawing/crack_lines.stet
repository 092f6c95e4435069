// The line that a crack takes across the middle of the face.
//
// It starts as a straight chord of a circle of radius 1, where cracks cross just when the rules say
// that they do. Three that all cross are each bent once, so that they meet at a point. The chord is
// roughened, and then the whole circle is warped so that short cracks bow inward. No step makes or
// undoes a crossing.
import math { pi }
import random
import ../rules/cracks { Crack, partners }
import ../rules/face { ticks_in_turn }
import ./geometry { Point, face_radius, middle_radius }

const roughness = 0.045
const bowing = 0.7

// How far a drawn line may stray from its curve, in the drawing's units.
const slack = 0.1

// From rim to rim. `all` is every crack in the face.
pub fn whole_line(crack: Crack, all: [Crack]) -> List<Point> {
  crossings = all.filter(other => crack.crosses(other)).map(other => crossing(crack, other, all))
  stops = [0.0] + crossings.sorted() + [1.0]
  var points: List<Point> = [geometry.at(F64(crack.from), face_radius)]
  for i in 1..stops.size { points.append(stretch(crack, stops[i - 1], stops[i], all)) }

  points + [geometry.at(F64(crack.to), face_radius)]
}

// Moves each end of a whole line, with its straight run through the numerals, and bends the rest to
// join them.
pub fn with_ends_moved(line: [Point], first_move: Point, last_move: Point) -> List<Point> {
  List.filled_by(line.size, i => {
    share = (F64(i - 1) / F64(line.size - 3)).clamp(0.0, 1.0)
    line[i].plus(first_move.times(1.0 - share)).plus(last_move.times(share))
  })
}

// Part of a crack, where 0 is its start and 1 is its end. The shards on either side of it get the
// same points, so they fit together.
pub fn stretch(crack: Crack, from: F64, to: F64, all: [Crack]) -> List<Point> {
  corners = kinks(crack).filter(kink => from < kink.share < to)
  middle = corners.map(kink => roughen(crack, kink, all))
  straight = [on_course(crack, from, all)] + middle + [on_course(crack, to, all)]
  var points: List<Point> = [bow(straight[0])]
  for i in 1..straight.size { points.append(bowed_step(straight[i - 1], straight[i])) }

  points
}

// How far along `crack` the other one crosses it.
pub fn crossing(crack: Crack, other: Crack, all: [Crack]) -> F64 {
  bend(crack, all)?.share else chord_crossing(crack, other)
}

// A point on the crack's chord, once that's been bent to meet any two others.
pub fn on_course(crack: Crack, share: F64, all: [Crack]) -> Point {
  corner = bend(crack, all) else return on_chord(crack, share)
  end = if share < corner.share { 0.0 } else { 1.0 }
  toward_end = (share - corner.share) / (end - corner.share)
  corner.point.times(1.0 - toward_end).plus(on_chord(crack, end).times(toward_end))
}

// Where a crack meets two others, and how far along its chord that is.
type Bend { point: Point, share: F64 }

fn bend(crack: Crack, all: [Crack]) -> Bend? {
  (one, other) = try partners(crack, all)
  point = meeting_point(crack, one, other)
  (along, offset) = (direction(crack), point.minus(on_chord(crack, 0.0)))
  Bend { point, share: offset.dot(along) / along.dot(along) }
}

// The center of the circle that fits in the triangle between three chords. It's beside each of
// them, and never beyond an end, so no crack doubles back, and its two sides can still drift apart.
fn meeting_point(a: Crack, b: Crack, c: Crack) -> Point {
  corners =
    [(a, b), (b, c), (c, a)].map(((one, other)) => on_chord(one, chord_crossing(one, other)))
  var sum = geometry.center, perimeter = 0.0
  for i, corner in corners {
    opposite_side = corners[(i + 1) % 3].distance_to(corners[(i + 2) % 3])
    sum = sum.plus(corner.times(opposite_side))
    perimeter += opposite_side
  }

  if perimeter == 0.0 { corners[0] } else { sum.times(1.0 / perimeter) }
}

fn chord_crossing(crack: Crack, other: Crack) -> F64 {
  on_chord(other, 0.0).minus(on_chord(crack, 0.0)).cross(direction(other))
    / direction(crack).cross(direction(other))
}

fn on_chord(crack: Crack, share: F64) -> Point {
  geometry.at(F64(crack.from), 1.0).plus(direction(crack).times(share))
}

fn direction(crack: Crack) -> Point {
  geometry.at(F64(crack.to), 1.0).minus(geometry.at(F64(crack.from), 1.0))
}

// `swerve` is from -1 to 1.
type Kink { share: F64, swerve: F64 }

// A crack always has the same kinks. They crowd toward its ends, which the warp stretches.
fn kinks(crack: Crack) -> List<Kink> {
  var rng = random.new(crack.from * ticks_in_turn + crack.to), found = List<Kink>()
  count = 4 + (direction(crack).length() * 7.0).to_int_clamped(0, 14)
  for i in 1..count {
    step = (F64(i) + 0.6 * (rng.float() - 0.5)) / F64(count)
    found.push(Kink { share: (1.0 - (pi * step).cos()) / 2.0, swerve: 2.0 * rng.float() - 1.0 })
  }

  found
}

// A kink goes less than halfway to the circle or to any other crack.
fn roughen(crack: Crack, kink: Kink, all: [Crack]) -> Point {
  point = on_course(crack, kink.share, all)
  var room = 1.0 - point.length()
  for other in all {
    if other == crack { continue }
    room = min(room, distance_to_course(point, other, all))
  }

  along = direction(crack)
  sideways = Point { x: -along.y, y: along.x }.times(1.0 / along.length())
  point.plus(sideways.times(kink.swerve * min(roughness, 0.3 * room)))
}

fn distance_to_course(point: Point, crack: Crack, all: [Crack]) -> F64 {
  (start, end) = (on_chord(crack, 0.0), on_chord(crack, 1.0))
  corner = bend(crack, all)?.point else return point.distance_to_segment(start, end)
  min(point.distance_to_segment(start, corner), point.distance_to_segment(corner, end))
}

// The curve that a straight step is warped into, less its first point. If just its ends were
// warped, it could cut across a crack that runs beside it.
fn bowed_step(from: Point, to: Point) -> List<Point> {
  middle = from.plus(to).times(0.5)
  if bow(middle).distance_to_segment(bow(from), bow(to)) > slack {
    bowed_step(from, middle) + bowed_step(middle, to)
  } else {
    [bow(to)]
  }
}

// At a `bowing` of 1, this would turn chords into arcs that meet the circle at right angles, as
// the Klein disk turns into the Poincaré disk.
fn bow(point: Point) -> Point {
  depth = max(0.0, 1.0 - point.length().powi(2)).sqrt()
  point.times(middle_radius * (1.0 - bowing + bowing / (1.0 + depth)))
}
