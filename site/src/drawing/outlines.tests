import math { pi }
import ../rules/face { Face }
import ../rules/samples { crack, drawn_cracks, meeting_cracks, random_face }
import ../rules/shards
import ./glyphs

// This is positive for a polygon that runs clockwise.
fn area(polygon: [Point]) -> F64 {
  var doubled = 0.0
  for i, from in polygon { doubled += from.cross(polygon[(i + 1) % polygon.size]) }

  doubled / 2.0
}

test "each letter is drawn inside its own shard, and inside no other" (seed: Int) {
  set_time_limit(120s)
  clock = random_face(seed)
  drawn = drawn_cracks(clock, seed, do_three_meet: each(false, true))
  for shard in shards.break_up(clock.letters, drawn) {
    polygon = outline(shard.sides, drawn)
    for letter in clock.letters {
      is_held = shard.runs.any(run => run.letters.has(letter))
      strokes = glyphs.polygons(letter)
      for corner in [strokes[0][0], strokes[strokes.size - 1][2]] {
        expect corner.is_inside(polygon) == is_held
      }
    }
  }
}

test "the shards cover the whole face, once" (seed: Int) {
  clock = random_face(seed)
  drawn = drawn_cracks(clock, seed, do_three_meet: each(false, true))
  polygons = shards.break_up(clock.letters, drawn).map(shard => outline(shard.sides, drawn))
  expect polygons.all(polygon => area(polygon) > 0.0)

  // The rim is drawn in straight steps, which shave off a fiftieth of one percent.
  covered = math.sum(polygons.map(area))
  expect (covered / (pi * face_radius * face_radius)).is_near(0.9998, 0.0001)
  for step in 0..40 {
    point = geometry.at(F64(step) * 1375.1, F64(step) * 7.4 + 3.0)
    expect polygons.count(polygon => point.is_inside(polygon)) == 1
  }
}

// The points that at least six outlines pass through.
fn hubs(clock: Face, drawn: [Crack]) -> List<Point> {
  polygons = shards.break_up(clock.letters, drawn).map(shard => outline(shard.sides, drawn))
  polygons.flat_map(polygon => polygon).filter(point => {
    polygons.count(polygon => polygon.any(corner => corner.distance_to(point) < 1e-6)) >= 6
  })
}

test "three cracks that all cross meet at one point, which is clear of the letters" (seed: Int) {
  set_time_limit(120s)
  clock = random_face(seed)
  drawn = meeting_cracks(clock, seed)
  points = hubs(clock, drawn)
  expect points.size >= 6 and points.all(point => point.distance_to(points[0]) < 1e-6)
  expect points[0].length() < middle_radius

  // The line that's shown while one of them is aimed goes there too.
  lines = drawn.map(one => crack_lines.whole_line(one, drawn))
  expect lines.count(line => line.any(point => point.distance_to(points[0]) < 1e-6)) == 3
}

test "three cracks through the center meet there, and three short ones meet to one side" {
  clock = random_face(0)
  expect hubs(clock, [crack(0, 1800), crack(600, 2400), crack(1200, 3000)])[0].length() < 1e-6

  // These are symmetrical about two o'clock.
  aside = hubs(clock, [crack(0, 900), crack(300, 1200), crack(600, 1500)])[0]
  expect aside.tick().is_near(750.0, 0.001) and 150.0 < aside.length() < middle_radius
}

// Whether one segment's ends are on the two sides of the other's line, by more than the tenth of a
// unit that paths are rounded to.
fn straddles(one: (Point, Point), other: (Point, Point)) -> Bool {
  along = other.1.minus(other.0)
  (first, last) = (along.cross(one.0.minus(other.0)), along.cross(one.1.minus(other.0)))
  first * last < 0.0 and min(first.abs(), last.abs()) > 0.1 * along.length()
}

test "cracks cross only at the corners of shards, so they leave no chip or overlap" (seed: Int) {
  set_time_limit(120s)
  drawn = drawn_cracks(random_face(seed), seed, do_three_meet: each(false, true))
  segments = drawn.flat_map(one => {
    line = crack_lines.whole_line(one, drawn)
    List.filled_by(line.size - 1, i => (line[i], line[i + 1]))
  })

  for one in segments {
    expect not segments.any(other => straddles(one, other) and straddles(other, one))
  }
}

test "two cracks that run close together from one gap don't make their shards overlap" {
  drawn = [crack(486, 3300), crack(2700, 3300), crack(486, 600), crack(486, 3454)]
  point = Point { x: 150.229, y: -232.485 }
  broken = shards.break_up(random_face(-195210650513477).letters, drawn)
  expect broken.count(shard => point.is_inside(outline(shard.sides, drawn))) == 1
}
