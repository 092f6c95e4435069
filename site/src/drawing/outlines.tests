import math { pi }
import ../rules/samples { legal_cracks, random_face }
import ../rules/shards
import ./glyphs

// This is positive for a polygon that runs clockwise.
fn area(polygon: [Point]) -> F64 {
  var doubled = 0.0
  for i, from in polygon { doubled += from.cross(polygon[(i + 1) % polygon.size]) }

  doubled / 2.0
}

test "each letter is drawn inside its own shard, and inside no other" (seed: Int) {
  set_time_limit(120s)
  clock = random_face(seed)
  drawn = legal_cracks(clock, seed)
  for shard in shards.break_up(clock.letters, drawn) {
    polygon = outline(shard.sides, drawn)
    for letter in clock.letters {
      is_held = shard.runs.any(run => run.letters.has(letter))
      strokes = glyphs.polygons(letter)
      for corner in [strokes[0][0], strokes[strokes.size - 1][2]] {
        expect corner.is_inside(polygon) == is_held
      }
    }
  }
}

test "the shards cover the whole face, once" (seed: Int) {
  clock = random_face(seed)
  drawn = legal_cracks(clock, seed)
  polygons = shards.break_up(clock.letters, drawn).map(shard => outline(shard.sides, drawn))
  expect polygons.all(polygon => area(polygon) > 0.0)

  // The rim is drawn in straight steps, which shave off a fiftieth of one percent.
  covered = math.sum(polygons.map(area))
  expect (covered / (pi * face_radius * face_radius)).is_near(0.9998, 0.0001)
  for step in 0..40 {
    point = geometry.at(F64(step) * 1375.1, F64(step) * 7.4 + 3.0)
    expect polygons.count(polygon => point.is_inside(polygon)) == 1
  }
}
