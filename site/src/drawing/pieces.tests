import ../rules/samples { drawn_cracks, random_face }
import ./glyphs

test "no shard drifts over another's letters" (seed: Int) {
  set_time_limit(120s)
  puzzle = Puzzle { face: random_face(seed), crack_limit: 4, shard_count: 2 }
  drawn = drawn_cracks(puzzle.face, seed, do_three_meet: each(false, true))
  all = pieces(puzzle, drawn)
  for above in all {
    polygon = outlines.outline(above.shard.sides, drawn).map(point => point.plus(above.drift))
    for below in all.filter(piece => piece.shard != above.shard) {
      for letter in below.shard.runs.flat_map(run => run.letters) {
        serif = glyphs.polygons(letter)[0]
        expect serif[..2].all(corner => not corner.plus(below.drift).is_inside(polygon))
      }
    }
  }
}
