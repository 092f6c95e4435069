import ../rules/samples { legal_cracks, random_face }

// The radii run from the numerals, through the notches and stars, to the edge of the case.
test "a press in line with a gap acts on that gap, and picks up only a pin that's there" (
  seed: Int,
) {
  puzzle = Puzzle { face: random_face(seed), crack_limit: 5, shard_count: 2 }
  drawn = legal_cracks(puzzle.face, seed)
  for gap in puzzle.face.gaps {
    has_pin = cracks.ends(drawn).has(gap.tick)
    for radius in [360.0, 490.0, 505.0, 526.0, 548.0, 560.0] {
      point = geometry.at(F64(gap.tick), radius)
      pin: Tick? = if has_pin and radius > face_radius { gap.tick } else { none }
      expect (gap_at(puzzle.face, point), end_at(puzzle, drawn, point)) == (gap.tick, pin)
    }
  }
}

test "a press on a pin's head, or just beside it, picks that pin up" (seed: Int) {
  puzzle = Puzzle { face: random_face(seed), crack_limit: 5, shard_count: 2 }
  drawn = legal_cracks(puzzle.face, seed)
  for end in cracks.ends(drawn) {
    for direction in 0..12 {
      point = geometry.at(F64(end), 548.0).plus(geometry.at(F64(direction * 300), 22.0))
      expect end_at(puzzle, drawn, point) == end
    }
  }
}
