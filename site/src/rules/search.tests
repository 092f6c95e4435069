import ./puzzle { Puzzle }
import ./samples { ordinary_face, random_face }

test "the search finds thirds of an ordinary clock, but not of 27 each" {
  pattern = pattern_of([(0, 1), (2, 3)]) else panic("two cracks leave no blank")
  found = pattern.fit(ordinary_face(), 26) else panic("there's a way")
  expect Puzzle { face: ordinary_face(), crack_limit: 2, shard_count: 3 }.is_solved_by(found)
  expect pattern.fit(ordinary_face(), 27) is none
}

test "an arc may end after the I of a turned IV, though it was worth too much at the V" {
  pattern = pattern_of([(0, 1)]) else panic("one crack leaves no blank")
  expect pattern.fit(Face([15, 7, 10, 2, 9, 3, 13, 4, 14, 6, 12, 11]), 53) is not none
}

test "three cracks that all cross aren't a pattern" {
  expect pattern_of([(0, 3), (1, 4), (2, 5)]) is none
}

test "a search for one crack agrees with trying them all" {
  puzzle = Puzzle { face: random_face(each(0..12)), crack_limit: 1, shard_count: 2 }
  var targets = Set<Int>()
  for one in puzzle.face.gaps {
    for other in puzzle.face.gaps {
      crack = cracks.between(one.tick, other.tick) else continue
      if puzzle.is_solved_by([crack]) { targets.add(puzzle.shards([crack])[0].total()) }
    }
  }

  pattern = pattern_of([(0, 1)]) else panic("one crack leaves no blank")
  for target in 1..400 {
    expect (pattern.fit(puzzle.face, target) is not none) == targets.has(target)
  }
}
