import ./puzzle { Puzzle }

test "whatever is proposed breaks evenly, and has twelve different numerals" (seed: Int) {
  var rng = random.new(seed)
  numbers = List.filled_by(17, i => Number(i + 1))
  for _ in 0..10 {
    design = propose(edit rng, numbers, 2, 3) else continue
    expect Puzzle { face: design.face, crack_limit: 2, shard_count: 3 }.is_solved_by(design.cracks)
    expect Set.of(List.filled_by(12, hour => design.face.numeral(hour))).size == 12
  }
}

test "a sum is made of different numbers, or not at all" {
  var rng = random.new(1)
  expect pick_sum(edit rng, [1, 2, 4, 8], 2, 9).map(chosen => chosen.sorted()) == [1, 8]
  expect pick_sum(edit rng, [1, 2, 4, 8], 2, 8) is none
  expect pick_sum(edit rng, [1, 2, 4, 8], 0, 3) is none
}
