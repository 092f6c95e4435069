import ./samples { crack, ordinary_face, random_cracks, random_face }

fn ordinary(crack_limit: Size, shard_count: Int) -> Puzzle {
  Puzzle { face: ordinary_face(), crack_limit, shard_count }
}

// XI + XII + I + II, then III + IV + IX + X, and V + VI + VII + VIII.
fn thirds() -> List<Crack> { [crack(900, 3300), crack(1500, 2700)] }

test "an ordinary clock breaks into three shards of 26" {
  expect ordinary(2, 3).is_solved_by(thirds())
  expect not ordinary(2, 3).is_solved_by([crack(900, 3300), crack(1800, 2700)])
}

test "equal shards aren't enough if there are too few, or they took too many cracks" {
  expect not ordinary(2, 3).is_solved_by([])
  expect not ordinary(2, 4).is_solved_by(thirds())
  expect not ordinary(1, 3).is_solved_by(thirds())
  expect ordinary(1, 3).fault(thirds()) == :too_many
}

test "a crack may not touch a letter, even at its edge" {
  letter = ordinary_face().letters[0]
  tick = each(letter.from, letter.from + 5, letter.to)
  expect ordinary(2, 3).fault([crack(tick, 1800)]) == :through_letter
  expect ordinary(2, 3).fault([crack(0, tick)]) == :through_letter
}

test "every shard needs a letter" {
  puzzle = ordinary(3, 4)
  expect puzzle.fault([crack(0, 1800), crack(600, 2400), crack(1200, 3000)]) == :blank_shard
  expect puzzle.fault([crack(0, 900), crack(900, 1800), crack(0, 1800)]) == :blank_shard
  expect puzzle.fault([crack(600, 601)]) == :blank_shard
  expect puzzle.fault([crack(0, 900), crack(0, 900)]) == :repeated
  expect puzzle.fault([crack(0, 900), crack(900, 1800), crack(0, 2400)]) is none
}

test "taking a crack away is always allowed" (seed: Int) {
  puzzle = Puzzle { face: random_face(seed), crack_limit: 4, shard_count: 2 }
  drawn = random_cracks(puzzle.face, seed)
  if puzzle.fault(drawn) is not none { return }
  for gone in drawn {
    expect puzzle.fault(drawn.filter(other => other != gone)) is none
  }
}
