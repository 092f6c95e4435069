import ./samples { crack, ordinary_face }

fn in_thirds(solution: [Crack]) -> Dial? {
  Dial.verified(Puzzle { face: ordinary_face(), crack_limit: 2, shard_count: 3 }, solution)
}

test "a wrong solution makes no dial" {
  expect in_thirds([crack(900, 3300), crack(1800, 2700)]) is none
}

test "a solution that the player couldn't point at makes no dial" {
  puzzle = Puzzle { face: ordinary_face(), crack_limit: 2, shard_count: 3 }
  beside_a_gap = each([crack(901, 3300), crack(1500, 2700)], [crack(900, 3300), crack(1500, 2701)])
  expect puzzle.is_solved_by(beside_a_gap) and Dial.verified(puzzle, beside_a_gap) is none
}

test "a dial takes cracks until it's solved, and no more" {
  var dial = in_thirds([crack(900, 3300), crack(1500, 2700)]) else panic("that's a solution")
  expect dial.target() == 26 and dial.cracks_left() == 2
  expect dial.redraw([crack(1500, 2700)]) is none
  expect dial.cracks_left() == 1 and not dial.is_solved()
  expect dial.redraw([crack(1500, 2700), crack(900, 3300)]) is none
  expect dial.redraw(dial.cracks + [crack(0, 300)]) == :too_many
  expect dial.is_solved()
}
