part of puzzle

proof fn count_is_enough(lettered: [Shard], letters: [Letter], drawn: [Crack]) {
  require drawn.all_distinct(crack => crack) and meetings_are_clear(drawn)
  require lettered.all_distinct(shard => shard.sides)
  require every shard in lettered {
    any letter in letters { sides_at(letter.from, drawn) == shard.sides }
  }

  require every letter in letters {
    any shard in lettered { sides_at(letter.from, drawn) == shard.sides }
  }

  claim (lettered.size == cracks.piece_corners(drawn).size) == leaves_no_blank(drawn, letters)

  ticks = lettered.map(shard => tick_on(shard.sides, letters, drawn))
  cracks.counting_finds_blanks(ticks, drawn)
}

spec fn tick_on(sides: [Bool], letters: [Letter], drawn: [Crack]) -> Int {
  letters.first_where(letter => sides_at(letter.from, drawn) == sides)?.from else 0
}

// Putting a crack back leaves a part of each piece, and that part has a letter.
proof fn piece_had_letter(sides: [Bool], drawn: [Crack], index: Int, letters: [Letter]) {
  require 0 <= index < drawn.size and meetings_are_clear(drawn) and leaves_no_blank(drawn, letters)
  require is_piece(sides, drawn.without(index))
  claim any letter in letters { sides_at(letter.from, drawn.without(index)) == sides }

  outside = sides[..index] + [false] + sides[index..]
  inside = sides[..index] + [true] + sides[index..]
  cracks.one_side_is_a_piece(outside, inside, drawn, index)
}

proof fn shards_stand_for_letters(puzzle: Puzzle, drawn: [Crack], pieces: [Shard]) {
  require pieces == shards.break_up(puzzle.face.letters, drawn)
  claim puzzle.is_even(drawn) == every piece in pieces { piece.worth() == pieces[0].worth() }

  letters = puzzle.face.letters
  prove every piece in pieces {
    any letter in letters { puzzle.worth_with(letter, drawn) == piece.worth() }
  }

  prove every letter in letters {
    any piece in pieces { puzzle.worth_with(letter, drawn) == piece.worth() }
  }
}
