// Which cracks are allowed on a face, and when they've solved it.
import ./cracks { Crack, piece_count, sides_at }
import ./face { Face, Letter }
import ./shards { Shard }

pub data Puzzle { face: Face, crack_limit: Size, shard_count: Int } where shard_count >= 2

// Why some cracks aren't allowed.
pub type Fault = too_many | through_letter | repeated | blank_shard

pub fn Puzzle.shards(self, cracks: [Crack]) -> List<Shard> {
  shards.break_up(@face.letters, cracks)
}

pub fn Puzzle.fault(self, cracks: [Crack]) -> Fault? {
  claim (result is none) == @allows(cracks)

  if cracks.size > @crack_limit { return :too_many }
  if cracks.any(crack => @face.letters.any(letter => crack.cuts(letter))) { return :through_letter }
  if @shards(cracks).size == piece_count(cracks) { return none }

  // A crack that's drawn twice has a blank sliver inside it, but that's no way to explain it.
  if Set.of(cracks).size < cracks.size { :repeated } else { :blank_shard }
}

pub fn Puzzle.is_solved_by(self, cracks: [Crack]) -> Bool {
  claim result == @has_solution(cracks)

  if @fault(cracks) is not none { return false }
  pieces = @shards(cracks)
  pieces.size == @shard_count and pieces.all(piece => piece.total() == pieces[0].total())
}

pub spec fn Puzzle.allows(self, cracks: [Crack]) -> Bool {
  misses_letters = every crack in cracks {
    every letter in @face.letters {
      every tick in letter.from..=letter.to { not crack.ends_at(tick) }
    }
  }

  cracks.size <= @crack_limit and misses_letters and @shards(cracks).size == piece_count(cracks)
}

pub spec fn Puzzle.has_solution(self, cracks: [Crack]) -> Bool {
  are_equal = every one in @face.letters {
    every other in @face.letters { @worth_with(one, cracks) == @worth_with(other, cracks) }
  }

  @allows(cracks) and shards.break_up(@face.letters, cracks).size == @shard_count and are_equal
}

// What the shard that has this letter is worth.
pub spec fn Puzzle.worth_with(self, letter: Letter, cracks: [Crack]) -> Int {
  shards.worth_on(sides_at(letter.from, cracks), @face.letters, cracks)
}

// No letter is ever left partly on one shard and partly on another.
pub proof fn letters_stay_whole(puzzle: Puzzle, drawn: [Crack]) {
  require puzzle.allows(drawn)
  claim every letter in puzzle.face.letters {
    every tick in letter.from..=letter.to {
      every crack in drawn { crack.encloses(tick) == crack.encloses(letter.from) }
    }
  }
}
