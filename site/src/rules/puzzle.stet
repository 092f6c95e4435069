// Which cracks are allowed on a face, and when they've solved it.
import ./cracks { Crack, Place, is_crowded, is_piece, meetings_are_clear, piece_count, sides_at }
import ./face { Face, Letter }
import ./shards { Shard }

part proofs/puzzle

pub data Puzzle { face: Face, crack_limit: Size, shard_count: Int } where shard_count >= 2

// Why some cracks aren't allowed.
pub type Fault = too_many | through_letter | repeated | crowded | blank_shard

pub fn Puzzle.shards(self, cracks: [Crack]) -> List<Shard> {
  shards.break_up(@face.letters, cracks)
}

pub fn Puzzle.fault(self, cracks: [Crack]) -> Fault? {
  claim (result is none) == @allows(cracks)

  // The player is told a reason that's true.
  claim match result {
    some(:too_many) => cracks.size > @crack_limit
    some(:through_letter) => not misses_letters(cracks, @face.letters)
    some(:repeated) => not cracks.all_distinct(crack => crack)
    some(:crowded) => not meetings_are_clear(cracks)
    some(:blank_shard) => not leaves_no_blank(cracks, @face.letters)
    none => true
  }

  if cracks.size > @crack_limit { return :too_many }
  if cracks.any(crack => @face.letters.any(letter => crack.cuts(letter))) { return :through_letter }
  if Set.of(cracks).size < cracks.size { return :repeated }
  if is_crowded(cracks) { return :crowded }
  lettered = @shards(cracks)
  proof count_is_enough(lettered, @face.letters, cracks)
  if lettered.size == piece_count(cracks) { none } else { :blank_shard }
}

pub fn Puzzle.is_solved_by(self, cracks: [Crack]) -> Bool {
  claim result == @has_solution(cracks)

  if @fault(cracks) is not none { return false }
  pieces = @shards(cracks)

  // Comparing the shards is the same as comparing what each letter's shard is worth.
  proof shards_stand_for_letters(self, cracks, pieces)
  pieces.size == @shard_count and pieces.all(piece => piece.total() == pieces[0].total())
}

pub fn Puzzle.are_at_gaps(self, cracks: [Crack]) -> Bool {
  claim result == @end_at_gaps(cracks)

  cracks.all(crack => @face.has_gap_at(crack.from) and @face.has_gap_at(crack.to))
}

pub spec fn Puzzle.allows(self, cracks: [Crack]) -> Bool {
  cracks.size <= @crack_limit
    and misses_letters(cracks, @face.letters)
    and meetings_are_clear(cracks)
    and leaves_no_blank(cracks, @face.letters)
}

spec fn misses_letters(cracks: [Crack], letters: [Letter]) -> Bool {
  every crack in cracks {
    every letter in letters {
      every tick in letter.from..=letter.to { not crack.ends_at(tick) }
    }
  }
}

// No crack is drawn twice, and every piece has a letter.
spec fn leaves_no_blank(cracks: [Crack], letters: [Letter]) -> Bool {
  cracks.all_distinct(crack => crack) and every place: Place {
    if is_piece(place.sides, cracks) {
      any letter in letters { sides_at(letter.from, cracks) == place.sides }
    }
  }
}

pub spec fn Puzzle.has_solution(self, cracks: [Crack]) -> Bool {
  @allows(cracks)
    and shards.break_up(@face.letters, cracks).size == @shard_count
    and @is_even(cracks)
}

spec fn Puzzle.is_even(self, cracks: [Crack]) -> Bool {
  every one in @face.letters {
    every other in @face.letters { @worth_with(one, cracks) == @worth_with(other, cracks) }
  }
}

// What the shard that has this letter is worth.
pub spec fn Puzzle.worth_with(self, letter: Letter, cracks: [Crack]) -> Int {
  shards.worth_on(sides_at(letter.from, cracks), @face.letters, cracks)
}

pub spec fn Puzzle.end_at_gaps(self, cracks: [Crack]) -> Bool {
  every crack in cracks {
    (any gap in @face.gaps { gap.tick == crack.from })
      and any gap in @face.gaps { gap.tick == crack.to }
  }
}

// Every way to solve it, and not just the known one, parts a pair like IX.
pub spec fn Puzzle.needs_a_split(self) -> Bool {
  every drawn: List<Crack> {
    if @has_solution(drawn) {
      any gap in @face.gaps { gap.discount() > 0 and shards.is_split(gap, drawn) }
    }
  }
}

// In a solution, each shard has an equal share of the whole numerals and of what splitting gained.
pub proof fn shares_are_even(puzzle: Puzzle, drawn: [Crack], letter: Letter) {
  require puzzle.has_solution(drawn) and puzzle.face.letters.has(letter)
  claim puzzle.worth_with(letter, drawn) * puzzle.shard_count
    == face.whole_worth(puzzle.face.letters) + shards.gained(puzzle.face, drawn)

  pieces = shards.break_up(puzzle.face.letters, drawn)
  shards.shards_add_up(puzzle.face, drawn, pieces)
  prove every shard in pieces { shard.worth() == puzzle.worth_with(letter, drawn) }
}

pub proof fn uneven_faces_need_a_split(puzzle: Puzzle) {
  require face.whole_worth(puzzle.face.letters) % puzzle.shard_count != 0
  claim puzzle.needs_a_split()

  prove every drawn: List<Crack> {
    if puzzle.has_solution(drawn) { shards.gained(puzzle.face, drawn) != 0 }
  } by {
    shares_are_even(puzzle, drawn, puzzle.face.letters[0])
  }
}

// No letter is ever left partly on one shard and partly on another.
pub proof fn letters_stay_whole(puzzle: Puzzle, drawn: [Crack]) {
  require puzzle.allows(drawn)
  claim every letter in puzzle.face.letters {
    every tick in letter.from..=letter.to {
      every crack in drawn { crack.encloses(tick) == crack.encloses(letter.from) }
    }
  }
}

// A face can be cut like a cake. Three cracks that all cross are allowed, in any order and wherever
// their ends are, so long as each slice has a letter. They make six shards.
pub proof fn three_make_six(puzzle: Puzzle, drawn: [Crack], a: Crack, b: Crack, c: Crack) {
  require drawn.size == 3 and drawn.has(a) and drawn.has(b) and drawn.has(c)
  require a.from < b.from < c.from < a.to < b.to < c.to
  require puzzle.crack_limit >= 3 and misses_letters(drawn, puzzle.face.letters)
  require puzzle.has_letter_between(a.from, b.from) and puzzle.has_letter_between(b.from, c.from)
  require puzzle.has_letter_between(c.from, a.to) and puzzle.has_letter_between(a.to, b.to)
  require puzzle.has_letter_between(b.to, c.to)
  require any letter in puzzle.face.letters { letter.from < a.from or c.to < letter.from }
  claim puzzle.allows(drawn)
  claim shards.break_up(puzzle.face.letters, drawn).size == 6

  prove puzzle.allows(drawn)

  cracks.three_have_six_corners(drawn, a, b, c)

  count_is_enough(shards.break_up(puzzle.face.letters, drawn), puzzle.face.letters, drawn)
}

spec fn Puzzle.has_letter_between(self, from: Int, to: Int) -> Bool {
  any letter in @face.letters { from < letter.from < to }
}

// Any other crack keeps within one slice: it has all six ends of the three to one side of it.
pub proof fn others_keep_to_a_slice(puzzle: Puzzle, drawn: [Crack], a: Crack, b: Crack, c: Crack) {
  require puzzle.allows(drawn) and drawn.has(a) and drawn.has(b) and drawn.has(c)
  require a.from < b.from < c.from < a.to < b.to < c.to
  claim every other in drawn {
    if other != a and other != b and other != c {
      (other.from <= a.from and c.to <= other.to)
        or every end in [a.from, b.from, c.from, a.to, b.to, c.to] {
          end <= other.from or other.to <= end
        }
    }
  }
}

// Mending a crack is never refused, so allowed cracks can be drawn one at a time, in any order.
pub proof fn mending_is_allowed(puzzle: Puzzle, drawn: [Crack], index: Int) {
  require puzzle.allows(drawn) and 0 <= index < drawn.size
  claim puzzle.allows(drawn.without(index))

  kept = drawn.without(index)
  prove every place: Place {
    if is_piece(place.sides, kept) {
      any letter in puzzle.face.letters { sides_at(letter.from, kept) == place.sides }
    }
  } by {
    piece_had_letter(place.sides, drawn, index, puzzle.face.letters)
  }
}

// Cracks that end at gaps part two letters of a numeral just where one of them ends.
pub proof fn ends_split_gaps(puzzle: Puzzle, drawn: [Crack], index: Int) {
  require puzzle.end_at_gaps(drawn) and 0 <= index < puzzle.face.gaps.size

  spec gap = puzzle.face.gaps[index]
  claim if gap.is_in_numeral() {
    shards.is_split(gap, drawn) == drawn.any(crack => crack.ends_at(gap.tick))
  }

  if not gap.is_in_numeral() { return }

  prove every crack in drawn {
    crack.ends_at(gap.tick) == (crack.encloses(gap.before.from) != crack.encloses(gap.after.from))
  }
}
