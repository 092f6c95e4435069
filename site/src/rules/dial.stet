// A dial is a puzzle that's known to have an answer, together with the player's cracks in it.
import ./cracks { Crack }
import ./face
import ./puzzle as puzzles { Fault, Puzzle }
import ./shards { Shard }

pub type Dial {
  pub readonly puzzle: Puzzle,
  pub readonly solution: List<Crack>,
  pub readonly cracks: List<Crack>,
}
  // Each dial comes with a verified way to break it.
  claim @puzzle.has_solution(@solution)
  // A player can draw it, since its cracks end at gaps, which are all that they can point at.
  claim @puzzle.end_at_gaps(@solution)
  // Whatever the player does, their cracks keep to the rules.
  claim @puzzle.allows(@cracks)

// This is the only way to make a dial, so whatever proposes one needn't be trusted.
pub fn Dial.verified(puzzle: Puzzle, solution: [Crack]) -> Dial? {
  claim (result is not none) == (puzzle.has_solution(solution) and puzzle.end_at_gaps(solution))
  claim if result is some(dial) {
    dial.puzzle == puzzle and dial.solution == solution and dial.cracks.is_empty()
  }

  if not puzzle.is_solved_by(solution) or not puzzle.are_at_gaps(solution) { return none }
  Dial { puzzle, solution, cracks: [] }
}

// Replaces the player's cracks, or else says why it won't.
pub fn Dial.redraw(edit self, cracks: [Crack]) -> Fault? {
  claim (result is none) == @puzzle.allows(cracks)
  claim result == @puzzle.fault(cracks)
  claim if result is none {
    identical(self, Dial { ..old self, cracks })
  } else {
    identical(self, old self)
  }

  if @puzzle.fault(cracks) is some(fault) { return fault }
  @cracks = cracks
  none
}

// For cracks that were saved, and so could be anything. It's none unless a player could draw them.
pub fn Dial.with_cracks(take self, cracks: [Crack]) -> Dial? {
  claim (result is not none) == (@puzzle.allows(cracks) and @puzzle.end_at_gaps(cracks))
  claim if result is some(dial) {
    dial.cracks == cracks and dial.puzzle == @puzzle and dial.solution == @solution
  }

  if not @puzzle.are_at_gaps(cracks) { return none }
  var dial = self
  if dial.redraw(cracks) is none { dial } else { none }
}

pub fn Dial.show_solution(edit self) {
  claim @is_solved()
  claim identical(self, Dial { ..old self, cracks: old @solution })

  @cracks = @solution
}

pub fn Dial.is_solved(self) -> Bool {
  claim result == @puzzle.has_solution(@cracks)

  @puzzle.is_solved_by(@cracks)
}

pub fn Dial.shards(self) -> List<Shard> {
  claim result == shards.break_up(@puzzle.face.letters, @cracks)

  @puzzle.shards(@cracks)
}

pub fn Dial.cracks_left(self) -> Int {
  claim result >= 0 and result + @cracks.size == @puzzle.crack_limit

  @puzzle.crack_limit - @cracks.size
}

// What each shard adds up to in the known solution.
pub fn Dial.target(self) -> Int {
  claim every letter in @puzzle.face.letters { @puzzle.worth_with(letter, @solution) == result }
  claim result * @puzzle.shard_count
    == face.whole_worth(@puzzle.face.letters) + shards.gained(@puzzle.face, @solution)

  proof puzzles.shares_are_even(@puzzle, @solution, @puzzle.face.letters[0])
  @puzzle.shards(@solution)[0].total()
}
