// A dial is a puzzle that's known to have an answer, together with the player's cracks in it.
import ./cracks { Crack }
import ./puzzle { Fault, Puzzle }
import ./shards { Shard }

pub type Dial {
  pub readonly puzzle: Puzzle,
  pub readonly solution: List<Crack>,
  pub readonly cracks: List<Crack>,
}
  // Each dial comes with a verified way to break it.
  claim @puzzle.has_solution(@solution)
  // Whatever the player does, their cracks keep to the rules.
  claim @puzzle.allows(@cracks)

// This is the only way to make a dial, so whatever proposes one needn't be trusted.
pub fn Dial.verified(puzzle: Puzzle, solution: [Crack]) -> Dial? {
  claim (result is none) == not (puzzle.has_solution(solution) and puzzle.allows([]))
  claim if result is some(dial) {
    dial.puzzle == puzzle and dial.solution == solution and dial.cracks.is_empty()
  }

  if not puzzle.is_solved_by(solution) or puzzle.fault([]) is not none { return none }
  Dial { puzzle, solution, cracks: [] }
}

// Replaces the player's cracks, or else says why it won't.
pub fn Dial.redraw(edit self, cracks: [Crack]) -> Fault? {
  claim (result is none) == @puzzle.allows(cracks)
  claim if result is none {
    identical(self, Dial { ..old self, cracks })
  } else {
    identical(self, old self)
  }

  if @puzzle.fault(cracks) is some(fault) { return fault }
  @cracks = cracks
  none
}

pub fn Dial.show_solution(edit self) {
  claim @is_solved()
  claim identical(self, Dial { ..old self, cracks: old @solution })

  @cracks = @solution
}

pub fn Dial.is_solved(self) -> Bool {
  claim result == @puzzle.has_solution(@cracks)

  @puzzle.is_solved_by(@cracks)
}

pub fn Dial.shards(self) -> List<Shard> { @puzzle.shards(@cracks) }

pub fn Dial.cracks_left(self) -> Int { @puzzle.crack_limit - @cracks.size }

// What each shard adds up to in the known solution.
pub fn Dial.target(self) -> Int {
  claim every letter in @puzzle.face.letters { @puzzle.worth_with(letter, @solution) == result }

  @puzzle.shards(@solution)[0].total()
}
