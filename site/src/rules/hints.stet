// Hints give the known solution away a little at a time. The first shows which numerals to split.
// Each later one shows a crack, but the last crack is always left to the player.
import ./cracks { Crack }
import ./dial { Dial }
import ./face { Gap }
import ./puzzle
import ./shards

pub fn count(dial: Dial) -> Int { dial.solution.size }

pub fn splits(dial: Dial, taken: Int) -> List<Gap> {
  spec clock = dial.puzzle.face

  // The first hint stars just the gaps where the solution parts a pair like IX.
  claim result == clock.gaps.filter(
    gap => taken != 0 and gap.discount() > 0 and shards.is_split(gap, dial.solution)
  )

  // It's never empty on a dealt dial, and the stars gain just what the suggested total calls for.
  claim if taken != 0 and dial.puzzle.needs_a_split() { result.size > 0 }
  claim if taken != 0 {
    face.whole_worth(clock.letters) + result.sum(gap => gap.discount())
      == dial.target() * dial.puzzle.shard_count
  }

  if taken == 0 { return [] }
  prove every i, gap in clock.gaps {
    if gap.is_in_numeral() {
      shards.is_split(gap, dial.solution) == dial.solution.any(crack => crack.ends_at(gap.tick))
    }
  } by {
    puzzle.ends_split_gaps(dial.puzzle, dial.solution, i)
  }

  dial.puzzle.face.gaps.filter(gap => {
    gap.gain() > 0 and dial.solution.any(crack => crack.ends_at(gap.tick))
  })
}

// Those that the player has already drawn are left out.
pub fn traced(dial: Dial, taken: Int) -> List<Crack> {
  require 0 <= taken <= count(dial)
  claim every crack in result { dial.solution.has(crack) }
  claim result.size < max(1, dial.solution.size)
  claim every i, crack in dial.solution {
    result.has(crack) == (i < taken - 1 and not dial.cracks.has(crack))
  }

  dial.solution[..max(0, taken - 1)].filter(crack => not dial.cracks.has(crack))
}
