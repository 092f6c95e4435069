// Hints give the known solution away a little at a time. The first shows which numerals to split.
// Each later one shows a crack, but the last crack is always left to the player.
import ./cracks { Crack }
import ./dial { Dial }
import ./face { Gap }

pub fn count(dial: Dial) -> Int { dial.solution.size }

pub fn splits(dial: Dial, taken: Int) -> List<Gap> {
  if taken == 0 { return [] }
  dial.puzzle.face.gaps.filter(gap => {
    gap.gain() > 0 and dial.solution.any(crack => crack.ends_at(gap.tick))
  })
}

// Those that the player has already drawn are left out.
pub fn traced(dial: Dial, taken: Int) -> List<Crack> {
  require 0 <= taken <= count(dial)
  claim every crack in result { dial.solution.has(crack) }
  claim result.size < max(1, dial.solution.size)

  dial.solution[..max(0, taken - 1)].filter(crack => not dial.cracks.has(crack))
}
