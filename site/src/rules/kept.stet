// What a tab keeps of its game, so that a reload can bring it back.
import json { Json }
import ./cracks { Crack }
import ./dealer { Ticket }
import ./dial { Dial }
import ./hints

pub data Kept { ticket: Ticket, cracks: List<Crack>, hints_taken: Int }

Kept is Json

// `dealt` is the ticket's dial. What's kept may have been written by hand, so this is none unless a
// player could have come to it.
pub fn Kept.restore(self, take dealt: Dial) -> Dial? {
  claim (result is not none)
    == (dealt.puzzle.allows(@cracks)
      and dealt.puzzle.end_at_gaps(@cracks)
      and 0 <= @hints_taken <= dealt.solution.size)
  claim if result is some(dial) {
    dial.cracks == @cracks and dial.puzzle == dealt.puzzle and dial.solution == dealt.solution
  }

  if @hints_taken < 0 or @hints_taken > hints.count(dealt) { return none }
  dealt.with_cracks(@cracks)
}
