// The cracks and the hints that a logbook entry brings back.
import ./cracks { Crack }
import ./dial { Dial }
import ./entry { Ends, Entry, Move }
import ./face { Tick }
import ./hints

// `dealt` is the entry's dial. It stays as it is unless a player could have drawn all the cracks.
pub fn cracked(entry: Entry, take dealt: Dial) -> Dial {
  claim result.puzzle == dealt.puzzle and result.solution == dealt.solution
  claim if entry.mark is :solved_earlier | :answer_seen { result.cracks == dealt.cracks }
  claim if entry.mark is :unfinished(_) | :won(_, _) {
    result.cracks
      == if read_cracks(entry.ends) is some(kept)
          and dealt.puzzle.allows(kept)
          and dealt.puzzle.end_at_gaps(kept) {
            kept
          } else {
            dealt.cracks
          }
  }

  if entry.mark is :solved_earlier | :answer_seen { return dealt }
  drawn = read_cracks(entry.ends) else return dealt
  dealt.with_cracks(drawn) else dealt
}

fn read_cracks(ends: Ends) -> List<Crack>? {
  drawn = ends.filter_map(((from, to)) => cracks.between(try Tick.of(from), try Tick.of(to)))
  if drawn.size == ends.size { drawn } else { none }
}

// So the cracks that a move leaves in an entry are the ones that it opens with.
pub proof fn cracks_read_back(move: Move) { claim read_cracks(move.ends()) == move.cracks }

// An entry may have been written by hand, with more hints than its dial has to show.
pub fn hints_shown(entry: Entry, dealt: Dial) -> Int {
  claim 0 <= result <= dealt.solution.size

  :unfinished(reached) = entry.mark else return 0
  min(reached, hints.count(dealt))
}
