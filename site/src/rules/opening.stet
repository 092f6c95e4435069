// How a dial opens from the logbook, by its entry or by its number.
import ./cracks { Crack }
import ./dealer { Serial, Ticket }
import ./dial { Dial }
import ./entry { Ends, Entry, Move }
import ./face { Tick }
import ./hints
import ./kept { Kept }

// `dealt` is the ticket's dial. It stays as it is unless a player could have drawn all the cracks.
pub fn cracked(ticket: Ticket, entry: Entry, take dealt: Dial) -> Dial {
  claim result.puzzle == dealt.puzzle and result.solution == dealt.solution
  claim if entry.mark is :solved_earlier | :answer_seen { result.cracks == dealt.cracks }
  claim if entry.mark is :unfinished(_) | :won(_, _) {
    result.cracks
      == if read_cracks(entry.ends) is some(kept)
          and dealt.puzzle.allows(kept)
          and dealt.puzzle.end_at_gaps(kept) {
            kept
          } else {
            dealt.cracks
          }
  }

  if entry.mark is :solved_earlier | :answer_seen { return dealt }
  drawn = read_cracks(entry.ends) else return dealt
  Kept { ticket, cracks: drawn, hints_taken: 0 }.restore(dealt) else dealt
}

fn read_cracks(ends: Ends) -> List<Crack>? {
  drawn = ends.filter_map(((from, to)) => cracks.between(try Tick.of(from), try Tick.of(to)))
  if drawn.size == ends.size { drawn } else { none }
}

// So the cracks that a move leaves in an entry are the ones that it opens with.
pub proof fn cracks_read_back(move: Move) { claim read_cracks(move.ends()) == move.cracks }

// An entry may have been written by hand, with more hints than its dial has to show.
pub fn hints_shown(entry: Entry, dealt: Dial) -> Int {
  claim 0 <= result <= dealt.solution.size

  :unfinished(reached) = entry.mark else return 0
  min(reached, hints.count(dealt))
}

// Why what was typed isn't a dial's number.
pub type Refusal = blank | not_whole | out_of_range

pub fn read_serial(typed: Str) -> Serial {
  claim if succeeds { typed.trim().to_int() == Int(result) }

  text = typed.trim()
  if text.is_empty() { fail Refusal.blank }
  digits = text.strip_prefix("-") else text
  if digits.is_empty() or not digits.bytes.all(byte => byte.is_digit()) { fail Refusal.not_whole }

  // A number may be too long for an Int.
  number = text.to_int() else fail Refusal.out_of_range
  Serial.of(number) else fail Refusal.out_of_range
}
