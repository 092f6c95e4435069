// How a dial opens from the logbook, by its entry or by its number.
import ./cracks { Crack }
import ./dealer { Serial, Ticket }
import ./dial { Dial }
import ./entry { Ends, Entry }
import ./face { Tick }
import ./hints
import ./kept { Kept }

// `dealt` is the ticket's dial. It stays as it is unless a player could have drawn all the cracks.
pub fn cracked(ticket: Ticket, entry: Entry, take dealt: Dial) -> Dial {
  if entry.mark is :solved_earlier | :answer_seen { return dealt }
  drawn = read_cracks(entry.ends) else return dealt
  Kept { ticket, cracks: drawn, hints_taken: 0 }.restore(dealt) else dealt
}

fn read_cracks(ends: Ends) -> List<Crack>? {
  drawn = ends.filter_map(((from, to)) => cracks.between(try Tick.of(from), try Tick.of(to)))
  if drawn.size == ends.size { drawn } else { none }
}

// An entry may have been written by hand, with more hints than its dial has to show.
pub fn hints_shown(entry: Entry, dealt: Dial) -> Int {
  :unfinished(reached) = entry.mark else return 0
  min(reached, hints.count(dealt))
}

// Why what was typed isn't a dial's number.
pub type Refusal = blank | not_whole | out_of_range

pub fn read_serial(typed: Str) -> Serial {
  text = typed.trim()
  if text.is_empty() { fail Refusal.blank }
  digits = text.strip_prefix("-") else text
  if digits.is_empty() or not digits.bytes.all(byte => byte.is_digit()) { fail Refusal.not_whole }

  // A number may be too long for an Int.
  number = text.to_int() else fail Refusal.out_of_range
  Serial.of(number) else fail Refusal.out_of_range
}
