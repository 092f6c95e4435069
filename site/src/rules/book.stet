// The whole logbook, and what's counted from it.
import fields
import ./days { Day }
import ./dealer { Level, Ticket }
import ./entry { Entry, Mark }

pub type Book = Map<Ticket, Entry>

// Adds the dials that were solved or answered before there was a logbook. A dial was only ever
// listed as solved if that came before its answer.
pub fn with_earlier(entries: Book, solved: [Ticket], answered: [Ticket]) -> Book {
  var book = entries
  for ticket in solved { finish(edit book, ticket, :solved_earlier) }
  for ticket in answered { finish(edit book, ticket, :answer_seen) }

  book
}

fn finish(edit book: Book, ticket: Ticket, mark: Mark) {
  edit known = book.get_or_insert(ticket, Entry { mark })
  if not known.mark.is_finished() { known = Entry { mark, stamp: known.stamp } }
}

pub fn solved_count(book: Book, level: Level) -> Int {
  book.count((ticket, entry) => ticket.level == level and entry.mark.is_solved())
}

pub fn unaided_count(book: Book, level: Level) -> Int {
  book.count((ticket, entry) => ticket.level == level and entry.mark.is_unaided())
}

// A day is won when one of its own dials is first solved on it.
pub fn days_won(book: Book) -> Set<Day> {
  var won = Set<Day>()
  for ticket, entry in book {
    if entry.mark is :won(_, day) and ticket.serial == days.serial_on(day) { won.add(day) }
  }

  won
}

pub data Line { ticket: Ticket, mark: Mark, stamp: Int }

pub Line is fields.Fields

// The latest comes first. Entries from before the logbook have a stamp of 0, so they're last.
pub fn lines(book: Book, is_only_unfinished: Bool) -> List<Line> {
  var found = List<Line>()
  for ticket, entry in book {
    if is_only_unfinished and entry.mark.is_finished() { continue }
    found.push(Line { ticket, mark: entry.mark, stamp: entry.stamp })
  }

  found.sort_by(line => (line.stamp, -Int(line.ticket.level), -line.ticket.serial))
  found.reversed()
}

// A stamp follows the clock, but still comes last if the clock has been put back.
pub fn next_stamp(book: Book, now: Moment) -> Int {
  var latest = 0
  for _, entry in book { latest = max(latest, entry.stamp) }

  max(now.ms(), latest.saturating_add(1))
}
