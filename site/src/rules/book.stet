// The whole logbook, and what's counted from it.
import fields
import ./days { Day }
import ./dealer { Level, Ticket }
import ./entry { Entry, Mark, Move, after, removed }

// It has the removed entries too, which `listed` and `lines` leave out.
pub type Book = Map<Ticket, Entry>

pub fn listed(book: Book, ticket: Ticket) -> Entry? {
  entry = try book.get(ticket)
  if entry.is_removed { none } else { entry }
}

pub fn has_none_listed(book: Book) -> Bool { book.all((_, entry) => entry.is_removed) }

// Marks the dials that are known to be solved or answered, though no entry says so. Those are from
// before there was a logbook, or are Answers whose entries couldn't be saved. Each keeps its
// entry's stamp, if it has one. A dial was only ever listed as solved if that came before its
// answer.
pub fn with_earlier(entries: Book, solved: [Ticket], answered: [Ticket]) -> Book {
  claim every ticket: Ticket {
    result.get(ticket)
      == if entries.get(ticket) is some(known) and known.mark.is_finished() {
        some(known)
      } else if solved.has(ticket) {
        some(Entry { mark: :solved_earlier, stamp: entries.get(ticket)?.stamp else 0 })
      } else if answered.has(ticket) {
        some(Entry { mark: :answer_seen, stamp: entries.get(ticket)?.stamp else 0 })
      } else {
        entries.get(ticket)
      }
  }

  var book = entries
  for ticket in solved { finish(edit book, ticket, :solved_earlier) }
  for ticket in answered { finish(edit book, ticket, :answer_seen) }

  book
}

fn finish(edit book: Book, ticket: Ticket, mark: Mark) {
  edit known = book.get_or_insert(ticket, Entry { mark })
  if not known.mark.is_finished() {
    known = Entry { mark, stamp: known.stamp, is_removed: false }
  }
}

pub fn solved_count(book: Book, level: Level) -> Int {
  book.count((ticket, entry) => ticket.level == level and entry.mark.is_solved())
}

pub fn unaided_count(book: Book, level: Level) -> Int {
  book.count((ticket, entry) => ticket.level == level and entry.mark.is_unaided())
}

// A day is won when one of its own dials is first solved on it.
pub fn days_won(book: Book) -> Set<Day> {
  claim every day: Day {
    result.has(day) == any ticket, entry in book {
      ticket.serial == days.serial_on(day) and entry.mark is :won(_, won_on) and won_on == day
    }
  }

  var won = Set<Day>()
  for ticket, entry in book {
    if entry.mark is :won(_, day) and ticket.serial == days.serial_on(day) { won.add(day) }
  }

  won
}

// Whichever entry is removed, the player loses no day of the streak.
pub proof fn removal_keeps_days_won(book: Book, next: Book, ticket: Ticket, stamp: Int, day: Day) {
  require book.get(ticket) is some(known) and next.get(ticket) == removed(known, stamp)
  require every other: Ticket { other == ticket or next.get(other) == book.get(other) }
  claim days_won(next).has(day) == days_won(book).has(day)
}

// `spent` is for a dial that's finished without having won the day. It has the levels whose dials
// aren't finished.
pub type Standing = open | won | spent(others: List<Level>)

// Where a player stands who has this level's dial of the day in play.
pub fn standing(book: Book, level: Level, day: Day) -> Standing {
  claim (result is :won) == days_won(book).has(day)

  if days_won(book).has(day) { return :won }
  unfinished = Level.all.filter(other => not is_finished(book, of_day(other, day)))
  if unfinished.has(level) { :open } else { :spent(unfinished) }
}

fn of_day(level: Level, day: Day) -> Ticket { Ticket { level, serial: days.serial_on(day) } }

fn is_finished(book: Book, ticket: Ticket) -> Bool {
  book.get(ticket) is some(entry) and entry.mark.is_finished()
}

// Nobody is sent to a dial that won't win the day, or turned away from one that would. `next` is
// the book once the dial at level `tried` has been solved.
pub proof fn standing_is_true(book: Book, next: Book, level: Level, tried: Level, win: Move) {
  spec ticket = Ticket { level: tried, serial: days.serial_on(win.day) }

  require win.act == :win and next.get(ticket) == after(book.get(ticket), win)
  require every other: Ticket { other == ticket or next.get(other) == book.get(other) }

  spec wins_day = days_won(next).has(win.day)
  claim match standing(book, level, win.day) {
    :won => wins_day
    :open => tried != level or wins_day
    :spent(others) => not others.has(level) and wins_day == others.has(tried)
  }
}

pub data Line { ticket: Ticket, mark: Mark, stamp: Int }

pub Line is fields.Fields

// The latest comes first. A dial that's listed only because of `with_earlier` has a stamp of 0, so
// it's last. It's from before the logbook, or else no move was saved on it, not even its Answer.
pub fn lines(book: Book, is_only_unfinished: Bool) -> List<Line> {
  claim result.size == book.count(
    (_, entry) => not entry.is_removed and (not is_only_unfinished or not entry.mark.is_finished())
  )
  claim every ticket, entry in book {
    result.has(Line { ticket, mark: entry.mark, stamp: entry.stamp })
      == (not entry.is_removed and (not is_only_unfinished or entry.mark is :unfinished(_)))
  }

  claim every i in 1..result.size { result[i - 1].stamp >= result[i].stamp }

  var found = List<Line>()
  for ticket, entry in book {
    if entry.is_removed or (is_only_unfinished and entry.mark.is_finished()) { continue }
    found.push(Line { ticket, mark: entry.mark, stamp: entry.stamp })
  }

  found.sort_by(line => (line.stamp, -Int(line.ticket.level), -line.ticket.serial))
  found.reversed()
}

// A stamp follows the clock, but still comes last if the clock has been put back.
pub fn next_stamp(book: Book, now: Moment) -> Int {
  claim result > 0
  claim every _, entry in book { result > entry.stamp or result == Int.max_value() }

  var latest = 0
  for _, entry in book { latest = max(latest, entry.stamp) }

  max(now.ms(), latest.saturating_add(1))
}
