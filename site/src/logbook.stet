// The logbook that all tabs share.
//
// Each entry is saved under a key of its own, so a tab never writes over another dial's. It's read
// again just before it's changed, since this tab may not have heard of another's move.
import json
import storage
import ./progress
import ./rules/book as books { Book }
import ./rules/cracks { Crack }
import ./rules/dealer { Ticket }
import ./rules/entry { Act, Entry, Move }
import ./today
import ./unsaved

const prefix = "logbook/"

var entries: Book =
  Map.of(saved_tickets().filter_map(ticket => (ticket, try saved(ticket))), it => it)

// The dials on which Answer was ever pressed, whether or not that could be saved.
pub live answered =
  progress.answered + unsaved.answers.filter(ticket => not progress.answered.has(ticket))

pub live book = books.with_earlier(@entries, progress.solved, @answered)

live other_tabs =
  storage.watch(prefix, on.outside_change: for ticket in saved_tickets() { sync_entry(ticket) })

pub fn listed(ticket: Ticket) -> Entry? { books.listed(@book, ticket) }

pub fn record(ticket: Ticket, act: Act, cracks: [Crack], hints: Size) {
  if act == :answer and not progress.add_answered(ticket) { unsaved.add_answer(ticket) }
  today.refresh()
  sync(ticket)
  stamp = books.next_stamp(@book, Clock.now())
  @entries[ticket] =
    entry.after(@book.get(ticket), Move { act, cracks, hints, day: today.day, stamp })
  unsaved.add_entry(ticket)
  save_all_waiting()
  if unsaved.entries.has(ticket) { unsaved.warn_of_move(ticket, act) }
}

fn save_all_waiting() {
  for ticket in copy unsaved.entries { sync_entry(ticket) }
  if not unsaved.answers.is_empty() and progress.set_answered_quietly(@answered) {
    unsaved.drop_answers()
  }
}

// Unlike a move, a removal doesn't happen at all unless it's saved.
pub fn remove(ticket: Ticket) {
  sync(ticket)
  known = listed(ticket) else return
  if known.mark.is_finished() { return }
  if save(ticket, entry.removed(known, books.next_stamp(@book, Clock.now()))) {
    sync_entry(ticket)
  } else {
    unsaved.warn_of_removal()
  }
}

// Brings this tab and storage into step on a dial, whichever of them is behind. So it can write.
pub fn sync(ticket: Ticket) {
  progress.read_again()
  unsaved.read_again()
  sync_entry(ticket)
}

// Takes in what's saved, and saves whatever this tab knows beyond that. So if two tabs save one
// dial at the same moment, the one that was written over puts back its hint or its mark.
fn sync_entry(ticket: Ticket) {
  known = copy @entries.get(ticket)
  found = saved(ticket)
  latest = match (known, found) {
    (some(ours), some(theirs)) => entry.joined(ours, theirs)
    (some(only), none) | (none, some(only)) => only
    (none, none) => return
  }

  if latest != known { @entries[ticket] = latest }
  if latest == found or save(ticket, latest) {
    unsaved.drop_entry(ticket)
  } else {
    unsaved.add_entry(ticket)
  }
}

fn key(ticket: Ticket) -> Text { prefix + ticket.code() }

fn save(ticket: Ticket, latest: Entry) -> Bool {
  is_saved = Storage.set(:local, key(ticket), json.encode(latest))
  if is_saved { unsaved.reset_warning() }
  is_saved
}

fn saved(ticket: Ticket) -> Entry? { json.try_decode<Entry>(try Storage.get(:local, key(ticket))) }

fn saved_tickets() -> List<Ticket> {
  Storage.keys(:local).filter_map(name => dealer.read_ticket(try name.strip_prefix(prefix)))
}
