// The logbook that all tabs share.
//
// Each entry is saved under a key of its own, so a tab never writes over another dial's. It's read
// again just before it's changed, since this tab may not have heard of another's move.
import json
import storage
import widgets/toasts
import ./progress
import ./rules/book as books { Book }
import ./rules/cracks { Crack }
import ./rules/dealer { Ticket }
import ./rules/entry { Act, Entry, Move }
import ./today

const prefix = "logbook/"

var entries: Book =
  Map.of(saved_tickets().filter_map(ticket => (ticket, try saved(ticket))), it => it)

// The entries that the browser wouldn't save. Each move tries them again.
var unsaved = Set<Ticket>()

// Whether the player has been warned of a move, since an entry was last saved.
var has_warned = false

pub live book = books.with_earlier(@entries, progress.solved, progress.answered)

live other_tabs =
  storage.watch(prefix, on.outside_change: for ticket in saved_tickets() { sync(ticket) })

pub fn record(ticket: Ticket, act: Act, cracks: [Crack], hints: Size) {
  today.refresh()
  read_again(ticket)
  stamp = books.next_stamp(@book, Clock.now())
  @entries[ticket] =
    entry.after(@book.get(ticket), Move { act, cracks, hints, day: today.day, stamp })
  @unsaved.add(ticket)
  for waiting in copy @unsaved { sync(waiting) }
  progress.save_answers()
  if @unsaved.has(ticket) { warn(ticket, act) }
}

fn warn(ticket: Ticket, act: Act) {
  has_own_notice = act == :answer and progress.is_answer_unsaved(ticket)
  if act == :win {
    toasts.show("This browser couldn't save that win.", kind: :warning)
  } else if not @has_warned and not has_own_notice {
    toasts.show("This browser couldn't save that move.", kind: :warning)
  }

  @has_warned = true
}

// Unlike a move, a removal doesn't happen at all unless it's saved.
pub fn remove(ticket: Ticket) {
  known = look_up(ticket) else return
  if known.mark.is_finished() { return }
  if save(ticket, entry.removed(known, books.next_stamp(@book, Clock.now()))) {
    sync(ticket)
  } else {
    toasts.show("This browser couldn't save that removal, so the entry stays.", kind: :warning)
  }
}

// A dial's entry as it is now, in whichever tab it was changed.
pub fn look_up(ticket: Ticket) -> Entry? {
  read_again(ticket)
  books.listed(@book, ticket)
}

fn read_again(ticket: Ticket) {
  progress.read_again()
  sync(ticket)
}

// Takes in what's saved, and saves whatever this tab knows beyond that. So if two tabs save one
// dial at the same moment, the one that was written over puts back its hint or its mark.
fn sync(ticket: Ticket) {
  known = copy @entries.get(ticket)
  found = saved(ticket)
  latest = match (known, found) {
    (some(ours), some(theirs)) => entry.joined(ours, theirs)
    (some(only), none) | (none, some(only)) => only
    (none, none) => return
  }

  if latest != known { @entries[ticket] = latest }
  if latest == found or save(ticket, latest) {
    if @unsaved.has(ticket) { _ = @unsaved.swap_remove(ticket) }
  } else {
    @unsaved.add(ticket)
  }
}

fn key(ticket: Ticket) -> Text { prefix + ticket.code() }

fn save(ticket: Ticket, latest: Entry) -> Bool {
  is_saved = Storage.set(:local, key(ticket), json.encode(latest))
  if is_saved { @has_warned = false }
  is_saved
}

fn saved(ticket: Ticket) -> Entry? { json.try_decode<Entry>(try Storage.get(:local, key(ticket))) }

fn saved_tickets() -> List<Ticket> {
  Storage.keys(:local).filter_map(name => dealer.read_ticket(try name.strip_prefix(prefix)))
}
