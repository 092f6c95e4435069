// Which dial comes into play, and with which cracks and hints. Each way in has a function here.
import ./address
import ./logbook
import ./progress
import ./rules/dealer { Level, Ticket }
import ./rules/dial { Dial }
import ./rules/entry { Entry }
import ./rules/restoring
import ./tab_game

// A dial as it comes into play.
pub data Game { ticket: Ticket, dial: Dial, hints_taken: Int = 0 }

// As the page loads, a link chooses the dial, or else the tab's kept game does, or else chance. The
// cracks and hints come from the kept game of that dial, or else from its unfinished entry.
pub fn at_load() -> Game {
  if resumed() is some(kept) { return kept }
  ticket = address.linked_ticket()
    else Ticket { level: progress.level, serial: 1 + Random.below(dealer.last_serial) }

  // After a broken link, chance may still have picked the tab's own dial.
  tab_game.restore(ticket) else from_entry(ticket, if_unfinished(logbook.listed(ticket)))
}

// The tab's kept game, unless the address links to something else.
pub fn resumed() -> Game? {
  wanted = if address.has_link() { address.linked_ticket() } else { tab_game.ticket() }
  tab_game.restore(try wanted)
}

// A new dial, which never has the number of the one that it replaces.
pub fn dealt(level: Level, replacing: Ticket) -> Game {
  serial = dealer.other_serial(replacing.serial, Random.below(dealer.last_serial - 1))
  ticket = Ticket { level, serial }
  logbook.sync(ticket)
  from_entry(ticket, if_unfinished(logbook.listed(ticket)))
}

// A dial that's asked for by its entry, by its number or as today's. Only this way in brings back
// the cracks of a finished entry.
pub fn chosen(ticket: Ticket) -> Game {
  logbook.sync(ticket)
  from_entry(ticket, logbook.listed(ticket))
}

fn if_unfinished(entry: Entry?) -> Entry? {
  if (try entry).mark.is_finished() { none } else { entry }
}

// With no entry, the dial is uncracked.
fn from_entry(ticket: Ticket, entry: Entry?) -> Game {
  whole = dealer.deal(ticket)
  known = entry else return Game { ticket, dial: whole }
  Game {
    ticket,
    dial: restoring.cracked(known, whole),
    hints_taken: restoring.hints_shown(known, whole),
  }
}
