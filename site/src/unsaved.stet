// What the browser wouldn't save, and the warnings about it. The logbook tries it all again at each
// move.
//
// A move that can't be saved leaves its entry waiting, which a reload forgets. That's too soon to
// forget an Answer, since the dial could then be won "Unaided". So the fact that Answer was shown
// waits separately, in the tab's own storage, and marks the dial again after a reload.
import json { Json }
import storage
import widgets/toasts
import ./rules/dealer { Ticket }
import ./rules/entry { Act }

// The dials whose entries are waiting. These last for the visit.
pub var entries = Set<Ticket>()

// The dials that are waiting to be listed as answered in `progress`. These last as long as the tab.
pub live answers = @in_tab.value.answered

data Unsaved { answered: List<Ticket> = [] }

Unsaved is Json

live in_tab = storage.slot("unsaved", Unsaved {}, area: :session, shows_notice: false)

// Whether the player has been warned of a move, since an entry was last saved.
var has_warned = false

pub fn add_entry(ticket: Ticket) { @entries.add(ticket) }

pub fn drop_entry(ticket: Ticket) {
  if @entries.has(ticket) { _ = @entries.swap_remove(ticket) }
}

pub fn add_answer(ticket: Ticket) {
  @in_tab.change(it => if not it.answered.has(ticket) { it.answered.push(ticket) })
}

pub fn drop_answers() { @in_tab.set(Unsaved {}) }

pub fn read_again() { @in_tab.read_again() }

// The tab's own storage may have been full too, so this is tried whenever the tab keeps its game.
pub fn retry_tab_storage() {
  if @in_tab.has_failed { @in_tab.set(copy @in_tab.value) }
}

pub fn warn_of_move(ticket: Ticket, act: Act) {
  // When `progress.add_answered` fails, Stet's storage slot shows a notice of its own.
  has_slot_warned = act == :answer and @answers.has(ticket)
  if act == :win {
    toasts.show("This browser couldn't save that win.", kind: :warning)
  } else if not @has_warned and not has_slot_warned {
    toasts.show("This browser couldn't save that move.", kind: :warning)
  }

  @has_warned = true
}

pub fn warn_of_removal() {
  toasts.show("This browser couldn't save that removal, so the entry stays.", kind: :warning)
}

// An entry has been saved, so the next move that isn't is news again.
pub fn reset_warning() { @has_warned = false }
