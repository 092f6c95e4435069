// What the browser remembers between visits.
import json { Json }
import storage
import ./rules/dealer { Level, Ticket }

// `solved` is the dials that were solved before there was a logbook, and is only read now.
// `answered` is the dials on which Answer was ever pressed, even after a win.
data Progress {
  level: Level = :pocket,
  solved: List<Ticket> = [],
  answered: List<Ticket> = [],
  is_muted: Bool = false,
}

Progress is Json

const key = "progress"

// Whenever a change to this can't be saved, the slot shows Stet's own notice.
live saved = storage.slot(key, Progress {})

pub live level = @saved.value.level
pub live is_muted = @saved.value.is_muted
pub live solved = @saved.value.solved
pub live answered = @saved.value.answered

pub fn read_again() { @saved.read_again() }

pub fn keep_level(chosen: Level) { @saved.change(it => it.level = chosen) }

pub fn keep_muted(is_on: Bool) { @saved.change(it => it.is_muted = is_on) }

// Returns false if it couldn't be saved.
pub fn add_answered(ticket: Ticket) -> Bool {
  @saved.change(it => if not it.answered.has(ticket) { it.answered.push(ticket) })
  not @saved.has_failed
}

// This is for trying again, so it goes round the slot and its notice. Returns false if it failed.
pub fn set_answered_quietly(tickets: [Ticket]) -> Bool {
  is_saved = Storage.set(:local, key, json.encode(Progress { ..@saved.value, answered: tickets }))
  if is_saved { read_again() }
  is_saved
}
