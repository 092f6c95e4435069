// What the browser remembers between visits.
import json { Json }
import storage
import ./rules/dealer { Level, Ticket }

// `solved` is the dials that were solved before there was a logbook, and is only read now.
// `answered` is the dials on which Answer was ever pressed, even after a win.
data Progress {
  level: Level = :pocket,
  solved: List<Ticket> = [],
  answered: List<Ticket> = [],
  is_muted: Bool = false,
}

Progress is Json

const key = "progress"

live saved = storage.slot(key, Progress {})

// The dials whose Answer this tab has shown, but couldn't save. It keeps them as it does its game.
data Unsaved { answered: List<Ticket> = [] }

Unsaved is Json

live unsaved = storage.slot("unsaved", Unsaved {}, area: :session, shows_notice: false)

pub live level = @saved.value.level
pub live is_muted = @saved.value.is_muted
pub live solved = @saved.value.solved

pub live answered = @saved.value.answered
  + @unsaved.value.answered.filter(ticket => not @saved.value.answered.has(ticket))

pub fn read_again() {
  @saved.read_again()
  @unsaved.read_again()
}

pub fn keep_level(chosen: Level) { @saved.change(it => it.level = chosen) }

pub fn keep_muted(is_on: Bool) { @saved.change(it => it.is_muted = is_on) }

pub fn keep_answered(ticket: Ticket) {
  @saved.change(it => if not it.answered.has(ticket) { it.answered.push(ticket) })
  if @saved.has_failed {
    @unsaved.change(it => if not it.answered.has(ticket) { it.answered.push(ticket) })
  }
}

pub fn is_answered(ticket: Ticket) -> Bool { @answered.has(ticket) }

pub fn is_answer_unsaved(ticket: Ticket) -> Bool { @unsaved.value.answered.has(ticket) }

// This goes round the slot, which would show its notice again at each try.
pub fn save_answers() {
  if @unsaved.value.answered.is_empty() { return }
  if Storage.set(:local, key, json.encode(Progress { ..@saved.value, answered: @answered })) {
    @unsaved.set(Unsaved {})
    read_again()
  }
}

// Session storage may have been full too, when Answer was pressed.
pub fn keep_unsaved_answers() {
  if @unsaved.has_failed { @unsaved.set(copy @unsaved.value) }
}
