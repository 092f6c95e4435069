// What the browser remembers between visits.
import json { Json }
import storage
import ./rules/dealer { Level, Ticket }

// `answered` is the dials on which Answer was pressed.
data Progress {
  level: Level = :pocket,
  solved: List<Ticket> = [],
  answered: List<Ticket> = [],
  is_muted: Bool = false,
}

Progress is Json

live saved = storage.slot("progress", Progress {})

pub live level = @saved.value.level
pub live is_muted = @saved.value.is_muted

pub fn keep_level(chosen: Level) { @saved.change(it => it.level = chosen) }

pub fn keep_muted(is_on: Bool) { @saved.change(it => it.is_muted = is_on) }

pub fn keep_answered(ticket: Ticket) {
  @saved.change(it => if not it.answered.has(ticket) { it.answered.push(ticket) })
}

pub fn is_answered(ticket: Ticket) -> Bool { @saved.value.answered.has(ticket) }

// A dial counts once, and not at all if its answer was seen first.
pub fn keep_solved(ticket: Ticket) {
  @saved.change(it => {
    if not it.solved.has(ticket) and not it.answered.has(ticket) { it.solved.push(ticket) }
  })
}

pub fn solved_count(wanted: Level) -> Int {
  @saved.value.solved.count(ticket => ticket.level == wanted)
}
