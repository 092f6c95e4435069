// What the browser remembers between visits.
import json { Json }
import storage
import ./rules/dealer { Level, Ticket }

data Progress { level: Level = :pocket, solved: List<Ticket> = [] }
Progress is Json

live saved = storage.slot("progress", Progress {})

pub live level = @saved.value.level

pub fn keep_level(chosen: Level) { @saved.change(it => it.level = chosen) }

pub fn keep_solved(ticket: Ticket) {
  @saved.change(it => if not it.solved.has(ticket) { it.solved.push(ticket) })
}

pub fn solved_count(wanted: Level) -> Int {
  @saved.value.solved.count(ticket => ticket.level == wanted)
}
