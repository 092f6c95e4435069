// Deals dials. A level and a number always give the same one, so that it can be shared.
import random
import ./designer
import ./dial { Dial }
import ./face
import ./puzzle as puzzles { Puzzle }
import ./roman { Number }

// No level has a single crack, since nearly any face with an even total can be halved as it stands.
pub table Level | title: Str      | cracks: Size | fewest_shards: Int | most_shards: Int | largest: Int {
  pocket        | "Pocket watch"  | 2            | 3                  | 3                | 15
  mantel        | "Mantel clock"  | 2            | 4                  | 4                | 20
  station       | "Station clock" | 3            | 5                  | 6                | 29
  tower         | "Tower clock"   | 4            | 6                  | 7                | 56
}

pub const last_serial = 9999

pub type Serial = Int where 1 <= it <= last_serial

pub data Ticket { level: Level, serial: Serial }

pub fn Ticket.title(self) -> Text { "{@level.title} no. {@serial}" }

// A ticket is written as "mantel-1204".
pub fn Ticket.code(self) -> Text { "{@level.name}-{@serial}" }

pub fn read_ticket(code: Str) -> Ticket? {
  (name, serial) = code.cut('-')
  Ticket { level: try Level.from_name(name), serial: try Serial.of(try (try serial).to_int()) }
}

// So a copied link names the dial that it was copied from.
pub proof fn codes_read_back(ticket: Ticket) { claim read_ticket(ticket.code()) == ticket }

// Turns a random roll into any serial but the current one.
pub fn other_serial(current: Serial, roll: Int) -> Serial {
  require 0 <= roll < last_serial - 1
  claim result != current

  (current + roll) % last_serial + 1
}

pub fn deal(ticket: Ticket) -> Dial {
  claim result.cracks.is_empty() and result.puzzle.crack_limit == ticket.level.cracks
  claim ticket.level.fewest_shards <= result.puzzle.shard_count <= ticket.level.most_shards

  // Whole numerals can't be shared out evenly, so the player has to change what one is worth.
  claim result.puzzle.face.total() % result.puzzle.shard_count != 0
  claim result.puzzle.needs_a_split()

  level = ticket.level
  var rng = random.stream(ticket.serial, Int(level))
  shard_count = level.fewest_shards + rng.below(level.most_shards - level.fewest_shards + 1)
  numbers = List.filled_by(level.largest, i => Number(i + 1)).filter(face.fits)
  loop {
    design = designer.propose(edit rng, numbers, level.cracks, shard_count) else continue
    if design.face.total() % shard_count == 0 { continue }
    puzzle = Puzzle { face: design.face, crack_limit: level.cracks, shard_count }
    proof puzzles.uneven_faces_need_a_split(puzzle)
    if Dial.verified(puzzle, design.cracks) is some(dial) { return dial }
  }
}
