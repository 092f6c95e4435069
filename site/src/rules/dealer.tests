pub fn numerals(dial: Dial) -> Text {
  List.filled_by(12, hour => roman.written(dial.puzzle.face.numeral(hour))).join(" ")
}

// Whether the solution can be drawn a crack at a time, and gains something by splitting.
pub fn can_be_played(ticket: Ticket) -> Bool {
  var dial = deal(ticket)
  for crack in copy dial.solution {
    if dial.is_solved() or dial.redraw(dial.cracks + [crack]) is not none { return false }
  }

  has_gained = dial.target() * dial.puzzle.shard_count > dial.puzzle.face.total()
  dial.is_solved() and dial.cracks_left() == 0 and has_gained
}

test "a dial's solution can be drawn a crack at a time, and gains by splitting" (ticket: Ticket) {
  set_time_limit(120s)
  expect can_be_played(ticket)
}

test "dials have different numerals" {
  set_time_limit(120s)
  level = each(Level.pocket, Level.mantel, Level.station, Level.tower)
  faces = List.filled_by(20, i => numerals(deal(Ticket { level, serial: i + 1 })))
  expect Set.of(faces).size == 20
}

test "a ticket's code reads back" (ticket: Ticket) { expect read_ticket(ticket.code()) == ticket }

test "other codes are refused" {
  expect read_ticket(each("", "mantel", "mantel-", "mantel-0", "mantel-10000", "sun-4", "-4"))
    is none
}
