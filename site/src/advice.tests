import ./rules/dealer { Ticket }
import ./rules/samples { crack, legal_cracks }

test "a player who has all six shards isn't told to draw another crack" {
  var dial = dealer.deal(Ticket { level: :tower, serial: 1 })
  expect dial.redraw([crack(0, 1800), crack(600, 3000), crack(1200, 2400)]) is none
  expect (dial.shards().size, dial.puzzle.shard_count, dial.cracks_left()) == (6, 6, 1)
  expect next_step(dial) == "The shards aren't equal yet. Drag a pin to move a crack."
}

test "a player whose three cracks meet is told what they make, and not to cross them" {
  three = [crack(0, 1800), crack(600, 2400), crack(1200, 3000)]
  var wants_five = dealer.deal(Ticket { level: :station, serial: 2 })
  expect wants_five.redraw(three) is none
  expect next_step(wants_five)
    == "That's 6 shards, and you need 5. Three cracks that meet make six."

  var wants_seven = dealer.deal(Ticket { level: :tower, serial: 1204 })
  expect wants_seven.redraw(three) is none
  expect next_step(wants_seven) == "Draw another crack, without crossing one."
}

// Another crack makes at least one more shard, and one that crosses makes at least two.
test "a crack or a crossing is suggested just when there's room for it" (
  ticket: Ticket,
  seed: Int,
) {
  set_time_limit(120s)
  var dial = dealer.deal(ticket)
  for next in legal_cracks(dial.puzzle.face, seed) {
    if dial.redraw(dial.cracks + [next]) is not none or dial.is_solved() { return }
    room = if dial.cracks_left() == 0 { 0 } else { dial.puzzle.shard_count - dial.shards().size }
    said = advise(dial, none, none, false).text
    expect said.contains("Draw another") == (room >= 1)
    expect said.contains("may cross") == (room >= 2)
  }
}
