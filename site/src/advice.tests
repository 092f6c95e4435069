import ./rules/dealer { Ticket }
import ./rules/samples { crack }

test "a player who has all six shards isn't told to draw another crack" {
  var dial = dealer.deal(Ticket { level: :tower, serial: 1 })
  expect dial.redraw([crack(0, 1800), crack(600, 3000), crack(1200, 2400)]) is none
  expect (dial.shards().size, dial.puzzle.shard_count, dial.cracks_left()) == (6, 6, 1)
  expect next_step(dial) == "The shards aren't equal yet. Drag a pin to move a crack."
}
