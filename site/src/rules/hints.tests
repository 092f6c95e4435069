import ./dealer { Level, Ticket }

test "the splits that are hinted at gain just what the goal lacks" {
  set_time_limit(120s)
  dial = dealer.deal(Ticket { level: each(Level.pocket, Level.tower), serial: each(1..=6) })
  expect splits(dial, 0).is_empty()
  expect splits(dial, 1).sum(gap => gap.gain())
    == dial.target() * dial.puzzle.shard_count - dial.puzzle.face.total()
}
