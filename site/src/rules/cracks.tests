fn pieces(ends: [(Tick, Tick)]) -> Int {
  piece_count(ends.filter_map(((from, to)) => between(from, to)))
}

test "a crack is the same from either end, and needs two" {
  expect between(900, 300) == Crack { from: 300, to: 900 }
  expect between(300, 900) == Crack { from: 300, to: 900 }
  expect between(300, 300) is none
}

test "pieces are counted" {
  expect pieces([]) == 1
  expect pieces([(0, 600), (900, 1800)]) == 3
  expect pieces([(0, 900), (600, 1800)]) == 4
  expect pieces([(600, 1800), (0, 900)]) == 4
  expect pieces([(0, 900), (900, 1800), (0, 1800)]) == 4
  expect pieces([(0, 1800), (600, 2400), (1200, 3000)]) == 6
  expect pieces([(600, 2400), (0, 300), (1200, 3000), (0, 1800)]) == 7
}
