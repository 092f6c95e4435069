import ./samples { ordinary_face, random_face }

test "an ordinary clock has 26 letters that add up to 78" {
  clock = ordinary_face()
  expect clock.letters.size == 26 and clock.gaps.size == 26
  expect clock.total() == 78
  expect roman.written(clock.numeral(9)) == "IX"
}

test "the lower numerals run counterclockwise" {
  ring = ordinary_face().gaps.map(gap => gap.after.symbol)
  expect roman.written(ring) == "XII I II III VI V IV IIV IIIV IX X XI".replace(" ", "")
}

test "only the gaps inside IV and IX gain anything" {
  gaining = ordinary_face().gaps.filter(gap => gap.gain() > 0)
  expect gaining.map(gap => (gap.before.hour, gap.gain())) == [(4, 2), (9, 2)]
}

test "gaps and letters take turns round the rim, with room between them" (seed: Int) {
  gaps = random_face(seed).gaps
  for i, gap in gaps {
    next = gaps.get(i + 1)?.tick else ticks_in_turn
    expect gap.tick + 9 <= gap.after.from and gap.after.to + 9 <= next
  }
}
