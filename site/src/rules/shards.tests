import ./face { Face }
import ./samples { crack, ordinary_face, random_cracks, random_face }

fn sums(clock: Face, cracks: [Crack]) -> List<Text> {
  break_up(clock.letters, cracks).map(shard => {
    terms = shard.runs.map(run => roman.written(run.symbols()))
    "{terms.join("+")}={shard.total()}"
  })
}

fn gaps_in(clock: Face, hour: Int) -> List<face.Tick> {
  clock.gaps.filter(gap => gap.is_in_numeral() and gap.before.hour == hour).map(gap => gap.tick)
}

test "a whole face is one shard" {
  expect sums(ordinary_face(), []) == ["XII+I+II+III+IV+V+VI+VII+VIII+IX+X+XI=78"]
}

test "a crack through IX leaves an I and an X, worth eleven together" {
  clock = ordinary_face()
  expect sums(clock, [crack(gaps_in(clock, 9)[0], 3300)])
    == ["XII+I+II+III+IV+V+VI+VII+VIII+I+XI=60", "X+X=20"]
}

test "crossed cracks make four shards" {
  expect sums(ordinary_face(), [crack(0, 1800), crack(900, 2700)])
    == ["XII+I+II=15", "III+IV+V=12", "VI+VII+VIII=21", "IX+X+XI=30"]
}

test "what's left of a numeral is read in its original order, even where it's turned" {
  clock = Face([1, 2, 3, 4, 5, 6, 19, 7, 8, 9, 10, 11])
  [first, second] = gaps_in(clock, 6) else panic("XIX has two gaps")
  expect sums(clock, [crack(1500, first)])[1] == "VI+X=16"
  expect sums(clock, [crack(1500, second)])[1] == "VI+IX=15"
  expect sums(clock, [crack(first, 2100)])[1] == "XI=11"
}

test "letters that are no longer neighbors aren't read together" {
  clock = Face([41, 1, 2, 3, 4, 5, 6, 7, 8, 9, 10, 11])
  [first, second] = gaps_in(clock, 0) else panic("XLI has two gaps")
  expect sums(clock, [crack(first, second)]) == ["X+I+I+II+III+IV+V+VI+VII+VIII+IX+X+XI=77", "L=50"]
}

// This walks round the rim and never forms a run. It starts from the letters' plain worths, and
// takes off the gain of each gap that's still closed.
fn totals_by_walking(clock: Face, cracks: [Crack]) -> List<Int> {
  var totals = Map<Int, Int>(), shard = 0
  for gap in clock.gaps {
    for i, passed in cracks {
      if passed.ends_at(gap.tick) { shard = shard ^ (1 << i) }
    }

    is_open = cracks.any(other => other.ends_at(gap.tick))
    totals.get_or_insert(shard, 0) += gap.after.symbol.worth - if is_open { 0 } else { gap.gain() }
  }

  totals.values().sorted()
}

test "totals match those of a walk round the rim" (seed: Int) {
  clock = random_face(seed)
  drawn = random_cracks(clock, seed)
  expect break_up(clock.letters, drawn).map(shard => shard.total()).sorted()
    == totals_by_walking(clock, drawn)
}
