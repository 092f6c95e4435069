// What a face's letters add up to, once it has been cracked.
import ./cracks { Crack, Sides, sides_at, sides_of }
import ./face { Face, Gap, Joint, Letter }
import ./roman { Symbol }

part proofs/shards

// Letters of one numeral that are still side by side on one shard, and so are read together.
pub data Run { hour: Int, sides: Sides, letters: List<Letter> }

pub data Shard { sides: Sides, runs: List<Run> }

pub fn Run.symbols(self) -> List<Symbol> { @letters.map(letter => letter.symbol) }

pub fn Run.value(self) -> Int {
  claim result == @worth()

  roman.value(@symbols())
}

pub fn Shard.total(self) -> Int {
  claim result == @worth()

  @runs.sum(run => run.value())
}

pub spec fn Run.worth(self) -> Int { roman.reading(@letters.map(letter => letter.symbol)) }

pub spec fn Shard.worth(self) -> Int { @runs.sum(run => run.worth()) }

// What the letters on some sides of the cracks are worth, said without runs. A pair like IX has its
// discount only if its letters are neighbors in one numeral, and no crack parts them.
pub spec fn worth_on(sides: [Bool], letters: [Letter], cracks: [Crack]) -> Int {
  last = letters.last() else return 0
  earlier = letters[..letters.size - 1]
  if sides_at(last.from, cracks) != sides { return worth_on(sides, earlier, cracks) }
  discount = if earlier.last() is some(before) and are_read_together(before, last, cracks) {
    roman.discount(before.symbol, last.symbol)
  } else {
    0
  }

  worth_on(sides, earlier, cracks) + last.symbol.worth - discount
}

// Whether the letters on the two sides of a gap end up on different shards.
pub spec fn is_split(gap: Gap, cracks: [Crack]) -> Bool {
  sides_at(gap.before.from, cracks) != sides_at(gap.after.from, cracks)
}

// What the cracks add to a face's total, by splitting pairs like IX.
pub spec fn gained(clock: Face, cracks: [Crack]) -> Int {
  clock.gaps.sum(gap => if is_split(gap, cracks) { gap.discount() } else { 0 })
}

// Nothing is lost or made up: the shards are worth the whole numerals, and what splitting gained.
pub proof fn shards_add_up(clock: Face, cracks: [Crack], pieces: [Shard]) {
  require pieces == break_up(clock.letters, cracks)
  claim pieces.sum(shard => shard.worth())
    == face.whole_worth(clock.letters) + gained(clock, cracks)

  letters_add_up(pieces, clock.letters, cracks)
  gaps_add_up(clock, cracks)
}

spec fn are_read_together(one: Letter, other: Letter, cracks: [Crack]) -> Bool {
  one.hour == other.hour and sides_at(one.from, cracks) == sides_at(other.from, cracks)
}

pub spec fn Shard.holds(self, letter: Letter) -> Bool { @runs.any(run => run.letters.has(letter)) }

// The shards that have letters, in the order of their first ones.
pub fn break_up(letters: [Letter], cracks: [Crack]) -> List<Shard> {
  // Every letter belongs to exactly one shard,
  claim every letter in letters { result.count(shard => shard.holds(letter)) == 1 }

  // which is the one on its side of every crack.
  claim every shard in result {
    every letter in letters {
      shard.holds(letter) == (sides_at(letter.from, cracks) == shard.sides)
    }
  }

  // A shard has all the runs on its sides, and no others.
  claim every shard in result {
    shard.runs == read_runs(letters, cracks).filter(run => run.sides == shard.sides)
  }

  // No shard is made up or listed twice.
  claim every shard in result {
    any letter in letters { shard.holds(letter) }
  }

  claim result.all_distinct(shard => shard.sides)

  // A shard is worth what the letters on its sides are.
  claim every shard in result { shard.worth() == worth_on(shard.sides, letters, cracks) }

  runs = read_runs(letters, cracks)
  all_sides = distinct_sides(runs)
  shards = all_sides.map(sides => Shard { sides, runs: runs.filter(run => run.sides == sides) })
  prove every letter in letters { runs.any(run => run.letters.has(letter)) }
  prove every shard in shards {
    every letter in letters {
      shard.holds(letter) == (sides_at(letter.from, cracks) == shard.sides)
    }
  }

  prove every run in runs { letters.has(run.letters[0]) }
  prove every shard in shards { shard.worth() == worth_on(shard.sides, letters, cracks) } by {
    runs_add_up(runs, shard.sides, cracks)
  }

  shards
}

fn read_runs(letters: [Letter], cracks: [Crack]) -> List<Run> {
  // Every letter is read once, in its original order.
  claim result.flat_map(run => run.letters) == letters

  // A run stays within one numeral and one shard.
  claim every run in result { is_unbroken(run, cracks) }

  // It goes on for as long as it can.
  claim every i in 1..result.size {
    result[i - 1].hour != result[i].hour or result[i - 1].sides != result[i].sides
  }

  var runs = List<Run>()
  for at, letter in letters {
    invariant runs.flat_map(run => run.letters) == letters[..at]

    sides = sides_of(letter.from, cracks)
    if runs.last() is some(last) and last.hour == letter.hour and last.sides == sides {
      runs[runs.size - 1].letters.push(letter)
    } else {
      runs.push(Run { hour: letter.hour, sides, letters: [letter] })
    }
  }

  runs
}

spec fn is_unbroken(run: Run, cracks: [Crack]) -> Bool {
  run.letters.size > 0 and every letter in run.letters {
    letter.hour == run.hour and sides_at(letter.from, cracks) == run.sides
  }
}

fn distinct_sides(runs: [Run]) -> List<Sides> {
  claim every run in runs { result.count(sides => sides == run.sides) == 1 }
  claim every sides in result {
    any run in runs { run.sides == sides }
  }

  claim result.all_distinct(sides => sides)

  var found = List<Sides>()
  for run in runs {
    if not found.has(run.sides) { found.push(run.sides) }
  }

  found
}
