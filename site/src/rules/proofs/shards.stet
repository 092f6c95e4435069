part of shards

// Adding up the runs on some sides is the same as adding up the letters there.
proof fn runs_add_up(runs: [Run], sides: [Bool], cracks: [Crack]) {
  require every run in runs { is_unbroken(run, cracks) }
  require every i in 1..runs.size {
    runs[i - 1].hour != runs[i].hour or runs[i - 1].sides != runs[i].sides
  }

  claim runs.filter(run => run.sides == sides).sum(run => run.worth())
    == worth_on(sides, runs.flat_map(run => run.letters), cracks)

  last = runs.last() else return
  earlier = runs[..runs.size - 1]
  runs_add_up(earlier, sides, cracks)
  read = earlier.flat_map(run => run.letters)
  prove runs == earlier + [last]
  prove runs.flat_map(run => run.letters) == read + last.letters
  if earlier.last() is some(before) {
    prove earlier == earlier[..earlier.size - 1] + [before]
    prove read.last() == before.letters.last()
  }

  run_adds_up(read, last.letters, sides, cracks)
}

proof fn run_adds_up(read: [Letter], run: [Letter], sides: [Bool], cracks: [Crack]) {
  require run.size > 0 and every letter in run { are_read_together(run[0], letter, cracks) }
  require if read.last() is some(before) { not are_read_together(before, run[0], cracks) }
  claim worth_on(sides, read + run, cracks)
    == worth_on(sides, read, cracks)
      + if sides_at(run[0].from, cracks) == sides {
        roman.reading(run.map(letter => letter.symbol))
      } else {
        0
      }

  shorter = run[..run.size - 1]
  prove (read + run)[..read.size + run.size - 1] == read + shorter
  prove run.map(letter => letter.symbol)[..run.size - 1] == shorter.map(letter => letter.symbol)
  if run.size > 1 { run_adds_up(read, shorter, sides, cracks) }
}
