part of shards

// Adding up the runs on some sides is the same as adding up the letters there.
proof fn runs_add_up(runs: [Run], sides: [Bool], cracks: [Crack]) {
  require every run in runs { is_unbroken(run, cracks) }
  require every i in 1..runs.size {
    runs[i - 1].hour != runs[i].hour or runs[i - 1].sides != runs[i].sides
  }

  claim runs.filter(run => run.sides == sides).sum(run => run.worth())
    == worth_on(sides, runs.flat_map(run => run.letters), cracks)

  last = runs.last() else return
  earlier = runs[..runs.size - 1]
  runs_add_up(earlier, sides, cracks)
  read = earlier.flat_map(run => run.letters)
  prove runs.flat_map(run => run.letters) == read + last.letters
  if earlier.last() is some(before) {
    prove earlier == earlier[..earlier.size - 1] + [before]
    prove read.last() == before.letters.last()
  }

  run_adds_up(read, last.letters, sides, cracks)
}

proof fn run_adds_up(read: [Letter], run: [Letter], sides: [Bool], cracks: [Crack]) {
  require run.size > 0 and every letter in run { are_read_together(run[0], letter, cracks) }
  require if read.last() is some(before) { not are_read_together(before, run[0], cracks) }
  claim worth_on(sides, read + run, cracks)
    == worth_on(sides, read, cracks)
      + if sides_at(run[0].from, cracks) == sides {
        roman.reading(run.map(letter => letter.symbol))
      } else {
        0
      }

  shorter = run[..run.size - 1]
  if run.size > 1 { run_adds_up(read, shorter, sides, cracks) }
}

spec fn gain_at(joint: Joint, cracks: [Crack]) -> Int {
  if sides_at(joint.left.from, cracks) == sides_at(joint.right.from, cracks) { return 0 }
  roman.discount(joint.left.symbol, joint.right.symbol)
}

// Each letter adds to one shard and one numeral, and adds the same to both unless it was split off.
proof fn letters_add_up(pieces: [Shard], letters: [Letter], cracks: [Crack]) {
  require face.are_in_reading_order(letters) and pieces.all_distinct(shard => shard.sides)
  require every letter in letters {
    any shard in pieces { shard.sides == sides_at(letter.from, cracks) }
  }

  claim pieces.sum(shard => worth_on(shard.sides, letters, cracks))
    == face.whole_worth(letters) + face.joints(letters).sum(joint => gain_at(joint, cracks))

  last = letters.last() else return
  earlier = letters[..letters.size - 1]
  letters_add_up(pieces, earlier, cracks)
  face.whole_worth_grows(letters)
  if pieces.find_where(shard => shard.sides == sides_at(last.from, cracks)) is some(at) {
    sum_differs_at(
      pieces,
      at,
      shard => worth_on(shard.sides, letters, cracks),
      shard => worth_on(shard.sides, earlier, cracks),
    )
  }
}

proof fn gaps_add_up(clock: Face, cracks: [Crack]) {
  claim face.joints(clock.letters).sum(joint => gain_at(joint, cracks)) == gained(clock, cracks)

  inner = clock.gaps.filter(gap => gap.is_in_numeral())
  face.gaps_are_joints(clock)
  permutation_sum(
    inner.map(gap => gap.joint()),
    face.joints(clock.letters),
    joint => gain_at(joint, cracks),
  )
  prove inner.map(gap => gap.joint()).sum(joint => gain_at(joint, cracks))
    == inner.sum(gap => gain_at(gap.joint(), cracks))
  filter_sum(clock.gaps, gap => gap.is_in_numeral(), gap => gain_at(gap.joint(), cracks))
}
