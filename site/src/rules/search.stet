// Looks for a way to break a face evenly. None of this is trusted: Dial.verified checks the answer.
//
// The search starts from a pattern, which says how the cracks' ends are paired but not where they
// are. It then slides the ends round the rim until each shard has the right total.
import random { Rng }
import ./cracks { Crack, piece_count, sides_of }
import ./face { Face }

// The ends are numbered clockwise, and arc i is the stretch of rim that follows end i.
pub type Pattern { pairs: List<(Int, Int)>, shard_of_arc: List<Int>, shard_count: Int }

// There has to be such a pattern, or this never returns.
pub fn random_pattern(edit rng: Rng, crack_count: Int, shard_count: Int) -> Pattern {
  var ends = List.filled_by(2 * crack_count, end => end)
  loop {
    rng.shuffle(edit ends)
    pairs = List.filled_by(crack_count, i => (ends[2 * i], ends[2 * i + 1]))
    if pattern_of(pairs) is some(pattern) and pattern.shard_count == shard_count { return pattern }
  }
}

// It's none if the cracks would leave a shard that doesn't reach the rim.
fn pattern_of(pairs: [(Int, Int)]) -> Pattern? {
  // In this sketch the ends are at even ticks, and the arcs at odd ones.
  sketch = pairs.filter_map(((one, other)) => cracks.between(2 * one, 2 * other))
  var shards = Map<cracks.Sides, Int>(), shard_of_arc = List<Int>()
  for arc in 0..2 * pairs.size {
    next_shard = shards.size
    shard_of_arc.push(shards.get_or_insert(sides_of(2 * arc + 1, sketch), next_shard))
  }

  if shards.size != piece_count(sketch) { return none }
  Pattern { pairs, shard_of_arc, shard_count: shards.size }
}

// Finds cracks in this pattern that give every shard the total `target`.
pub fn Pattern.fit(self, clock: Face, target: Int) -> List<Crack>? {
  steps = clock.gaps.map(gap => Step { worth: gap.after.symbol.worth, gain: gap.gain() })
  for start in 0..steps.size {
    var walk = Walk { ends: [start], owed: List.filled(@shard_count, target) }
    if not walk.finish(self, steps) { continue }
    ticks = walk.ends.map(end => clock.gaps[end % clock.gaps.size].tick)
    return @pairs.filter_map(((one, other)) => cracks.between(ticks[one], ticks[other]))
  }

  none
}

// A letter's plain worth, and the gain of the gap before it.
type Step { worth: Int, gain: Int }

// A walk goes once round the rim, and places an end at some of the gaps. Their numbers keep growing
// past the last gap. `owed` is what each shard still lacks.
type Walk { ends: List<Int>, owed: List<Int> }

fn Walk.finish(edit self, pattern: Pattern, steps: [Step]) -> Bool {
  arc = @ends.size - 1
  (start, home) = (@ends[arc], @ends[0] + steps.size)
  if arc == pattern.shard_of_arc.size { return start == home and @owed.all(owed => owed == 0) }

  shard = pattern.shard_of_arc[arc]
  is_last_chance = not pattern.shard_of_arc[arc + 1..].has(shard)
  owed = @owed[shard]
  var worth = 0
  for passed in start..home {
    step = steps[passed % steps.size]

    // An arc that's worth too much can only come back down by joining a pair, as when it has the V
    // of a turned IV and meets the I next.
    if worth > owed and step.gain == 0 { break }
    worth += step.worth - if passed == start { 0 } else { step.gain }
    if worth > owed or (worth < owed and is_last_chance) { continue }

    @ends.push(passed + 1)
    @owed[shard] = owed - worth
    if @finish(pattern, steps) { return true }
    _ = @ends.pop()
  }

  @owed[shard] = owed
  false
}
