// Faces and cracks for the other tests.
import random
import ./cracks { Crack }
import ./face { Face, Tick }
import ./puzzle { Puzzle }
import ./roman { Number }
import ./shards

pub fn ordinary_face() -> Face { Face([12, 1, 2, 3, 4, 5, 6, 7, 8, 9, 10, 11]) }

pub fn random_face(seed: Int) -> Face {
  var rng = random.new(seed)
  numbers = List.filled_by(89, i => Number(i + 1)).filter(face.fits)
  Face(rng.sample(numbers, 12))
}

pub fn crack(from: Tick, to: Tick) -> Crack { Crack { from, to } }

// Up to four cracks between the face's gaps. They needn't make a legal break.
pub fn random_cracks(clock: Face, seed: Int) -> List<Crack> {
  var rng = random.new(seed), drawn = List<Crack>()
  for _ in 0..rng.below(5) {
    ends = rng.sample(clock.gaps, 2).map(gap => gap.tick).sorted()
    drawn.push(crack(ends[0], ends[1]))
  }

  drawn
}

// Up to four cracks that are allowed together. They're drawn from a few gaps, so that they often
// share an end or pass close to each other.
pub fn legal_cracks(clock: Face, seed: Int) -> List<Crack> {
  puzzle = Puzzle { face: clock, crack_limit: 4, shard_count: 2 }
  var rng = random.new(seed), drawn = List<Crack>()
  gaps = rng.sample(clock.gaps, 8)
  for _ in 0..rng.below(7) {
    ends = rng.sample(gaps, 2).map(gap => gap.tick).sorted()
    more = drawn + [crack(ends[0], ends[1])]
    if puzzle.fault(more) is none { drawn = more }
  }

  drawn
}

// Three cracks that all cross, and often a fourth that cuts a part off one of their shards. Their
// ends are spread round the rim or crowded together, so that some have to bend a long way to meet.
pub fn meeting_cracks(clock: Face, seed: Int) -> List<Crack> {
  var rng = random.new(seed), ticks = clock.gaps.map(gap => gap.tick)
  for _ in 0..rng.below(3) {
    start = rng.below(ticks.size)
    ticks = (ticks[start..] + ticks[..start])[..6 + rng.below(ticks.size - 5)]
  }

  ends = rng.sample(ticks, 6).sorted()
  var drawn = List.filled_by(3, i => crack(ends[i], ends[i + 3]))
  spare = rng.sample(clock.gaps, 2).map(gap => gap.tick).sorted()
  more = drawn + [crack(spare[0], spare[1])]
  if not drawn.any(other => other.crosses(more[3]))
      and shards.break_up(clock.letters, more).size == 7 {
    drawn = more
  }

  rng.shuffle(edit drawn)
  drawn
}

// Cracks of both kinds, for the tests of the drawing.
pub fn drawn_cracks(clock: Face, seed: Int, do_three_meet: Bool) -> List<Crack> {
  if do_three_meet { meeting_cracks(clock, seed) } else { legal_cracks(clock, seed) }
}

// Every set of up to four cracks between eight places on an ordinary face. Two of those have no
// letter between them, and the spacing is uneven, so that no three chords pass through one point.
pub fn small_breaks() -> List<List<Crack>> {
  places: List<Tick> = [0, 600, 610, 1200, 1500, 2100, 2834, 3295]
  var breaks: List<List<Crack>> = [[]]
  for i, from in places {
    for to in places[i + 1..] {
      breaks.append(breaks.filter(drawn => drawn.size < 4).map(drawn => drawn + [crack(from, to)]))
    }
  }

  breaks
}
