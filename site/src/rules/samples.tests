// Faces and cracks for the other tests.
import random
import ./cracks { Crack }
import ./face { Face, Tick }
import ./puzzle { Puzzle }
import ./roman { Number }

pub fn ordinary_face() -> Face { Face([12, 1, 2, 3, 4, 5, 6, 7, 8, 9, 10, 11]) }

pub fn random_face(seed: Int) -> Face {
  var rng = random.new(seed)
  numbers = List.filled_by(89, i => Number(i + 1)).filter(face.fits)
  Face(rng.sample(numbers, 12))
}

pub fn crack(from: Tick, to: Tick) -> Crack { Crack { from, to } }

// Up to four cracks between the face's gaps. They needn't make a legal break.
pub fn random_cracks(clock: Face, seed: Int) -> List<Crack> {
  var rng = random.new(seed), drawn = List<Crack>()
  for _ in 0..rng.below(5) {
    ends = rng.sample(clock.gaps, 2).map(gap => gap.tick).sorted()
    drawn.push(crack(ends[0], ends[1]))
  }

  drawn
}

// Up to four cracks that are allowed together. They're drawn from a few gaps, so that they often
// share an end or pass close to each other.
pub fn legal_cracks(clock: Face, seed: Int) -> List<Crack> {
  puzzle = Puzzle { face: clock, crack_limit: 4, shard_count: 2 }
  var rng = random.new(seed), drawn = List<Crack>()
  gaps = rng.sample(clock.gaps, 8)
  for _ in 0..rng.below(7) {
    ends = rng.sample(gaps, 2).map(gap => gap.tick).sorted()
    more = drawn + [crack(ends[0], ends[1])]
    if puzzle.fault(more) is none { drawn = more }
  }

  drawn
}

// Every set of up to four cracks between eight places on an ordinary face. Two of those have no
// letter between them, and the spacing is uneven, so that no three cracks meet at a point.
pub fn small_breaks() -> List<List<Crack>> {
  places: List<Tick> = [0, 600, 610, 1200, 1500, 2100, 2834, 3295]
  var breaks: List<List<Crack>> = [[]]
  for i, from in places {
    for to in places[i + 1..] {
      breaks.append(breaks.filter(drawn => drawn.size < 4).map(drawn => drawn + [crack(from, to)]))
    }
  }

  breaks
}
