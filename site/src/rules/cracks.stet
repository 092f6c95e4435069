// A crack runs from rim to rim. It goes straight in through the ring of numerals at each end, and
// crosses the empty middle of the face between them, so only its ends can meet a letter.
import ./face { Letter, Tick }

part proofs/cracks

pub data Crack { from: Tick, to: Tick } where from < to

// Which side of each crack something is on. Each shard has its own.
pub type Sides = List<Bool>

// The same crack, whichever end it was drawn from. It's none if the ends are at the same place.
pub fn between(one_end: Tick, other_end: Tick) -> Crack? {
  claim (result is none) == (one_end == other_end)
  claim if result is some(crack) { crack.ends_at(one_end) and crack.ends_at(other_end) }

  if one_end == other_end { return none }
  Crack { from: min(one_end, other_end), to: max(one_end, other_end) }
}

pub fn Crack.encloses(self, tick: Int) -> Bool { @from < tick < @to }

pub fn Crack.ends_at(self, tick: Int) -> Bool { @from == tick or @to == tick }

pub fn Crack.cuts(self, letter: Letter) -> Bool { letter.covers(@from) or letter.covers(@to) }

// Two cracks that only share an end don't cross.
pub fn Crack.crosses(self, other: Crack) -> Bool {
  @from < other.from < @to < other.to or other.from < @from < other.to < @to
}

// Three cracks that all cross meet at one point. This gives the two that `crack` meets.
pub fn partners(crack: Crack, cracks: [Crack]) -> (Crack, Crack)? {
  crossed = cracks.filter(other => other.crosses(crack))
  for one in crossed {
    if crossed.first_where(other => other.crosses(one)) is some(other) { return (one, other) }
  }

  none
}

pub fn sides_of(tick: Int, cracks: [Crack]) -> Sides {
  claim result == sides_at(tick, cracks)

  cracks.map(crack => crack.encloses(tick))
}

// A place on the rim is inside a crack if it's between the crack's ends.
pub spec fn sides_at(tick: Int, cracks: [Crack]) -> [Bool] {
  cracks.map(crack => crack.from < tick and tick < crack.to)
}

// Each crack adds a piece, and another for each earlier crack that it crosses. Three cracks never
// count as meeting at one point, so if they all cross, there's a chip between them.
pub fn piece_count(cracks: [Crack]) -> Int {
  claim result == corners(cracks).size

  var count = 1
  for i, crack in cracks {
    count += 1 + cracks[..i].count(earlier => earlier.crosses(crack))
  }

  count
}

// A side of each crack. There may or may not be a piece of the face there.
pub spec data Place { sides: [Bool] }

// What a piece is, said without counting: sides of which every two have some of the face in common.
// The outsides of two cracks always do. Where three cracks all cross, this has both of the chips
// that they could make, according to which way they miss each other.
pub spec fn is_piece(sides: [Bool], cracks: [Crack]) -> Bool {
  sides.size == cracks.size and every i, one in cracks {
    every j, other in cracks {
      if sides[i] {
        if sides[j] { one.overlaps(other) } else { not one.is_within(other) }
      }
    }
  }
}

pub spec fn Crack.overlaps(self, other: Crack) -> Bool { @from < other.to and other.from < @to }

pub spec fn Crack.is_within(self, other: Crack) -> Bool { other.from <= @from and @to <= other.to }

// Each place where a crack ends, once.
pub fn ends(cracks: [Crack]) -> List<Tick> {
  claim result.all_distinct(tick => tick)
  claim every tick: Tick { result.has(tick) == cracks.any(crack => crack.ends_at(tick)) }

  all = cracks.flat_map(crack => [crack.from, crack.to])
  var found = List<Tick>()
  for at, tick in all {
    invariant every end: Tick { found.has(end) == all[..at].has(end) }

    if not found.has(tick) { found.push(tick) }
  }

  found
}

// Whether two lists have the same cracks, in any order.
pub fn are_same(one: [Crack], other: [Crack]) -> Bool {
  claim result == is_permutation(one, other)

  one.sorted_by(crack => (crack.from, crack.to)) == other.sorted_by(crack => (crack.from, crack.to))
}
