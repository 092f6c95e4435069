// A crack runs from rim to rim. It goes straight in through the ring of numerals at each end, and
// crosses the empty middle of the face between them, so only its ends can meet a letter.
import ./face { Letter, Tick }

part proofs/cracks

pub data Crack { from: Tick, to: Tick } where from < to

// Which side of each crack something is on. Each shard has its own.
pub type Sides = List<Bool>

// The same crack, whichever end it was drawn from. It's none if the ends are at the same place.
pub fn between(one_end: Tick, other_end: Tick) -> Crack? {
  claim (result is none) == (one_end == other_end)
  claim if result is some(crack) { crack.ends_at(one_end) and crack.ends_at(other_end) }

  if one_end == other_end { return none }
  Crack { from: min(one_end, other_end), to: max(one_end, other_end) }
}

pub fn Crack.encloses(self, tick: Int) -> Bool { @from < tick < @to }

pub fn Crack.ends_at(self, tick: Int) -> Bool { @from == tick or @to == tick }

pub fn Crack.cuts(self, letter: Letter) -> Bool { letter.covers(@from) or letter.covers(@to) }

// Two cracks that only share an end don't cross.
pub fn Crack.crosses(self, other: Crack) -> Bool {
  @from < other.from < @to < other.to or other.from < @from < other.to < @to
}

// Three cracks that all cross meet at one point. This gives the two that `crack` meets.
pub fn partners(crack: Crack, cracks: [Crack]) -> (Crack, Crack)? {
  claim match result {
    some((one, other)) => cracks.has(one) and cracks.has(other) and all_cross(crack, one, other)
    none => every one in cracks {
      every other in cracks { not all_cross(crack, one, other) }
    }
  }

  crossed = cracks.filter(other => other.crosses(crack))
  for one in crossed {
    if crossed.first_where(other => other.crosses(one)) is some(other) { return (one, other) }
  }

  none
}

pub spec fn all_cross(a: Crack, b: Crack, c: Crack) -> Bool {
  a.crosses(b) and b.crosses(c) and c.crosses(a)
}

pub fn do_three_meet(cracks: [Crack]) -> Bool {
  cracks.any(crack => partners(crack, cracks) is not none)
}

// Whether another crack crosses one of three that meet.
pub fn is_crowded(cracks: [Crack]) -> Bool {
  claim result == not meetings_are_clear(cracks)

  cracks.any(crack => {
    partners(crack, cracks) is some((one, other))
      and cracks.any(fourth => fourth.crosses(crack) and fourth != one and fourth != other)
  })
}

// Each of three cracks that all cross is crossed by the other two alone.
pub spec fn meetings_are_clear(cracks: [Crack]) -> Bool {
  every a in cracks {
    every b in cracks {
      every c in cracks {
        every fourth in cracks {
          if all_cross(a, b, c) and fourth.crosses(a) { fourth == b or fourth == c }
        }
      }
    }
  }
}

// Whether the three all cross, and start in this order.
pub fn meet_in_order(first: Crack, middle: Crack, last: Crack) -> Bool {
  first.from < middle.from < last.from < first.to < middle.to < last.to
}

fn Crack.is_middle(self, cracks: [Crack]) -> Bool {
  cracks.any(first => cracks.any(last => meet_in_order(first, self, last)))
}

pub fn sides_of(tick: Int, cracks: [Crack]) -> Sides {
  claim result == sides_at(tick, cracks)

  cracks.map(crack => crack.encloses(tick))
}

// A place on the rim is inside a crack if it's between the crack's ends.
pub spec fn sides_at(tick: Int, cracks: [Crack]) -> [Bool] {
  cracks.map(crack => crack.from < tick and tick < crack.to)
}

// Each crack adds a piece, and another for each earlier crack that it crosses. Three that meet make
// one fewer, since there's no chip between them. This doesn't hold if they're crowded.
pub fn piece_count(cracks: [Crack]) -> Int {
  claim result == piece_corners(cracks).size

  var count = 1
  for i, crack in cracks {
    invariant count == corners(cracks[..i]).size

    count += 1 + cracks[..i].count(earlier => earlier.crosses(crack))
  }

  proof chips_are_counted(cracks, cracks)
  count - cracks.count(crack => crack.is_middle(cracks))
}

// A side of each crack. There may or may not be a piece of the face there.
pub spec data Place { sides: [Bool] }

// What a piece is, said without counting.
pub spec fn is_piece(sides: [Bool], cracks: [Crack]) -> Bool {
  overlap_in_pairs(sides, cracks) and not is_chip(sides, cracks)
}

// Every two of the sides have some of the face in common. The outsides of two cracks always do.
pub spec fn overlap_in_pairs(sides: [Bool], cracks: [Crack]) -> Bool {
  sides.size == cracks.size and every i, one in cracks {
    every j, other in cracks {
      if sides[i] {
        if sides[j] { one.overlaps(other) } else { not one.is_within(other) }
      }
    }
  }
}

// If three cracks that all cross missed each other, they'd leave a chip. It would be inside just
// the middle one, or just the other two, according to which way they missed.
pub spec fn is_chip(sides: [Bool], cracks: [Crack]) -> Bool {
  sides.size == cracks.size and any i, first in cracks {
    any j, middle in cracks {
      any k, last in cracks {
        meet_in_order(first, middle, last) and sides[i] != sides[j] and sides[j] != sides[k]
      }
    }
  }
}

pub spec fn Crack.overlaps(self, other: Crack) -> Bool { @from < other.to and other.from < @to }

pub spec fn Crack.is_within(self, other: Crack) -> Bool { other.from <= @from and @to <= other.to }

// Each place where a crack ends, once.
pub fn ends(cracks: [Crack]) -> List<Tick> {
  claim result.all_distinct(tick => tick)
  claim every tick: Tick { result.has(tick) == cracks.any(crack => crack.ends_at(tick)) }

  all = cracks.flat_map(crack => [crack.from, crack.to])
  var found = List<Tick>()
  for at, tick in all {
    invariant every end: Tick { found.has(end) == all[..at].has(end) }

    if not found.has(tick) { found.push(tick) }
  }

  found
}

// Whether two lists have the same cracks, in any order.
pub fn are_same(one: [Crack], other: [Crack]) -> Bool {
  claim result == is_permutation(one, other)

  one.sorted_by(crack => (crack.from, crack.to)) == other.sorted_by(crack => (crack.from, crack.to))
}
