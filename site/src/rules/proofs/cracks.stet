part of cracks

// Why counting is enough to find a blank chip.
//
// Name each piece by its corner: of the cracks that it's inside, the one that starts last and the
// one that ends first. Those are one crack, or two that cross, or there are none. The middle one of
// three that meet is no piece's corner, and that leaves as many corners as piece_count says. Pieces
// that reach the rim all have different corners. So if there are as many of those as corners, each
// corner is taken, and no piece is left over.

// `early` ends first and `late` starts last.
pub spec data Corner { early_from: Int, early_to: Int, late_from: Int, late_to: Int }

spec fn outside_all() -> Corner {
  Corner {
    early_from: -1,
    early_to: face.ticks_in_turn,
    late_from: -1,
    late_to: face.ticks_in_turn,
  }
}

spec fn corner_between(one: Crack, other: Crack) -> Corner {
  Corner {
    early_from: min(one.from, other.from),
    early_to: min(one.to, other.to),
    late_from: max(one.from, other.from),
    late_to: max(one.to, other.to),
  }
}

spec fn Corner.is_early(self, crack: Crack) -> Bool {
  crack.from == @early_from and crack.to == @early_to
}

spec fn Corner.is_late(self, crack: Crack) -> Bool {
  crack.from == @late_from and crack.to == @late_to
}

spec fn Corner.is_of(self, cracks: [Crack]) -> Bool {
  is_single = @early_from == @late_from and @early_to == @late_to
  is_crossing = @early_from < @late_from < @early_to < @late_to
  has_both = cracks.any(crack => @is_early(crack)) and cracks.any(crack => @is_late(crack))
  self == outside_all() or (has_both and (is_single or is_crossing))
}

pub spec fn corners(cracks: [Crack]) -> [Corner] {
  last = cracks.last() else return [outside_all()]
  earlier = cracks[..cracks.size - 1]
  corners(earlier) + [corner_between(last, last)] + crossings(earlier, last)
}

// The chip that three cracks don't leave would have had the middle one for its corner.
spec fn Corner.is_of_chip(self, cracks: [Crack]) -> Bool {
  cracks.any(crack => self == corner_between(crack, crack) and crack.is_middle(cracks))
}

pub spec fn piece_corners(cracks: [Crack]) -> [Corner] {
  corners(cracks).filter(corner => not corner.is_of_chip(cracks))
}

spec fn crossings(cracks: [Crack], other: Crack) -> [Corner] {
  cracks.filter(crack => crack.crosses(other)).map(crack => corner_between(crack, other))
}

proof fn corners_are_listed(cracks: [Crack], corner: Corner) {
  claim corners(cracks).has(corner) == corner.is_of(cracks)

  last = cracks.last() else return
  earlier = cracks[..cracks.size - 1]
  corners_are_listed(earlier, corner)
  prove crossings(earlier, last).has(corner)
    == earlier.any(crack => crack.crosses(last) and corner_between(crack, last) == corner)
}

proof fn corners_are_distinct(cracks: [Crack]) {
  claim corners(cracks).all_distinct(corner => corner) == cracks.all_distinct(crack => crack)

  last = cracks.last() else return
  earlier = cracks[..cracks.size - 1]
  corners_are_distinct(earlier)
  corners_are_listed(earlier, corner_between(last, last))
  if earlier.all_distinct(crack => crack) and not earlier.has(last) {
    prove crossings(earlier, last).all_distinct(corner => corner)
    prove every corner in crossings(earlier, last) {
      not corners(earlier).has(corner) and corner != corner_between(last, last)
    } by {
      corners_are_listed(earlier, corner)
    }
  }
}

proof fn chips_are_counted(cracks: [Crack], all: [Crack]) {
  claim corners(cracks).count(corner => corner.is_of_chip(all))
    == cracks.count(crack => all.has(crack) and crack.is_middle(all))

  last = cracks.last() else return
  earlier = cracks[..cracks.size - 1]
  chips_are_counted(earlier, all)
  prove every corner in crossings(earlier, last) { not corner.is_of_chip(all) }
}

// Ties go to the shorter crack.
spec fn Corner.is_inside(self, crack: Crack) -> Bool {
  (crack.from < @late_from or (crack.from == @late_from and crack.to >= @late_to))
    and (crack.to > @early_to or (crack.to == @early_to and crack.from <= @early_from))
}

spec fn Corner.names(self, sides: [Bool], cracks: [Crack]) -> Bool {
  sides.size == cracks.size
    and (every i, crack in cracks {
      if sides[i] { @is_inside(crack) }
    })
    and (self == outside_all()
      or ((any i, crack in cracks { sides[i] and @is_early(crack) })
        and (any i, crack in cracks { sides[i] and @is_late(crack) })))
}

spec fn corner_of(sides: [Bool], cracks: [Crack]) -> Corner {
  claim if sides.size == cracks.size { result.names(sides, cracks) }

  if sides.size != cracks.size { return outside_all() }
  last = cracks.last() else return outside_all()
  var corner = corner_of(sides[..sides.size - 1], cracks[..cracks.size - 1])
  if not sides[sides.size - 1] { return corner }
  if last.from > corner.late_from or (last.from == corner.late_from and last.to < corner.late_to) {
    corner = Corner { ..corner, late_from: last.from, late_to: last.to }
  }

  if last.to < corner.early_to or (last.to == corner.early_to and last.from > corner.early_from) {
    corner = Corner { ..corner, early_from: last.from, early_to: last.to }
  }

  corner
}

proof fn pieces_have_corners(sides: [Bool], cracks: [Crack]) {
  require is_piece(sides, cracks)
  claim piece_corners(cracks).has(corner_of(sides, cracks))

  prove not corner_of(sides, cracks).is_of_chip(cracks)

  corners_are_listed(cracks, corner_of(sides, cracks))
}

// On the rim, a corner settles the side of every crack.
proof fn rim_follows_corner(tick: Int, corner: Corner, cracks: [Crack]) {
  require corner.names(sides_at(tick, cracks), cracks)
  claim is_piece(sides_at(tick, cracks), cracks)
  claim sides_at(tick, cracks)
    == cracks.map(crack => crack.from <= corner.late_from and corner.early_to <= crack.to)
}

spec fn Corner.is_held_by(self, crack: Crack) -> Bool {
  (crack.from <= @early_from and @early_to <= crack.to)
    or (crack.from <= @late_from and @late_to <= crack.to)
    or (crack.from < @late_from and @early_to < crack.to)
}

spec fn piece_at(corner: Corner, cracks: [Crack]) -> [Bool] {
  cracks.map(crack => corner.is_held_by(crack))
}

proof fn corners_have_pieces(corner: Corner, cracks: [Crack]) {
  require corner.is_of(cracks) and not corner.is_of_chip(cracks) and meetings_are_clear(cracks)
  claim is_piece(piece_at(corner, cracks), cracks)
  claim corner_of(piece_at(corner, cracks), cracks) == corner
}

spec fn rim_corner(tick: Int, cracks: [Crack]) -> Corner {
  corner_of(sides_at(tick, cracks), cracks)
}

// A piece that shares its corner with a place on the rim is that place's piece.
proof fn no_piece_left_over(sides: [Bool], tick: Int, cracks: [Crack]) {
  require is_piece(sides, cracks) and rim_corner(tick, cracks) == corner_of(sides, cracks)
  claim sides == sides_at(tick, cracks)

  // The two could differ only at a crack that meets both of the corner's, and that would be a chip.
  rim_follows_corner(tick, corner_of(sides, cracks), cracks)
}

// `ticks` is a place on each piece that has a letter.
pub proof fn counting_finds_blanks(ticks: [Int], cracks: [Crack]) {
  require ticks.all_distinct(tick => sides_at(tick, cracks))
  require cracks.all_distinct(crack => crack) and meetings_are_clear(cracks)
  claim (ticks.size == piece_corners(cracks).size) == reach_every_piece(ticks, cracks)

  all = piece_corners(cracks)
  corners_are_distinct(cracks)

  // Each place on the rim has one of the corners,
  prove every tick in ticks { all.has(rim_corner(tick, cracks)) } by {
    pieces_have_corners(sides_at(tick, cracks), cracks)
  }

  // which settles its sides, so no two of the pieces share one.
  prove every tick in ticks {
    sides_at(tick, cracks) == cracks.map(
      crack => crack.from <= rim_corner(tick, cracks).late_from
        and rim_corner(tick, cracks).early_to <= crack.to
    )
  }

  pigeonhole(ticks, tick => rim_corner(tick, cracks), all)

  if ticks.size == all.size { every_corner_is_enough(ticks, cracks) }

  // The other way round, each corner names a piece, so if none is blank, every corner is taken.
  if reach_every_piece(ticks, cracks) {
    taken = ticks.map(tick => rim_corner(tick, cracks))
    prove every corner in all { taken.has(corner) } by {
      corners_are_listed(cracks, corner)
      corners_have_pieces(corner, cracks)
    }

    pigeonhole(all, corner => corner, taken)
  }
}

proof fn every_corner_is_enough(ticks: [Int], cracks: [Crack]) {
  require every corner in piece_corners(cracks) {
    any tick in ticks { rim_corner(tick, cracks) == corner }
  }

  claim reach_every_piece(ticks, cracks)

  prove every place: Place {
    if is_piece(place.sides, cracks) {
      any tick in ticks { sides_at(tick, cracks) == place.sides }
    }
  } by {
    pieces_have_corners(place.sides, cracks)
    if ticks.first_where(tick => rim_corner(tick, cracks) == corner_of(place.sides, cracks))
        is some(tick) {
      no_piece_left_over(place.sides, tick, cracks)
    }
  }
}

pub spec fn reach_every_piece(ticks: [Int], cracks: [Crack]) -> Bool {
  every place: Place {
    if is_piece(place.sides, cracks) {
      any tick in ticks { sides_at(tick, cracks) == place.sides }
    }
  }
}

// `outside` and `inside` are a piece of the other cracks, on the two sides of the one at `index`.
pub proof fn one_side_is_a_piece(outside: [Bool], inside: [Bool], cracks: [Crack], index: Int) {
  require 0 <= index < cracks.size and outside.size == cracks.size and inside.size == cracks.size
  require cracks.all_distinct(crack => crack) and meetings_are_clear(cracks)
  require not outside[index] and inside[index]
  require every i in 0..cracks.size { i == index or outside[i] == inside[i] }
  require is_piece(outside.without(index), cracks.without(index))
  claim is_piece(outside, cracks) or is_piece(inside, cracks)
}

pub proof fn three_have_six_corners(cracks: [Crack], a: Crack, b: Crack, c: Crack) {
  require cracks.size == 3 and cracks.has(a) and cracks.has(b) and cracks.has(c)
  require meet_in_order(a, b, c)
  claim piece_corners(cracks).size == 6

  prove cracks == [cracks[0], cracks[1], cracks[2]]
  prove all_cross(cracks[0], cracks[1], cracks[2])
  prove corners(cracks[..1]).size == 2
  prove corners(cracks[..2]).size == 4
  prove crossings(cracks[..2], cracks[2]).size == 2
  prove corners(cracks).size == 7
  prove every crack in cracks { crack.is_middle(cracks) == (crack == b) }
  prove cracks.count(crack => cracks.has(crack) and crack.is_middle(cracks)) == 1

  chips_are_counted(cracks, cracks)
}
