import math { tau }
import ./samples { crack, ordinary_face, random_cracks, random_face, small_breaks }

fn ordinary(crack_limit: Size, shard_count: Int) -> Puzzle {
  Puzzle { face: ordinary_face(), crack_limit, shard_count }
}

// XI + XII + I + II, then III + IV + IX + X, and V + VI + VII + VIII.
fn thirds() -> List<Crack> { [crack(900, 3300), crack(1500, 2700)] }

test "an ordinary clock breaks into three shards of 26" {
  expect ordinary(2, 3).is_solved_by(thirds())
  expect not ordinary(2, 3).is_solved_by([crack(900, 3300), crack(1800, 2700)])
}

test "equal shards aren't enough if there are too few, or they took too many cracks" {
  expect not ordinary(2, 3).is_solved_by([])
  expect not ordinary(2, 4).is_solved_by(thirds())
  expect not ordinary(1, 3).is_solved_by(thirds())
  expect ordinary(1, 3).fault(thirds()) == :too_many
}

test "a crack may not touch a letter, even at its edge" {
  letter = ordinary_face().letters[0]
  tick = each(letter.from, letter.from + 5, letter.to)
  expect ordinary(2, 3).fault([crack(tick, 1800)]) == :through_letter
  expect ordinary(2, 3).fault([crack(0, tick)]) == :through_letter
}

test "every shard needs a letter" {
  puzzle = ordinary(3, 4)
  expect puzzle.fault([crack(0, 1800), crack(600, 2400), crack(601, 3000)]) == :blank_shard
  expect puzzle.fault([crack(0, 900), crack(900, 1800), crack(0, 1800)]) == :blank_shard
  expect puzzle.fault([crack(600, 601)]) == :blank_shard
  expect puzzle.fault([crack(0, 900), crack(0, 900)]) == :repeated
  expect puzzle.fault([crack(0, 900), crack(900, 1800), crack(0, 2400)]) is none
}

test "three cracks may meet, and a fourth that crosses none of them is judged as any other is" {
  puzzle = ordinary(4, 6)
  three = [crack(0, 1800), crack(600, 2400), crack(1200, 3000)]
  at = each(0..=3)
  expect puzzle.fault(three) is none
  for (fourth, fault) in fourth_cracks() {
    expect puzzle.fault(three[..at] + [fourth] + three[at..]) == fault
  }
}

fn fourth_cracks() -> List<(Crack, Fault?)> {
  [
    (crack(0, 300), none),
    (crack(0, 600), :blank_shard),
    (crack(0, 1800), :repeated),
    (crack(300, 900), :crowded),
    (crack(0, 1200), :crowded),
    (crack(300, 2100), :crowded),
  ]
}

test "taking a crack away is always allowed" (seed: Int) {
  puzzle = Puzzle { face: random_face(seed), crack_limit: 4, shard_count: 2 }
  drawn = random_cracks(puzzle.face, seed)
  if puzzle.fault(drawn) is not none { return }
  for gone in drawn {
    expect puzzle.fault(drawn.filter(other => other != gone)) is none
  }
}

// The rules never work out a point. This model does: it draws the cracks as straight chords of a
// circle, and knows nothing of which ones cross.
type Spot { x: F64, y: F64 }

fn on_circle(tick: Int) -> Spot {
  angle = tau * F64(tick) / F64(face.ticks_in_turn)
  Spot { x: angle.cos(), y: angle.sin() }
}

// This is positive on one side of the chord, and negative on the other.
fn offset(spot: Spot, chord: Crack) -> F64 {
  (from, to) = (on_circle(chord.from), on_circle(chord.to))
  (to.x - from.x) * (spot.y - from.y) - (to.y - from.y) * (spot.x - from.x)
}

fn region_of(spot: Spot, chords: [Crack]) -> List<Bool> {
  chords.map(chord => offset(spot, chord) > 0.0)
}

// Walks along each chord, and looks to both sides between one crossing and the next.
fn regions(chords: [Crack]) -> Set<List<Bool>> {
  var found = Set.of([region_of(on_circle(1), chords)])
  for i, chord in chords {
    (from, to) = (on_circle(chord.from), on_circle(chord.to))
    var stops: List<F64> = [0.0, 1.0]
    for other in chords {
      (first, last) = (offset(from, other), offset(to, other))
      if first * last < -1e-12 { stops.push(first / (first - last)) }
    }

    stops.sort()
    for stop in 1..stops.size {
      share = (stops[stop - 1] + stops[stop]) / 2.0
      spot = Spot { x: from.x + (to.x - from.x) * share, y: from.y + (to.y - from.y) * share }
      var region = region_of(spot, chords)
      for side in [true, false] {
        region[i] = side
        found.add(region)
      }
    }
  }

  found
}

// Chords cross if each has its ends on the two sides of the other.
fn do_cross(one: Crack, other: Crack) -> Bool {
  offset(on_circle(one.from), other) * offset(on_circle(one.to), other) < -1e-12
}

fn threes_that_cross(chords: [Crack]) -> List<List<Crack>> {
  threes: List<List<Crack>> = match chords.size {
    3 => [chords]
    4 => chords.map(left_out => chords.filter(chord => chord != left_out))
    else => []
  }

  threes.filter(three => three.all(one => three.count(other => do_cross(one, other)) == 2))
}

test "pieces and blank chips are those of straight chords, less the chip where three meet" {
  set_time_limit(120s)
  puzzle = ordinary(4, 2)
  spots = puzzle.face.letters.map(letter => on_circle(letter.from))
  breaks = small_breaks()
  expect breaks.size == 1 + 28 + 378 + 3276 + 20475
  for drawn in breaks {
    threes = threes_that_cross(drawn)
    if threes.any(three => drawn.any(fourth => {
      not three.has(fourth) and three.any(chord => do_cross(chord, fourth))
    })) {
      expect (drawn, puzzle.fault(drawn)) == (drawn, some(Fault.crowded))
      continue
    }

    region_count = regions(drawn).size - threes.size
    lettered = Set.of(spots.map(spot => region_of(spot, drawn)))
    expect (drawn, piece_count(drawn)) == (drawn, region_count)
    expect (drawn, puzzle.shards(drawn).size) == (drawn, lettered.size)
    expected: Fault? = if lettered.size < region_count { :blank_shard } else { none }
    expect (drawn, puzzle.fault(drawn)) == (drawn, expected)
  }
}
