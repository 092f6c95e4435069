// Proposes dials. None of this is trusted, since Dial.verified checks what comes of it.
//
// A random face almost never breaks evenly into many shards, so this works backward. It cracks a
// random face, and then repaints the numerals that the cracks left whole until the shards balance.
import random { Rng }
import ./cracks { Crack, piece_count }
import ./face { Face, Tick, ticks_in_turn }
import ./roman { Number }
import ./shards { Shard }

// How many times each random step is tried before the whole proposal is given up.
const patience = 30

// How often an end is kept out of the numerals, so that enough of them stay whole.
const chance_of_sparing = 0.4

pub data Design { face: Face, cracks: List<Crack> }

// `settled` is what a shard's split numerals are worth, and `hours` is where its whole ones are.
type Canvas { settled: Int, hours: List<Int> }

// Most tries come to nothing. The numerals are all different, and are taken from `numbers`.
pub fn propose(edit rng: Rng, numbers: [Number], crack_count: Int, shard_count: Int) -> Design? {
  first_numbers = rng.sample(numbers, 12)
  draft = Face(first_numbers)
  drawn = try random_cracks(edit rng, draft, crack_count, shard_count)
  pieces = shards.break_up(draft.letters, drawn)

  // A shard that holds a single figure would give itself away.
  if pieces.size != shard_count or pieces.any(piece => piece.runs.size == 1) { return none }

  canvases = pieces.map(piece => canvas_of(piece, draft)).sorted_by(canvas => canvas.hours.size)
  target = if canvases[0].hours.is_empty() {
    canvases[0].settled
  } else {
    pieces.sum(piece => piece.total()) / shard_count
  }

  Design {
    face: Face(try repaint(edit rng, first_numbers, numbers, canvases, target)),
    cracks: drawn,
  }
}

fn random_cracks(edit rng: Rng, draft: Face, count: Int, shard_count: Int) -> List<Crack>? {
  for _ in 0..patience {
    var ends = try random_ends(edit rng, draft, 2 * count)
    rng.shuffle(edit ends)
    drawn =
      List.filled_by(count, i => i).filter_map(i => cracks.between(ends[2 * i], ends[2 * i + 1]))

    // An answer never has three cracks that meet, or links would open other dials than they have.
    if piece_count(drawn) == shard_count and not cracks.do_three_meet(drawn) { return drawn }
  }

  none
}

// The first end splits a pair such as IX. The others are each in their own sector of the rim, since
// ends that crowd together leave too little on a shard to repaint.
fn random_ends(edit rng: Rng, draft: Face, count: Int) -> List<Tick>? {
  split = try rng.choice(draft.gaps.filter(gap => gap.gain() > 0))
  sector = ticks_in_turn / count
  var ends: List<Tick> = [split.tick]
  for i in 1..count {
    start = split.tick + i * sector - sector / 2
    var gaps = draft.gaps.filter(gap => (gap.tick - start).floor_mod(ticks_in_turn) < sector)
    if rng.chance(chance_of_sparing) { gaps.retain(gap => not gap.is_in_numeral()) }
    ends.push((try rng.choice(gaps)).tick)
  }

  ends
}

fn canvas_of(shard: Shard, draft: Face) -> Canvas {
  var canvas = Canvas { settled: 0, hours: [] }
  for run in shard.runs {
    if run.letters.size == draft.numeral(run.hour).size {
      canvas.hours.push(run.hour)
    } else {
      canvas.settled += run.value()
    }
  }

  canvas
}

// Gives the face's twelve numbers, with new ones wherever a numeral is whole.
fn repaint(
  edit rng: Rng,
  first: [Number],
  numbers: [Number],
  canvases: [Canvas],
  target: Int,
) -> List<Number>? {
  var painted: List<Number> = first
  whole = canvases.flat_map(canvas => canvas.hours.map(hour => first[hour]))
  var unused = numbers.filter(number => whole.has(number) or not first.has(number))
  for canvas in canvases {
    chosen = try pick_sum(edit rng, unused, canvas.hours.size, target - canvas.settled)
    for i, hour in canvas.hours { painted[hour] = chosen[i] }

    unused.retain(number => not chosen.has(number))
  }

  painted
}

// Picks `count` different numbers that add up to `sum`.
fn pick_sum(edit rng: Rng, numbers: [Number], count: Int, sum: Int) -> List<Number>? {
  if count == 0 {
    return if sum == 0 { [] } else { none }
  }

  for _ in 0..patience {
    var chosen = rng.sample(numbers, count - 1)
    last = Number.of(sum - chosen.sum(number => Int(number))) else continue
    if chosen.has(last) or not numbers.has(last) { continue }
    chosen.push(last)
    rng.shuffle(edit chosen)
    return chosen
  }

  none
}
