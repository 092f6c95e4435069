import ../rules/cracks { Crack }
import ../rules/dealer
import ../rules/face { Face }
import ../rules/samples { crack, drawn_cracks, ordinary_face, random_face }

test "a label is written on its own shard, and has every term" (seed: Int) {
  set_time_limit(120s)
  clock = random_face(seed)
  drawn = drawn_cracks(clock, seed, do_three_meet: each(false, true))
  if drawn.is_empty() { return }
  for shard in shards.break_up(clock.letters, drawn) {
    outline = outlines.outline(shard.sides, drawn)
    sum = shard.runs.map(run => "{run.value()}").join(" + ")
    match place(shard, outline, outlines.arcs(shard.sides, drawn)) {
      :written(at, _, lines) => {
        expect at.is_inside(outline)
        expect shard.runs.size == 1 or lines.join(" ") == sum
      }
      :tag(tag) => {
        expect geometry.at(tag.at.tick(), 490.0).is_inside(outline)
        expect tag.at.length().is_near(479.0, 0.000001) and tag.string is none
        expect tag.text == if shard.runs.size == 1 { sum } else { "{sum} = {shard.total()}" }
      }
    }
  }
}

test "a thin shard gets a tag" {
  drawn = [crack(750, 1026)]
  thin = shards.break_up(ordinary_face().letters, drawn)[1]
  expect place(thin, outlines.outline(thin.sides, drawn), outlines.arcs(thin.sides, drawn))
    == :tag(Tag { text: "1 + 1 = 2", at: geometry.at(888.0, 479.0), degrees: 73.8 })
}

// These are a total's sizes as Chromium draws it: 34 for a digit, and 42 down to its underline.
fn keeps_totals_on_shards(clock: Face, drawn: [Crack]) -> Bool {
  shards.break_up(clock.letters, drawn).all(shard => {
    outline = outlines.outline(shard.sides, drawn)
    :written(at, scale, lines) =
      place(shard, outline, outlines.arcs(shard.sides, drawn)) else return true
    half_width = 17.0 * F64("{shard.total()}".size)
    for step in -4..=4 {
      for drop in [-24.0, 0.0, 42.0] {
        offset = Point { x: half_width * F64(step) / 4.0, y: 16.0 * F64(lines.size) + drop }
        if not at.plus(offset.times(scale)).is_inside(outline) { return false }
      }
    }

    true
  })
}

test "on station clock 7's answer, each total and its underline are within their shard" {
  dial = dealer.deal(dealer.Ticket { level: :station, serial: 7 })
  expect keeps_totals_on_shards(dial.puzzle.face, dial.solution)
  for shard in dial.puzzle.shards(dial.solution) {
    (sides, drawn) = (shard.sides, dial.solution)
    expect place(shard, outlines.outline(sides, drawn), outlines.arcs(sides, drawn))
      is :written(_, _, _)
  }
}

test "no total runs over its shard's edge" (seed: Int) {
  set_time_limit(120s)
  clock = random_face(seed)
  drawn = drawn_cracks(clock, seed, do_three_meet: each(false, true))
  expect drawn.is_empty() or keeps_totals_on_shards(clock, drawn)
}
