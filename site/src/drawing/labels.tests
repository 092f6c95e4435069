import ../rules/samples { crack, drawn_cracks, ordinary_face, random_face }

test "a label is written on its own shard, and has every term" (seed: Int) {
  set_time_limit(120s)
  clock = random_face(seed)
  drawn = drawn_cracks(clock, seed, do_three_meet: each(false, true))
  if drawn.is_empty() { return }
  for shard in shards.break_up(clock.letters, drawn) {
    outline = outlines.outline(shard.sides, drawn)
    sum = shard.runs.map(run => "{run.value()}").join(" + ")
    match place(shard, outline, outlines.arcs(shard.sides, drawn)) {
      :written(at, _, lines) => {
        expect at.is_inside(outline)
        expect shard.runs.size == 1 or lines.join(" ") == sum
      }
      :tag(tick, text) => {
        expect geometry.at(tick, 490.0).is_inside(outline)
        expect text == if shard.runs.size == 1 { sum } else { "{sum} = {shard.total()}" }
      }
    }
  }
}

test "a thin shard gets a tag" {
  drawn = [crack(750, 1026)]
  thin = shards.break_up(ordinary_face().letters, drawn)[1]
  expect place(thin, outlines.outline(thin.sides, drawn), outlines.arcs(thin.sides, drawn))
    == :tag(888.0, "1 + 1 = 2")
}
