// These find the guides in the drawing, and compare them with where the letters have drifted to.
import test_tabs { BrowserTab, css }
import ../drawing/geometry { Point }
import ../playing { dotted_lines, open_cracked, point_at }
import ../rules/cracks { Crack }
import ../rules/dealer { Level, Ticket }
import ../rules/dial { Dial }
import ../rules/face { Letter, ticks_in_turn }
import ../rules/samples { legal_cracks }

with test_tabs

// It draws just those of the cracks that are allowed.
fn open_with_every_hint(ticket: Ticket, drawn: [Crack]) -> (BrowserTab, Dial) {
  var dial = dealer.deal(ticket)
  for crack in drawn { _ = dial.redraw(dial.cracks + [crack]) }

  allowed = dial.cracks.map(crack => (Int(crack.from), Int(crack.to)))
  tab = open_cracked(ticket.code(), allowed, is_still: true)
  for _ in 0..hints.count(dial) { tab.press("h") }

  (tab, dial)
}

// Reads "6 -2", or "6" for a point that's level with the center.
fn read_point(text: Str) -> Point {
  numbers =
    text.trim().split(' ').list().map(word => word.to_float() else panic("{text} is no point"))
  Point { x: numbers[0], y: numbers.get(1) else 0.0 }
}

fn traces(tab: BrowserTab) -> List<List<Point>> {
  List.filled_by(dotted_lines(tab), i => {
    path = tab.attribute(css(":nth-child({i + 1} of .traced)"), "d") else panic("it's a path")
    path[1..].split('L').list().map(read_point)
  })
}

// The middle of each match, in the drawing's own units.
fn middles(tab: BrowserTab, selector: Str) -> List<Point> {
  clock = tab.bounding_box(css(".clock"))
  tab.bounding_boxes(css(selector)).map(box => {
    x = (box.x + box.width / 2.0 - clock.x) / clock.width
    y = (box.y + box.height / 2.0 - clock.y) / clock.height
    Point { x: x - 0.5, y: y - 0.5 }.times(1240.0)
  })
}

// How far clockwise of a letter's middle a point is, in ticks, now that its shard has drifted.
fn ticks_past(tab: BrowserTab, dial: Dial, letter: Letter, point: Point) -> F64 {
  tint = dial.shards().find_where(shard => shard.runs.any(run => run.letters.has(letter)))
    else panic("every letter is on a shard")
  style = tab.attribute(css(".drifting:has([data-tint='{tint}'])"), "style") else ""
  drift = read_point(style.replace("translate:", "").replace("px", "").replace(";", ""))
  turn = F64(ticks_in_turn)
  (point.minus(drift).tick() - F64(letter.from + letter.to) / 2.0 + turn / 2.0).floor_mod(turn)
    - turn / 2.0
}

// Whether a point is between the two letters of the gap at `tick`.
fn is_in_gap(tab: BrowserTab, dial: Dial, tick: Tick, point: Point) -> Bool {
  gap = dial.puzzle.face.gaps.first_where(gap => gap.tick == tick) else panic("{tick} is no gap")
  ticks_past(tab, dial, gap.before, point) > F64(gap.before.to - gap.before.from) / 2.0
    and ticks_past(tab, dial, gap.after, point) < -F64(gap.after.to - gap.after.from) / 2.0
}

test "a hint passes between the I and the X of XIX, though their shard has drifted" {
  wrong = [(0, 1500), (300, 1200), (1800, 3300), (600, 900)]
  (tab, dial) = open_with_every_hint(
    Ticket { level: :tower, serial: 1204 },
    wrong.map(((from, to)) => Crack { from, to }),
  )

  expect is_in_gap(tab, dial, 3174, traces(tab)[1].last() else panic("a line has points"))
}

// Each case takes seconds in Chromium, so there are just three for each level.
test "however the shards have drifted, each guide is between the two letters of its gap" {
  set_time_limit(120s)
  seed = each(1..=3)
  ticket = Ticket {
    level: each(Level.pocket, Level.mantel, Level.station, Level.tower),
    serial: seed,
  }

  clock = dealer.deal(ticket).puzzle.face
  (tab, dial) = open_with_every_hint(ticket, legal_cracks(clock, seed))
  expect not dial.cracks.is_empty()

  stars = middles(tab, ".star")
  for i, gap in hints.splits(dial, 1) { expect is_in_gap(tab, dial, gap.tick, stars[i]) }

  // A line's first two points, and its last two, take it through the numerals.
  lines = traces(tab)
  for i, crack in hints.traced(dial, hints.count(dial)) {
    expect lines[i][..2].all(point => is_in_gap(tab, dial, crack.from, point))
    expect lines[i].reversed()[..2].all(point => is_in_gap(tab, dial, crack.to, point))
  }

  // The keyboard's chisel shows even when there are no cracks left.
  for tick in cracks.ends(dial.cracks + dial.solution[..1]) {
    point_at(tab, tick)
    tab.press_in(css(".clock"), "right")
    tab.press("left")
    expect is_in_gap(tab, dial, tick, middles(tab, ".score")[0])
  }
}
