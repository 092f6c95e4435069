// Three cracks that meet, as they're played on the page. Tick 300 × n is just before n o'clock.
import test_tabs { BrowserTab, css }
import ./playing {
  cracks_left, draw, open_cracked, point_at, press_at, solved_count, status, totals,
}

with test_tabs

const orders = [[0, 1, 2], [0, 2, 1], [1, 0, 2], [1, 2, 0], [2, 0, 1], [2, 1, 0]]
const crowded = "No other crack may cross three that meet."

test "station clock 7 can be cut like a cake, in any order" {
  set_time_limit(120s)

  // X VIII XVII III XVI XIII V XI VI IV I XII. Tick 1026 is in the III, and 2834 in the IV.
  cuts = [(0, 1500), (600, 2100), (1026, 2834)]
  tab = open_cracked("station-7", orders[each(0..orders.size)].map(i => cuts[i]))
  expect tab.texts(css(".ledger .numerals"))
    == ["X + VIII", "XVII + I", "II + XVI", "XIII + V", "XI + VI + I", "V + I + XII"]
  expect status(tab) == "A clean break! All 6 shards make 18."
  expect solved_count(tab) == "1 solved at this level"
}

// Tower clock 1 has XL XXV XI LIII LII LIV VI XVI XLI III XXII XVII.
test "a fourth crack may part one of the six shards, but not cross them or leave a chip" {
  tab = open_cracked("tower-1", [(0, 1800), (600, 2400), (1200, 3000)])
  expect totals(tab) == "65 64 106 22 44 39"
  draw(tab, 300, 900)
  expect status(tab) == crowded and totals(tab) == "65 64 106 22 44 39"
  draw(tab, 0, 600)
  expect status(tab).starts_with("That would knock out a blank chip.")
  expect totals(tab) == "65 64 106 22 44 39"
  draw(tab, 0, 300)
  expect totals(tab) == "40 25 64 106 22 44 39"
}

test "three can't meet if another crosses one of them, whether the last is drawn or moved" {
  tab = open_cracked("tower-1", [(300, 900), (0, 1800), (600, 2400), (1200, 3000)])
  expect status(tab) == crowded and cracks_left(tab) == "1 crack left"
  draw(tab, 1200, 1500)
  before = totals(tab)
  draw(tab, 1500, 3000)
  expect status(tab) == crowded and totals(tab) == before and cracks_left(tab) == "0 cracks left"
}

// The points that all of these paths pass through, as they're written.
fn shared_points(tab: BrowserTab, selectors: [Text]) -> List<Text> {
  paths = selectors.map(selector => {
    path = tab.attribute(css(selector), "d") else panic("it's a path")
    path.replace("M", "").replace("Z", "").split('L').list().map(point => "{point}")
  })

  paths[0].filter(point => paths.all(path => path.has(point)))
}

test "three cracks to one side meet at a point, while the last is aimed and afterwards" {
  tab = open_cracked("tower-1", [(0, 900), (300, 1200)])
  six = List.filled_by(6, tint => ".shard[data-tint='{tint}'] .enamel")
  press_at(tab, 600)
  point_at(tab, 1500)
  hub = shared_points(tab, six + [".aimed"])
  expect Set.of(hub).size == 1 and tab.count(css(".refused")) == 0
  tab.pointer_up()
  expect shared_points(tab, six) == hub
  expect totals(tab) == "40 25 11 53 52 159"

  point_at(tab, 300)
  tab.press_in(css(".clock"), "delete")
  expect totals(tab) == "65 11 105 159"
}
