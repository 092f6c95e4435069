// What a tab keeps, and what it opens with.
import test_tabs { css, open_tab, wait }
import ./playing {
  cracks_left, dial_name, dotted_lines, draw, open_pocket_watch, point_at, press_at, solved_count,
  stars, status, totals,
}
import ./stored { game_json, open_with_kept }

with test_tabs

test "a reload brings back the cracks and the hint, and another tab keeps its own game" {
  (tab, other) = (open_pocket_watch(), open_pocket_watch())
  draw(tab, 600, 2850)
  tab.click("Hint")
  tab.reload()
  expect totals(tab) == "32 62" and tab.attribute(css(".split"), "transform") == "rotate(207.6)"

  other.reload()
  expect totals(other) == "94" and stars(other) == 0
  draw(other, 0, 1800)

  draw(tab, 1200, 2226)
  tab.reload()
  expect totals(tab) == "32 32 32" and solved_count(tab) == "1 solved at this level"
  expect status(tab) == "A clean break! All 3 shards make 32."
  other.reload()
  expect totals(other) == "35 59"
}

test "a tab keeps its dial without a link, until it's sent to another" {
  tab = open_tab("/")
  first = dial_name(tab)
  tab.reload()
  expect dial_name(tab) == first
  draw(tab, 0, 1800)
  cracked = totals(tab)
  tab.reload()
  expect (dial_name(tab), totals(tab), cracks_left(tab)) == (first, cracked, "1 crack left")

  tab.click("New dial")
  second = dial_name(tab)
  tab.reload()
  expect dial_name(tab) == second and second != first
  draw(tab, 0, 1800)
  tab.visit("/?dial=tower-1")
  expect dial_name(tab) == "Tower clock no. 1" and totals(tab) == "340"
}

test "coming back to the page brings back the game, with its own link or with none" {
  tab = open_pocket_watch()
  draw(tab, 600, 2850)
  tab.visit(each("/", "/?dial=pocket-1", "/?from=a-friend"))
  expect dial_name(tab) == "Pocket watch no. 1" and totals(tab) == "32 62"
}

test "a crack whose pin is in hand comes back where it was" {
  tab = open_pocket_watch()
  draw(tab, 600, 2850)
  press_at(tab, 600, radius: 548.0)
  point_at(tab, 900)
  expect totals(tab) == "38 56"
  tab.reload()
  expect totals(tab) == "32 62"
}

fn tower_game(cracks: [(Int, Int)], hints: Int = 1) -> Text {
  game_json("tower-1", cracks, hints: hints)
}

test "a kept game may have three cracks that meet, and every hint" {
  tab = open_with_kept("/", tower_game([(0, 1800), (600, 2400), (1200, 3000)], hints: 4))
  expect totals(tab) == "65 64 106 22 44 39" and dotted_lines(tab) == 3
}

test "a kept game that can't be read, or that no player could have come to, is dropped" {
  set_time_limit(120s)
  texts = [
    "",
    "[]",
    tower_game([(0, 1800)])[..60],
    tower_game([]).replace("tower", "sundial"),
    tower_game([(1800, 0)]),
    tower_game([(0, 3600)]),
    tower_game([(1, 1800)]),
    tower_game([(100, 1800)]),
    tower_game([(0, 1800), (0, 1800)]),
    tower_game([(0, 1800), (600, 2400), (0, 600)]),
    tower_game([(0, 1800), (600, 2400), (1200, 3000), (300, 900)]),
    tower_game([(0, 300), (0, 600), (0, 900), (0, 1200), (0, 1500)]),
    tower_game([(0, 1800)], hints: -1),
    tower_game([(0, 1800)], hints: 5),
  ]

  (address, name) = each(("/", "Pocket watch"), ("/?dial=tower-1", "Tower clock no. 1"))
  tab = open_with_kept(address, texts[each(0..texts.size)])
  expect dial_name(tab).starts_with(name)
  expect tab.is_disabled("Mend all") and stars(tab) == 0
}

const broken_link = "That link named no dial, so this is a new one."

test "a link that names no dial says so, and a reload keeps the new dial without the message" {
  tab = open_tab("/?" + each("dial=tower-10000", "dial=sundial-3", "dial=", "dial", "dial=%E0%"))
  expect status(tab) == broken_link
  dealt = dial_name(tab)
  tab.reload()
  expect dial_name(tab) == dealt and status(tab).starts_with("Drag across")
}

test "a broken link deals a new dial though the tab has a game, and says so until the next step" {
  tab = open_tab("/?dial=tower-1")
  draw(tab, 0, 1800)
  tab.visit("/?dial=tower-10000")
  point_at(tab, 0)
  wait(1m)
  expect status(tab) == broken_link and dial_name(tab).starts_with("Pocket watch")
  expect cracks_left(tab) == "2 cracks left"
  draw(tab, 0, 1800)
  expect status(tab).starts_with("Draw another crack") and cracks_left(tab) == "1 crack left"
}

test "a good link, or none, has no such message" {
  expect status(open_tab(each("/?dial=tower-9999", "/", "/?from=a-friend")))
    .starts_with("Drag across")
}
