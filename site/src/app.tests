import test_tabs { BrowserTab, css, open_blank_tab, open_tab, wait }
import ./playing {
  dial_name, dotted_lines, draw, draw_all, open_pocket_watch, solve_pocket_watch, solved_count,
  stars, status, tap_at, totals,
}
import ./rules/dealer

with test_tabs

test "a link opens its own dial" {
  tab = open_pocket_watch()

  // IX V VI I XII II XIII XIV IV XV III X
  expect ["I", "V", "X"].map(letter => tab.count(css("[data-letter={letter}]"))) == [15, 5, 6]
}

test "the answer breaks the dial into shards that each show their sum" {
  tab = open_pocket_watch()
  expect tab.texts(css(".value")).join(" ") == "9 5 6 1 12 2 13 14 4 15 3 10"
  tab.click("Answer")
  expect tab.texts(css(".total")) == ["32", "32", "32"]
  expect tab.texts(css(".label text")).join(" ")
    == "9 + 5 + 5 + 3 + 10 32 6 + 1 + 11 + 4 + 10 32 12 + 2 + 13 + 5 32"
}

test "the goal says what to make, and how much has to come from splitting" {
  tab = open_pocket_watch()
  expect tab.texts(css(".goal h2")) == ["Make 3 equal shards with 2 cracks"]
  expect tab.texts(css(".goal p")) == [
    "Aim for 32 each. That's 96 in all, but the numerals make 94, so find 2 more by splitting them.",
  ]
}

test "the list has each shard's numerals, and says how far it is from the target" {
  tab = open_pocket_watch()
  expect tab.texts(css(".ledger header span")) == ["1 of 3 shards", "2 cracks left"]
  expect tab.count(css(".ledger .verdict")) == 0
  draw(tab, 600, 2850)
  expect tab.texts(css(".ledger .verdict")) == ["exact", "30 over"]
  tab.click("Answer")
  expect tab.texts(css(".ledger header span"))
    == ["3 of 3 shards · 2 gained by splitting", "0 cracks left"]
  expect tab.texts(css(".ledger .numerals"))
    == ["IX + V + V + III + X", "VI + I + XI + IV + X", "XII + II + XIII + V"]
  expect tab.texts(css(".ledger .verdict")) == ["exact", "exact", "exact"]
}

test "Undo and Redo step through the cracks, and Mend is a step too" {
  tab = open_pocket_watch()
  expect tab.is_disabled("Undo") and tab.is_disabled("Redo") and tab.is_disabled("Mend all")
  solve_pocket_watch(tab)
  tab.click("Undo")
  expect totals(tab) == "32 62"
  tab.click("Mend all")
  expect totals(tab) == "94" and tab.is_disabled("Redo")
  tab.click("Undo")
  expect totals(tab) == "32 62"
  tab.click("Redo")
  expect totals(tab) == "94"
}

test "a half-drawn crack doesn't bring back one that was undone" {
  tab = open_pocket_watch()
  draw(tab, 600, 2850)
  tap_at(tab, 0)
  tab.click("Undo")
  draw(tab, 0, 1800)
  expect totals(tab) == "35 59"
}

test "a half-drawn crack doesn't wipe out one that was redone" {
  tab = open_pocket_watch()
  draw(tab, 600, 2850)
  tab.click("Undo")
  tap_at(tab, 0)
  tab.click("Redo")
  draw(tab, 1200, 2226)
  expect totals(tab) == "32 32 32"
}

fn numerals(tab: BrowserTab) -> Text { tab.texts(css(".ledger .numerals")).join(", ") }

test "each new tab and each new dial has other numerals" {
  tab = open_pocket_watch()
  var seen = Set.of([numerals(tab)])
  draw(tab, 0, 1800)
  tap_at(tab, 900)
  tab.click("New dial")
  expect tab.is_disabled("Mend all") and status(tab).starts_with("Drag across")
  seen.add(numerals(tab))
  for _ in 0..2 { seen.add(numerals(open_tab("/"))) }

  expect seen.size == 4
}

test "a level is remembered, and choosing it again keeps the dial" {
  tab = open_tab("/")
  tab.click("Mantel clock")
  before = numerals(tab)
  tab.click("Mantel clock")
  expect numerals(tab) == before
  next_tab = open_tab("/")
  expect next_tab.texts(css(".goal h2")) == ["Make 4 equal shards with 2 cracks"]
  expect next_tab.attribute("Mantel clock", "aria-pressed") == "true"
}

test "a copied link opens the same dial in another browser" {
  tab = open_tab("/")
  tab.click("Station clock")
  tab.click("Copy link")
  (_, query) = (tab.copied() else "").cut('?')
  other = open_tab("/?{query else ""}", browser: "friend")
  expect numerals(other) == numerals(tab)
  expect dial_name(other) == dial_name(tab)
}

test "Copy link says that it has copied, and leaves out the rest of the address" {
  tab = open_tab("/?dial=pocket-1&from=a-friend")
  tab.click("Copy link")
  expect tab.is_visible("The link to this dial is copied.")
  expect (tab.copied() else "").ends_with("/?dial=pocket-1")
}

// The page deals in JavaScript, and rules/dealer.tests in native code. They have to agree.
test "a tower clock's link opens the numerals and the answer that it always has" {
  tab = open_tab("/?dial=tower-1204")
  expect numerals(tab) == "V + XXX + XVI + XI + XV + XXI + XIV + II + XX + VIII + XIX + XVII"
  expect tab.texts(css(".goal h2")) == ["Make 7 equal shards with 4 cracks"]
  draw_all(tab, [(2400, 2866), (1500, 3174), (900, 3530), (490, 1926)])
  expect status(tab) == "A clean break! All 7 shards make 26."
}

test "a link that names no dial gets a fresh one" {
  expect open_tab("/?dial=sundial-0").texts(css(".goal h2"))
    == ["Make 3 equal shards with 2 cracks"]
}

test "hints show the split and then a crack, and leave the last crack to the player" {
  tab = open_pocket_watch()
  expect stars(tab) == 0
  tab.click("Hint")

  // The gap in XIV is at tick 2226.
  expect tab.attribute(css(".split"), "transform") == "rotate(207.6)"
  expect dotted_lines(tab) == 0
  tab.click("Hint")
  expect tab.is_disabled("Hint") and status(tab).starts_with("The dotted line")

  // This is where tick 600 meets the rim.
  expect (tab.attribute(css(".traced"), "d") else "").starts_with("M353.6 -353.6")
  draw(tab, 600, 2850)
  expect dotted_lines(tab) == 0
  tab.click("New dial")
  expect stars(tab) == 0 and tab.is_enabled("Hint")
}

test "a hint stars each split that gains, and no other" {
  // The answer parts XIV at tick 1926 and XIX at 3174. It parts XXX, VIII and XVII too, for no
  // gain.
  tab = open_tab("/?dial=tower-1204")
  expect tab.has_text(css(".goal"), "182 in all, but the numerals make 178, so find 4 more")
  tab.click("Hint")
  expect stars(tab) == 2
  for degrees in ["177.6", "302.4"] {
    expect tab.count(css(".split[transform='rotate({degrees})']")) == 1
  }
}

test "a solved dial has no hints to give" {
  tab = open_pocket_watch()
  solve_pocket_watch(tab)
  tab.press("h")
  expect tab.is_disabled("Hint") and status(tab).starts_with("A clean break!")
}

test "a hint says so if its crack is already there" {
  tab = open_pocket_watch()
  draw(tab, 600, 2850)
  for _ in 0..2 { tab.click("Hint") }
  expect status(tab).starts_with("The next hint is a crack that you've already drawn.")
}

test "equal shards win, even with a total that wasn't the one suggested" {
  // This dial has VI XVII III IV II XI XIX VII IX XV XII I, and suggests 27.
  tab = open_tab("/?dial=mantel-29")
  expect tab.has_text(css(".goal"), "27 each")
  draw(tab, 1034, 2566)
  draw(tab, 1926, 3300)
  expect status(tab) == "A clean break! All 4 shards make 28."
  expect tab.texts(css(".ledger .verdict")) == ["exact", "exact", "exact", "exact"]
}

test "a solved dial is counted once, under its own level" {
  tab = open_pocket_watch()
  solve_pocket_watch(tab)
  tab.click("Mend all")
  solve_pocket_watch(tab)
  tab.reload()
  expect solved_count(tab) == "1 solved at this level"
  tab.click("Mantel clock")
  expect solved_count(tab) == "0 solved at this level"
}

test "a dial isn't counted while its shards are unequal" {
  tab = open_pocket_watch()
  draw(tab, 600, 2850)
  draw(tab, 1200, 2100)
  expect totals(tab) == "32 35 27" and solved_count(tab) == "0 solved at this level"
}

test "dials of two levels count separately, though they have the same number" {
  tab = open_pocket_watch()
  solve_pocket_watch(tab)
  tab.visit("/?dial=tower-1")
  draw_all(tab, [(1200, 2100), (300, 3300), (1630, 2700), (766, 3000)])
  expect solved_count(tab) == "1 solved at this level"
}

test "a dial isn't counted once its answer has been seen" {
  tab = open_pocket_watch()
  tab.click("Answer")
  expect status(tab) == "That's one way. All 3 shards make 32."
  tab.click("Undo")
  solve_pocket_watch(tab)
  expect totals(tab) == "32 32 32" and solved_count(tab) == "0 solved at this level"
}

test "a dial isn't counted if its answer was seen before a reload" {
  tab = open_pocket_watch()
  tab.click("Answer")
  tab.reload()
  expect status(tab) == "That's one way. All 3 shards make 32."
  expect solved_count(tab) == "0 solved at this level"
  tab.click("Mend all")
  solve_pocket_watch(tab)
  expect totals(tab) == "32 32 32" and solved_count(tab) == "0 solved at this level"
}

test "seeing one dial's answer doesn't stop the next from counting" {
  tab = open_pocket_watch()
  tab.click("Answer")
  tab.click("New dial")
  serial = dial_name(tab).strip_prefix("Pocket watch no. ") else ""
  ticket = dealer.read_ticket("pocket-{serial}") else panic("the dial has a name")
  for crack in dealer.deal(ticket).solution { draw(tab, crack.from, crack.to) }
  expect solved_count(tab) == "1 solved at this level"
}

test "the hands tell the local time, until the face is cracked" {
  // A test's clock starts at 09:00 UTC, which is 14:30 in India.
  tab = open_blank_tab()
  tab.set_time_zone("Asia/Kolkata")
  tab.visit("/")
  wait(1m)
  expect tab.attribute(css(".hour-hand"), "transform") == "rotate(75.5)"
  expect (tab.attribute(css(".minute-hand"), "transform") else "").starts_with("rotate(186.")
  expect tab.count(css(".fallen")) == 0
  tab.click("Answer")
  expect tab.count(css(".fallen")) == 1
}

test "muting is remembered, and the game goes on either way" {
  tab = open_pocket_watch()
  draw(tab, 600, 2850)
  tab.click("Mute")
  draw(tab, 1200, 2226)
  expect totals(tab) == "32 32 32"
  tab.reload()
  expect tab.attribute("Mute", "aria-pressed") == "true"
  tab.click("Mute")
  expect tab.attribute("Mute", "aria-pressed") == "false"
}

test "the page fits a phone" {
  tab = open_tab("/?dial=tower-1")
  tab.resize(320, 640)
  expect not tab.overflows_horizontally(css("html"))
  tab.click("Answer")
  wait(3s)
  expect not tab.overflows_horizontally(css("html"))
}

test "random steps don't break the page" {
  set_time_limit(120s)
  open_pocket_watch().run_random_steps(60)
}
