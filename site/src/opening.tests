// Opening a dial by a link, or from the logbook.
import test_tabs { css, open_tab, role }
import ./playing {
  ask_for, choose_entry, dial_name, draw, entries, level_counts, mark, open_cracked,
  open_pocket_watch, remove_entry, solve_pocket_watch, stars, status, tap_at, totals,
}
import ./rules/entry { Mark }
import ./stored { entry_json, game_json, open_with_earlier, store_entry, store_game, stored_entry }

with test_tabs

test "a solved entry opens with the cracks that first won it" {
  tab = open_pocket_watch()
  solve_pocket_watch(tab)
  for button in ["Mend all", "Hint", "Answer"] { tab.click(button) }
  tab.reload()
  expect level_counts(tab)[0] == "Pocket watch 1 solved 1 unaided"
  tab.click("Mend all")
  draw(tab, 0, 1800)
  tab.click("New dial")
  choose_entry(tab, "Pocket watch no. 1")
  expect totals(tab) == "32 32 32" and mark(tab) == "Unaided"
}

test "an unfinished entry comes back from a tab that was closed, as one step for Undo" {
  set_time_limit(120s)
  first = open_tab("/?dial=tower-1")
  draw(first, 1200, 2100)
  first.click("Hint")
  expect totals(first) == "228 112"
  first.close()

  tab = open_tab("/?dial=tower-1")
  expect (totals(tab), stars(tab), mark(tab)) == ("228 112", 1, "Unfinished")
  tab.visit("/?dial=pocket-1")
  solve_pocket_watch(tab)
  listed = entries(tab)
  expect listed == ["Pocket watch no. 1 Unaided", "Tower clock no. 1 Unfinished"]
  choose_entry(tab, "Tower clock no. 1")
  expect totals(tab) == "228 112" and stars(tab) == 1
  tab.click("Undo")
  expect dial_name(tab) == "Pocket watch no. 1" and totals(tab) == "32 32 32"
  tab.click("Redo")
  tab.reload()
  expect (dial_name(tab), totals(tab), stars(tab)) == ("Tower clock no. 1", "228 112", 1)
  expect entries(tab) == listed
}

test "a link opens an unfinished dial with its cracks, unless the tab has its own game of it" {
  set_time_limit(120s)
  first = open_cracked("tower-1", [(1200, 2100), (300, 900), (2400, 3000)])
  saved = stored_entry(first, "tower-1")
  first.close()

  mending = open_tab("/?dial=tower-1")
  expect (totals(mending), mark(mending)) == ("148 36 112 44", "Unfinished")
  expect stored_entry(mending, "tower-1") == saved
  mending.click("Mend all")
  other = open_tab("/?dial=tower-1")
  expect totals(other) == "340"
  mending.click("Undo")
  other.reload()
  expect totals(mending) == "148 36 112 44" and totals(other) == "340"
}

test "a link brings an unfinished dial's hints, and nothing of a removed or finished one" {
  set_time_limit(120s)
  first = open_pocket_watch()
  first.click("Hint")
  draw(first, 600, 2850)
  second = open_pocket_watch()
  expect (totals(second), stars(second)) == ("32 62", 1)
  remove_entry(second, "Pocket watch no. 1")
  third = open_pocket_watch()
  expect (totals(third), stars(third), mark(third)) == ("94", 0, "")
  solve_pocket_watch(third)
  fourth = open_pocket_watch()
  expect (totals(fourth), stars(fourth), mark(fourth)) == ("94", 0, "1 hint")
}

test "an entry has the cracks that were last changed, even by Undo, and not a hinting tab's" {
  (drawing, hinting) = (open_pocket_watch(), open_pocket_watch())
  draw(hinting, 0, 1800)
  draw(drawing, 600, 2850)
  draw(drawing, 1200, 2100)
  drawing.click("Undo")
  hinting.click("Hint")
  choose_entry(hinting, "Pocket watch no. 1")
  expect totals(hinting) == "32 62"
}

test "undoing an opening of the dial in play leaves its entry as it was" {
  tab = open_pocket_watch()
  draw(open_pocket_watch(), 600, 2850)
  before = stored_entry(tab, "pocket-1")
  tap_at(tab, 0)
  choose_entry(tab, "Pocket watch no. 1")
  expect totals(tab) == "32 62" and tab.count(css(".aiming")) == 0
  tab.click("Undo")
  expect totals(tab) == "94" and tab.is_disabled("Undo")
  tab.click("Redo")
  expect before is not none and stored_entry(tab, "pocket-1") == before
}

test "an entry whose answer was seen opens uncracked" {
  tab = open_pocket_watch()
  tab.click("Answer")
  choose_entry(tab, "Pocket watch no. 1")
  expect totals(tab) == "94" and mark(tab) == "Answer seen"
}

test "a finished entry opens with the tab's own hints, until a reload forgets them" {
  tab = open_pocket_watch()
  for button in ["Hint", "Answer", "New dial"] { tab.click(button) }
  choose_entry(tab, "Pocket watch no. 1")
  expect (totals(tab), mark(tab), stars(tab)) == ("94", "Answer seen", 1)
  tab.click("New dial")
  tab.reload()
  choose_entry(tab, "Pocket watch no. 1")
  expect (totals(tab), mark(tab), stars(tab)) == ("94", "Answer seen", 0)
}

test "a link opens its dial's entry if the tab's kept game of that dial has to be dropped" {
  tab = open_pocket_watch()
  tab.click("Hint")
  draw(tab, 600, 2850)
  store_game(tab, game_json("pocket-1", [(0, 1800), (0, 1800)]))
  tab.visit("/?dial=pocket-1")
  expect (totals(tab), stars(tab)) == ("32 62", 1) and tab.is_disabled("Undo")
}

test "a new tab deals the level that was last chosen, and not one that was opened or linked" {
  set_time_limit(120s)
  tab = open_tab("/?dial=station-7")
  for button in ["Hint", "Mantel clock"] { tab.click(button) }
  choose_entry(tab, "Station clock no. 7")
  tab.click("New dial")
  expect dial_name(tab).starts_with("Station clock") and dial_name(tab) != "Station clock no. 7"
  expect dial_name(open_tab("/")).starts_with("Mantel clock")
  tab.visit("/?dial=tower-1")
  expect dial_name(open_tab("/")).starts_with("Mantel clock")
  tab.click("Tower clock")
  expect dial_name(tab) == "Tower clock no. 1"
  expect dial_name(open_tab("/")).starts_with("Tower clock")
}

test "a dial that was solved before the logbook opens uncracked, and keeps its mark" {
  tab = open_with_earlier(["pocket-1", "pocket-2"], ["pocket-2", "mantel-7"])
  choose_entry(tab, "Pocket watch no. 1")
  expect totals(tab) == "94"
  solve_pocket_watch(tab)
  expect mark(tab) == "Solved" and level_counts(tab)[0] == "Pocket watch 2 solved 0 unaided"
  choose_entry(tab, "Pocket watch no. 1")
  expect totals(tab) == "94"
}

test "an entry whose cracks aren't allowed opens uncracked, and keeps its mark and hints" {
  set_time_limit(120s)
  bad_ends: List<List<(Int, Int)>> = [
    [(1, 1800)],
    [(0, 3600)],
    [(600, 600)],
    [(600, 2850)],
    [(0, 300), (0, 600)],
  ]
  ends = [(600, 2850)] + bad_ends[each(0..bad_ends.size)]
  (saved, wanted) = each((Mark.won(2, 0), ("2 hints", 0)), (Mark.unfinished(9), ("Unfinished", 1)))
  tab = open_tab("/?dial=tower-1")
  store_entry(tab, "pocket-1", entry_json(saved, ends: ends))
  choose_entry(tab, "Pocket watch no. 1")
  expect totals(tab) == "94" and (mark(tab), stars(tab)) == wanted
}

test "a number opens its dial uncracked and makes no entry, or else opens as its entry does" {
  tab = open_pocket_watch()
  draw(tab, 600, 2850)
  ask_for(tab, "Station clock", "7")
  expect tab.texts(css(".ledger .numerals"))
    == ["X + VIII + XVII + III + XVI + XIII + V + XI + VI + IV + I + XII"]
  for number in ["1", "9999"] {
    ask_for(tab, "Station clock", number)
    expect dial_name(tab) == "Station clock no. {number}" and mark(tab) == ""
  }

  expect entries(tab) == ["Pocket watch no. 1 Unfinished"]
  ask_for(tab, "Pocket watch", "1")
  expect totals(tab) == "32 62"
}

test "anything but a number from 1 to 9999 is refused, with the reason" {
  tab = open_pocket_watch()
  (typed, reason) = each(
    ("0", "no such dial"),
    ("10000", "no such dial"),
    ("-3", "no such dial"),
    ("7.5", "isn't a whole number"),
    ("seven", "isn't a whole number"),
    ("", "Type a dial's number"),
  )
  ask_for(tab, "Station clock", typed)
  expect tab.has_text(css("dialog [role=alert]"), reason)
  tab.press("escape")
  expect dial_name(tab) == "Pocket watch no. 1" and tab.is_disabled("Undo")
}

test "the logbook works by keyboard, and its keys aren't shortcuts" {
  tab = open_pocket_watch()
  for key in ["h", "n"] { tab.press(key) }
  tab.press_in("Logbook", "enter")
  for key in ["h", "n"] { tab.press(key) }

  // These are Close, the level, the number, Open, the checkbox, the table and then the entry.
  for _ in 0..7 { tab.press("tab") }
  expect tab.is_focused(role(:button, "Pocket watch no. 1")) and tab.count(css("tbody tr")) == 1
  tab.press("enter")
  expect dial_name(tab) == "Pocket watch no. 1" and tab.is_focused("Logbook")
  tab.press("enter")
  tab.type("Number", "60")
  tab.press("enter")
  expect dial_name(tab) == "Pocket watch no. 60" and status(tab).starts_with("Drag across")
}

test "on a phone, a tap anywhere in an entry's row opens it" {
  tab = open_with_earlier([], ["mantel-7"])
  tab.resize(320, 568)
  tab.tap("Logbook")
  row = tab.bounding_box(css("tbody tr"))
  tab.finger_down(css("tbody tr"), row.width - 30.0, row.height / 2.0)
  tab.finger_up()
  expect dial_name(tab) == "Mantel clock no. 7"
}
