// Removing an unfinished dial from the logbook.
import test_tabs { BrowserTab, css, open_blank_tab, open_tab, role }
import ./playing {
  ask_for, choose_entry, dial_name, draw, entries, entries_shown, level_counts, mark, open_cracked,
  open_pocket_watch, remove_entry, solve_pocket_watch, stars, streak, totals,
}
import ./rules/entry { Mark }
import ./stored { entry_json, open_logbook_of, store_entry, stored_entry }

with test_tabs

fn crack_tower_clock(tab: BrowserTab) {
  tab.visit("/?dial=tower-1")
  draw(tab, 1200, 2100)
}

test "a removed entry stays out after a reload, and its number opens it uncracked" {
  tab = open_pocket_watch()
  draw(tab, 600, 2850)
  crack_tower_clock(tab)
  for button in ["Logbook", "Remove Pocket watch no. 1"] { tab.click(button) }
  expect entries_shown(tab) == ["Tower clock no. 1 Unfinished"]
    and dial_name(tab) == "Tower clock no. 1"
  tab.reload()
  expect entries(tab) == ["Tower clock no. 1 Unfinished"]
  ask_for(tab, "Pocket watch", "1")
  expect (totals(tab), mark(tab)) == ("94", "")
  expect entries(tab) == ["Tower clock no. 1 Unfinished"]
}

test "a dial that's removed while in play keeps its game, and can still be won unaided" {
  tab = open_pocket_watch()
  draw(tab, 600, 2850)
  for button in ["Logbook", "Remove Pocket watch no. 1"] { tab.click(button) }
  expect entries_shown(tab).is_empty() and tab.has_text(css("dialog"), "Nothing yet.")
  expect (totals(tab), mark(tab)) == ("32 62", "")
  tab.reload()
  expect (totals(tab), mark(tab)) == ("32 62", "") and entries(tab).is_empty()
  draw(tab, 1200, 2226)
  expect mark(tab) == "Unaided" and level_counts(tab)[0] == "Pocket watch 1 solved 1 unaided"
}

test "only an unfinished entry has Remove, which changes no other entry, count or streak" {
  tab = open_cracked("pocket-60", [(1626, 2400), (1090, 3000)])
  crack_tower_clock(tab)
  tab.visit("/?dial=mantel-7")
  for button in ["Answer", "Logbook"] { tab.click(button) }
  expect entries_shown(tab).size == 3 and tab.count(css(".remove")) == 1
  for button in ["Remove Tower clock no. 1", "Close"] { tab.click(button) }
  expect entries(tab) == ["Mantel clock no. 7 Answer seen", "Pocket watch no. 60 Unaided"]
  expect level_counts(tab)[0] == "Pocket watch 1 solved 1 unaided" and streak(tab) == "1 day"
}

test "a removal reaches every tab, and so does the move that enters the dial again" {
  set_time_limit(120s)
  (first, second) = (open_blank_tab(), open_pocket_watch())
  crack_tower_clock(first)
  choose_entry(second, "Tower clock no. 1")
  remove_entry(first, "Tower clock no. 1")
  for _ in 0..2 {
    for tab in [first, second] {
      expect (totals(tab), mark(tab)) == ("228 112", "") and entries(tab).is_empty()
      tab.reload()
    }
  }

  second.click("Mend all")
  for tab in [first, second] { expect entries(tab) == ["Tower clock no. 1 Unfinished"] }
  choose_entry(first, "Tower clock no. 1")
  expect totals(first) == "340"
}

test "Undo takes back the crack and not the removal, which enters the dial again" {
  tab = open_pocket_watch()
  draw(tab, 600, 2850)
  remove_entry(tab, "Pocket watch no. 1")
  tab.click("Undo")
  expect totals(tab) == "94" and tab.is_disabled("Undo")
  expect entries(tab) == ["Pocket watch no. 1 Unfinished"]
}

test "today's dial opens uncracked once it's removed, and undoing that doesn't enter it" {
  tab = open_pocket_watch()
  tab.click("Today's dial")
  draw(tab, 1626, 2400)
  expect totals(tab) == "70 35"
  tab.click("New dial")
  remove_entry(tab, "Pocket watch no. 60")
  tab.click("Today's dial")
  expect (dial_name(tab), totals(tab), mark(tab)) == ("Pocket watch no. 60", "103", "")
  for button in ["Undo", "Undo"] { tab.click(button) }
  expect (totals(tab), mark(tab)) == ("70 35", "")
}

test "a hint or Answer enters a removed dial again, first in the list" {
  tab = open_pocket_watch()
  tab.click("Hint")
  open_tab("/?dial=tower-1").click("Hint")
  remove_entry(tab, "Pocket watch no. 1")
  (button, wanted) = each(("Hint", "Unfinished"), ("Answer", "Answer seen"))
  tab.click(button)
  expect entries(tab) == ["Pocket watch no. 1 {wanted}", "Tower clock no. 1 Unfinished"]
}

test "removing a dial doesn't make a win after its hint unaided" {
  first = open_pocket_watch()
  first.click("Hint")
  remove_entry(first, "Pocket watch no. 1")
  first.close()
  tab = open_tab("/?dial=tower-1")
  ask_for(tab, "Pocket watch", "1")
  expect stars(tab) == 0
  solve_pocket_watch(tab)
  expect mark(tab) == "1 hint" and level_counts(tab)[0] == "Pocket watch 1 solved 0 unaided"
}

test "an entry that was finished in another tab stays, though this one hadn't heard" {
  tab = open_pocket_watch()
  for button in ["Hint", "Logbook"] { tab.click(button) }
  store_entry(tab, "pocket-1", entry_json(:won(1, 0), stamp: 5), is_heard: false)
  tab.click("Remove Pocket watch no. 1")
  expect entries_shown(tab) == ["Pocket watch no. 1 1 hint"]
}

test "a tab puts back a removal that another wrote over with an earlier entry" {
  tab = open_pocket_watch()
  tab.click("Hint")
  earlier = stored_entry(tab, "pocket-1") else panic("The hint wasn't saved.")
  remove_entry(tab, "Pocket watch no. 1")
  store_entry(tab, "pocket-1", earlier)
  tab.close()
  expect mark(open_pocket_watch()) == ""
}

test "on a phone, Remove fits in its row, and a tap on the rest of the row opens the dial" {
  set_time_limit(120s)
  tab = open_blank_tab()
  if each(true, false) { tab.add_touch_screen() }
  tab.resize(320, 568)
  tab.visit("/?dial=mantel-7")
  tab.click("Answer")
  tab.visit("/?dial=station-9999")
  draw(tab, 0, 1800)
  tab.visit("/?dial=pocket-1")
  draw(tab, 600, 2850)
  tab.tap("Logbook")
  expect not tab.overflows_horizontally(css("html, dialog, dialog :has(> table)"))
  expect tab.bounding_boxes(css(".remove")).count(box => box.x + box.width <= 320.0) == 2
  tab.tap("Remove Station clock no. 9999")
  expect entries_shown(tab) == ["Pocket watch no. 1 Unfinished", "Mantel clock no. 7 Answer seen"]
  expect dial_name(tab) == "Pocket watch no. 1"

  // This is just short of the button.
  tab.focus("Remove Pocket watch no. 1")
  row = css("tbody tr:first-child")
  (whole, button) = (tab.bounding_box(row), tab.bounding_box(css(".remove")))
  tab.finger_down(row, button.x - whole.x - 8.0, whole.height / 2.0)
  tab.finger_up()
  expect tab.count(css("dialog")) == 0 and mark(tab) == "Unfinished"
}

const unfinished = Mark.unfinished(0)
const answered = Mark.answer_seen

test "the focus goes to the next entry, or else the one before, or else the filter" {
  tab = open_logbook_of([unfinished, unfinished, unfinished])
  key = each("enter", "space")
  tab.press_in("Remove Pocket watch no. 2", key)
  expect tab.is_focused("Remove Pocket watch no. 3")
  tab.press(key)
  expect tab.is_focused("Remove Pocket watch no. 1")
  tab.press(key)
  expect entries_shown(tab).is_empty() and tab.is_focused("Just the unfinished")
}

test "the focus goes to a finished neighbor's name" {
  tab = open_logbook_of([unfinished, answered, unfinished])
  tab.press_in("Remove Pocket watch no. 1", "enter")
  expect tab.is_focused(role(:button, "Pocket watch no. 2"))
}

test "emptying the last page shows the one before, with its filter and its order" {
  tab = open_logbook_of([answered] + List.filled(26, unfinished))
  tab.click("Just the unfinished")
  first_page = entries_shown(tab)
  expect first_page == List.filled_by(25, i => "Pocket watch no. {i + 2} Unfinished")
  tab.click("Next page")
  tab.press_in("Remove Pocket watch no. 27", "enter")
  expect entries_shown(tab) == first_page and tab.is_checked("Just the unfinished")
  expect tab.is_focused("Remove Pocket watch no. 26")

  // The second page is there again, but it's no longer the one that was asked for.
  open_tab("/?dial=tower-1").click("Hint")
  expect entries_shown(tab)[0] == "Tower clock no. 1 Unfinished"
}

test "a page that isn't emptied stays, and takes up the next page's first entry" {
  tab = open_logbook_of(List.filled(51, unfinished))
  tab.click("Next page")
  tab.press_in("Remove Pocket watch no. 50", "enter")
  expect entries_shown(tab)[0] == "Pocket watch no. 26 Unfinished"
  expect tab.is_focused("Remove Pocket watch no. 51")
}

test "the page and the focus stay in the logbook when another tab empties its last page" {
  tab = open_logbook_of(List.filled(26, unfinished))
  tab.click("Next page")
  tab.focus("Remove Pocket watch no. 26")
  store_entry(tab, "pocket-26", entry_json(:unfinished(0), stamp: 200, is_removed: true))
  expect entries_shown(tab).size == 25 and tab.count(css("dialog :focus")) == 1
  store_entry(tab, "pocket-26", entry_json(:unfinished(0), stamp: 201))
  expect entries_shown(tab).size == 25
}

// Stet itself drops the second press.
test "a held Enter or a double click does nothing to the entry that moves up" {
  tab = open_logbook_of([unfinished, each(unfinished, answered), unfinished])
  others = entries_shown(tab)[1..].list()
  if each(true, false) {
    tab.focus("Remove Pocket watch no. 1")
    tab.key_down("enter")
    tab.key_repeat("enter")
  } else {
    tab.double_click("Remove Pocket watch no. 1")
  }

  expect entries_shown(tab) == others and dial_name(tab) == "Tower clock no. 1"
}
