// What the page does when the browser can't save. Here that fills the tab's own storage too, and
// test/full_storage.py fills just the storage that tabs share.
import test_tabs { BrowserTab, css, open_blank_tab, role, wait }
import ./player { begin_game, take_step }
import ./playing {
  dial_name, draw, entries_shown, mark, open_pocket_watch, solve_pocket_watch, solved_count, stars,
  status, totals,
}
import ./stored { open_logbook_of }

with test_tabs

test "play goes on if the browser can't save" {
  tab = open_blank_tab()
  tab.set_storage_full(true)
  tab.visit("/?dial=pocket-1")
  draw(tab, 600, 2850)
  tab.click("Hint")
  expect totals(tab) == "32 62" and stars(tab) == 1
  expect tab.stored(:session, "game") is none
}

test "a win that can't be saved says so, counts for this visit, and is saved with a later move" {
  tab = open_pocket_watch()
  tab.set_storage_full(true)
  solve_pocket_watch(tab)
  expect mark(tab) == "Unaided" and tab.is_visible("This browser couldn't save that win.")
  tab.set_storage_full(false)
  for button in ["New dial", "Hint"] { tab.click(button) }
  expect mark(open_pocket_watch()) == "Unaided"
}

test "an Answer is remembered for this visit, even if the browser can't save it" {
  tab = open_pocket_watch()
  tab.set_storage_full(true)
  tab.click("Answer")
  expect status(tab).starts_with("That's one way.")
  tab.set_storage_full(false)
  tab.click("Mend all")
  solve_pocket_watch(tab)
  expect solved_count(tab) == "0 solved at this level"
}

test "a move doesn't undo a mute that the browser couldn't save" {
  tab = open_pocket_watch()
  tab.set_storage_full(true)
  for button in ["Mute", "Hint"] { tab.click(button) }
  expect tab.attribute("Mute", "aria-pressed") == "true"
}

test "a tab that keeps its game once there's room also keeps an Answer from before that" {
  tab = open_pocket_watch()
  tab.set_storage_full(true)
  for button in ["Answer", "New dial"] { tab.click(button) }
  tab.set_storage_full(false)
  tab.click("Undo")
  tab.reload()
  expect (mark(tab), status(tab)) == ("Answer seen", "That's one way. All 3 shards make 32.")
}

test "a removal that can't be saved says so, and the entry stays, even once saving works" {
  tab = open_pocket_watch()
  is_entry_saved = each(true, false)
  tab.set_storage_full(not is_entry_saved)
  tab.click("Hint")
  tab.set_storage_full(true)
  for button in ["Logbook", "Remove Pocket watch no. 1"] { tab.click(button) }
  expect tab.is_visible("This browser couldn't save that removal, so the entry stays.")
  expect entries_shown(tab) == ["Pocket watch no. 1 Unfinished"]
  tab.set_storage_full(false)
  for button in ["Close", "New dial", "Hint"] { tab.click(button) }
  expect mark(open_pocket_watch()) == "Unfinished"
}

test "the focus stays put if a removal can't be saved, so the same key can try it again" {
  tab = open_logbook_of([:unfinished(0), :answer_seen, :unfinished(0)])
  tab.set_storage_full(true)
  tab.press_in("Remove Pocket watch no. 1", "enter")
  expect tab.is_focused("Remove Pocket watch no. 1")
  tab.set_storage_full(false)
  tab.press("enter")
  expect tab.is_focused(role(:button, "Pocket watch no. 2"))
}

type Step = fill | free | crack | hint | answer | mend_all | undo | new_dial
type Steps = List<Step> where it.size <= 8

// Takes a step, and says whether it was a move.
fn try_move(tab: BrowserTab, step: Step) -> Bool {
  (before, is_hint) = (game_shown(tab), step == :hint and tab.is_enabled("Hint"))
  if step is :fill | :free {
    tab.set_storage_full(step == :fill)
  } else {
    take_step(tab, step.name, 3)
  }

  now = game_shown(tab)
  is_hint or (now.0 == before.0 and now.1 != before.1)
}

fn game_shown(tab: BrowserTab) -> (Text, List<Text>) {
  (dial_name(tab), tab.texts(css(".ledger li")))
}

// Counts the warnings, and lets them go.
fn take_warnings(tab: BrowserTab) -> Int {
  count = tab.screen().lines().count(line => line.contains("couldn't"))
  wait(10s)
  if tab.screen().contains("[Dismiss]") { tab.click("Dismiss") }
  count
}

test "a move that isn't saved warns once, and then only a win or Answer does until one is" (
  steps: Steps,
) {
  set_time_limit(120s)
  tab = begin_game()
  tab.set_frame_rate(1)
  var is_full = false, has_warned = false
  for step in [Step.fill] + steps {
    if step is :fill | :free { is_full = step == :fill }
    is_move = try_move(tab, step)
    warnings = take_warnings(tab)
    if not is_move or not is_full {
      expect warnings == 0
    } else if step == :answer and has_warned {
      expect warnings <= 1
    } else {
      expect warnings == Int(not has_warned or tab.count(css(".solved")) == 1)
    }

    if is_move { has_warned = is_full }
  }
}
