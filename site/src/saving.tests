// What the page says when the browser can't save.
import test_tabs { BrowserTab, css, wait }
import ./playing { dial_name, mark, open_pocket_watch, status }

with test_tabs

type Step = fill | free | crack | hint | answer | mend_all | undo | new_dial
type Steps = List<Step> where it.size <= 8

// Takes a step, and says whether it was a move.
fn take_step(tab: BrowserTab, step: Step) -> Bool {
  before = game_shown(tab)
  match step {
    :fill | :free => tab.set_storage_full(step == :fill)
    :crack => for key in ["enter", "left", "left", "left", "enter", "escape"] {
      tab.press_in(css(".clock"), key)
    }
    :hint => if tab.is_enabled("Hint") {
      tab.click("Hint")
      return true
    }
    :answer => if tab.is_enabled("Answer") { tab.click("Answer") }
    :mend_all => if tab.is_enabled("Mend all") { tab.click("Mend all") }
    :undo => tab.press("ctrl+z")
    :new_dial => tab.click("New dial")
  }

  now = game_shown(tab)
  now.0 == before.0 and now.1 != before.1
}

fn game_shown(tab: BrowserTab) -> (Text, List<Text>) {
  (dial_name(tab), tab.texts(css(".ledger li")))
}

// Counts the warnings, and lets them go.
fn take_warnings(tab: BrowserTab) -> Int {
  count = tab.screen().lines().count(line => line.contains("couldn't"))
  wait(10s)
  if tab.screen().contains("[Dismiss]") { tab.click("Dismiss") }
  count
}

test "a move that isn't saved warns once, and then only a win or Answer does until one is" (
  steps: Steps,
) {
  set_time_limit(120s)
  tab = open_pocket_watch()
  tab.set_frame_rate(1)
  tab.click("Mute")
  var is_full = false, has_warned = false
  for step in [Step.fill] + steps {
    if step is :fill | :free { is_full = step == :fill }
    is_move = take_step(tab, step)
    warnings = take_warnings(tab)
    if not is_move or not is_full {
      expect warnings == 0
    } else if step == :answer and has_warned {
      expect warnings <= 1
    } else {
      expect warnings == Int(not has_warned or tab.count(css(".solved")) == 1)
    }

    if is_move { has_warned = is_full }
  }
}

test "a tab that keeps its game once there's room also keeps an Answer from before that" {
  tab = open_pocket_watch()
  tab.set_storage_full(true)
  for button in ["Answer", "New dial"] { tab.click(button) }
  tab.set_storage_full(false)
  tab.click("Undo")
  tab.reload()
  expect (mark(tab), status(tab)) == ("Answer seen", "That's one way. All 3 shards make 32.")
}
