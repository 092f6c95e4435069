// Which mark a dial gets, in one tab or several.
import test_tabs { BrowserTab, css, open_tab }
import ./playing {
  ask_for, draw, entries, mark, open_pocket_watch, remove_entry, solve_pocket_watch, solved_count,
  stars, tap_at, totals,
}
import ./stored { entry_json, game_json, open_with_kept, store_entry, store_progress, stored_entry }

with test_tabs

test "a dial has no mark until its first crack, hint or Answer" {
  tab = open_pocket_watch()

  // Half a crack is none, and nor is one that's dropped.
  tap_at(tab, 600)
  for key in ["escape", "ctrl+z", "n", "ctrl+z"] { tab.press(key) }
  expect mark(tab) == "" and tab.stored_keys(:local).is_empty()
  (button, wanted) = each(("", "Unfinished"), ("Hint", "Unfinished"), ("Answer", "Answer seen"))
  if button == "" { draw(tab, 600, 2850) } else { tab.click(button) }
  expect mark(tab) == wanted
}

test "an unaided win stays so, through a hint, the answer and a reload" {
  tab = open_pocket_watch()
  solve_pocket_watch(tab)
  expect mark(tab) == "Unaided"
  for button in ["Mend all", "Hint", "Answer"] { tab.click(button) }
  tab.reload()
  expect mark(tab) == "Unaided" and solved_count(tab) == "1 solved at this level"
}

test "the mark gives the furthest hint in any tab, unless the answer was seen in one" {
  set_time_limit(120s)
  (first, second, third) = (open_pocket_watch(), open_pocket_watch(), open_pocket_watch())
  is_answered = each(false, true)
  if is_answered {
    first.click("Answer")
  } else {
    for tab in [first, first, second] { tab.click("Hint") }
  }

  expect stars(third) == 0
  solve_pocket_watch(third)
  for tab in [first, second, third] {
    expect mark(tab) == if is_answered { "Answer seen" } else { "2 hints" }
    expect solved_count(tab) == "{Int(not is_answered)} solved at this level"
  }
}

test "a hint counts though this tab never heard of it" {
  tab = open_pocket_watch()
  store_entry(tab, "pocket-1", entry_json(:unfinished(1), stamp: 5), is_heard: false)
  solve_pocket_watch(tab)
  expect mark(tab) == "1 hint"
}

test "a tab puts back a hint or a win that another wrote over at the same moment" {
  tab = open_pocket_watch()
  is_won = each(false, true)
  if is_won { solve_pocket_watch(tab) } else { tab.click("Hint") }
  store_entry(tab, "pocket-1", entry_json(:unfinished(0), ends: [(0, 1800)], stamp: 5))
  tab.close()
  other = open_pocket_watch()
  solve_pocket_watch(other)
  expect mark(other) == if is_won { "Unaided" } else { "1 hint" }
}

test "a hint that a tab kept from before the logbook counts" {
  tab = open_with_kept("/", game_json("pocket-1", [], hints: 1))
  expect mark(tab) == ""
  solve_pocket_watch(tab)
  expect mark(tab) == "1 hint"
}

test "an answer counts if it's seen in a tab that still has the page from before the logbook" {
  tab = open_pocket_watch()
  draw(tab, 600, 2850)
  store_progress(tab, [], ["pocket-1"], is_heard: false)
  draw(tab, 1200, 2226)
  expect mark(tab) == "Answer seen"
}

test "an entry that can't be read is left out, and spoils no other" {
  tab = open_tab("/?dial=tower-1")
  tab.click("Answer")
  store_entry(tab, "sundial-1", entry_json(:answer_seen))
  store_entry(tab, "pocket-1", each("", "[]", `{"mark":{"won":[-1,0]}}`))
  tab.reload()
  expect mark(tab) == "Answer seen"
  tab.visit("/?dial=pocket-1")
  expect mark(tab) == ""
  draw(tab, 600, 2850)
  expect mark(tab) == "Unfinished" and totals(tab) == "32 62"
}

test "an entry that's saved as removed isn't shown, and a later move is stamped after it" {
  tab = open_pocket_watch()
  tab.click("Hint")
  removal = entry_json(:unfinished(1), stamp: 4_000_000_000_000, is_removed: true)
  store_entry(tab, "pocket-1", removal)
  expect mark(tab) == "" and entries(tab).is_empty()
  expect stored_entry(tab, "pocket-1") == removal
  draw(tab, 600, 2850)
  expect entries(tab) == ["Pocket watch no. 1 Unfinished"]
}

type Deed = crack | other_crack | solve | hint | answer | remove | open | follow_link | reload
type Deeds = List<(Bool, Deed)> where it.size <= 6

// README.md's rules for one dial's entry, with its cracks known by their shards' totals.
data Model { mark: Text = "", furthest_hint: Int = 0, kept: Text = "94" }

fn Model.is_open(self) -> Bool { @mark is "" | "Unfinished" }

fn Model.change(edit self, mark: Str, kept: Str) {
  if @is_open() { (@mark, @kept) = (mark, kept) }
}

fn hints_shown(tab: BrowserTab) -> Int { stars(tab) + Int(tab.is_disabled("Hint")) }

fn take_turn(tab: BrowserTab, deed: Deed, edit model: Model) {
  if deed is :crack | :other_crack | :solve | :hint | :answer and tab.is_enabled("Mend all") {
    if deed is not :hint or tab.count(css(".solved")) == 1 {
      tab.click("Mend all")
      model.change("Unfinished", "94")
    }
  }

  match deed {
    :crack | :other_crack => {
      if deed == :crack { draw(tab, 600, 2850) } else { draw(tab, 0, 1800) }
      model.change("Unfinished", if deed == :crack { "32 62" } else { "35 59" })
    }
    :solve => {
      solve_pocket_watch(tab)
      model.change(["Unaided", "1 hint", "2 hints"][model.furthest_hint], "32 32 32")
    }
    :hint => {
      has_hint_left = tab.is_enabled("Hint")
      tab.press("h")
      model.furthest_hint = max(model.furthest_hint, hints_shown(tab))
      kept = if model.mark == "" { totals(tab) } else { copy model.kept }
      if has_hint_left { model.change("Unfinished", kept) }
    }
    :answer => {
      tab.click("Answer")
      model.change("Answer seen", "94")
    }
    :remove => {
      before = (totals(tab), hints_shown(tab))
      if model.mark == "Unfinished" { remove_entry(tab, "Pocket watch no. 1") }
      model.change("", "94")
      expect (totals(tab), hints_shown(tab)) == before
    }
    :open => {
      own_hints = hints_shown(tab)
      ask_for(tab, "Pocket watch", "1")
      expect totals(tab) == model.kept
      if model.mark == "" { expect hints_shown(tab) == own_hints }
      if model.mark == "Unfinished" { expect hints_shown(tab) == model.furthest_hint }
    }
    :follow_link => {
      for code in ["tower-1", "pocket-1"] { tab.visit("/?dial={code}") }
      expect (totals(tab), hints_shown(tab))
        == if model.mark == "Unfinished" { (model.kept, model.furthest_hint) } else { ("94", 0) }
    }
    :reload => {
      before = (totals(tab), hints_shown(tab), stored_entry(tab, "pocket-1"))
      tab.reload()
      expect (totals(tab), hints_shown(tab), stored_entry(tab, "pocket-1")) == before
    }
  }
}

test "whatever two tabs do to a dial, both agree with a plain model of its entry" (deeds: Deeds) {
  set_time_limit(120s)
  tabs = [open_pocket_watch(), open_pocket_watch()]
  var model = Model {}
  for (is_second, deed) in deeds + [(false, :open), (true, :solve)] {
    take_turn(tabs[Int(is_second)], deed, edit model)
    is_counted = not model.is_open() and model.mark != "Answer seen"
    for tab in tabs {
      expect (mark(tab), solved_count(tab))
        == (model.mark, "{Int(is_counted)} solved at this level")
    }
  }
}
