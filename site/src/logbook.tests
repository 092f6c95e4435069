// Which mark a dial gets, in one tab or several.
import test_tabs { BrowserTab, css, open_blank_tab, open_tab }
import ./playing { draw, mark, open_pocket_watch, solve_pocket_watch, solved_count, tap_at, totals }

with test_tabs

test "a dial has no mark until its first crack, hint or Answer" {
  tab = open_pocket_watch()

  // Half a crack is none, and nor is one that's dropped.
  tap_at(tab, 600)
  for key in ["escape", "ctrl+z", "n", "ctrl+z"] { tab.press(key) }
  expect mark(tab) == "" and tab.stored_keys(:local).is_empty()
  (button, wanted) = each(("", "Unfinished"), ("Hint", "Unfinished"), ("Answer", "Answer seen"))
  if button == "" { draw(tab, 600, 2850) } else { tab.click(button) }
  expect mark(tab) == wanted
}

test "an unaided win stays so, through a hint, the answer and a reload" {
  tab = open_pocket_watch()
  solve_pocket_watch(tab)
  expect mark(tab) == "Unaided"
  for button in ["Mend all", "Hint", "Answer"] { tab.click(button) }
  tab.reload()
  expect mark(tab) == "Unaided" and solved_count(tab) == "1 solved at this level"
}

test "the mark gives the furthest hint in any tab, unless the answer was seen in one" {
  set_time_limit(120s)
  (first, second) = (open_pocket_watch(), open_pocket_watch())
  is_answered = each(false, true)
  if is_answered {
    first.click("Answer")
  } else {
    for tab in [first, first, second] { tab.click("Hint") }
  }

  third = open_pocket_watch()
  expect third.count(css(".split")) == 0
  solve_pocket_watch(third)
  for tab in [first, second, third] {
    expect mark(tab) == if is_answered { "Answer seen" } else { "2 hints" }
    expect solved_count(tab) == "{Int(not is_answered)} solved at this level"
  }
}

test "a hint counts though this tab never heard of it" {
  tab = open_pocket_watch()
  tab.store(:local, "logbook/pocket-1", `{"mark":{"unfinished":1},"stamp":5}`, is_heard: false)
  solve_pocket_watch(tab)
  expect mark(tab) == "1 hint"
}

test "a tab puts back a hint or a win that another wrote over at the same moment" {
  tab = open_pocket_watch()
  is_won = each(false, true)
  if is_won { solve_pocket_watch(tab) } else { tab.click("Hint") }
  tab.store(:local, "logbook/pocket-1", `{"mark":{"unfinished":0},"ends":[[0,1800]],"stamp":5}`)
  tab.close()
  other = open_pocket_watch()
  solve_pocket_watch(other)
  expect mark(other) == if is_won { "Unaided" } else { "1 hint" }
}

test "a hint that a tab kept from before the logbook counts" {
  tab = open_blank_tab()
  tab.store(
    :session,
    "game",
    `{"ticket":{"level":"pocket","serial":1},"cracks":[],"hints_taken":1}`,
  )
  tab.visit("/")
  expect mark(tab) == ""
  solve_pocket_watch(tab)
  expect mark(tab) == "1 hint"
}

test "an answer counts if it's seen in a tab that still has the page from before the logbook" {
  tab = open_pocket_watch()
  draw(tab, 600, 2850)
  tab.store(:local, "progress", `{"answered":[{"level":"pocket","serial":1}]}`, is_heard: false)
  draw(tab, 1200, 2226)
  expect mark(tab) == "Answer seen"
}

test "a win that can't be saved says so, counts for this visit, and is saved with a later move" {
  tab = open_pocket_watch()
  tab.set_storage_full(true)
  solve_pocket_watch(tab)
  expect mark(tab) == "Unaided" and tab.is_visible("This browser couldn't save that win.")
  tab.set_storage_full(false)
  for button in ["New dial", "Hint"] { tab.click(button) }
  expect mark(open_pocket_watch()) == "Unaided"
}

test "an entry that can't be read is left out, and spoils no other" {
  tab = open_tab("/?dial=tower-1")
  tab.click("Answer")
  tab.store(:local, "logbook/sundial-1", `{"mark":"answer_seen"}`)
  tab.store(:local, "logbook/pocket-1", each("", "[]", `{"mark":{"won":[-1,0]}}`))
  tab.reload()
  expect mark(tab) == "Answer seen"
  tab.visit("/?dial=pocket-1")
  expect mark(tab) == ""
  draw(tab, 600, 2850)
  expect mark(tab) == "Unfinished" and totals(tab) == "32 62"
}
