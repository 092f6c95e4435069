// The dial of the day. A test's clock starts just after 09:00 UTC on 1 March 2027.
import test_tabs { BrowserTab, css, open_blank_tab, open_tab, wait }
import ./playing {
  ask_for, dial_name, draw_all, mark, open_cracked, open_pocket_watch, solve_pocket_watch, streak,
  totals,
}
import ./rules/dealer { Level }
import ./stored { entry_json, store_entry }

with test_tabs

fn is_called_todays(tab: BrowserTab) -> Bool { tab.is_visible("This is today's dial") }

// These are from the I and the V of XIV to before eight, and from the I's of VII to before ten.
const cracks_of_60 = [(1626, 2400), (1090, 3000)]

// These are from the middle of IX to before eight, and from before two to before ten.
const cracks_of_61 = [(1366, 2400), (600, 3000)]

fn open_in(zone: Str) -> BrowserTab {
  tab = open_blank_tab()
  tab.set_time_zone(zone)
  tab.visit("/?dial=pocket-1")
  tab
}

test "today's dial has the player's own day's number, at every level" {
  (zone, number) = each(("Europe/London", 60), ("Pacific/Honolulu", 59))
  tab = open_in(zone)
  expect not is_called_todays(tab)
  for level in Level.all {
    tab.click(level.title)
    tab.click("Today's dial")
    expect dial_name(tab) == "{level.title} no. {number}" and is_called_todays(tab)
  }

  expect tab.stored_keys(:local) == ["progress"]
}

test "today's dial opens as its entry does" {
  tab = open_tab("/?dial=pocket-60")
  expect tab.texts(css(".value")).join(" ") == "6 5 1 7 8 14 9 15 11 10 4 13"
  draw_all(tab, cracks_of_60[..1])
  for button in ["New dial", "Today's dial"] { tab.click(button) }
  expect totals(tab) == "70 35"
}

test "the streak is the days won in a row, ending today or yesterday" {
  set_time_limit(120s)
  tab = open_tab("/?dial=pocket-60")
  expect streak(tab) == "0 days"
  draw_all(tab, cracks_of_60)
  expect totals(tab) == "35 35 35" and streak(tab) == "1 day"
  wait(24h)
  expect streak(tab) == "1 day"
  for button in ["Today's dial", "Hint"] { tab.click(button) }
  draw_all(tab, cracks_of_61)
  expect (totals(tab), mark(tab), streak(tab)) == ("30 30 30", "1 hint", "2 days")

  // This is a minute or so before the end of 3 March.
  wait(38h + 58m)
  expect streak(tab) == "2 days"
  wait(2m)
  expect streak(tab) == "0 days"
}

test "a day isn't won by a dial that was solved early, or after its answer, or is another day's" {
  set_time_limit(120s)
  tab = open_cracked("pocket-60", cracks_of_60)
  is_solved_early = each(true, false)
  if is_solved_early {
    ask_for(tab, "Pocket watch", "61")
    draw_all(tab, cracks_of_61)
  }

  wait(24h)
  tab.click("Today's dial")
  if not is_solved_early { tab.click("Answer") }
  tab.click("Mend all")
  draw_all(tab, cracks_of_61)
  expect totals(tab) == "30 30 30"
  ask_for(tab, "Pocket watch", "1")
  solve_pocket_watch(tab)
  expect streak(tab) == "1 day"
}

test "midnight leaves the dial in play, and the button then gives the new day's" {
  set_time_limit(120s)
  tab = open_blank_tab()
  wait(14h + 59m)
  tab.visit("/")
  tab.click("Today's dial")
  draw_all(tab, cracks_of_60[..1])
  expect is_called_todays(tab)
  wait(2m)
  expect dial_name(tab) == "Pocket watch no. 60" and totals(tab) == "70 35"
  expect not is_called_todays(tab)
  draw_all(tab, cracks_of_60[1..])
  expect mark(tab) == "Unaided" and streak(tab) == "0 days"
  tab.click("Today's dial")
  expect dial_name(tab) == "Pocket watch no. 61" and is_called_todays(tab)
}

test "a win counts for the player's own day" {
  // It's still 28 February in Honolulu.
  tab = open_in("Pacific/Honolulu")
  ask_for(tab, "Pocket watch", "60")
  draw_all(tab, cracks_of_60)
  expect mark(tab) == "Unaided" and streak(tab) == "0 days"
}

fn standing(tab: BrowserTab) -> Text { tab.texts(css(".standing")).join("") }

test "a day's dial that's finished says that it can't win today, and which still can" {
  set_time_limit(120s)
  tab = open_in("Pacific/Honolulu")
  ask_for(tab, "Pocket watch", "60")
  draw_all(tab, cracks_of_60)
  expect standing(tab) == ""
  wait(1h)
  tab.click("Today's dial")
  expect (totals(tab), mark(tab), streak(tab)) == ("35 35 35", "Unaided", "0 days")
  expect standing(tab)
    == "This dial can't win today, but today's mantel clock, station clock or tower clock can."
  for (level, others) in [
    ("Mantel clock", "but today's station clock or tower clock can"),
    ("Station clock", "but today's tower clock can"),
    ("Tower clock", "and none of today's others can"),
  ] {
    ask_for(tab, level, "60")
    expect standing(tab) == ""
    tab.click("Answer")
    expect standing(tab) == "This dial can't win today, {others}." and streak(tab) == "0 days"
  }
}

test "once today is won, each of its dials says so, until midnight" {
  set_time_limit(120s)
  tab = open_pocket_watch()
  tab.click("Today's dial")
  expect standing(tab) == ""
  draw_all(tab, cracks_of_60)
  expect standing(tab) == "Today is won." and streak(tab) == "1 day"
  ask_for(tab, "Tower clock", "60")
  expect standing(tab) == "Today is won."
  tab.click("Answer")
  expect standing(tab) == "Today is won."
  wait(15h)
  expect standing(tab) == ""
  tab.click("Today's dial")
  expect (dial_name(tab), standing(tab), streak(tab)) == ("Tower clock no. 61", "", "1 day")
}

// What may have become of one of today's dials. Today is day 59.
table Fate  | entry: Text                 | is_finished: Bool {
  untouched | ""                          | false
  begun     | entry_json(:unfinished(1))  | false
  removed   | entry_json(:unfinished(0), is_removed: true) | false
  won_today | entry_json(:won(1, 59))     | true
  won_early | entry_json(:won(0, 58))     | true
  won_ahead | entry_json(:won(0, 60))     | true
  solved    | entry_json(:solved_earlier) | true
  answered  | entry_json(:answer_seen)    | true
}

test "whatever became of today's four dials, the page agrees with the streak" (
  fates: (Fate, Fate, Fate, Fate),
  in_play: Level,
) {
  set_time_limit(120s)
  tab = open_tab("/?dial={in_play.name}-60")
  all = [fates.0, fates.1, fates.2, fates.3]
  for i, level in Level.all { store_entry(tab, "{level.name}-60", all[i].entry) }

  (said, is_counted) = (standing(tab), streak(tab) == "1 day")
  is_spent = not is_counted and all[Int(in_play)].is_finished
  expect is_counted == all.has(:won_today) and (said == "Today is won.") == is_counted
  expect said.contains("can't win today") == is_spent
    and said.is_empty() != (is_counted or is_spent)
  expect said.contains("none") == (is_spent and all.all(fate => fate.is_finished))
  for i, level in Level.all {
    expect said.contains(level.name) == (is_spent and not all[i].is_finished)
  }
}
