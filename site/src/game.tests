import test_tabs { BrowserTab, css }
import ./player { Stride, begin_game, take_step }
import ./playing { dial_name, dotted_lines, draw, open_pocket_watch, solved_count, stars, totals }

with test_tabs

test "Undo brings back a dial that was left by mistake, with its cracks and hints" {
  tab = open_pocket_watch()
  draw(tab, 600, 2850)
  for key in ["h", "n", "ctrl+z"] { tab.press(key) }
  expect dial_name(tab) == "Pocket watch no. 1"
  expect totals(tab) == "32 62" and stars(tab) == 1
}

type Change = crack | delete | mend_all | answer | new_dial | choose_level
type Changes = List<(Change, Stride)> where it.size <= 6

// The dial's name, and the outline of each shard.
fn position(tab: BrowserTab) -> Text {
  outlines = List.filled_by(tab.count(css(".shard")), tint => {
    tab.attribute(css(".shard[data-tint='{tint}'] .enamel"), "d") else panic("it's a path")
  })

  "{dial_name(tab)}: {outlines.join(" ")}"
}

test "whatever a player does, Undo goes back through all of it, and Redo returns" (
  changes: Changes,
) {
  set_time_limit(120s)
  tab = begin_game()
  var positions: List<Text> = [position(tab)]
  for (change, stride) in changes {
    take_step(tab, change.name, stride)
    if position(tab) != positions.last() { positions.push(position(tab)) }
  }

  for earlier in reverse positions[..positions.size - 1] {
    tab.press("ctrl+z")
    expect position(tab) == earlier
  }

  expect tab.is_disabled("Undo")
  for later in positions[1..] {
    tab.press("ctrl+shift+z")
    expect position(tab) == later
  }
}

type Step = crack | delete | mend_all | answer | new_dial | choose_level | hint_key | undo | redo
type Steps = List<(Step, Stride)> where it.size <= 5

// All that a reload has to leave as it was.
fn game_shown(tab: BrowserTab) -> (Text, Int, Int, Bool, Text) {
  (position(tab), stars(tab), dotted_lines(tab), tab.is_enabled("Hint"), solved_count(tab))
}

test "whatever a player does, a reload changes no dial, crack, hint or count" (steps: Steps) {
  set_time_limit(120s)
  tab = begin_game()
  for (step, stride) in steps { take_step(tab, step.name, stride) }

  before = game_shown(tab)
  for _ in 0..2 {
    tab.reload()
    expect game_shown(tab) == before
  }
}
