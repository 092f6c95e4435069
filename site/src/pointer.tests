import test_tabs { css, open_tab }
import ./playing {
  cracks_left, draw, open_pocket_watch, point_at, press_at, status, tap_at, totals,
}

with test_tabs

test "two drags solve a pocket watch" {
  tab = open_pocket_watch()
  draw(tab, 600, 2850)
  expect totals(tab) == "32 62" and cracks_left(tab) == "1 crack left"
  expect tab.texts(css(".on-target .total")) == ["32"]
  draw(tab, 2226, 1200)
  expect status(tab) == "A clean break! All 3 shards make 32."
  draw(tab, 0, 1800)
  expect totals(tab) == "32 32 32" and status(tab).starts_with("A clean break!")
}

test "two taps draw a crack, which turns IX into an I and an X" {
  tab = open_pocket_watch()
  tap_at(tab, 134)
  expect status(tab) == "Now choose where on the rim the crack ends."
  tap_at(tab, 600)
  expect tab.texts(css(".ledger .numerals"))[1] == "X + V"
  expect totals(tab) == "81 15"
  expect tab.texts(css(".ledger .verdict")) == ["49 over", "17 short"]
}

test "a crack that's aimed at a letter passes beside it" {
  tab = open_pocket_watch()
  draw(tab, 440, 1060)
  expect tab.texts(css(".ledger .numerals"))[1] == "V + VI + I"
}

test "the totals follow the crack while it's aimed, but it only counts once it's let go" {
  tab = open_pocket_watch()
  draw(tab, 600, 2850)
  press_at(tab, 1200)
  point_at(tab, 2100)
  expect totals(tab) == "32 35 27"
  point_at(tab, 2226)
  expect totals(tab) == "32 32 32" and cracks_left(tab) == "1 crack left"
  expect status(tab) == "Now choose where on the rim the crack ends."
}

test "a crack has to start and end at the rim" {
  tab = open_pocket_watch()
  tap_at(tab, 0, radius: 100.0)
  expect status(tab).starts_with("A crack starts at the rim.")
  press_at(tab, 300)
  point_at(tab, 1800)
  point_at(tab, 1800, radius: 100.0)
  tab.pointer_up()
  expect status(tab).starts_with("A crack has to reach the rim again.")
  expect totals(tab) == "94"
}

test "a tap that wobbles toward the next gap is still a tap" {
  tab = open_pocket_watch()
  press_at(tab, 3140)
  point_at(tab, 3160)
  tab.pointer_up()
  expect totals(tab) == "94" and status(tab) == "Now choose where on the rim the crack ends."
}

test "tapping one gap twice costs nothing" {
  tab = open_pocket_watch()
  tap_at(tab, 300)
  tap_at(tab, 300)
  expect cracks_left(tab) == "2 cracks left" and status(tab).starts_with("Drag across")
}

test "the same crack can't be drawn twice, and nor can one too many" {
  tab = open_pocket_watch()
  draw(tab, 0, 1800)
  draw(tab, 1800, 0)
  expect status(tab) == "There's a crack there already." and cracks_left(tab) == "1 crack left"
  draw(tab, 900, 2700)
  expect status(tab).starts_with("That's 4 shards, and you need 3.")
  draw(tab, 450, 1350)
  expect status(tab).starts_with("You have no cracks left.") and totals(tab) == "20 15 31 28"
}

test "a crack that would leave a blank chip is shown as refused, and isn't drawn" {
  tab = open_tab("/?dial=station-2")
  draw(tab, 0, 1800)
  draw(tab, 600, 2400)
  press_at(tab, 0)
  point_at(tab, 600)
  expect tab.count(css(".refused")) == 1
  tab.pointer_up()
  expect status(tab).starts_with("That would knock out a blank chip.")
  expect totals(tab) == "32 64 25 37" and cracks_left(tab) == "1 crack left"
}

test "a second finger is ignored, and an interrupted touch draws nothing" {
  tab = open_pocket_watch()
  clock = css(".clock")
  tab.finger_down(clock, -110.0, -410.0)
  tab.finger_move(clock, 110.0, 410.0)
  tab.finger_down(clock, 410.0, -110.0, finger: 2)
  tab.finger_up(finger: 2)
  expect totals(tab) == "35 59" and cracks_left(tab) == "2 cracks left"
  tab.cancel_touch()
  expect totals(tab) == "94"
  tab.finger_down(clock, -110.0, -410.0)
  tab.finger_move(clock, 110.0, 410.0)
  tab.finger_up()
  expect totals(tab) == "35 59" and cracks_left(tab) == "1 crack left"
}

test "dragging a pin moves that end of its crack" {
  tab = open_pocket_watch()
  draw(tab, 900, 2850)
  expect totals(tab) == "38 56"
  press_at(tab, 900, radius: 548.0)
  point_at(tab, 600)
  tab.pointer_up()
  expect totals(tab) == "32 62" and cracks_left(tab) == "1 crack left"
}

test "a press on the face beside a pin starts another crack from the same gap" {
  tab = open_pocket_watch()
  draw(tab, 900, 2850)
  draw(tab, 900, 1800)
  expect totals(tab) == "38 15 41"
}

test "a drag from a hint's star starts a crack there, though a pin is at the next gap" {
  tab = open_pocket_watch()
  draw(tab, 600, 2274)
  tab.click("Hint")
  press_at(tab, 2226, radius: 505.0)
  point_at(tab, 1200)
  tab.pointer_up()
  expect cracks_left(tab) == "0 cracks left"
}

test "with no cracks left, a press near an end picks it up" {
  tab = open_pocket_watch()
  draw(tab, 600, 2850)
  draw(tab, 1200, 2100)
  expect status(tab).starts_with("The shards aren't equal yet.")
  draw(tab, 2030, 2226)
  expect totals(tab) == "32 32 32"
}

test "an end that's dropped in the middle mends its crack" {
  tab = open_pocket_watch()
  draw(tab, 900, 2850)
  press_at(tab, 900, radius: 548.0)
  point_at(tab, 900, radius: 50.0)
  tab.pointer_up()
  expect totals(tab) == "94" and cracks_left(tab) == "2 cracks left"
}

test "a move that's refused, or that goes nowhere, leaves the crack and adds no step to undo" {
  tab = open_pocket_watch()
  draw(tab, 900, 2850)
  draw(tab, 900, 1800)
  draw(tab, 1800, 2850)
  expect status(tab) == "There's a crack there already." and totals(tab) == "38 15 41"
  tap_at(tab, 2850)
  tap_at(tab, 2850)
  tab.click("Undo")
  expect totals(tab) == "38 56"
}

test "while a move would be refused, the shards are shown without its crack" {
  tab = open_pocket_watch()
  draw(tab, 900, 2850)
  draw(tab, 900, 1800)
  press_at(tab, 1800)
  point_at(tab, 2850)
  expect tab.count(css(".refused")) == 1 and totals(tab) == "38 56"
}
