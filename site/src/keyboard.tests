import test_tabs { BrowserTab, css, open_tab }
import ./player { Stride, begin_game, take_step }
import ./playing {
  cracks_left, dial_name, dotted_lines, draw, open_pocket_watch, point_at, stars, status, tap_at,
  totals,
}

with test_tabs

fn whereabouts(tab: BrowserTab) -> Text { tab.texts(css(".whereabouts")).join("") }

fn strike_at(tab: BrowserTab, place: Str) {
  for _ in 0..30 {
    if whereabouts(tab) == place { break }
    tab.press_in(css(".clock"), "right")
  }

  expect whereabouts(tab) == place
  tab.press("enter")
}

test "the arrow keys go round the gaps, both ways" {
  tab = open_pocket_watch()
  tab.press_in(css(".clock"), "right")
  expect whereabouts(tab) == "Between X and IX"
  tab.press("right")
  expect whereabouts(tab) == "Splitting IX into I and X"
  for _ in 0..2 { tab.press("left") }
  expect whereabouts(tab) == "Between III and X"
}

test "a dial can be solved with keys alone, even after a wrong crack" {
  tab = open_pocket_watch()
  strike_at(tab, "Between V and VI")
  strike_at(tab, "Splitting XV into X and V")
  strike_at(tab, "Between I and XII")
  strike_at(tab, "Between XIII and XIV")
  expect cracks_left(tab) == "0 cracks left" and totals(tab) == "32 35 27"
  tab.press("enter")
  strike_at(tab, "Splitting XIV into XI and V")
  expect status(tab) == "A clean break! All 3 shards make 32."
}

test "Escape drops a crack, Delete mends one, and the shortcuts undo and redo that" {
  tab = open_pocket_watch()
  strike_at(tab, "Between X and IX")
  tab.press("right")
  expect totals(tab) == "1 95"
  tab.press("escape")
  expect totals(tab) == "94"
  tab.press("enter")
  strike_at(tab, "Between V and VI")
  tab.press("delete")
  expect totals(tab) == "94"
  tab.press("ctrl+z")
  expect totals(tab) == "81 15"
  tab.press("ctrl+shift+z")
  expect totals(tab) == "94"
}

test "Delete mends the crack that's been picked up, and not one that its end is passing" {
  tab = open_pocket_watch()
  strike_at(tab, "Between V and VI")
  strike_at(tab, "Splitting XV into X and V")
  strike_at(tab, "Between I and XII")
  strike_at(tab, "Splitting VI into V and I")
  tab.press("enter")
  for key in ["left", "delete"] { tab.press(key) }
  expect totals(tab) == "32 62"
}

test "Enter draws no crack while its loose end is in the middle of the face" {
  tab = open_pocket_watch()
  tap_at(tab, 1800)
  point_at(tab, 0, radius: 50.0)
  tab.press("enter")
  expect totals(tab) == "94"
}

test "wherever the crack in hand is, Enter keeps what's shown, and Delete mends just that crack" {
  set_time_limit(120s)
  tab = open_pocket_watch()
  draw(tab, 600, 2850)

  // It's a new crack from 1200, or an old one that's picked up by its other end.
  is_moving = each(false, true)
  if is_moving { draw(tab, 1200, 2100) }
  tap_at(tab, if is_moving { 2100 } else { 1200 })

  // Its loose end is at its own start, the other crack's end, a free gap or the middle.
  (tick, radius) = each((1200, 420.0), (600, 420.0), (1800, 420.0), (0, 50.0))
  point_at(tab, tick, radius: radius)
  (key, expected) = each(("enter", totals(tab)), ("delete", Text("32 62")))
  tab.press(key)
  expect totals(tab) == expected and tab.count(css(".aiming")) == 0
}

test "the hint key stops when the hints run out" {
  tab = open_pocket_watch()
  for _ in 0..4 { tab.press("h") }
  expect dotted_lines(tab) == 1
}

test "holding the hint key takes one hint" {
  tab = open_pocket_watch()
  tab.key_down("h")
  tab.key_repeat("h")
  expect stars(tab) == 1 and dotted_lines(tab) == 0
}

test "a key that's held acts once, unless it's an arrow, Undo or Redo" {
  tab = open_tab("/?dial=tower-1")
  tab.click("Mute")

  // These are two cracks that share the end where the cursor stops.
  for key in [
    "enter", "left", "left", "enter", "enter", "left", "left", "enter", "right", "right",
  ] {
    tab.press_in(css(".clock"), key)
  }

  expect cracks_left(tab) == "2 cracks left"
  shortcuts = commands.filter(command => command.id is not :undo | :redo).map(it => Text(it.keys))
  keys = shortcuts + ["enter", "space", "delete", "backspace"]
  tab.focus(each(css(".clock"), Text("Hint"), Text("New dial")))
  key = keys[each(0..keys.size)]
  tab.key_down(key)
  after_one = (tab.screen(), dotted_lines(tab))
  tab.key_repeat(key)
  expect (tab.screen(), dotted_lines(tab)) == after_one
}

test "an arrow that's held goes on round the dial" {
  tab = open_pocket_watch()
  tab.focus(css(".clock"))
  tab.key_down("right")
  tab.key_repeat("right")
  expect whereabouts(tab) == "Splitting IX into I and X"
}

test "the help opens and closes, and shortcuts don't reach the dial behind it" {
  tab = open_pocket_watch()
  tab.press("?")
  tab.press("n")
  tab.click("Get cracking")
  expect tab.count(css("dialog")) == 0
  expect dial_name(tab) == "Pocket watch no. 1"
  tab.press("n")
  expect dial_name(tab) != "Pocket watch no. 1"
}

type Step =
  | loose_crack
  | strike
  | walk
  | delete
  | escape
  | undo
  | redo
  | hint_key
  | answer
  | new_dial_key

type Steps = List<(Step, Stride)> where it.size <= 14

// A reader of its own, for a line of the list such as "IX + V".
fn added_up(line: Str) -> Int {
  var rest: Text = line, total = 0
  for (letters, worth) in [
    ("XL", 40), ("IX", 9), ("IV", 4), ("L", 50), ("X", 10), ("V", 5), ("I", 1),
  ] {
    shorter = rest.replace(letters, "")
    total += worth * (rest.size - shorter.size) / letters.size
    rest = shorter
  }

  total
}

// The tested claims in aiming.stet are checked after each key, too.
test "in any game, the list has every letter, adds up, and shows a win just when there is one" (
  steps: Steps,
) {
  set_time_limit(120s)
  tab = begin_game()
  var letter_counts = Map<Text, Int>()
  letter_counts[dial_name(tab)] = 26
  for (step, stride) in steps {
    take_step(tab, step.name, stride)
    lines = tab.texts(css(".ledger .numerals"))
    amounts = lines.map(line => "{added_up(line)}")
    expect tab.texts(css(".ledger .amount")) == amounts

    // A dial has a notch for each letter, until it's solved.
    if tab.count(css(".solved")) == 0 { letter_counts[dial_name(tab)] = tab.count(css(".notch")) }
    expect lines.join("").replace(" + ", "").size == letter_counts.get(dial_name(tab))
    is_even = amounts.size == 3 and Set.of(amounts).size == 1
    expect tab.count(css(".solved")) == Int(is_even and tab.count(css(".aiming")) == 0)
  }
}
