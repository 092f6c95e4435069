// What a browser has saved, for the tests that set it up by hand. The text is spelled out here, and
// not made by the game's own code, so that they notice if older data stops opening.
import test_tabs { BrowserTab, open_blank_tab }
import ./rules/entry { Mark }

pub fn entry_json(
  mark: Mark,
  ends: [(Int, Int)] = [],
  stamp: Int = 0,
  is_removed: Bool = false,
) -> Text {
  var fields: List<(Text, Text)> = [("mark", mark_json(mark))]
  if not ends.is_empty() {
    fields.push(("ends", array(ends.map(((from, to)) => "[{from},{to}]"))))
  }

  if stamp != 0 { fields.push(("stamp", "{stamp}")) }
  if is_removed { fields.push(("is_removed", "true")) }
  object(fields)
}

fn mark_json(mark: Mark) -> Text {
  match mark {
    :unfinished(hints) => object([("unfinished", "{hints}")])
    :won(hints, day) => object([("won", "[{hints},{day}]")])
    :solved_earlier => `"solved_earlier"`
    :answer_seen => `"answer_seen"`
  }
}

// `code` is a dial's, such as "pocket-1".
pub fn store_entry(tab: BrowserTab, code: Str, json: Str, is_heard: Bool = true) {
  tab.store(:local, "logbook/{code}", json, is_heard: is_heard)
}

pub fn stored_entry(tab: BrowserTab, code: Str) -> Text? { tab.stored(:local, "logbook/{code}") }

pub fn game_json(code: Str, cracks: [(Int, Int)], hints: Int = 0) -> Text {
  drawn = cracks.map(((from, to)) => object([("from", "{from}"), ("to", "{to}")]))
  object([("ticket", ticket_json(code)), ("cracks", array(drawn)), ("hints_taken", "{hints}")])
}

pub fn store_game(tab: BrowserTab, json: Str) { tab.store(:session, "game", json) }

// A tab that has kept this game, and then goes to `address`.
pub fn open_with_kept(address: Str, json: Str) -> BrowserTab {
  tab = open_blank_tab()
  store_game(tab, json)
  tab.visit(address)
  tab
}

// As a page from before the logbook saved the dials that were solved and answered.
pub fn store_progress(tab: BrowserTab, solved: [Text], answered: [Text], is_heard: Bool = true) {
  lists = [("solved", solved), ("answered", answered)]
  json = object(lists.map(((name, codes)) => (Text(name), array(codes.map(ticket_json)))))
  tab.store(:local, "progress", json, is_heard: is_heard)
}

// A browser from before the logbook, with tower clock 1 in play.
pub fn open_with_earlier(solved: [Text], answered: [Text]) -> BrowserTab {
  tab = open_blank_tab()
  store_progress(tab, solved, answered)
  tab.visit("/?dial=tower-1")
  tab
}

// A logbook that's open, and lists pocket watches 1, 2 and so on, with these marks.
pub fn open_logbook_of(marks: [Mark]) -> BrowserTab {
  tab = open_blank_tab()
  for i, mark in marks {
    store_entry(tab, "pocket-{i + 1}", entry_json(mark, ends: [(0, 1800)], stamp: 100 - i))
  }

  tab.visit("/?dial=tower-1")
  tab.click("Logbook")
  tab
}

fn ticket_json(code: Str) -> Text { `{"level":"` + code.replace("-", `","serial":`) + "}" }

fn array(items: [Text]) -> Text { "[{items.join(",")}]" }

fn object(fields: [(Text, Text)]) -> Text {
  "\{" + fields.map(((name, value)) => `"` + name + `":` + value).join(",") + "}"
}

test "entries and kept games are spelled as browsers have them" {
  expect entry_json(:won(1, 59), ends: [(0, 300), (600, 900)], stamp: 5)
    == `{"mark":{"won":[1,59]},"ends":[[0,300],[600,900]],"stamp":5}`
  expect entry_json(:unfinished(0), is_removed: true)
    == `{"mark":{"unfinished":0},"is_removed":true}`
  expect game_json("tower-1", [(0, 300)], hints: 2)
    == `{"ticket":{"level":"tower","serial":1},"cracks":[{"from":0,"to":300}],"hints_taken":2}`
}
