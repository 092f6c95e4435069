// These read the drawing back. Tick 0 is at -15°, and ten ticks make a degree.
import test_tabs { BrowserTab, css, open_tab }
import ../playing { draw, open_cracked, open_pocket_watch, point_at, press_at, totals }

with test_tabs

fn read(tab: BrowserTab, selector: Str, name: Str) -> Text {
  tab.attribute(css(selector), name) else ""
}

fn count_at(tab: BrowserTab, selector: Str, degrees: Str) -> Int {
  tab.count(css("{selector}[transform='rotate({degrees})']"))
}

test "there's a notch for each gap, and a pin for each end of a crack" {
  tab = open_pocket_watch()
  expect tab.count(css(".notch")) == 26 and tab.count(css(".pin")) == 0

  // These are before IX, inside it and after it.
  expect ["-15", "-1.6", "15"].all(degrees => count_at(tab, ".notch", degrees) == 1)
  draw(tab, 0, 1800)
  expect tab.count(css(".pin")) == 2
  expect count_at(tab, ".pin", "-15") == 1 and count_at(tab, ".pin", "165") == 1
}

test "each shard has its own half of the rim and its own letters, and drifts its own way" {
  tab = open_pocket_watch()
  draw(tab, 0, 1800)
  (right, left) = (".shard[data-tint='0']", ".shard[data-tint='1']")

  // The rim at 75° belongs to the right half, and the rim at 255° to the left.
  (east, west) = ("L483.0 -129.4L", "L-483.0 129.4L")
  expect read(tab, "{right} .enamel", "d").contains(east)
  expect not read(tab, "{right} .enamel", "d").contains(west)
  expect read(tab, "{left} .enamel", "d").contains(west)
  expect tab.count(css("{right} .letter")) == 11 and tab.count(css("{left} .letter")) == 15
  expect read(tab, ".drifting:has({right})", "style").contains("6px -2px")
  expect read(tab, ".drifting:has({left})", "style").contains("-6px 2px")
}

test "a shard that's too thin to write on has its sum on a tag" {
  tab = open_pocket_watch()

  // This takes the I of VI, and the I that stands next to it.
  draw(tab, 766, 1200)
  expect tab.texts(css(".tag text")) == ["1 + 1 = 2"] and tab.count(css(".string")) == 0
}

test "a tag is drawn over the notches, the pins and the hints" {
  tab = open_tab("/?dial=tower-9999")

  // This takes the II, whose notch is in the middle of the shard's rim.
  draw(tab, 0, 300)
  tab.click("Hint")
  expect tab.texts(css(".tag text")) == ["2"]
  guide = each(".notch", ".pin", ".split")
  expect tab.count(css("{guide} ~ :has(.tag)")) == 1 and tab.count(css(":has(.tag) ~ {guide}")) == 0
}

test "while a crack is aimed, a tag leaves its shard's letters and notches in sight" {
  tab = open_tab("/?dial=tower-9999")
  tab.set_reduced_motion(true)
  press_at(tab, 0)
  point_at(tab, 300)
  tag = tab.bounding_box(css(".tag"))
  expect not tab.bounding_boxes(css(".notch, .letter")).any(box => box.overlaps(tag))
}

fn are_two_tags_clear(tab: BrowserTab, width: Int) -> Bool {
  tab.resize(width, 800)
  [one, other] = tab.bounding_boxes(css(".tag text")) else return false
  not one.overlaps(other)
    and tab.count(css(".label:has(.tag) .string")) == 2
    and tab.bounding_boxes(css(".tag")).all(box => 0.0 <= box.x <= F64(width) - box.width)
}

test "on tower clock 694, the tags of two thin shards can both be read whole" {
  tab = open_cracked("tower-694", [(1130, 2174), (2100, 3510), (2222, 3462)], is_still: true)
  expect totals(tab) == "83 64 160 2 1" and tab.texts(css(".tag text")) == ["1 + 1 = 2", "1"]
  expect are_two_tags_clear(tab, each(1280, 320))
}

test "on tower clock 7175, the tag of an L doesn't cover that of the shard round it" {
  tab = open_cracked("tower-7175", [(3106, 3178), (3000, 3226)], is_still: true)
  expect totals(tab) == "293 11 50" and tab.texts(css(".tag text")) == ["10 + 1 = 11", "50"]
  expect are_two_tags_clear(tab, each(1280, 320))
}

test "Undo lays a hanging tag back on its rim, and Redo hangs both again" {
  tab = open_cracked("tower-7175", [(3106, 3178), (3000, 3226)], is_still: true)
  tab.click("Undo")
  expect totals(tab) == "304 50" and tab.texts(css(".tag text")) == ["50"]
  expect tab.count(css(".string")) == 0

  // The rim at tick 3142 is at (-418, -234), and the tag lies along it.
  expect read(tab, ".tag", "transform") == "translate(-418 -234) rotate(299)"
  tab.click("Redo")
  expect tab.texts(css(".tag text")) == ["10 + 1 = 11", "50"]
  expect tab.count(css(".string")) == 2 and tab.count(css(".label:has(.tag):has(.string)")) == 2
}
