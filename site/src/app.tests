import test_tabs { css, open_tab }

with test_tabs

test "a link opens its own dial" {
  tab = open_tab("/?dial=pocket-3")

  // IX V VII III X I XI XII IV XIII VIII II
  expect ["I", "V", "X"].map(letter => tab.count(css("[data-letter={letter}]"))) == [19, 4, 5]
}

test "the answer breaks the dial into shards that each show their sum" {
  tab = open_tab("/?dial=pocket-3")
  expect tab.texts(css(".value")).join(" ") == "9 5 7 3 10 1 11 12 4 13 8 2"
  tab.click("Show the answer")
  expect tab.texts(css(".total")) == ["29", "29", "29"]
  expect tab.texts(css(".label text")).join(" ")
    == "9 + 5 + 5 + 8 + 2 29 2 + 3 + 10 + 1 + 13 29 1 + 11 + 12 + 5 29"
}
