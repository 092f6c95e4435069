import test_tabs { css, open_tab }

with test_tabs

test "a link opens its own dial" {
  tab = open_tab("/?dial=pocket-3")

  // IX V VII III X I XI XII IV XIII VIII II
  expect ["I", "V", "X"].map(letter => tab.count(css("[data-letter={letter}]"))) == [19, 4, 5]
}

test "the answer breaks the dial into shards that each show their sum" {
  tab = open_tab("/?dial=pocket-3")
  expect tab.texts(css(".value")).join(" ") == "9 5 7 3 10 1 11 12 4 13 8 2"
  tab.click("Show the answer")
  expect tab.texts(css(".total")) == ["29", "29", "29"]
  expect tab.texts(css(".label text")).join(" ")
    == "9 + 5 + 5 + 8 + 2 29 2 + 3 + 10 + 1 + 13 29 1 + 11 + 12 + 5 29"
}

test "the goal says what to make, and how much has to come from splitting" {
  tab = open_tab("/?dial=pocket-3")
  expect tab.texts(css(".goal h2")) == ["Make 3 equal shards with 2 cracks"]
  expect tab.texts(css(".goal p")) == [
    "Aim for 29 each. That's 87 in all, but the numerals make 85, so find 2 more by splitting them.",
  ]
}

test "the list has each shard's numerals, and says how far it is from the target" {
  tab = open_tab("/?dial=pocket-3")
  expect tab.texts(css(".ledger header span")) == ["1 of 3 shards", "2 cracks left"]
  expect tab.texts(css(".ledger .verdict")) == ["56 over"]
  tab.click("Show the answer")
  expect tab.texts(css(".ledger header span"))
    == ["3 of 3 shards · 2 gained by splitting", "0 cracks left"]
  expect tab.texts(css(".ledger .numerals"))
    == ["IX + V + V + VIII + II", "II + III + X + I + XIII", "I + XI + XII + V"]
  expect tab.texts(css(".ledger .verdict")) == ["exact", "exact", "exact"]
}
