import test_tabs { css, open_tab }

with test_tabs

test "a link opens its own dial" {
  tab = open_tab("/?dial=pocket-3")

  // IX V VII III X I XI XII IV XIII VIII II
  expect ["I", "V", "X"].map(letter => tab.count(css("[data-letter={letter}]"))) == [19, 4, 5]
}
