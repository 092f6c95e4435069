#!/usr/bin/env -S python3 -B
"""Back shows a page from the browser's cache, which may be behind what the tab has played since."""
from support.chromium import browser
from support.playing import TOTALS


def go_back(tab):
    tab.read("history.back()")

    # This mark was left on the page as it went, so it has come from the cache.
    tab.expect("window.wasLeft", True)


with browser() as open_tab:
    # With a link of its own, the cached page keeps its game, and so does a reload.
    tab = open_tab()
    tab.visit("/?dial=pocket-1")
    tab.draw(600, 2850)
    tab.expect_text(TOTALS, "32 62")
    tab.visit("/?dial=tower-1")
    go_back(tab)
    tab.expect_text(TOTALS, "32 62")
    tab.reload()
    tab.expect_text(TOTALS, "32 62")
    tab.close()

    # With no link, it has the tab's latest game.
    tab = open_tab()
    tab.visit("/")
    tab.visit("/?dial=pocket-1")
    tab.draw(600, 2850)
    tab.expect_text(TOTALS, "32 62")
    go_back(tab)
    tab.expect_text(TOTALS, "32 62")
    tab.expect_text("footer .mark", "Unfinished")
    tab.reload()
    tab.expect_text(TOTALS, "32 62")
    tab.close()

    # It doesn't bring back an entry that was removed while it was away.
    tab = open_tab()
    tab.visit("/?dial=pocket-1")
    tab.draw(600, 2850)
    tab.expect_text("footer .mark", "Unfinished")
    tab.visit("/?dial=tower-1")
    for label in ["Logbook", "Remove Pocket watch no. 1"]:
        tab.click(label)
    tab.expect_text("tbody .mark", "")
    go_back(tab)
    tab.expect_text("footer .mark", "")
    tab.reload()
    tab.expect_text(TOTALS, "32 62")
    tab.expect_text("footer .mark", "")
    tab.close()

    # If its own save failed, it doesn't go back to an older one.
    tab = open_tab()
    tab.visit("/?dial=pocket-1")
    tab.expect("sessionStorage.length", 1)
    tab.read("Storage.prototype.setItem = () => { throw new Error('full') }")
    tab.draw(600, 2850)
    tab.expect_text(TOTALS, "32 62")
    tab.visit("/?dial=pocket-1&again")
    go_back(tab)
    tab.draw(1200, 2226)
    tab.expect_text(TOTALS, "32 32 32")
