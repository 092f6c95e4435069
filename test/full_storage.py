#!/usr/bin/env -S python3 -B
"""Local storage is full, while the tab can still keep its own game."""
from support.chromium import browser

FILL = """
    for (let size = 1 << 22, text = ''; size >= 1; size >>= 1)
        try { for (;;) text = localStorage.filler = text + 'x'.repeat(size) } catch {}"""
FREE = "localStorage.removeItem('filler')"
WARNINGS = """document.body.textContent.split("couldn't").length - 1"""


def solve(tab):
    tab.draw(600, 2850)
    tab.expect_text(".ledger .amount", "32 62")
    tab.draw(1200, 2226)
    tab.expect_text(".ledger .amount", "32 32 32")


def expect_answer_seen(tab):
    tab.expect_text("footer .mark", "Answer seen")
    tab.expect_text(".advice", "That's one way. All 3 shards make 32.")
    tab.expect_text(".solved-count", "0 solved at this level")


with browser() as open_tab:
    tab = open_tab()
    tab.visit("/?dial=pocket-1")
    tab.read(FILL)
    tab.click("Hint")
    tab.expect(WARNINGS, 1)
    tab.expect(WARNINGS, 0)
    tab.draw(600, 2850)
    tab.expect_text(".ledger .amount", "32 62")
    assert tab.read(WARNINGS) == 0
    tab.click("Answer")
    tab.expect(WARNINGS, 1)
    tab.reload()
    expect_answer_seen(tab)
    tab.read(FREE)
    tab.click("Mend all")
    solve(tab)
    expect_answer_seen(tab)
    other = open_tab(beside=tab)
    other.visit("/?dial=pocket-1")
    solve(other)
    expect_answer_seen(other)
    for done in [tab, other]:
        done.close()
