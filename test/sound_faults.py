#!/usr/bin/env -S python3 -B
"""When the browser's audio throws an error, the game carries on silently."""
from support.chromium import browser

THROW = "function () { throw new Error('no audio') }"


def solve_pocket_watch(tab):
    tab.visit("/?dial=pocket-1")
    tab.draw(600, 2850)
    tab.expect_text(".ledger .amount", "32 62")
    tab.draw(1200, 2226)
    tab.expect_text(".advice", "A clean break! All 3 shards make 32.")
    tab.expect_text(".solved-count", "1 solved at this level")


with browser() as open_tab:
    for broken in ["window.AudioContext", "AudioScheduledSourceNode.prototype.start"]:
        tab = open_tab(f"{broken} = {THROW}")
        solve_pocket_watch(tab)
        tab.close()
