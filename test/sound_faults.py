#!/usr/bin/env -S python3 -B
"""Whichever part of the browser's audio throws an error, the game carries on silently."""
from pathlib import Path

from support.chromium import browser
from support.playing import TOTALS, solve_pocket_watch

FAULTS = (Path(__file__).parent / "support/audio_faults.js").read_text()
WON = "A clean break! All 3 shards make 32."


def with_fault(use, after=0):
    return f"const failingUse = {use!r}, failingAfter = {after};\n{FAULTS}"


def open_and_win(tab):
    tab.visit("/?dial=pocket-1")
    solve_pocket_watch(tab)
    tab.expect_text(".advice", WON)
    tab.expect_text(".solved-count", "1 solved at this level")


def play(tab):
    """Takes each step that makes or stops a sound, and gives the uses of audio that it led to."""
    open_and_win(tab)
    tab.click("Mend all")
    tab.expect_text(TOTALS, "94")
    tab.click("Answer")
    tab.expect_text(TOTALS, "32 32 32")
    tab.click("Mute")
    tab.expect("document.querySelector('[aria-label=Mute]').ariaPressed", "true")
    tab.expect("document.body.textContent.includes('went wrong')", False)
    tab.expect("loggedErrors", [])
    uses = tab.read("audioUses")
    tab.close()
    return uses


with browser() as open_tab:
    uses = play(open_tab(with_fault("")))

    # There are three snaps of eight tones, and three strokes of five.
    assert uses.count("AudioScheduledSourceNode.start") == 39, uses

    # Each part fails from the start, and then from halfway, which is while the bell is struck.
    for use in sorted(set(uses)):
        for after in {0, uses.count(use) // 2}:
            print(f"{use} fails after {after} uses.", flush=True)
            play(open_tab(with_fault(use, after)))

    # A solved dial doesn't ring again as it comes back.
    tab = open_tab(with_fault(""))
    open_and_win(tab)
    tab.reload()
    tab.expect_text(".advice", WON)
    tab.expect("audioUses", [])

    # Nor does it as it's opened from the logbook.
    for label in ["New dial", "Logbook", "Pocket watch no. 1"]:
        tab.click(label)
    tab.expect_text(".advice", WON)
    tab.expect("audioUses", [])
