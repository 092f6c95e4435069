#!/usr/bin/env -S python3 -B
"""Local storage is full, while the tab can still keep its own game."""
import itertools

from support.chromium import browser
from support.playing import TOTALS, fill_storage, free_storage, solve_pocket_watch

REFUSE_EVERY_WRITE = """
    const setItem = Storage.prototype.setItem;
    Storage.prototype.setItem = function (key, value) {
        if (this === localStorage) throw new DOMException('Full', 'QuotaExceededError');
        setItem.call(this, key, value);
    }"""
WARNINGS = """document.body.textContent.split("couldn't").length - 1"""


def expect_answer_seen(tab):
    tab.expect_text("footer .mark", "Answer seen")
    tab.expect_text(".advice", "That's one way. All 3 shards make 32.")
    tab.expect_text(".solved-count", "0 solved at this level")


def expect_entries(tab, names):
    tab.click("Logbook")
    tab.expect("!!document.querySelector('dialog[open]')", True)
    tab.expect_text(".row-link", names)
    tab.click("Close")


with browser() as open_tab:
    tab = open_tab()
    tab.visit("/?dial=pocket-1")
    fill_storage(tab)
    tab.click("Hint")
    tab.expect(WARNINGS, 1)
    tab.expect(WARNINGS, 0)
    tab.draw(600, 2850)
    tab.expect_text(TOTALS, "32 62")
    assert tab.read(WARNINGS) == 0
    tab.click("Answer")
    tab.expect(WARNINGS, 1)
    tab.reload()
    expect_answer_seen(tab)
    free_storage(tab)
    tab.click("Mend all")
    solve_pocket_watch(tab)
    expect_answer_seen(tab)
    other = open_tab(beside=tab)
    other.visit("/?dial=pocket-1")
    solve_pocket_watch(other)
    expect_answer_seen(other)
    for done in [tab, other]:
        done.close()

    # Whatever came before an Answer that wasn't saved, and wherever the tab goes after it, the tab
    # knows of it, and its next move with room tells every other.
    for earlier, journey in itertools.product(["untouched", "begun", "won"], [
        ["reload"],
        ["reload", "Mend all", "reload", "Hint"],
        ["New dial", "reload"],
        ["/?dial=tower-1", "Hint", "/?dial=pocket-1"],
    ]):
        print(earlier, journey, flush=True)
        mark = "Unaided" if earlier == "won" else "Answer seen"
        tab = open_tab()
        tab.visit("/?dial=pocket-1")
        if earlier == "begun":
            tab.draw(0, 1800)
        elif earlier == "won":
            solve_pocket_watch(tab)
            tab.click("Mend all")
        fill_storage(tab)
        tab.click("Answer")
        for step in journey:
            if step == "reload":
                tab.reload()
            elif step.startswith("/"):
                tab.visit(step)
            else:
                tab.click(step)
        tab.click("Logbook")
        tab.expect_text("tr:has(#open-pocket-1) .mark", mark)
        tab.click("Close")
        free_storage(tab)
        for label in ["Mantel clock", "Hint"]:
            tab.click(label)
        tab.expect_text("footer .mark", "Unfinished")
        other = open_tab(beside=tab)
        tab.close()
        other.visit("/?dial=pocket-1")
        solve_pocket_watch(other)
        other.expect_text("footer .mark", mark)
        other.expect_text(".advice", "That's one way. All 3 shards make 32.")
        other.close()

    # A win that wasn't saved loses its mark at a reload, though the tab keeps its cracks.
    tab = open_tab()
    tab.visit("/?dial=pocket-1")
    fill_storage(tab)
    solve_pocket_watch(tab)
    tab.expect_text("footer .mark", "Unaided")
    tab.expect_words("This browser couldn't save that win.")
    tab.reload()
    tab.expect_text(".advice", "A clean break! All 3 shards make 32.")
    tab.expect_text("footer .mark", "")
    tab.expect_text(".solved-count", "0 solved at this level")
    assert tab.read(WARNINGS) == 0
    expect_entries(tab, "")
    tab.click("Mend all")
    tab.expect_text("footer .mark", "Unfinished")
    tab.expect_words("This browser couldn't save that move.")
    tab.close()

    # After a reload, an Answer that wasn't saved is listed by its dial's last saved move, or last.
    # A full Chromium still lets an entry shrink, as one does when Answer drops its crack, so it
    # takes a browser that refuses every write to leave that one unsaved.
    pocket, mantel, tower = "Pocket watch no. 1", "Mantel clock no. 7", "Tower clock no. 1"
    for is_begun, is_refusing, order in [
        (True, True, [tower, pocket, mantel]),
        (True, False, [pocket, tower, mantel]),
        (False, True, [tower, mantel, pocket]),
        (False, False, [tower, mantel, pocket]),
    ]:
        tab = open_tab()
        tab.visit("/?dial=mantel-7")
        tab.click("Hint")
        if is_begun:
            tab.visit("/?dial=pocket-1")
            tab.draw(600, 2850)
            tab.expect_text(TOTALS, "32 62")
        tab.visit("/?dial=tower-1")
        tab.click("Hint")
        fill_storage(tab)
        tab.visit("/?dial=pocket-1")
        if is_refusing:
            tab.read(REFUSE_EVERY_WRITE)
        tab.click("Answer")
        expect_entries(tab, f"{pocket} {tower} {mantel}")
        is_saved = "answer_seen" in tab.read("localStorage['logbook/pocket-1'] ?? ''")
        assert is_saved == (is_begun and not is_refusing)
        tab.reload()
        expect_entries(tab, " ".join(order))
        tab.expect_text("footer .mark", "Answer seen")
        tab.close()
