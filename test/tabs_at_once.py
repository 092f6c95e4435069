#!/usr/bin/env -S python3 -B
"""Tabs that write in the logbook at the same moment lose no entry, hint, mark or removal."""
import time

from support.chromium import browser, clicking
from support.playing import TOTALS, store_entries


def run_together(*jobs):
    """Runs a script in each tab, all from the same millisecond, and gives their results."""
    start = time.time() * 1000 + 500
    for tab, script in jobs:
        tab.read("window.job = new Promise(go => setTimeout(go)).then(async () => {"
                 f"while (Date.now() < {start}); {script} }}); 0")
    return [tab.read("job") for tab, _ in jobs]


def step(label):
    return f"{clicking(label)}; await new Promise(go => setTimeout(go));"


def remove(code):
    """Another tab may have got there first."""
    return (f"document.getElementById('remove-{code}')?.click();"
            "await new Promise(go => setTimeout(go));")


HINT_MANY_DIALS = f"""
    const names = [];
    for (let i = 0; i < 25; i++) {{
        {step("New dial")} {step("Hint")}
        names.push(document.querySelector('.dial-name').textContent);
    }}
    return names;"""

with browser() as open_tab:
    first = open_tab()
    tabs = [first, open_tab(beside=first), open_tab(beside=first)]
    for tab in tabs:
        tab.visit("/")
    names = set().union(*run_together(*[(tab, HINT_MANY_DIALS) for tab in tabs]))
    assert len(names) > 60, names
    for tab in tabs:
        tab.click("Logbook")
        tab.expect(f"document.querySelector('dialog').textContent.includes('1–25 of {len(names)}')",
                   True)
        tab.close()

    # One tab saves a dial's cracks over and over, while another takes its hints.
    for _ in range(4):
        drawing = open_tab()
        hinting = open_tab(beside=drawing)
        for tab in [drawing, hinting]:
            tab.visit("/?dial=pocket-1")
        drawing.draw(600, 2850)
        drawing.expect_text(TOTALS, "32 62")
        run_together((drawing, (step("Undo") + step("Redo")) * 10), (hinting, step("Hint") * 2))
        drawing.expect("JSON.parse(localStorage['logbook/pocket-1']).mark", {"unfinished": 2})
        drawing.draw(1200, 2226)
        for tab in [drawing, hinting]:
            tab.expect_text("footer .mark", "2 hints")
        for tab in [drawing, hinting]:
            tab.close()

    # Two tabs remove entries, some of them the same, while a third saves a dial over and over.
    drawing = open_tab()
    drawing.visit("/?dial=pocket-1")
    drawing.draw(600, 2850)
    store_entries(drawing, {f"tower-{serial}": {"mark": {"unfinished": 0}, "stamp": serial}
                            for serial in range(1, 21)})
    removing = [open_tab(beside=drawing), open_tab(beside=drawing)]
    for tab in removing:
        tab.visit("/")
        tab.click("Logbook")
        tab.expect("document.querySelectorAll('tbody tr').length", 21)
    run_together((drawing, (step("Undo") + step("Redo")) * 10),
                 (removing[0], "".join(remove(f"tower-{serial}") for serial in range(2, 15))),
                 (removing[1], "".join(remove(f"tower-{serial}") for serial in range(20, 7, -1))))
    for tab in removing:
        tab.expect_text(".row-link", "Pocket watch no. 1 Tower clock no. 1")
    drawing.reload()
    drawing.click("Logbook")
    drawing.expect_text(".row-link", "Pocket watch no. 1 Tower clock no. 1")
    for tab in [drawing, *removing]:
        tab.close()

    # One tab finishes a dial just as another removes it.
    for _ in range(4):
        answering = open_tab()
        other = open_tab(beside=answering)
        for tab in [answering, other]:
            tab.visit("/?dial=pocket-1")
        answering.draw(600, 2850)
        other.click("Logbook")
        other.expect_text("tbody .mark", "Unfinished")
        run_together((answering, step("Answer")), (other, remove("pocket-1")))
        other.expect("JSON.parse(localStorage['logbook/pocket-1']).mark", "answer_seen")
        for tab in [answering, other]:
            tab.expect_text("footer .mark", "Answer seen")
        for tab in [answering, other]:
            tab.close()
