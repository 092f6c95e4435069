#!/usr/bin/env -S python3 -B
"""A logbook of thousands of entries is counted rightly, and stays quick. It prints the times."""
import os
import time

from support.chromium import browser, clicking
from support.playing import LEVELS, store_entries

EACH_LEVEL = int(os.environ.get("EACH_LEVEL", 1250))

ENTRIES = {
    f"{level}-{serial}": {
        "mark": {"won": [serial % 2, serial - 1]} if serial % 5 else {"unfinished": 0},
        "ends": [[0, 1800], [600, 2400], [1200, 3000]],
        "stamp": 1700000000000 + serial,
    } for level in LEVELS for serial in range(1, EACH_LEVEL + 1)
}


def check_time(what, seconds, limit):
    print(f"{what}: {seconds * 1000:.0f} ms", flush=True)
    assert seconds < limit, what


def time_script(tab, what, script):
    """The limit is loose, since the machine may be busy. It catches work for each pair of entries."""
    check_time(what, tab.read(f"""(async () => {{
        const start = performance.now();
        {script};
        await new Promise(go => setTimeout(go));
        document.body.offsetHeight;
        return (performance.now() - start) / 1000 }})()"""), 2)


with browser() as open_tab:
    tab = open_tab()
    tab.visit("/?dial=tower-5")
    store_entries(tab, ENTRIES)
    start = time.monotonic()
    tab.reload()
    solved = [serial for serial in range(1, EACH_LEVEL + 1) if serial % 5]
    tab.expect_text(".solved-count", f"{len(solved)} solved at this level")
    check_time("Loading", time.monotonic() - start, 10)

    for label in ["Hint", "Hint", "Logbook", "Next page", "Previous page"]:
        time_script(tab, label, clicking(label))
    unaided = sum(serial % 2 == 0 for serial in solved)
    tab.expect_text(".counts dd", " ".join([f"{len(solved):,} solved {unaided:,} unaided"] * 4))
    tab.expect("document.querySelector('tbody button').textContent", "Tower clock no. 5")
    time_script(tab, "Hearing another tab", "dispatchEvent(new StorageEvent('storage', "
                "{key: 'logbook/pocket-1', storageArea: localStorage}))")
    time_script(tab, "Filtering", "document.querySelector('[type=checkbox]').click()")
    time_script(tab, "Opening", clicking("Tower clock no. 5"))
    tab.expect("document.querySelectorAll('.ledger li').length", 6)
    tab.click("Logbook")
    time_script(tab, "Removing", clicking("Remove Tower clock no. 5"))
    tab.expect_text("footer .mark", "")
    tab.expect_text(".counts dd", " ".join([f"{len(solved):,} solved {unaided:,} unaided"] * 4))
