#!/usr/bin/env -S python3 -B
"""However a new tab comes to a dial, it has what the logbook kept of it, if that's unfinished.

Every pocket watch and mantel clock has an entry, so it doesn't matter which one is dealt.
"""
from support.chromium import browser
from support.playing import store_entries

CRACKED = {"ends": [[0, 1800]], "stamp": 5}
ENTRIES = {
    "unfinished": {"mark": {"unfinished": 1}, **CRACKED},
    "removed": {"mark": {"unfinished": 1}, "stamp": 5, "is_removed": True},
    "won": {"mark": {"won": [1, 0]}, **CRACKED},
}

SHARDS_AND_STAR = "[document.querySelectorAll('.shard').length, !!document.querySelector('.split')]"
SAVED = """[...new Set(Object.keys(localStorage).filter(key => key.startsWith('logbook/'))
    .map(key => localStorage[key]))].map(text => JSON.parse(text))"""

# An address, and then some buttons. With no address, the tab stays as the way before left it.
BY_CHANCE_OR_LINK = [
    ("/", []),
    ("/?dial=pocket-1", []),
    ("/?dial=sundial-1", []),
    (None, ["New dial"]),
    (None, ["Undo", "Redo"]),
    ("/?dial=tower-1", ["Mantel clock"]),
]
FROM_THE_LOGBOOK = [(None, ["Today's dial"]), (None, ["Logbook", "Pocket watch no. 2"])]

with browser() as open_tab:
    for kind, entry in ENTRIES.items():
        tab = open_tab()
        tab.visit("/?dial=tower-1")
        store_entries(tab, {f"{level}-{serial}": entry
                            for level in ["pocket", "mantel"] for serial in range(1, 10000)})
        is_unfinished = kind == "unfinished"
        for address, buttons in BY_CHANCE_OR_LINK + (FROM_THE_LOGBOOK if is_unfinished else []):
            print(kind, address, buttons, flush=True)
            if address:
                tab.read("sessionStorage.clear()")
                tab.visit(address)
            for label in buttons:
                tab.click(label)
            tab.expect(SHARDS_AND_STAR, [2, True] if is_unfinished else [1, False])
            tab.expect(SAVED, [entry])
        tab.close()
