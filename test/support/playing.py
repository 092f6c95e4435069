"""The scripts' steps in the game, and the things that they put in a browser's storage."""
import json

TOTALS = ".ledger .amount"
LEVELS = ["pocket", "mantel", "station", "tower"]


def solve_pocket_watch(tab):
    """Pocket watch 1 has to be in play, with no cracks."""
    tab.draw(600, 2850)
    tab.expect_text(TOTALS, "32 62")
    tab.draw(1200, 2226)
    tab.expect_text(TOTALS, "32 32 32")


def store_entries(tab, entries):
    """Saves logbook entries, each by a code such as "pocket-1". The tab doesn't hear of them."""
    assert tab.read(f"""Object.entries({json.dumps(entries)}).map(([code, entry]) =>
        localStorage['logbook/' + code] = JSON.stringify(entry)).length""") == len(entries)


def fill_storage(tab):
    """Uses up all the room in local storage. The tab's own storage still has some."""
    tab.read("""for (let size = 1 << 22; size >= 1; size >>= 1)
        try { localStorage[`filler ${size}`] = 'x'.repeat(size) } catch {}""")


def free_storage(tab):
    tab.read("for (let size = 1 << 22; size >= 1; size >>= 1) delete localStorage[`filler ${size}`]")
