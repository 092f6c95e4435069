#!/usr/bin/env -S python3 -B
"""Every label fits its control, from 320 wide and at font sizes from 16 to 24."""
from datetime import date, datetime, timezone

from support.chromium import browser
from support.playing import store_entries

# Gives the label of each control that isn't whole inside it, or is out of the window.
MISFITS = """[...document.querySelectorAll('button, select, summary, label, .mark')]
.filter(control => {
    const box = control.getBoundingClientRect();
    if (box.width <= 1) return false;
    if (box.left < 0 || box.right > document.documentElement.clientWidth) return true;
    const cell = control.closest('td')?.getBoundingClientRect() ?? box;
    if (box.left < cell.left - 0.5 || box.right > cell.right + 0.5) return true;
    if (control.tagName == 'SELECT') {
        const natural = control.cloneNode(true);
        natural.style = 'position: absolute; width: max-content; max-width: none; min-width: 0';
        control.after(natural);
        const needed = natural.getBoundingClientRect().width;
        natural.remove();
        return needed > box.width + 0.5;
    }
    const range = document.createRange();
    range.selectNodeContents(control);
    const walker = document.createTreeWalker(control, NodeFilter.SHOW_TEXT);
    const parts = [...control.querySelectorAll('svg')].map(icon => icon.getBoundingClientRect());
    for (let node; node = walker.nextNode();) {
        if (node.parentElement.closest('select, .sr-only')) continue;
        for (const word of node.data.matchAll(/[^ ]+/g)) {
            range.setStart(node, word.index);
            range.setEnd(node, word.index + word[0].length);
            if (range.getClientRects().length > 1) return true;
            parts.push(...range.getClientRects());
        }
    }
    return parts.some(part => part.left < box.left - 0.5 || part.right > box.right + 0.5
        || part.top < box.top - 1 || part.bottom > box.bottom + 1);
}).map(control => control.ariaLabel ?? control.textContent)"""

SCROLLS_SIDEWAYS = """[...document.querySelectorAll('html, dialog, dialog :has(> table)')]
    .filter(node => node.scrollWidth > node.clientWidth).map(node => node.tagName)"""

CLOSE_IS_AT_TOP_RIGHT = """(() => {
    const [close, title, header] = ['[aria-label=Close]', 'h2', 'header']
        .map(name => document.querySelector('dialog ' + name).getBoundingClientRect());
    return close.top < title.bottom && close.top - header.top < close.height / 2
        && close.left >= title.right && Math.abs(close.right - header.right) < 1 })()"""

LABEL_SIZES = """[...document.querySelectorAll('.levels button, .tools button')]
    .map(button => parseFloat(getComputedStyle(button).fontSize))"""

WINDOWS = [(320, 568), (340, 640), (390, 844), (412, 915), (480, 800), (568, 320), (640, 360),
           (844, 390), (1280, 800)]


def long_logbook():
    """Many pages of the longest names and marks, and a streak of about 1,000 days."""
    today = (datetime.now(timezone.utc).date() - date(2027, 1, 1)).days
    entries = {}
    for i in range(1000):
        day = today + 1 - i
        entries[f"tower-{day % 9999 + 1}"] = {"mark": {"won": [0, day]}}
        entries[f"station-{9999 - i}"] = {
            "mark": "answer_seen" if i % 2 else {"unfinished": 0}, "stamp": 1000 - i}
    return entries


def set_up(tab, width, height, font_size):
    tab.send("Emulation.setDeviceMetricsOverride", width=width, height=height,
             deviceScaleFactor=1, mobile=False)
    tab.send("Page.setFontSizes", fontSizes={"standard": font_size})
    tab.expect("[innerWidth, getComputedStyle(document.documentElement).fontSize]",
               [width, f"{font_size}px"])


def check(tab):
    tab.read("document.querySelector('dialog')?.getAnimations().forEach(it => it.finish())")
    for script in [MISFITS, SCROLLS_SIDEWAYS]:
        assert (found := tab.read(script)) == [], found


def check_logbook(tab):
    tab.click("Logbook")
    tab.expect("!!document.querySelector('dialog[open]')", True)
    check(tab)
    assert tab.read(CLOSE_IS_AT_TOP_RIGHT), "Close isn't at the top right."
    tab.click("Close")


def check_sizes(tab, windows, font_sizes):
    for width, height in windows:
        shares = []
        for font_size in font_sizes:
            print(width, height, font_size, flush=True)
            set_up(tab, width, height, font_size)
            shares.append([round(size / font_size, 2) for size in tab.read(LABEL_SIZES)])
            assert len(shares[0]) == 12 and shares[-1] == shares[0], "Labels don't grow in step."
            check(tab)
            check_logbook(tab)
            tab.click("How to play")
            tab.expect("!!document.querySelector('dialog[open]')", True)
            check(tab)
            tab.click("Get cracking")


with browser() as open_tab:
    for is_touch in [True, False]:
        tab = open_tab()
        tab.send("Emulation.setTouchEmulationEnabled", enabled=is_touch)
        tab.send("Emulation.setScrollbarsHidden", hidden=is_touch)
        tab.visit("/?dial=pocket-1")
        tab.expect("matchMedia('(pointer: coarse)').matches", is_touch)
        tab.click("Answer")
        check_sizes(tab, [(320, 640), (360, 640)], [16, 20, 24])

        store_entries(tab, long_logbook())
        tab.visit("/?dial=station-9999")
        check_sizes(tab, WINDOWS, [16, 17, 19, 21, 24])
        tab.close()
