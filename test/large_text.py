#!/usr/bin/env -S python3 -B
"""Labels fit their controls on a narrow screen, whatever the browser's font size."""
from support.chromium import browser

# Gives the label of each of these controls that isn't whole inside it, or is out of the window.
MISFITS = """[...document.querySelectorAll(%r)].filter(control => {
    const box = control.getBoundingClientRect();
    if (box.width <= 1) return false;
    if (box.left < 0 || box.right > document.documentElement.clientWidth) return true;
    if (control.tagName == 'SELECT') {
        const natural = control.cloneNode(true);
        natural.style = 'position: absolute; width: max-content; max-width: none; min-width: 0';
        control.after(natural);
        const needed = natural.getBoundingClientRect().width;
        natural.remove();
        return needed > box.width + 0.5;
    }
    const range = document.createRange();
    range.selectNodeContents(control);
    const walker = document.createTreeWalker(control, NodeFilter.SHOW_TEXT);
    const parts = [...control.querySelectorAll('svg')].map(icon => icon.getBoundingClientRect());
    for (let node; node = walker.nextNode();) {
        if (node.parentElement.closest('select, .sr-only')) continue;
        for (const word of node.data.matchAll(/[^ ]+/g)) {
            range.setStart(node, word.index);
            range.setEnd(node, word.index + word[0].length);
            if (range.getClientRects().length > 1) return true;
            parts.push(...range.getClientRects());
        }
    }
    return parts.some(part => part.left < box.left - 0.5 || part.right > box.right + 0.5
        || part.top < box.top - 1 || part.bottom > box.bottom + 1);
}).map(control => control.ariaLabel ?? control.textContent)"""

SCROLLS_SIDEWAYS = """[...document.querySelectorAll('html, dialog, dialog :has(> table)')]
    .filter(node => node.scrollWidth > node.clientWidth).map(node => node.tagName)"""

CLOSE_IS_AT_TOP_RIGHT = """(() => {
    const [close, title, header] = ['[aria-label=Close]', 'h2', 'header']
        .map(name => document.querySelector('dialog ' + name).getBoundingClientRect());
    return close.top < title.bottom && close.top - header.top < close.height / 2
        && close.left >= title.right && Math.abs(close.right - header.right) < 1 })()"""


def set_up(tab, width, height, font_size):
    tab.send("Emulation.setDeviceMetricsOverride", width=width, height=height,
             deviceScaleFactor=1, mobile=False)
    tab.send("Page.setFontSizes", fontSizes={"standard": font_size})
    tab.expect("[innerWidth, getComputedStyle(document.documentElement).fontSize]",
               [width, f"{font_size}px"])


def check(tab, controls):
    tab.expect("document.getAnimations().every(it => !it.effect.target.closest('dialog'))", True)
    for script in [MISFITS % controls, SCROLLS_SIDEWAYS]:
        assert (found := tab.read(script)) == [], found


with browser() as open_tab:
    tab = open_tab()
    tab.send("Emulation.setTouchEmulationEnabled", enabled=True)
    tab.visit("/?dial=pocket-1")
    tab.expect("matchMedia('(pointer: coarse)').matches", True)
    tab.click("Answer")
    for width in [320, 360]:
        label_sizes = []
        for font_size in [16, 20, 24]:
            print(width, font_size, flush=True)
            set_up(tab, width, 640, font_size)
            check(tab, ".levels button, .tools button")
            label_sizes.append(tab.read("""[...document.querySelectorAll('.levels button, .tools button')]
                .map(button => parseFloat(getComputedStyle(button).fontSize) / %d)""" % font_size))
            assert len(label_sizes[-1]) == 12
            assert all(abs(now - first) < 0.01 for now, first in zip(label_sizes[-1], label_sizes[0]))
            tab.click("Logbook")
            tab.expect_text(".streak b", "0 days")
            check(tab, "dialog select")
            assert tab.read(CLOSE_IS_AT_TOP_RIGHT)
            tab.click("Close")
    tab.close()
