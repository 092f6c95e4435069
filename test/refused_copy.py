#!/usr/bin/env -S python3 -B
"""If the browser won't copy a dial's link, the page shows it for as long as the player needs."""
import time

from support.chromium import browser

REFUSE_TO_COPY = """
    Clipboard.prototype.writeText = Clipboard.prototype.write =
        () => Promise.reject(new DOMException('Refused', 'NotAllowedError'));
    Document.prototype.execCommand = () => false;"""

with browser() as open_tab:
    tab = open_tab(REFUSE_TO_COPY)
    tab.visit("/?dial=pocket-1&from=a-friend")
    tab.click("Copy link")
    message = f"This browser wouldn't copy the link. It's {tab.origin}/?dial=pocket-1"
    tab.expect_words(message)
    time.sleep(12)
    assert message in tab.read("document.body.innerText").splitlines()
