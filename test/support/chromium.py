"""Drives the built site in a real Chromium, for what a page test can't set up."""
import contextlib
import functools
import http.server
import json
import math
import os
import shutil
import signal
import subprocess
import sys
import tempfile
import threading
import time


class QuietHandler(http.server.SimpleHTTPRequestHandler):
    def log_message(self, *_):
        pass


@contextlib.contextmanager
def browser():
    """Serves the site, and gives a function that opens a tab. Each has storage of its own."""
    path = os.environ.get("CHROME_PATH") or shutil.which("chromium")
    if not path:
        sys.exit("This needs Chromium, on the PATH or in CHROME_PATH.")
    signal.signal(signal.SIGALRM, lambda *_: sys.exit("Chromium took too long."))
    signal.alarm(300)
    handler = functools.partial(QuietHandler, directory=os.environ["SITE"])
    server = http.server.ThreadingHTTPServer(("127.0.0.1", 0), handler)
    threading.Thread(target=server.serve_forever, daemon=True).start()
    with tempfile.TemporaryDirectory(ignore_cleanup_errors=True) as profile:
        # Chromium reads commands from descriptor 3, and answers on 4.
        process = subprocess.Popen(
            ["sh", "-c", 'exec "$0" "$@" 3<&0 4>&1 >/dev/null 2>&1', path, "--headless",
             "--no-sandbox", "--disable-gpu", "--window-size=1280,900",
             "--remote-debugging-pipe", f"--user-data-dir={profile}"],
            stdin=subprocess.PIPE, stdout=subprocess.PIPE)
        try:
            yield functools.partial(Tab, process, f"http://127.0.0.1:{server.server_port}")
        finally:
            process.terminate()
            process.wait()


def clicking(label):
    """A script that clicks a button."""
    return ("[...document.querySelectorAll('button')]"
            f".find(it => (it.ariaLabel ?? it.textContent) === {json.dumps(label)}).click()")


class Tab:
    def __init__(self, process, origin, first_script="", beside=None):
        """A tab that's `beside` another shares its storage."""
        self.process, self.origin, self.session = process, origin, {}
        self.context = beside.context if beside else self.send("Target.createBrowserContext")
        target = self.send("Target.createTarget", url="about:blank", newWindow=True, **self.context)
        self.session = self.send("Target.attachToTarget", flatten=True, **target)
        self.close = lambda: self.send("Page.close")
        self.send("Page.enable")
        self.send("Page.addScriptToEvaluateOnNewDocument", source=first_script)

    def send(self, method, **params):
        command = {"id": 1, "method": method, "params": params, **self.session}
        self.process.stdin.write(json.dumps(command).encode() + b"\0")
        self.process.stdin.flush()
        while True:
            text = b""
            while (byte := self.process.stdout.read(1)) != b"\0":
                assert byte, "Chromium has gone."
                text += byte
            reply = json.loads(text)
            if "id" in reply:
                return reply.get("result", {})

    def read(self, script):
        answer = self.send("Runtime.evaluate", expression=script, returnByValue=True,
                           awaitPromise=True)
        return answer.get("result", {}).get("value")

    def expect(self, script, wanted):
        deadline = time.monotonic() + 20
        while (found := self.read(script)) != wanted:
            assert time.monotonic() < deadline, f"{script} is {found!r}, and not {wanted!r}"
            time.sleep(0.02)

    def expect_text(self, selector, wanted):
        self.expect(f"[...document.querySelectorAll('{selector}')]"
                    ".map(node => node.textContent).join(' ')", wanted)

    def expect_words(self, words):
        self.expect(f"document.body.textContent.includes({json.dumps(words)})", True)

    def load(self, method, **params):
        self.read("window.wasLeft = true")
        self.send(method, **params)
        self.expect("!window.wasLeft && !!document.querySelector('.clock')", True)

    def visit(self, address):
        self.load("Page.navigate", url=self.origin + address)

    def reload(self):
        self.load("Page.reload")

    def mouse(self, kind, x, y):
        self.send("Input.dispatchMouseEvent", type=kind, x=x, y=y, button="left", clickCount=1)

    def click(self, label):
        self.read(clicking(label))

    def draw(self, first_tick, last_tick):
        box = self.read("document.querySelector('.clock').getBoundingClientRect().toJSON()")
        radius = box["width"] * 420 / 1240
        for kind, tick in [("mousePressed", first_tick), ("mouseMoved", last_tick),
                           ("mouseReleased", last_tick)]:
            angle = math.radians((tick - 150) / 10)
            self.mouse(kind, box["x"] + box["width"] / 2 + radius * math.sin(angle),
                       box["y"] + box["height"] / 2 - radius * math.cos(angle))
