"""Drives the built page over Chromium's debugging pipe, for what a page test can't do."""
import contextlib
import functools
import http.server
import itertools
import json
import math
import os
import subprocess
import sys
import tempfile
import threading
import time

DYES = "sobolo pepper palm_oil turmeric kontomire pea_flower purple_yam shito".split()
SAVED = "stet-account/:unsent/leftovers"

# The next trophy isn't stored until `mayFinish` is set.
HOLD_NEXT_TROPHY = """{
  const put = IDBObjectStore.prototype.put;
  IDBObjectStore.prototype.put = function (...details) {
    IDBObjectStore.prototype.put = put;
    const store = this;
    (function spin() { if (!window.mayFinish) store.count().onsuccess = spin })();
    window.isBenching = true;
    return put.apply(store, details);
  };
}"""


class Chromium:
    def __init__(self, profile):
        # Chromium listens on file 3 and answers on file 4. Reduced motion keeps the pestle still.
        self.process = subprocess.Popen(
            ["sh", "-c", 'exec timeout 300 "$@" 3<&0 4>&1 </dev/null >/dev/null 2>&1', "sh",
             os.environ.get("CHROME_PATH") or "chromium", "--headless", "--no-sandbox",
             "--disable-gpu", "--disable-background-networking", "--force-prefers-reduced-motion",
             "--remote-debugging-pipe", f"--user-data-dir={profile}"],
            stdin=subprocess.PIPE, stdout=subprocess.PIPE)
        self.ids, self.unread, self.session = itertools.count(1), b"", {}
        self.open_window("about:blank")

    def open_window(self, url):
        """Later calls go to the new window, until `session` is set to another's."""
        self.session = {}
        tab = self.call("Target.createTarget", url=url, newWindow=True)
        self.session = self.call("Target.attachToTarget", flatten=True, **tab)

    def send(self, method, **params):
        """Doesn't wait for the page, any more than a person's hand does."""
        request = {"id": next(self.ids), "method": method, "params": params, **self.session}
        self.process.stdin.write(json.dumps(request).encode() + b"\0")
        self.process.stdin.flush()
        return request

    def call(self, method, **params):
        request = self.send(method, **params)
        while True:
            while b"\0" not in self.unread:
                self.unread += self.process.stdout.read1(1 << 20) or sys.exit("Chromium has gone")
            message, self.unread = self.unread.split(b"\0", 1)
            reply = json.loads(message)
            if reply.get("id") == request["id"]:
                return reply["result"]

    def evaluate(self, script):
        reply = self.call("Runtime.evaluate", expression=script, returnByValue=True,
                          awaitPromise=True)
        assert "exceptionDetails" not in reply, reply
        return reply["result"].get("value")

    def shows(self, selector):
        return self.evaluate(f'document.querySelector("{selector}") !== null')

    def says(self, words):
        return words in self.evaluate("document.body.textContent")

    def press(self, key, **details):
        for kind in ["keyDown", "keyUp"]:
            self.call("Input.dispatchKeyEvent", type=kind, key=key, **details)

    def click(self, label):
        self.evaluate(f"{button(label)}.click()")

    def keep(self, drawing):
        """Stores a drawing for the next visit to find."""
        self.evaluate(f"localStorage['{SAVED}'] = '{json.dumps(drawing)}'")

    def kept(self):
        return json.loads(self.evaluate(f"localStorage['{SAVED}'] ?? 'null'"))

    def score(self):
        return self.evaluate('document.querySelector(".score b")?.textContent')

    def trophies(self):
        return self.evaluate('[...document.querySelectorAll(".plaque h3")].map(h => h.textContent)')

    def close(self):
        self.process.terminate()
        self.process.wait()


def button(label):
    """JavaScript for the first button with this label."""
    return f'[...document.querySelectorAll("button")].find(b => b.textContent === "{label}")'


def wavy_bands(number):
    """Fifty-five wavy bands, with 44,000 points in all."""
    def edge(radius, way):
        angles = [way * math.tau * i / 400 for i in range(400)]
        reaches = [radius * (1 + 0.08 * math.sin((number + 3) * angle)) for angle in angles]
        return [[round(r * math.cos(a)), round(r * math.sin(a))] for r, a in zip(reaches, angles)]

    patches = [{"dye": DYES[band % 8], "points": edge(2000 + 750 * band + width, way)}
               for band in range(55) for width, way in [(500, 1), (0, -1)]]
    return {"patches": patches, "tally": {"turns": 90, "thumps": 90}}


def wait_until(what, condition):
    deadline = time.monotonic() + 40
    while not condition():
        if time.monotonic() > deadline:
            sys.exit(f"Gave up waiting until {what}")
        time.sleep(0.2)


def ring(page, score):
    page.evaluate('document.querySelector("#bowl").focus()')
    page.press(" ")
    wait_until("the pestle lands", lambda: page.score() == f"{score} – {score}")


class Files(http.server.SimpleHTTPRequestHandler):
    def log_message(self, *_):
        pass


@contextlib.contextmanager
def open_match():
    """Gives a fresh mound in a new browser, with the focus on the mortar."""
    files = functools.partial(Files, directory=os.environ["SITE"])
    server = http.server.ThreadingHTTPServer(("127.0.0.1", 0), files)
    threading.Thread(target=server.serve_forever, daemon=True).start()
    with tempfile.TemporaryDirectory(ignore_cleanup_errors=True) as profile:
        with contextlib.closing(Chromium(profile)) as page:
            page.call("Page.navigate", url=f"http://127.0.0.1:{server.server_port}/")
            wait_until("the mortar is painted", lambda: page.shows("#mortar[width]"))
            page.evaluate('document.querySelector("#bowl").focus()')
            yield page
