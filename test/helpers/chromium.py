"""Drives Chromium over its debugging pipe. Nothing here knows what page it shows."""
import contextlib
import functools
import http.server
import itertools
import json
import os
import subprocess
import sys
import threading
import time


class Chromium:
    def __init__(self, profile):
        # Chromium listens on file 3 and answers on file 4. Reduced motion keeps an idle page still.
        self.process = subprocess.Popen(
            ["sh", "-c", 'exec timeout 300 "$@" 3<&0 4>&1 </dev/null >/dev/null 2>&1', "sh",
             os.environ.get("CHROME_PATH") or "chromium", "--headless", "--no-sandbox",
             "--disable-gpu", "--disable-background-networking", "--force-prefers-reduced-motion",
             "--remote-debugging-pipe", f"--user-data-dir={profile}"],
            stdin=subprocess.PIPE, stdout=subprocess.PIPE)
        self.ids, self.unread, self.session = itertools.count(1), b"", {}
        self.open_window("about:blank")

    def open_window(self, url):
        """Later calls go to the new window, until `session` is set to another's."""
        self.session = {}
        tab = self.call("Target.createTarget", url=url, newWindow=True)
        self.session = self.call("Target.attachToTarget", flatten=True, **tab)

    def send(self, method, **params):
        """Doesn't wait for the page, any more than a person's hand does."""
        request = {"id": next(self.ids), "method": method, "params": params, **self.session}
        self.process.stdin.write(json.dumps(request).encode() + b"\0")
        self.process.stdin.flush()
        return request

    def call(self, method, **params):
        request = self.send(method, **params)
        while True:
            while b"\0" not in self.unread:
                self.unread += self.process.stdout.read1(1 << 20) or sys.exit("Chromium has gone")
            message, self.unread = self.unread.split(b"\0", 1)
            reply = json.loads(message)
            if reply.get("id") == request["id"]:
                return reply["result"]

    def evaluate(self, script):
        reply = self.call("Runtime.evaluate", expression=script, returnByValue=True,
                          awaitPromise=True)
        assert "exceptionDetails" not in reply, reply
        return reply["result"].get("value")

    def resize(self, width, height, is_phone=False):
        self.call("Emulation.setDeviceMetricsOverride", width=width, height=height,
                  deviceScaleFactor=1, mobile=is_phone)

    def shows(self, selector):
        return self.evaluate(f'document.querySelector("{selector}") !== null')

    def says(self, words):
        return words in self.evaluate("document.body.textContent")

    def press(self, key, **details):
        for kind in ["keyDown", "keyUp"]:
            self.call("Input.dispatchKeyEvent", type=kind, key=key, **details)

    def click(self, label):
        self.evaluate(f"{button(label)}.click()")

    def close(self):
        self.process.terminate()
        self.process.wait()


def button(label):
    """JavaScript for the first button with this label."""
    return f'[...document.querySelectorAll("button")].find(b => b.textContent === "{label}")'


def wait_until(what, condition):
    deadline = time.monotonic() + 40
    while not condition():
        if time.monotonic() > deadline:
            sys.exit(f"Gave up waiting until {what}")
        time.sleep(0.2)


class Files(http.server.SimpleHTTPRequestHandler):
    def log_message(self, *_):
        pass


@contextlib.contextmanager
def serve(folder):
    """Gives the address of a server for this folder, on the loopback."""
    files = functools.partial(Files, directory=folder)
    with http.server.ThreadingHTTPServer(("127.0.0.1", 0), files) as server:
        threading.Thread(target=server.serve_forever, daemon=True).start()
        try:
            yield f"http://127.0.0.1:{server.server_port}/"
        finally:
            server.shutdown()
