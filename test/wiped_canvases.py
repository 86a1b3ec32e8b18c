#!/usr/bin/env python3
"""Checks that the built page repaints its canvases after the browser has wiped them.

A browser does that when its graphics restart. A page test can't wipe a canvas, so this drives
Chromium over its debugging pipe.
"""
import functools
import http.server
import itertools
import json
import os
import subprocess
import sys
import tempfile
import threading
import time

CANVASES = '[...document.querySelectorAll("canvas")]'
PIXELS = f"{CANVASES}.map(canvas => canvas.toDataURL())"
WIPE = f"""{CANVASES}.forEach(canvas => {{
  canvas.dispatchEvent(new Event("contextlost"));
  canvas.getContext("2d").reset();
  canvas.dispatchEvent(new Event("contextrestored"));
}})"""


class Chromium:
    def __init__(self, profile):
        # Chromium listens on file 3 and answers on file 4. Reduced motion keeps the pestle still.
        self.process = subprocess.Popen(
            ["sh", "-c", 'exec timeout 300 "$@" 3<&0 4>&1 </dev/null >/dev/null 2>&1', "sh",
             os.environ.get("CHROME_PATH") or "chromium", "--headless", "--no-sandbox",
             "--disable-gpu", "--disable-background-networking", "--force-prefers-reduced-motion",
             "--remote-debugging-pipe", f"--user-data-dir={profile}"],
            stdin=subprocess.PIPE, stdout=subprocess.PIPE)
        self.ids, self.unread, self.session = itertools.count(1), b"", {}
        tab = self.call("Target.createTarget", url="about:blank")
        self.session = self.call("Target.attachToTarget", flatten=True, **tab)

    def call(self, method, **params):
        request = {"id": next(self.ids), "method": method, "params": params, **self.session}
        self.process.stdin.write(json.dumps(request).encode() + b"\0")
        self.process.stdin.flush()
        while True:
            while b"\0" not in self.unread:
                self.unread += self.process.stdout.read1(1 << 20) or sys.exit("Chromium has gone")
            message, self.unread = self.unread.split(b"\0", 1)
            reply = json.loads(message)
            if reply.get("id") == request["id"]:
                return reply["result"]

    def evaluate(self, script):
        return self.call("Runtime.evaluate", expression=script, returnByValue=True)["result"].get("value")

    def close(self):
        self.process.terminate()
        self.process.wait()


def wait_until(what, condition):
    deadline = time.monotonic() + 40
    while not condition():
        if time.monotonic() > deadline:
            sys.exit(f"Gave up waiting until {what}")
        time.sleep(0.2)


def check(page, url):
    def shows(selector):
        return page.evaluate(f'document.querySelector("{selector}") !== null')

    def is_still():
        earlier = page.evaluate(PIXELS)
        time.sleep(2)
        return page.evaluate(PIXELS) == earlier

    page.call("Page.navigate", url=url)
    wait_until("the mortar is painted", lambda: shows("#mortar[width]"))
    page.evaluate('document.querySelector("#bowl").focus()')
    for kind in ["keyDown", "keyUp"]:
        page.call("Input.dispatchKeyEvent", type=kind, key=" ")
    wait_until("the pestle lands", lambda: "1 – 1" in page.evaluate("document.body.textContent"))
    page.call("Input.dispatchKeyEvent", type="keyDown", key="t")
    wait_until("the trophy is presented", lambda: shows("#trophy"))
    wait_until("the page is still", is_still)

    before = page.evaluate(PIXELS)
    page.evaluate(WIPE)
    wait_until("each canvas has its pixels back", lambda: page.evaluate(PIXELS) == before)


class Files(http.server.SimpleHTTPRequestHandler):
    def log_message(self, *_):
        pass


files = functools.partial(Files, directory=os.environ["SITE"])
server = http.server.ThreadingHTTPServer(("127.0.0.1", 0), files)
threading.Thread(target=server.serve_forever, daemon=True).start()
with tempfile.TemporaryDirectory(ignore_cleanup_errors=True) as profile:
    page = Chromium(profile)
    try:
        check(page, f"http://127.0.0.1:{server.server_port}/")
    finally:
        page.close()
