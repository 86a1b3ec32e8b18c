#!/usr/bin/env python3
"""A tab has to bench another's drawing before it can save, and the cabinet refuses it or is slow.

A page test can only fill all of the browser's storage at once.
"""
import time

from chromium import HOLD_NEXT_TROPHY, open_match, ring, wait_until

# While `full` has "mound" or "cabinet" in it, that kind of storage takes nothing.
FILLABLE = """window.full = [];
for (const [kind, store, write] of [["mound", Storage, "setItem"],
                                    ["cabinet", IDBObjectStore, "put"]]) {
  const real = store.prototype[write];
  store.prototype[write] = function (...details) {
    if (full.includes(kind)) throw new DOMException("", "QuotaExceededError");
    return real.apply(this, details);
  };
}"""

CANNOT_SAVE = "couldn't be saved"


def saved(page):
    """The saved drawing's turns and its colours."""
    drawing = page.kept() or {"tally": {"thumps": 0}, "patches": []}
    return drawing["tally"]["thumps"], {patch["dye"] for patch in drawing["patches"]}


def open_tab(page):
    page.open_window(page.evaluate("location.href"))
    wait_until("it's ready", lambda: page.shows("#mortar[width]"))
    return page.session


def shelves(page):
    page.click("Cabinet")
    wait_until("they're listed", page.trophies)
    time.sleep(0.5)
    plaques = page.evaluate("""[...document.querySelectorAll(".plaque")]
      .map(plaque => [...plaque.querySelectorAll("h3, b")].map(it => it.textContent).join(" "))""")
    page.click("Play on")
    return plaques


def part_tabs(page):
    """The first tab has a ring that it couldn't save, and the second has saved another."""
    first, second = page.session, open_tab(page)
    page.session = first
    page.evaluate(FILLABLE + "full = ['mound', 'cabinet']")
    ring(page, 1)
    wait_until("it says that it can't save", lambda: page.says(CANNOT_SAVE))
    page.evaluate("full = []")
    page.session = second
    page.press("5")
    ring(page, 1)
    wait_until("the second tab saves", lambda: saved(page) == (1, {"kontomire"}))
    return first, second


with open_match() as page:
    first, second = part_tabs(page)
    page.session = first
    page.evaluate("full = ['cabinet']")
    ring(page, 2)
    time.sleep(2)
    assert page.score() == "2 – 2" and page.says(CANNOT_SAVE)
    open_tab(page)
    assert page.score() == "1 – 1" and saved(page) == (1, {"kontomire"})
    page.call("Page.close")

    page.session = first
    page.evaluate("full = []")
    ring(page, 3)
    wait_until("the first tab saves", lambda: not page.says(CANNOT_SAVE))
    page.call("Page.reload")
    wait_until("the three rings are back", lambda: page.score() == "3 – 3")
    assert saved(page) == (3, {"sobolo"}) and shelves(page) == ["Left on the bench 1 – 1"]

# The second tab saves again while its drawing is being benched, and both drawings are kept.
with open_match() as page:
    first, second = part_tabs(page)
    page.session = first
    page.evaluate(HOLD_NEXT_TROPHY)
    ring(page, 2)
    wait_until("the ring is being benched", lambda: page.evaluate("window.isBenching"))
    page.session = second
    ring(page, 2)
    wait_until("the second tab saves again", lambda: saved(page) == (2, {"kontomire"}))
    page.session = first
    page.evaluate("window.mayFinish = true")
    wait_until("the first tab saves", lambda: saved(page) == (2, {"sobolo"}))
    assert shelves(page) == ["Left on the bench 2 – 2", "Left on the bench 1 – 1"]
