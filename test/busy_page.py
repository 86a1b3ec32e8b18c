#!/usr/bin/env python3
"""Whatever a hand does, it makes the same drawing on a page that's too busy to hear it at once."""
import random

from chromium import open_match, wait_until
from strokes import briskly, finger, mouse, on_screen, patiently, settled_dough


def scribble(start):
    """It may stray off the dough, and out of the mortar."""
    return [start] + [(random.uniform(-560, 560), random.uniform(-560, 560)) for _ in range(8)]


def stall(page, ms):
    page.send("Runtime.evaluate",
              expression=f"for (const end = Date.now() + {ms}; Date.now() < end;);")


def drawing(page):
    """Gives the pixels of a first turn, and takes it back."""
    wait_until("the pestle lands", lambda: page.score() == "1 – 1")
    pixels = settled_dough(page)
    page.click("Undo")
    page.press("Escape")
    return pixels


random.seed(1)
with open_match() as page:
    page.call("Emulation.setDeviceMetricsOverride", width=1280, height=800, deviceScaleFactor=1,
              mobile=False)
    page.press("8")
    for hand in [mouse, finger]:
        # The last of these is on the grass, so its turn begins wherever it slides in.
        for start in [(0, 0), (random.uniform(-400, 400), 300), (-610, -300)]:
            path = scribble(start)
            events = hand(on_screen(page, path))
            patiently(page, events)
            at_leisure = drawing(page)

            heard = random.randrange(4)
            patiently(page, events[:heard])
            stall(page, 400)
            briskly(page, events[heard:])
            assert drawing(page) == at_leisure, f"a {hand.__name__} lost its way along {path}"

    # Over plain http a browser doesn't say which moves it has merged, and a fold still works.
    page.evaluate("delete PointerEvent.prototype.getCoalescedEvents")
    patiently(page, events)
    assert drawing(page) == at_leisure
