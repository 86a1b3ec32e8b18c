#!/usr/bin/env python3
"""A page that's too busy to hear a hand at once still follows it, and doesn't thump it."""
import random
import time

from helpers.match import open_match
from helpers.strokes import briskly, finger, mouse, patiently

# This stands in for a long fold on a slow machine, at the next event of each kind.
SLOW_FOLD = """for (const [kind, ms] of [["pointermove", 300], ["pointerup", 700]]) {
  addEventListener(kind, () => { for (const end = Date.now() + ms; Date.now() < end;); },
                   { once: true, capture: true });
}"""


def scribble(start):
    """It may stray off the dough, and out of the mortar."""
    return [start] + [(random.uniform(-560, 560), random.uniform(-560, 560)) for _ in range(8)]


def stall(page, ms):
    page.send("Runtime.evaluate",
              expression=f"for (const end = Date.now() + {ms}; Date.now() < end;);")


def drawing(page):
    """Gives the pixels of a first turn, and takes it back."""
    page.wait_for_score("1 – 1")
    pixels = page.settled_dough()
    page.click("Undo")
    page.press("Escape")
    return pixels


random.seed(1)
with open_match() as page:
    page.resize(1280, 800)
    page.press("8")
    for hand in [mouse, finger]:
        # The last of these is on the grass, so its turn begins wherever it slides in.
        for start in [(0, 0), (random.uniform(-400, 400), 300), (-610, -300)]:
            path = scribble(start)
            events = hand(page.on_screen(path))
            patiently(page, events)
            at_leisure = drawing(page)

            heard = random.randrange(4)
            patiently(page, events[:heard])
            stall(page, 400)
            briskly(page, events[heard:])
            assert drawing(page) == at_leisure, f"a {hand.__name__} lost its way along {path}"

    # The hand goes back in while the page is still catching up with its last turn.
    for hand in [mouse, finger]:
        for _ in range(3):
            turn = hand(page.on_screen([(0, 0), (100, 0)]))
            patiently(page, turn[:1])
            page.evaluate(SLOW_FOLD)
            briskly(page, turn[1:])
            time.sleep(random.uniform(0.1, 0.8))
            patiently(page, turn[:1])
            page.settled_dough()
            assert page.score() == "2 – 0", f"the pestle came down over a {hand.__name__}"
            patiently(page, turn[2:])
            page.wait_for_score("2 – 1")
            page.click("Fresh mound")

    # Over plain http a browser doesn't say which moves it has merged, and a fold still works.
    page.evaluate("delete PointerEvent.prototype.getCoalescedEvents")
    patiently(page, events)
    assert drawing(page) == at_leisure
