#!/usr/bin/env python3
"""The beat goes by when each press was made, though a busy page may hear of it much later.

A page test always runs a frame just before a press, so it can't make one late.
"""
import random
import time

from chromium import open_match, wait_until


def middle(page):
    box = page.evaluate('document.querySelector("#bowl").getBoundingClientRect().toJSON()')
    return {"x": box["x"] + box["width"] / 2, "y": box["y"] + box["height"] / 2}


def key(page, made_at):
    page.press(" ", timestamp=made_at)


def mouse(page, made_at):
    for kind in ["mousePressed", "mouseReleased"]:
        page.call("Input.dispatchMouseEvent", type=kind, button="left", timestamp=made_at,
                  **middle(page))


def finger(page, made_at):
    for kind, points in [("touchStart", [middle(page)]), ("touchEnd", [])]:
        page.call("Input.dispatchTouchEvent", type=kind, touchPoints=points, timestamp=made_at)


def grows_rose(hand, gaps):
    with open_match() as page:
        made_at = time.time()
        for turn, gap in enumerate([0] + gaps, 1):
            made_at += gap
            time.sleep(gap + random.uniform(0, 1))
            hand(page, made_at)
            wait_until("the pestle lands", lambda: page.says(f"{turn} – {turn}"))
        return page.says("1 rose")


random.seed(1)
for hand in [key, mouse, finger]:
    # A beat may waver by 30%, so these are just inside that and just outside it.
    for waver, is_steady in [(0.25, True), (0.35, False)]:
        beat = random.uniform(0.3, 1.0)
        gaps = [beat, beat * (1 + random.choice([waver, -waver]))]
        assert grows_rose(hand, gaps) == is_steady, f"{hand.__name__} misjudged {gaps}"
