#!/usr/bin/env python3
"""The beat goes by when each press was made, though a busy page may hear of it much later.

A page test always runs a frame just before a press, so it can't make one late.
"""
import random
import time

from helpers.match import open_match
from helpers.strokes import finger, mouse, patiently


def space_bar(_spots):
    return [("Input.dispatchKeyEvent", {"type": kind, "key": " "}) for kind in ["keyDown", "keyUp"]]


def grows_rose(hand, gaps):
    with open_match() as page:
        made_at = time.time()
        for turn, gap in enumerate([0] + gaps, 1):
            made_at += gap
            time.sleep(gap + random.uniform(0, 1))
            patiently(page, hand(page.on_screen([(0, 0)])), timestamp=made_at)
            page.wait_for_score(f"{turn} – {turn}")
        return page.says("1 rose")


random.seed(1)
for hand in [space_bar, mouse, finger]:
    # A beat may waver by 30%, so these are just inside that and just outside it.
    for waver, is_steady in [(0.25, True), (0.35, False)]:
        beat = random.uniform(0.3, 1.0)
        gaps = [beat, beat * (1 + random.choice([waver, -waver]))]
        assert grows_rose(hand, gaps) == is_steady, f"{hand.__name__} misjudged {gaps}"
