#!/usr/bin/env python3
"""A circle that's swept over twelve feathers is round, though the page can't keep up with it."""
import math

from helpers.chromium import wait_until
from helpers.match import open_match
from helpers.strokes import briskly, finger, mouse, patiently


def twelve_feathers(page):
    lanes = range(-250, 251, 100)
    paths = [[(-350, y), (350, y)] for y in lanes] + [[(x, -350), (x, 350)] for x in lanes]
    for turn, path in enumerate(paths, 1):
        patiently(page, mouse(page.on_screen(path)))
        page.wait_for_score(f"{turn} – {turn}")


def circle(count):
    return [(300 * math.cos(math.tau * i / count), 300 * math.sin(math.tau * i / count))
            for i in range(count + 1)]


def saved_specks(page, turns):
    """Each point of the saved outlines, with its colour."""
    wait_until("it's saved", lambda: page.kept() and page.kept()["tally"]["thumps"] == turns)
    return [(patch["dye"], x / 100, y / 100)
            for patch in page.kept()["patches"] for x, y in patch["points"]]


with open_match() as page:
    page.resize(1280, 800)
    twelve_feathers(page)
    feathers, pixels = saved_specks(page, 12), page.settled_dough()
    assert len(feathers) > 30_000
    page.press("8")
    for hand, seconds, slowdown in [(finger, 1, 1), (mouse, 0.7, 1), (mouse, 3, 4)]:
        events = hand(page.on_screen(circle(round(120 * seconds))))
        page.call("Emulation.setCPUThrottlingRate", rate=slowdown)
        briskly(page, events)
        page.wait_for_score("13 – 13")
        page.call("Emulation.setCPUThrottlingRate", rate=1)

        specks = saved_specks(page, 13)
        nearest = min(math.hypot(x, y) for dye, x, y in specks if dye == "shito")
        assert nearest >= 230, f"Shito is {nearest / 10:.0f}% of the mound from the middle"

        # A spoon's thump clears everything within 25 of where it lands, and leaves a rim there.
        assert 24 < min(math.hypot(x - 300, y) for _, x, y in specks) < 26

        page.click("Undo")
        page.press("Escape")
        assert page.settled_dough() == pixels and saved_specks(page, 12) == feathers
