#!/usr/bin/env python3
"""A circle that's swept over twelve feathers is round, though the page can't keep up with it."""
import math

from chromium import open_match, wait_until
from strokes import briskly, finger, mouse, on_screen, patiently, settled_dough


def twelve_feathers(page):
    lanes = range(-250, 251, 100)
    paths = [[(-350, y), (350, y)] for y in lanes] + [[(x, -350), (x, 350)] for x in lanes]
    for turn, path in enumerate(paths, 1):
        patiently(page, mouse(on_screen(page, path)))
        wait_until("the pestle lands", lambda: page.score() == f"{turn} – {turn}")


def circle(count):
    return [(300 * math.cos(math.tau * i / count), 300 * math.sin(math.tau * i / count))
            for i in range(count + 1)]


def saved_specks(page, turns):
    """Each point of the saved outlines, with its colour."""
    wait_until("it's saved", lambda: page.kept() and page.kept()["tally"]["thumps"] == turns)
    return [(patch["dye"], x / 100, y / 100)
            for patch in page.kept()["patches"] for x, y in patch["points"]]


with open_match() as page:
    page.call("Emulation.setDeviceMetricsOverride", width=1280, height=800, deviceScaleFactor=1,
              mobile=False)
    twelve_feathers(page)
    feathers, pixels = saved_specks(page, 12), settled_dough(page)
    assert len(feathers) > 30_000
    page.press("8")
    for hand, seconds, slowdown in [(finger, 1, 1), (mouse, 0.7, 1), (mouse, 3, 4)]:
        events = hand(on_screen(page, circle(round(120 * seconds))))
        page.call("Emulation.setCPUThrottlingRate", rate=slowdown)
        briskly(page, events)
        wait_until("the pestle lands", lambda: page.score() == "13 – 13")
        page.call("Emulation.setCPUThrottlingRate", rate=1)

        specks = saved_specks(page, 13)
        nearest = min(math.hypot(x, y) for dye, x, y in specks if dye == "shito")
        assert nearest >= 230, f"Shito is {nearest / 10:.0f}% of the mound from the middle"

        # A spoon's thump clears everything within 25 of where it lands, and leaves a rim there.
        assert 24 < min(math.hypot(x - 300, y) for _, x, y in specks) < 26

        page.click("Undo")
        page.press("Escape")
        assert settled_dough(page) == pixels and saved_specks(page, 12) == feathers
