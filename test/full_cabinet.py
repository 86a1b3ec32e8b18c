#!/usr/bin/env python3
"""A tab has to bench another's drawing before it can save, and the cabinet refuses it or is slow.

A page test can only fill all of the browser's storage at once.
"""
import time

from helpers.bad_storage import holding_trophy, set_full
from helpers.chromium import wait_until
from helpers.match import open_match

CANNOT_SAVE = "couldn't be saved"


def saved(page):
    """The saved drawing's turns and its colours."""
    drawing = page.kept() or {"tally": {"thumps": 0}, "patches": []}
    return drawing["tally"]["thumps"], {patch["dye"] for patch in drawing["patches"]}


def look_in_cabinet(page):
    page.click("Cabinet")
    wait_until("they're listed", page.shelves)
    time.sleep(0.5)
    plaques = page.shelves()
    page.click("Play on")
    return plaques


def part_tabs(page):
    """The first tab has a ring that it couldn't save, and the second has saved another."""
    first, second = page.session, page.open_tab()
    page.session = first
    set_full(page, ["mound", "cabinet"])
    page.ring(1)
    wait_until("it says that it can't save", lambda: page.says(CANNOT_SAVE))
    set_full(page, [])
    page.session = second
    page.press("5")
    page.ring(1)
    wait_until("the second tab saves", lambda: saved(page) == (1, {"kontomire"}))
    return first, second


with open_match() as page:
    first, second = part_tabs(page)
    page.session = first
    set_full(page, ["cabinet"])
    page.ring(2)
    time.sleep(2)
    assert page.score() == "2 – 2" and page.says(CANNOT_SAVE)
    page.open_tab()
    assert page.score() == "1 – 1" and saved(page) == (1, {"kontomire"})
    page.call("Page.close")

    page.session = first
    set_full(page, [])
    page.ring(3)
    wait_until("the first tab saves", lambda: not page.says(CANNOT_SAVE))
    page.call("Page.reload")
    page.wait_for_score("3 – 3")
    assert saved(page) == (3, {"sobolo"}) and look_in_cabinet(page) == ["Left on the bench 1 – 1"]

# The second tab saves again while its drawing is being benched, and both drawings are kept.
with open_match() as page:
    first, second = part_tabs(page)
    page.session = first
    with holding_trophy(page, cause=lambda: page.ring(2)):
        page.session = second
        page.ring(2)
        wait_until("the second tab saves again", lambda: saved(page) == (2, {"kontomire"}))
    wait_until("the first tab saves", lambda: saved(page) == (2, {"sobolo"}))
    assert look_in_cabinet(page) == ["Left on the bench 2 – 2", "Left on the bench 1 – 1"]
