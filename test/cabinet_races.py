#!/usr/bin/env python3
"""Things happen while the cabinet is waiting for storage, which a page test's steps never overlap."""
import time

from helpers.bad_storage import holding_trophy, refuse_writes, stalled
from helpers.chromium import button, wait_until
from helpers.match import open_match

ONE_RING = "Your Turn, My Turn 1 – 1"
TWO_RINGS = "Left on the bench 2 – 2"
THREE_RINGS = "Left on the bench 3 – 3"

with open_match() as page:
    first = page.session
    page.ring(1)
    second = page.open_tab()
    page.wait_for_score("1 – 1")

    # Both tabs put in the same trophy at once, and it goes in once.
    with stalled(page):
        for page.session in [first, second]:
            page.click("Trophy shot")
            page.click("Put it in the cabinet")
        time.sleep(2)
        assert not page.says("” is ")
    repeats = 0
    for page.session in [first, second]:
        wait_until("each has its answer", lambda: page.says("” is "))
        repeats += page.says("is already in")
        page.click("Play on")
    assert repeats == 1

    # The first tab's mound is replaced while it's being benched, and both drawings are kept.
    page.session = first
    page.ring(2)
    page.session = second
    page.wait_for_score("2 – 2")
    page.session = first
    page.click("Cabinet")
    with holding_trophy(page, cause=lambda: page.click("Bring it on")):
        page.session = second
        page.ring(3)
        page.session = first
        page.wait_for_score("3 – 3")
    page.wait_for_score("1 – 1")
    page.click("Cabinet")
    assert page.shelves() == [THREE_RINGS, TWO_RINGS, ONE_RING], page.shelves()

    # One tab renames the trophy that the other is removing, and it stays removed.
    page.session = second
    page.click("Cabinet")
    wait_until("the second tab lists them", lambda: len(page.shelves()) == 3)
    page.click("Rename")
    page.session = first
    page.click("Remove")
    with stalled(page):
        page.click("Remove it")
        page.session = second
        page.click("Engrave")
    time.sleep(1)
    for page.session in [second, first]:
        wait_until("it has gone", lambda: page.shelves() == [TWO_RINGS, ONE_RING])

    # A page that's served over plain http has no locks.
    page.evaluate("delete Navigator.prototype.locks")
    page.click("Bring it on")
    page.wait_for_score("2 – 2")
    page.click("Cabinet")

    # A removal that fails is reported, and so is a failure that comes after its dialog has closed.
    refuse_writes(page)
    page.click("Remove")
    page.click("Remove it")
    wait_until("it says so", lambda: page.says("couldn't be removed"))
    assert len(page.shelves()) == 2
    page.click("Play on")
    page.ring(3)
    page.click("Trophy shot")
    page.evaluate(f"{button('Put it in the cabinet')}.click(); {button('Play on')}.click()")
    wait_until("a toast says so", lambda: page.shows(".toast") and page.says("couldn't be put in"))
