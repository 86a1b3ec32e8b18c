#!/usr/bin/env python3
"""The page repaints its canvases when they're wiped, as they are if a browser's graphics restart."""
import time

from helpers.chromium import wait_until
from helpers.match import open_match

CANVASES = '[...document.querySelectorAll("canvas")]'
PIXELS = f"{CANVASES}.map(canvas => canvas.toDataURL())"
WIPE = f"""{CANVASES}.forEach(canvas => {{
  canvas.dispatchEvent(new Event("contextlost"));
  canvas.getContext("2d").reset();
  canvas.dispatchEvent(new Event("contextrestored"));
}})"""


def is_still(page):
    earlier = page.evaluate(PIXELS)
    time.sleep(2)
    return page.evaluate(PIXELS) == earlier


def survives_wipe(page):
    wait_until("the page is still", lambda: is_still(page))
    before = page.evaluate(PIXELS)
    page.evaluate(WIPE)
    wait_until("each canvas has its pixels back", lambda: page.evaluate(PIXELS) == before)


with open_match() as page:
    page.ring(1)
    page.press("t")
    wait_until("the trophy is presented", lambda: page.shows("#trophy"))
    survives_wipe(page)

    page.click("Put it in the cabinet")
    wait_until("it's stored", lambda: page.says("is in the cabinet"))
    page.click("Play on")
    page.click("Cabinet")
    wait_until("it's on a shelf", lambda: page.shows("#shelves canvas"))
    survives_wipe(page)
