#!/usr/bin/env python3
"""One more, Yaw with a real keyboard's events, on a drawing near the limit on points."""
import time

from helpers.chromium import button, wait_until
from helpers.match import open_match, wavy_bands


def comes_to(page, score):
    """Waits for a score, and then long enough for a thump too many to land."""
    page.wait_for_score(score)
    time.sleep(0.6)
    assert page.score() == score, f"the score didn't stay at {score}"


def hold(page, key, **details):
    for i in range(12):
        page.call("Input.dispatchKeyEvent", type="keyDown", key=key, autoRepeat=i > 0, **details)
        time.sleep(0.1)
    page.call("Input.dispatchKeyEvent", type="keyUp", key=key)


with open_match() as page:
    page.keep(wavy_bands(0))
    page.call("Page.reload")
    page.wait_for_score("90 – 90")
    page.wait_until_ready()
    page.focus_mortar()
    page.press(" ")
    comes_to(page, "91 – 91")

    hold(page, "y")
    comes_to(page, "91 – 92")
    page.press("Y")  # Caps Lock is on.
    comes_to(page, "91 – 93")
    page.evaluate(f"{button('One more, Yaw')}.focus()")
    hold(page, "Enter", windowsVirtualKeyCode=13, text="\r")
    comes_to(page, "91 – 94")

    # With nothing in the dialog focused, a key goes to the page behind it.
    page.click("Keys")
    wait_until("the dialog opens", lambda: page.shows("dialog[open]"))
    page.evaluate("document.activeElement.blur()")
    page.press("y")
    comes_to(page, "91 – 94")
    page.click("Play on")
    page.press("y")
    comes_to(page, "91 – 95")
