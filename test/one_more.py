#!/usr/bin/env python3
"""One more, Yaw with a real keyboard's events, on a drawing near the limit on points."""
import time

from chromium import button, open_match, wait_until, wavy_bands


def comes_to(page, score):
    """Waits for a score, and then long enough for a thump too many to land."""
    wait_until(f"the score is {score}", lambda: page.says(score))
    time.sleep(0.6)
    assert page.says(score), f"the score didn't stay at {score}"


def hold(page, key, **details):
    for i in range(12):
        page.call("Input.dispatchKeyEvent", type="keyDown", key=key, autoRepeat=i > 0, **details)
        time.sleep(0.1)
    page.call("Input.dispatchKeyEvent", type="keyUp", key=key)


with open_match() as page:
    page.keep(wavy_bands(0))
    page.call("Page.reload")
    wait_until("the drawing is back", lambda: page.says("90 – 90") and page.shows("#mortar[width]"))
    page.evaluate('document.querySelector("#bowl").focus()')
    page.press(" ")
    comes_to(page, "91 – 91")

    hold(page, "y")
    comes_to(page, "91 – 92")
    page.press("Y")  # Caps Lock is on.
    comes_to(page, "91 – 93")
    page.evaluate(f"{button('One more, Yaw')}.focus()")
    hold(page, "Enter", windowsVirtualKeyCode=13, text="\r")
    comes_to(page, "91 – 94")

    # With nothing in the dialog focused, a key goes to the page behind it.
    page.click("Keys")
    wait_until("the dialog opens", lambda: page.shows("dialog[open]"))
    page.evaluate("document.activeElement.blur()")
    page.press("y")
    comes_to(page, "91 – 94")
    page.click("Play on")
    page.press("y")
    comes_to(page, "91 – 95")
