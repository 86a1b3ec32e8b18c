#!/usr/bin/env python3
"""However a dialog is closed, two presses leave the page just as one does."""
import random
import time

from helpers.chromium import wait_until
from helpers.match import open_match
from helpers.strokes import finger, mouse

TOP_DIALOG = '[...document.querySelectorAll("dialog[open]")].at(-1)'

CONTROLS = """({
  words: document.querySelector("dialog [role=status]")?.textContent,
  chosen: [...document.querySelectorAll(":checked, [aria-pressed=true]")]
    .map(it => it.closest("label, button").textContent),
  focus: document.activeElement.cloneNode().outerHTML.replace(/ id=".*?"/, ""),
  selected: getSelection().toString(),
})"""

# The buttons that lead to a dialog, and the one that closes it. With none, it's a press outside.
CLOSERS = [
    (["Keys"], "Play on"),
    (["Keys"], None),
    (["Trophy shot"], "Play on"),
    (["Cabinet"], "Play on"),
    (["Cabinet"], "Bring it on"),
    (["Cabinet", "Trophy shot"], "Back to the cabinet"),
    (["Cabinet", "Remove"], "Keep it"),
    (["Cabinet", "Remove"], "Remove it"),
]


def uppermost(label):
    return f"""[...({TOP_DIALOG} ?? document).querySelectorAll("button")]
      .find(button => button.textContent === "{label}")"""


def dialogs(page):
    return page.evaluate('document.querySelectorAll("dialog[open]").length')


def go_through(page, labels):
    for depth, label in enumerate(labels, 1):
        wait_until(f"{label} is there", lambda: page.evaluate(f"!!{uppermost(label)}"))
        page.evaluate(f"{uppermost(label)}.focus({{ preventScroll: true }})")
        page.evaluate(f"{uppermost(label)}.click()")
        wait_until("its dialog is open", lambda: dialogs(page) == depth)


def close_all(page):
    while dialogs(page):
        page.press("Escape", windowsVirtualKeyCode=27)


def stock_cabinet(page):
    go_through(page, ["Trophy shot"])
    page.click("Put it in the cabinet")
    wait_until("it's there", lambda: page.says(" in the cabinet."))
    close_all(page)


def spot_on(page, label, across):
    if label is None:
        return {"x": 100 + 100 * across, "y": 5}
    wait_until(f"{label} is there", lambda: page.evaluate(f"!!{uppermost(label)}"))
    box = page.evaluate(f"""(async () => {{
      await Promise.all({TOP_DIALOG}.getAnimations().map(it => it.finished));
      {uppermost(label)}.scrollIntoView({{ block: "nearest" }});
      return {uppermost(label)}.getBoundingClientRect().toJSON();
    }})()""")
    return {"x": box["x"] + across * box["width"], "y": box["y"] + box["height"] / 2}


def press(page, hand, spot, made_at, count=1):
    """Each event says when it was made, so a slow machine doesn't stretch the gaps."""
    time.sleep(max(made_at - time.time(), 0))
    for method, details in hand([spot]):
        clicks = {"clickCount": count} if hand is mouse else {}
        page.send(method, timestamp=made_at, **details, **clicks)
    page.evaluate("new Promise(done => requestAnimationFrame(() => setTimeout(done)))")


def state_after(page, route, label, hand, across, gap=None, slip=0):
    if label in ["Keep it", "Remove it"]:
        stock_cabinet(page)
    go_through(page, route)
    spot, start = spot_on(page, label, across), time.time()
    press(page, hand, spot, start)
    if gap is not None:
        press(page, hand, {**spot, "y": spot["y"] + slip}, start + gap, count=2)
    wait_until("the dialog closes", lambda: dialogs(page) < len(route))
    if label == "Remove it":
        wait_until("it's removed", lambda: page.says("has been removed"))
    time.sleep(0.5)
    state = page.score(), page.shelves(), dialogs(page), page.evaluate(CONTROLS)
    close_all(page)
    return state


random.seed(1)
for hand, width, most_slip in [(mouse, 1280, 4), (finger, 390, 15)]:
    with open_match() as page:
        page.resize(width, 800, is_phone=hand is finger)
        page.ring(1)
        stock_cabinet(page)
        for route, label in CLOSERS:
            across, slip = random.uniform(0.1, 0.9), random.uniform(-most_slip, most_slip)
            gap = random.choice([0.05, 0.2, 0.4])
            once = state_after(page, route, label, hand, across)
            twice = state_after(page, route, label, hand, across, gap, slip)
            assert twice == once, f"{label} by {hand.__name__} left {twice}, and not {once}"

        # On a phone the cabinet's Play on is over the dough, which takes a tap a second later.
        if hand is finger:
            go_through(page, ["Cabinet"])
            spot, start = spot_on(page, "Play on", 0.5), time.time()
            press(page, finger, spot, start)
            press(page, finger, spot, start + 0.3)
            wait_until("the cabinet closes", lambda: dialogs(page) == 0)
            assert page.score() == "1 – 1"
            press(page, finger, spot, start + 1.3)
            page.wait_for_score("2 – 2")
