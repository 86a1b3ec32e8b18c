#!/usr/bin/env python3
"""Thirty drawings near the limit on points fit in a phone's cabinet, and don't slow the page."""
import json
import sys
import time

from helpers.chromium import button, wait_until
from helpers.match import PAINTED_MORTAR, open_match, wavy_bands

NEXT_FRAME = "new Promise(requestAnimationFrame)"

# This is the page's own time, from the start of a visit until its mortar has been painted.
NOTE_WHEN_READY = f"""(function look() {{
  if (document.querySelector("{PAINTED_MORTAR}")) window.readyAt = performance.now();
  else requestAnimationFrame(look);
}})()"""

# Gives the milliseconds until all thirty are listed, and until the last has its picture.
TIME_CABINET = f"""(async () => {{
  const start = performance.now(), cups = () => document.querySelectorAll("#shelves canvas");
  const painted = new Set(), pens = CanvasRenderingContext2D.prototype, stroke = pens.stroke;
  pens.stroke = function (...path) {{ painted.add(this.canvas); stroke.apply(this, path) }};
  {button("Cabinet")}.click();
  do await {NEXT_FRAME}; while (cups().length < 30);
  await {NEXT_FRAME};
  const listed = performance.now();
  do await {NEXT_FRAME}; while (![...cups()].every(cup => painted.has(cup)));
  return [listed - start, performance.now() - listed];
}})()"""


def visit(page):
    page.evaluate("window.readyAt = undefined")
    page.call("Page.reload")
    wait_until("the mortar is painted", lambda: page.evaluate("window.readyAt"))
    return page.evaluate("window.readyAt")


def open_file(page, name, contents):
    text = json.dumps({"kind": "fufu_trophy", "name": name, "date": "2027-01-08",
                       "drawing": contents})
    page.evaluate(f"""{{
      const chosen = new DataTransfer(), field = document.querySelector("input[type=file]");
      chosen.items.add(new File([{json.dumps(text)}], "copy"));
      field.files = chosen.files;
      field.dispatchEvent(new Event("change", {{ bubbles: true }}));
    }}""")
    wait_until(f"{name} is in", lambda: page.says(f"“{name}” is in the cabinet"))


with open_match() as page:
    page.call("Page.enable")
    page.call("Page.addScriptToEvaluateOnNewDocument", source=NOTE_WHEN_READY)
    page.resize(390, 800, is_phone=True)
    page.keep(wavy_bands(0))
    ready_with_none = visit(page)
    oldest = page.dough()
    page.press("t")
    page.click("Put it in the cabinet")
    wait_until("the first is in", lambda: page.says("is in the cabinet"))
    page.click("Play on")
    page.click("Cabinet")
    for number in range(1, 30):
        open_file(page, f"No. {number}", wavy_bands(number))
    page.click("Bring it on")
    wait_until("the latest comes on", lambda: page.dough() != oldest)

    later = round(visit(page) - ready_with_none)
    assert page.evaluate(f"{button('Undo')}.getBoundingClientRect().bottom") <= 800
    listed, pictured = map(round, page.evaluate(TIME_CABINET))
    print(f"Ready {later} ms later, listed in {listed} ms, and pictured in {pictured} ms more")

    # In the gate other browsers run beside this one, and the times say more about those.
    if "--timed" in sys.argv:
        assert later <= 1000 and listed <= 1000 and pictured <= 5000

    names = [f"No. {n}" for n in range(29, 0, -1)] + ["Your Turn, My Turn"]
    assert page.shelves() == [f"{name} 90 – 90" for name in names]
    assert page.evaluate("""[...document.querySelectorAll("html, dialog, #shelves")]
      .every(box => box.scrollWidth <= box.clientWidth)""")

    visit(page)
    page.press("c")
    wait_until("they're listed", lambda: len(page.shelves()) == 30)
    page.press("Tab", windowsVirtualKeyCode=9)
    page.press("End", windowsVirtualKeyCode=35)
    time.sleep(0.2)
    page.press("Enter", windowsVirtualKeyCode=13, text="\r")
    wait_until("the oldest looks as it did", lambda: page.dough() == oldest)
