"""The events of a mouse or a finger that follows a path on the screen, in real time."""
import time


def mouse(spots):
    kinds = ["mousePressed"] + ["mouseMoved"] * (len(spots) - 1) + ["mouseReleased"]
    return [("Input.dispatchMouseEvent", {"type": kind, "button": "left", **spot})
            for kind, spot in zip(kinds, spots + spots[-1:])]


def finger(spots):
    kinds = ["touchStart"] + ["touchMove"] * (len(spots) - 1) + ["touchEnd"]
    return [("Input.dispatchTouchEvent", {"type": kind, "touchPoints": points})
            for kind, points in zip(kinds, [[spot] for spot in spots] + [[]])]


def patiently(page, events, **shared):
    """Waits for the page to hear each event before making the next."""
    for method, details in events:
        page.call(method, **details, **shared)


def briskly(page, events):
    """Makes 120 events a second, whether or not the page keeps up."""
    start = time.monotonic()
    for i, (method, details) in enumerate(events):
        time.sleep(max(start + i / 120 - time.monotonic(), 0))
        page.send(method, **details)
