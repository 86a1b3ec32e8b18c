"""Moves a mouse or a finger over the mortar in real time. Places are in the dough's own units."""
import time

DOUGH = 'document.querySelector("#dough").toDataURL()'


def on_screen(page, path):
    box = page.evaluate('document.querySelector("#bowl").getBoundingClientRect().toJSON()')
    return [{"x": box["x"] + (x / 1260 + 0.5) * box["width"],
             "y": box["y"] + (y / 1260 + 0.5) * box["height"]} for x, y in path]


def mouse(spots):
    kinds = ["mousePressed"] + ["mouseMoved"] * (len(spots) - 1) + ["mouseReleased"]
    return [("Input.dispatchMouseEvent", {"type": kind, "button": "left", **spot})
            for kind, spot in zip(kinds, spots + spots[-1:])]


def finger(spots):
    kinds = ["touchStart"] + ["touchMove"] * (len(spots) - 1) + ["touchEnd"]
    return [("Input.dispatchTouchEvent", {"type": kind, "touchPoints": points})
            for kind, points in zip(kinds, [[spot] for spot in spots] + [[]])]


def patiently(page, events):
    """Waits for the page to hear each event before making the next."""
    for method, details in events:
        page.call(method, **details)


def briskly(page, events):
    """Makes 120 events a second, whether or not the page keeps up."""
    start = time.monotonic()
    for i, (method, details) in enumerate(events):
        time.sleep(max(start + i / 120 - time.monotonic(), 0))
        page.send(method, **details)


def settled_dough(page):
    """The dough's pixels, once a thump has had time to finish spreading."""
    page.evaluate("""(async () => {
      const frame = () => new Promise(requestAnimationFrame), start = await frame();
      while (await frame() < start + 400);
      await frame();
    })()""")
    return page.evaluate(DOUGH)
