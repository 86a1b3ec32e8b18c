"""Opens the built page in Chromium, plays it and reads it back, for what a page test can't do."""
import contextlib
import json
import math
import os
import tempfile

from .chromium import Chromium, serve, wait_until

DYES = "sobolo pepper palm_oil turmeric kontomire pea_flower purple_yam shito".split()
SAVED = "stet-account/:unsent/leftovers"

# The page is ready to play once this matches.
PAINTED_MORTAR = "#mortar[width]"


class Match(Chromium):
    def wait_until_ready(self):
        wait_until("the mortar is painted", lambda: self.shows(PAINTED_MORTAR))

    def open_tab(self):
        """Opens the page again, and returns the session that later calls go to."""
        self.open_window(self.evaluate("location.href"))
        self.wait_until_ready()
        return self.session

    def focus_mortar(self):
        self.evaluate('document.querySelector("#bowl").focus()')

    def on_screen(self, path):
        """Converts places from the dough's own units."""
        box = self.evaluate('document.querySelector("#bowl").getBoundingClientRect().toJSON()')
        return [{"x": box["x"] + (x / 1260 + 0.5) * box["width"],
                 "y": box["y"] + (y / 1260 + 0.5) * box["height"]} for x, y in path]

    def score(self):
        return self.evaluate('document.querySelector(".score b")?.textContent')

    def wait_for_score(self, score):
        wait_until(f"the score is {score}", lambda: self.score() == score)

    def ring(self, turn):
        """Plays this turn of the match with Space, and waits for its thump."""
        self.focus_mortar()
        self.press(" ")
        self.wait_for_score(f"{turn} – {turn}")

    def dough(self):
        return self.evaluate('document.querySelector("#dough").toDataURL()')

    def settled_dough(self):
        """The dough's pixels, once a thump has had time to finish spreading."""
        self.evaluate("""(async () => {
          const frame = () => new Promise(requestAnimationFrame), start = await frame();
          while (await frame() < start + 400);
          await frame();
        })()""")
        return self.dough()

    def shelves(self):
        """Each trophy's name and score, in the open cabinet."""
        return self.evaluate("""[...document.querySelectorAll(".plaque")].map(plaque =>
          [...plaque.querySelectorAll("h3, b")].map(it => it.textContent).join(" "))""")

    def keep(self, drawing):
        """Stores a drawing for the next visit to find."""
        self.evaluate(f"localStorage['{SAVED}'] = '{json.dumps(drawing)}'")

    def kept(self):
        return json.loads(self.evaluate(f"localStorage['{SAVED}'] ?? 'null'"))


@contextlib.contextmanager
def open_match():
    """Gives a fresh mound in a new browser, with the focus on the mortar."""
    with serve(os.environ["SITE"]) as address:
        with tempfile.TemporaryDirectory(ignore_cleanup_errors=True) as profile:
            with contextlib.closing(Match(profile)) as page:
                page.call("Page.navigate", url=address)
                page.wait_until_ready()
                page.focus_mortar()
                yield page


def wavy_bands(number):
    """Fifty-five wavy bands, with 44,000 points in all."""
    def edge(radius, way):
        angles = [way * math.tau * i / 400 for i in range(400)]
        reaches = [radius * (1 + 0.08 * math.sin((number + 3) * angle)) for angle in angles]
        return [[round(r * math.cos(a)), round(r * math.sin(a))] for r, a in zip(reaches, angles)]

    patches = [{"dye": DYES[band % 8], "points": edge(2000 + 750 * band + width, way)}
               for band in range(55) for width, way in [(500, 1), (0, -1)]]
    return {"patches": patches, "tally": {"turns": 90, "thumps": 90}}
