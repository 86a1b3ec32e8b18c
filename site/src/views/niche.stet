// One trophy's place on a shelf.
import browser
import icons { Icon }
import locale
import ../art/trophy as art { paint_exhibit }
import ../cabinet
import ../rules/trophy { Plaque }
import ../vault
import ./wipes

// These have a plaque, but their drawings couldn't be read.
var damaged = Set<Text>()

pub view Niche(id: Str, plaque: Plaque?) {
  <li>
    <div class="spotlight">
      if plaque is some(known) { <Cup id={id} name={known.name} key={wipes.count}/> }
      if plaque is none or @damaged.has(id) { <p>"This trophy can't be read."</p> }
    </div>
    <div class="plinth">
      <div class="plaque">
        <h3 id="name-{id}">{plaque?.name else "Unknown trophy"}</h3>
        if plaque is some(known) {
          <time datetime="{known.date}">{locale.date(known.date)}</time>
          <span>"You " <b>"{known.tally.turns} – {known.tally.thumps}"</b> " Yaw"</span>
        }
      </div>
    </div>
    <div class="shelf" role="group" aria-labelledby="name-{id}">
      if plaque is some(known) {
        <button class="primary" on.click={cabinet.bring_on(id)}>
          <Icon name={icons.arrow_left_right}/>"Bring it on"
        </button>
      }
    </div>
  </li>
}

view Cup(id: Str, name: Str) {
  <canvas
    width="400"
    height="350"
    role="img"
    aria-label="The drawing on {name}"
    on.mount={paint_when_near(element, id)}
  ></canvas>
}

// A cabinet may hold thousands, so a cup isn't painted until it's within a few screens.
fn paint_when_near(canvas: HTMLCanvasElement, id: Str) {
  IntersectionObserver(
    entries => if entries.any(entry => entry.is_intersecting) { paint(canvas, id) },
    root: canvas.closest("#shelves"),
    root_margin: "1000% 0px",
  ).observe(canvas)
}

// They're painted one at a time, so that the cabinet can be used meanwhile.
action paint(canvas: HTMLCanvasElement, id: Text) {
  queue if running

  if not canvas.is_connected { return }
  pen = canvas.get_context("2d") else return
  if await vault.drawing_of(id) is some(drawing) {
    paint_exhibit(pen, drawing.picture())
    _ = @damaged.swap_remove(id)
  } else {
    _ = @damaged.add(id)
  }
}
