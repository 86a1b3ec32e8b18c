// One trophy's place on a shelf.
import browser
import icons { Icon }
import locale
import ../art/trophy as art { paint_exhibit }
import ../bring_on
import ../cabinet
import ../rules/trophy { Plaque, Trophy, engraved, longest_name, usual_name }
import ../vault
import ./wipes

// These have a plaque, but their drawings couldn't be read.
var damaged = Set<Text>()

pub view Niche(id: Str, plaque: Plaque?, on.shot: Trophy, ...li) {
  var is_renaming = false
  live name: Text = plaque?.name else "Unknown trophy"

  fn stop_renaming() {
    @is_renaming = false
    Window.focus("rename-{id}")
  }

  <li ...>
    <div class="spotlight">
      if plaque is not none { <Cup id={id} name={@name} key={wipes.count}/> }
      if plaque is none or @damaged.has(id) { <p>"This trophy can't be read."</p> }
    </div>
    <div class="plinth">
      <div class="plaque">
        <h3 id="name-{id}">{@name}</h3>
        if plaque is some(known) {
          <time datetime="{known.date}">{locale.date(known.date)}</time>
          <span>"You " <b>"{known.tally.turns} – {known.tally.thumps}"</b> " Yaw"</span>
        }
      </div>
    </div>
    <div class="shelf" role="group" aria-labelledby="name-{id}">
      if @is_renaming {
        <Engraver id={id} name={@name} on.done={stop_renaming()}/>
      } else {
        if plaque is some(known) {
          <button class="primary" on.click={bring_on.trophy(id)}>
            <Icon name={icons.arrow_left_right}/>"Bring it on"
          </button>
          <button
            on.click={if await cabinet.fetch(id, known) is some(found) { await on.shot(found) }}
          >
            "Trophy shot"
          </button>
          <button on.click={await cabinet.save_copy(id, known)}>"Save a copy"</button>
          <button id="rename-{id}" on.click={@is_renaming = true}>"Rename"</button>
        }
        <button on.click={cabinet.remove(id, @name)}>"Remove"</button>
      }
    </div>
  </li>
}

view Engraver(id: Str, name: Str, on.done) {
  var typed: Text = name

  fn engrave() {
    cabinet.rename(id, engraved(@typed))
    on.done()
  }

  // Escape would otherwise close the whole cabinet.
  <form on.submit={engrave()} on.keydown.escape.prevent={on.done()}>
    <input
      aria-label="New name"
      autofocus
      maxlength={longest_name}
      placeholder={usual_name}
      value={edit @typed}
      on.mount={element.select()}
    />
    <button>"Engrave"</button>
    <button type="button" on.click={on.done()}>"Cancel"</button>
  </form>
}

view Cup(id: Str, name: Str) {
  <canvas
    width="400"
    height="350"
    role="img"
    aria-label="The drawing on {name}"
    on.mount={paint_when_near(element, id)}
  ></canvas>
}

// A cabinet may hold thousands, so a cup isn't painted until it's within a few screens.
fn paint_when_near(canvas: HTMLCanvasElement, id: Str) {
  IntersectionObserver(
    entries => if entries.any(entry => entry.is_intersecting) { paint(canvas, id) },
    root: canvas.closest("#shelves"),
    root_margin: "1000% 0px",
  ).observe(canvas)
}

// They're painted one at a time, so that the cabinet can be used meanwhile.
action paint(canvas: HTMLCanvasElement, id: Text) {
  queue if running

  if not canvas.is_connected { return }
  pen = canvas.get_context("2d") else return
  if await vault.drawing_of(id) is some(drawing) {
    paint_exhibit(pen, drawing.picture())
    _ = @damaged.swap_remove(id)
  } else {
    _ = @damaged.add(id)
  }
}
