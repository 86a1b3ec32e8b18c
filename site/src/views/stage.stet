// The overhead camera. It stacks canvases, so that each is only painted when it has to be.
import browser
import ../art/bowl { mortar_radius, paint_dough, paint_mortar }
import ../art/pen { Pen, start_over }
import ../play
import ../rules/point { Point, middle }

// The camera sees this many of the dough's units across.
const span = 1260.0

pub view Stage() {
  task film {
    await next_draw()
    (dough, mortar) = (pen_of("canvas#dough"), pen_of("canvas#mortar"))
    var painted = -1
    var last_ms = await next_frame_ms()
    loop {
      now_ms = await next_frame_ms()
      play.advance(max(now_ms - last_ms, 0))
      last_ms = now_ms
      if refit(mortar) {
        start_over(mortar, span)
        paint_mortar(mortar)
      }

      if refit(dough) or painted != play.revision {
        start_over(dough, span)
        paint_dough(dough, play.shown_dough())
        painted = play.revision
      }
    }
  }

  <div
    id="bowl"
    role="application"
    aria-label="The mortar"
    on.pointerdown={reach_in(event)}
    on.pointermove={play.drag(event.id, spot_of(event))}
    on.pointerup={play.release(event.id)}
    on.pointercancel={play.interrupt(event.id)}
  >
    <canvas id="dough"></canvas>
    <canvas id="mortar"></canvas>
  </div>
}

fn reach_in(event: PointerEvent) {
  spot = spot_of(event)
  if event.button == 0 and spot.distance(middle) <= mortar_radius { play.press(event.id, spot) }
}

fn spot_of(event: PointerEvent) -> Point {
  Point((event.x / event.width - 0.5) * span, (event.y / event.height - 0.5) * span)
}

fn next_frame_ms() -> Int { (await Window.next_frame()).to_int_clamped() }

fn pen_of(selector: Str) -> Pen {
  document.query_selector(selector)?.as<HTMLCanvasElement>()?.get_context("2d")
    else panic("the stage has its canvases")
}

// Gives a canvas as many pixels as it covers. Returns true if that has changed, which wipes it.
fn refit(pen: Pen) -> Bool {
  canvas = pen.canvas
  pixels = (F64(canvas.client_width) * window.device_pixel_ratio).to_int_clamped(1, 1800)
  if canvas.width == pixels and canvas.height == pixels { return false }
  canvas.width = pixels
  canvas.height = pixels
  true
}
