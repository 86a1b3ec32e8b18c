import ../hands
import ../rules/point { Point }
import ./camera { span }

pub view Stage() {
  task roll_camera {
    await next_draw()
    await camera.film()
  }

  <div
    id="bowl"
    role="application"
    aria-label="The mortar"
    on.pointerdown={if event.button == 0 { hands.pointer_down(event.id, spot_of(event)) }}
    on.pointermove={hands.pointer_move(event.id, spot_of(event))}
    on.pointerup={hands.pointer_up(event.id)}
    on.pointercancel={hands.pointer_lost(event.id)}
    on.pointerleave={hands.stop_aiming()}
    // A lingering finger would otherwise open the browser's menu.
    on.contextmenu.prevent={}
  >
    <canvas id="dough"></canvas>
    <canvas id="mortar"></canvas>
    <canvas id="players"></canvas>
  </div>
}

fn spot_of(event: PointerEvent) -> Point {
  Point((event.x / event.width - 0.5) * span, (event.y / event.height - 0.5) * span)
}
