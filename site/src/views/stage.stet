import browser
import ../hands
import ../rules/point { Point }
import ./camera { span }

pub view Stage() {
  task roll_camera {
    await next_draw()
    await camera.film()
  }

  <div
    id="bowl"
    role="application"
    tabindex="0"
    aria-label="The mortar. Steer with the arrow keys, and hold Space to fold."
    on.pointerdown={
      if event.button == 0 {
        hands.pointer_down(event.id, spot_of(event), event.time_stamp)
      }
    }
    on.pointermove={
      for move in moves_in(event) { hands.pointer_move(move.id, spot_of(move), move.time_stamp) }
    }
    on.pointerup={hands.pointer_up(event.id, event.time_stamp)}
    on.pointercancel={hands.pointer_lost(event.id)}
    on.lostpointercapture={hands.pointer_lost(event.id)}
    on.pointerleave={hands.stop_aiming()}
    on.keydown={hands.key_down(event)}
    on.keyup={hands.key_up(event)}
    on.blur={hands.keys_lost()}
    // A lingering finger would otherwise open the browser's menu.
    on.contextmenu.prevent={}
  >
    <canvas id="dough"></canvas>
    <canvas id="mortar"></canvas>
    <canvas id="players"></canvas>
  </div>
}

fn spot_of(event: PointerEvent) -> Point {
  Point((event.x / event.width - 0.5) * span, (event.y / event.height - 0.5) * span)
}

// A busy page gets one event for all the moves that a hand has made since the last. An older
// browser, or one that's on plain http, won't say what they were.
fn moves_in(event: PointerEvent) -> List<PointerEvent> {
  merged = browser.event_of(event.handle)?.as<browser.PointerEvent>() else return [event]
  if not merged.supports("getCoalescedEvents") { return [event] }
  moves = merged.get_coalesced_events().map(move => PointerEvent {
    ..event,
    x: event.x + (move.client_x - event.client_x),
    y: event.y + (move.client_y - event.client_y),
    time_stamp: event.time_stamp + (move.time_stamp - merged.time_stamp),
  })

  if moves.is_empty() { [event] } else { moves }
}
