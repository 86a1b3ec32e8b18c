// Tells the match what the person's hands are doing.
import ./art/bowl { mortar_radius }
import ./play
import ./rules/game { on_dough }
import ./rules/point { Point, middle }

// No pointer has this id.
const keyboard_hand = -2

const steering_per_ms = 0.35

// Where the next dab would go.
pub var aim: Point? = none

// These pointers went down outside the mortar, and become hands if they slide into it.
var outside = Set<Int>()

var held_arrows = Set<Text>()
var steered_to = middle

pub fn pointer_down(id: Int, at: Point, time_stamp: F64) {
  if is_over_mortar(at) { play.press(id, at, time_stamp) } else { _ = @outside.add(id) }
}

pub fn pointer_move(id: Int, to: Point, time_stamp: F64) {
  @aim = if is_over_mortar(to) { on_dough(to) } else { none }
  if is_over_mortar(to) and @outside.swap_remove(id) { play.press(id, to, time_stamp) }
  play.drag(id, to)
}

pub fn pointer_up(id: Int, time_stamp: F64) {
  _ = @outside.swap_remove(id)
  play.release(id, time_stamp)
}

pub fn pointer_lost(id: Int) {
  _ = @outside.swap_remove(id)
  play.interrupt(id)
}

pub fn stop_aiming() { @aim = none }

pub fn key_down(event: KeyEvent) {
  if event.ctrl or event.alt or event.meta { return }

  // The keys start from the aiming ring, which shows while the bowl is empty.
  if @aim is some(aim) and not play.game.pestle.sees_hand() { @steered_to = aim }
  if event.key.starts_with("Arrow") {
    _ = @held_arrows.add(event.key)
  } else if event.key == " " {
    if not event.repeat { play.press(keyboard_hand, @steered_to, event.time_stamp) }
  } else {
    return
  }

  event.prevent_default()
}

pub fn key_up(event: KeyEvent) {
  _ = @held_arrows.swap_remove(event.key)
  if event.key == " " { play.release(keyboard_hand, event.time_stamp) }
}

// A key that's let go after the focus has moved is never reported.
pub fn keys_lost() {
  @held_arrows.clear()
  stop_aiming()
  play.interrupt(keyboard_hand)
}

pub fn steer(ms: Size) {
  if @held_arrows.is_empty() { return }
  distance = steering_per_ms * F64(min(ms, 100))
  x = @steered_to.x + distance * (push_of("ArrowRight") - push_of("ArrowLeft"))
  y = @steered_to.y + distance * (push_of("ArrowDown") - push_of("ArrowUp"))
  @steered_to = on_dough(Point(x, y))
  @aim = @steered_to
  play.drag(keyboard_hand, @steered_to)
}

fn push_of(arrow: Str) -> F64 {
  if @held_arrows.has(arrow) { 1.0 } else { 0.0 }
}

fn is_over_mortar(spot: Point) -> Bool { spot.distance(middle) <= mortar_radius }
