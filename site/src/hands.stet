// Tells the match what the person's hands are doing.
import ./art/bowl { mortar_radius }
import ./play
import ./rules/game { on_dough }
import ./rules/point { Point, middle }

// Where the next dab would go.
pub var aim: Point? = none

// These pointers went down outside the mortar, and become hands if they slide into it.
var outside = Set<Int>()

pub fn pointer_down(id: Int, at: Point) {
  if is_over_mortar(at) { play.press(id, at) } else { _ = @outside.add(id) }
}

pub fn pointer_move(id: Int, to: Point) {
  @aim = if is_over_mortar(to) { on_dough(to) } else { none }
  if is_over_mortar(to) and @outside.swap_remove(id) { play.press(id, to) }
  play.drag(id, to)
}

pub fn pointer_up(id: Int) {
  _ = @outside.swap_remove(id)
  play.release(id)
}

pub fn pointer_lost(id: Int) {
  _ = @outside.swap_remove(id)
  play.interrupt(id)
}

pub fn stop_aiming() { @aim = none }

fn is_over_mortar(spot: Point) -> Bool { spot.distance(middle) <= mortar_radius }
