// If the first click of two closes a dialog, the second lands on whatever was behind it, such as
// the dough or another button. This keeps the rest of the page from hearing it.
import browser
import ../rules/point { Point }

const longest_gap_ms = 500.0

// The second press may be this many pixels from the first.
const mouse_slip = 10.0
const finger_slip = 30.0

data Click { dialog: HTMLDialogElement, at: Point, made_ms: F64 }

// The latest click, if it was in a dialog, and whether the press that's under way repeats it.
var first: Click? = none
var is_repeated = false

pub fn ignore_strays() {
  window.on_pointerdown(event => hear_press(event), capture: true)

  // This would move the focus, or select a word.
  window.on_mousedown(event => if is_stray() { drop(event) }, capture: true)
  window.on_click(event => hear_click(event), capture: true)
}

fn hear_press(event: browser.PointerEvent) {
  click = @first else return
  slip = if event.pointer_type == "mouse" { mouse_slip } else { finger_slip }
  is_soon = made_ms(event) - click.made_ms <= longest_gap_ms
  @is_repeated = is_soon and place_of(event).distance(click.at) <= slip
  if is_stray() { drop(event) }
}

fn hear_click(event: MouseEvent) {
  // A key's click has no count.
  if event.detail == 0 { return }
  if is_stray() {
    drop(event)
  } else {
    dialog = event.target_element?.closest("dialog")?.as<HTMLDialogElement>()
    @first = dialog.map(it => Click { dialog: it, at: place_of(event), made_ms: made_ms(event) })
  }

  @is_repeated = false
}

// Bring it on may close its dialog in the middle of the second press.
fn is_stray() -> Bool {
  @is_repeated and @first is some(click) and not (click.dialog.is_connected and click.dialog.open)
}

fn drop(event: Event) {
  event.stop_propagation()
  event.prevent_default()
}

fn place_of(event: MouseEvent) -> Point { Point(event.client_x, event.client_y) }

// A busy page hears of a press late. This goes by the event's age, since a page test's clock
// doesn't govern the browser's own time stamps.
fn made_ms(event: Event) -> F64 {
  window.performance.now() - (Event("now").time_stamp - event.time_stamp)
}
