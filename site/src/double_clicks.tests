// The second click of two lands on whatever a dialog was covering.
import test_tabs { BrowserTab, css, role, wait }
import ./driver { bowl, color, fufu, lists, open_match, put_in, score, sobolo, tap }
import ./rules/point { Point }

with test_tabs

type Pointer = mouse | finger

// In pixels from the window's corner.
fn middle_of(tab: BrowserTab, target: Str) -> Point {
  box = tab.bounding_box(target)
  Point(box.x + box.width / 2.0, box.y + box.height / 2.0)
}

// Clicks or taps whatever is there.
fn press(tab: BrowserTab, pointer: Pointer, at: Point) {
  top = css(if tab.count(role(:dialog)) > 0 { "dialog" } else { "html" })
  box = tab.bounding_box(top)
  if pointer == :finger {
    tab.finger_down(top, at.x - box.x, at.y - box.y)
    tab.finger_up()
  } else {
    tab.point_at(top, at.x - box.x, at.y - box.y)
    tab.pointer_down()
    tab.pointer_up()
  }
}

fn press_twice(tab: BrowserTab, pointer: Pointer, at: Point, apart: Duration) {
  press(tab, pointer, at)
  wait(apart)
  press(tab, pointer, at)
}

test "a double click on Bring it on, or a double tap on Play on, leaves no ring" {
  set_time_limit(300s)
  tab = open_match()
  tap(tab, -300.0, 0.0)
  _ = put_in(tab, "A")
  tap(tab, 300.0, 0.0)
  _ = put_in(tab, "B")
  tab.click("Cabinet")
  expect lists(tab, ["B 2 – 2", "A 1 – 1"])
  press_twice(tab, :mouse, middle_of(tab, css("#shelves li:nth-child(2) .primary")), 120ms)
  for _ in 0..2 {
    wait(1500ms)
    expect score(tab) == "1 – 1"
    expect color(tab, -300.0, 38.0) == sobolo and color(tab, 300.0, 38.0) == fufu
    tab.reload()
  }

  tab.resize(390, 800)
  tab.press("c")
  press_twice(tab, :finger, middle_of(tab, "Play on"), 300ms)
  wait(1s)
  expect tab.count(role(:dialog)) == 0 and score(tab) == "1 – 1"
  tab.tap(bowl())
  wait(600ms)
  expect score(tab) == "2 – 2"
}
