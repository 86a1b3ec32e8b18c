import test_tabs { BrowserTab, css, role, wait }
import ../driver { bowl, color, fufu, lists, open_match, put_in, score, sobolo, tap }

with test_tabs

type Pointer = mouse | finger

// A has one ring and B has two. A's Bring it on is over the dough.
fn open_cabinet_of_two() -> BrowserTab {
  tab = open_match()
  tap(tab, -300.0, 0.0)
  _ = put_in(tab, "A")
  tap(tab, 300.0, 0.0)
  _ = put_in(tab, "B")
  tab.click("Cabinet")
  expect lists(tab, ["B 2 – 2", "A 1 – 1"])
  tab
}

// Presses A's Bring it on, and then the mortar behind it, `below` pixels lower.
fn press_twice(tab: BrowserTab, pointer: Pointer, apart: Duration, below: F64 = 0.0) {
  button = css("#shelves li:nth-child(2) .primary")
  (box, mortar) = (tab.bounding_box(button), tab.bounding_box(bowl()))
  (x, y) = (box.x + box.width / 2.0 - mortar.x, box.y + box.height / 2.0 + below - mortar.y)
  if pointer == :finger { tab.tap(button) } else { tab.click(button) }
  wait(apart)
  if pointer == :finger {
    tab.finger_down(bowl(), x, y)
    tab.finger_up()
  } else {
    tab.point_at(bowl(), x, y)
    tab.pointer_down()
    tab.pointer_up()
  }
}

test "a double click on Bring it on leaves no ring, and keys still work after it" {
  set_time_limit(300s)
  tab = open_cabinet_of_two()
  press_twice(tab, :mouse, 120ms)
  tab.press("enter")
  expect tab.count(role(:dialog)) == 1
  for _ in 0..2 {
    wait(1500ms)
    expect score(tab) == "1 – 1"
    expect color(tab, -300.0, 38.0) == sobolo and color(tab, 300.0, 38.0) == fufu
    tab.reload()
  }
}

test "after a dialog has closed, a press elsewhere or a second later starts a turn" {
  set_time_limit(300s)
  (apart, below) = each((100ms, 40.0), (1s, 0.0))
  tab = open_cabinet_of_two()
  press_twice(tab, each(Pointer.all), apart, below: below)
  wait(600ms)
  expect score(tab) == "2 – 2"
}
