// Fresh mound, and the drawing that's kept behind it.
import random
import test_tabs { BrowserTab, wait }
import ./driver { color, fold, fufu, open_match, score, sobolo, tap, three_rings }

with test_tabs

test "a fresh mound can be undone" {
  set_time_limit(120s)
  tab = open_match()
  expect tab.is_disabled("Fresh mound")
  tap(tab, 0.0, 0.0)
  tab.click("Fresh mound")
  wait(200ms)
  expect color(tab, 38.0, 0.0) == fufu and tab.is_disabled("Fresh mound")
  tab.click("Undo")
  wait(200ms)
  expect color(tab, 38.0, 0.0) == sobolo
}

test "a cleared drawing outlasts any number of reloads, and Undo brings it back for good" {
  set_time_limit(120s)
  tab = open_match()
  places = [-300.0, 0.0, 300.0]
  for x in places { tap(tab, x, 0.0) }
  tab.click("Fresh mound")
  tab.reload()
  tab.reload()
  wait(200ms)
  expect score(tab) == "0 – 0"
  for x in places { expect color(tab, x, 38.0) == fufu }
  tab.click("Undo")
  for _ in 0..2 {
    wait(200ms)
    expect score(tab) == "3 – 3"
    for x in places { expect color(tab, x, 38.0) == sobolo }
    tab.reload()
  }
}

test "the drawing that was cleared last is the one that's kept, and Redo clears it again" {
  set_time_limit(120s)
  tab = open_match()
  three_rings(tab)
  tab.click("Fresh mound")
  fold(tab, 0.0, 0.0, 100.0, 0.0)
  for button in ["Fresh mound", "Redo"] {
    tab.click(button)
    tab.reload()
    expect score(tab) == "0 – 0"
    tab.click("Undo")
    expect score(tab) == "1 – 1" and tab.is_visible("1 petal") and tab.is_disabled("Undo")
  }
}

test "however a fresh mound is left, one Undo in any tab brings back what it replaced" {
  set_time_limit(300s)
  var rng = random.new(each(1, 2, 3))
  tabs = List.filled_by(2, _ => open_match())
  for tab in tabs { tab.set_frame_rate(5) }
  for turns in 1..=4 {
    tab = tabs[rng.below(2)]
    tap(tab, 200.0 * F64(turns) - 500.0, 0.0)
    if rng.chance(0.5) { wait(1s) }
    tab.click("Fresh mound")
    for _ in 0..rng.below(4) { dither(tab, edit rng) }
    wait(1s)

    next = tabs[rng.below(2)]
    if rng.chance(0.5) { next.reload() }
    expect score(next) == "0 – 0"
    next.click("Undo")
    expect score(next) == "{turns} – {turns}"
    wait(1s)
  }
}

// Does something that leaves the mound as it was.
fn dither(tab: BrowserTab, edit rng: random.Rng) {
  match rng.below(4) {
    0 => tab.reload()
    1 => wait(1s)
    2 => {
      tab.click("Undo")
      tab.click("Redo")
    }
    else => {
      tap(tab, 0.0, 300.0)
      wait(1s)
      tab.click("Undo")
    }
  }
}
