// All of the browser's tabs share one drawing. A tab that can't save is in full_storage.tests.
import random
import test_tabs { wait }
import ./driver { color, fufu, hold, open_match, save_elsewhere, score, sobolo, tap }
import ./rules/set_piece { SetPiece }

with test_tabs

test "a tab that's only been looked at doesn't replace another tab's drawing" {
  set_time_limit(120s)
  (idle, tab) = (open_match(), open_match())
  tap(tab, 0.0, 0.0)
  wait(1s)
  idle.press("escape")
  wait(1s)
  tab.reload()
  wait(200ms)
  expect color(tab, 0.0, 38.0) == sobolo
}

test "leaving a tab that was played in earlier doesn't replace a later drawing" {
  set_time_limit(120s)
  (earlier, later) = (open_match(), open_match())
  tap(earlier, -200.0, 0.0)
  wait(1s)
  tap(later, 200.0, 0.0)
  wait(1s)
  earlier.hide()
  earlier.show()
  earlier.reload()
  wait(200ms)
  expect color(earlier, -200.0, 38.0) == sobolo and color(earlier, 200.0, 38.0) == sobolo
}

test "a tap in a tab that was left open doesn't wipe out a drawing from another" {
  set_time_limit(120s)
  (forgotten, tab) = (open_match(), open_match())
  tap(tab, -200.0, 0.0)
  wait(1s)
  tab.close()
  tap(forgotten, 200.0, 0.0)
  forgotten.reload()
  wait(200ms)
  expect color(forgotten, -200.0, 38.0) == sobolo and color(forgotten, 200.0, 38.0) == sobolo
}

test "whichever tab each turn is played in, no ring is lost from any of them" {
  set_time_limit(300s)
  var rng = random.new(each(1, 2, 3))
  tabs = List.filled_by(3, _ => open_match())
  places = [-400.0, -200.0, 0.0, 200.0, 400.0]
  for played, place in places {
    tab = tabs[rng.below(tabs.size)]
    tap(tab, place, 0.0)
    match rng.below(3) {
      0 => tab.reload()
      1 => {
        tab.hide()
        tab.show()
      }
      else => wait(500ms)
    }

    wait(200ms)
    for other in tabs {
      for x in places[..=played] { expect color(other, x, 38.0) == sobolo }
    }
  }
}

test "a tab that slept through another's save catches up when it wakes" {
  set_time_limit(120s)
  tab = open_match()
  tab.hide()
  save_elsewhere(tab, SetPiece.rose.picture(), is_heard: false)
  tab.show()
  wait(200ms)
  expect tab.is_visible("1 rose")
}

test "a drawing that arrives in the middle of a fold isn't thumped, and undo brings the fold back" {
  set_time_limit(120s)
  tab = open_match()
  hold(tab, 300.0, 0.0)
  save_elsewhere(tab, SetPiece.rose.picture())
  wait(200ms)
  expect tab.is_visible("Substitution") and tab.is_visible("I'll wait")
  tab.pointer_up()
  wait(1s)
  expect score(tab) == "6 – 6" and color(tab, 300.0, 0.0) == fufu
  tab.click("Undo")
  wait(200ms)
  expect score(tab) == "1 – 0" and color(tab, 300.0, 0.0) == sobolo
  tab.click("Redo")
  expect tab.is_visible("1 rose") and tab.is_visible("Decision overturned")
}
