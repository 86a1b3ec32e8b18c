// Turns by mouse, finger and keyboard, and the pestle that waits for them.
import random
import test_tabs { BrowserTab, wait }
import ./driver {
  bowl, color, fufu, hold, is_covered, open_match, point, score, sobolo, tap, touch,
}

with test_tabs

test "a dab travels with the hand, and is only thumped into a ring once the hand has gone" {
  set_time_limit(120s)
  tab = open_match()
  expect color(tab, 100.0, -200.0) == fufu
  hold(tab, 0.0, -200.0)
  point(tab, 100.0, -200.0)
  wait(30s)
  expect color(tab, 100.0, -200.0) == sobolo and color(tab, -20.0, -200.0) == fufu
  tab.pointer_up()
  wait(600ms)
  expect color(tab, 100.0, -200.0) == fufu
  expect color(tab, 100.0, -232.0) == sobolo and color(tab, 100.0, -168.0) == sobolo
}

test "the pestle waits for a second finger too" {
  set_time_limit(120s)
  tab = open_match()
  touch(tab, 0.0, 0.0)
  touch(tab, 300.0, 0.0, finger: 2)
  tab.finger_up()
  wait(3s)
  expect color(tab, 0.0, 0.0) == sobolo and color(tab, 300.0, 0.0) == fufu
  tab.finger_up(finger: 2)
  wait(600ms)
  expect color(tab, 0.0, 0.0) == fufu
}

test "a touch that's interrupted isn't thumped, since the finger may still be there" {
  set_time_limit(120s)
  tab = open_match()
  touch(tab, 0.0, 0.0)
  tab.cancel_touch()
  wait(2s)
  expect color(tab, 0.0, 0.0) == sobolo
}

test "a right click isn't a turn" {
  set_time_limit(120s)
  tab = open_match()
  tab.right_click(bowl())
  wait(600ms)
  expect color(tab, 35.0, 0.0) == fufu
}

test "the pestle is drawn where it lands, and is out of the mortar as soon as a hand is in" {
  set_time_limit(120s)
  tab = open_match()
  hold(tab, -200.0, 100.0)
  tab.pointer_up()
  wait(240ms)
  expect is_covered(tab, -200.0, 100.0) and not is_covered(tab, 480.0, -470.0)
  hold(tab, 200.0, 200.0)
  wait(60ms)
  expect not is_covered(tab, -200.0, 100.0) and is_covered(tab, 480.0, -470.0)
  expect is_covered(tab, 200.0, 200.0)
}

test "a press on the grass does nothing until it slides into the mortar" {
  set_time_limit(120s)
  tab = open_match()
  hold(tab, -610.0, 0.0)
  wait(300ms)
  expect color(tab, -480.0, 0.0) == fufu
  point(tab, -400.0, 0.0)
  wait(300ms)
  expect color(tab, -400.0, 0.0) == sobolo
}

test "Space and the arrows make a fold, and the pestle waits for Space to be let go" {
  set_time_limit(120s)
  tab = open_match()
  tab.focus(bowl())
  tab.key_down("space")
  tab.key_down("up")
  wait(300ms)
  tab.key_up("up")
  tab.key_repeat("space")
  wait(1s)
  expect color(tab, 0.0, -105.0) == sobolo
  tab.key_up("space")
  wait(600ms)
  expect color(tab, 0.0, -105.0) == fufu and tab.is_visible("1 petal")
}

test "moving the focus with Space still down neither thumps the hand nor leaves it stuck" {
  set_time_limit(120s)
  tab = open_match()
  tab.focus(bowl())
  tab.key_down("space")
  expect tab.is_disabled("Undo")
  tab.focus("Keys")
  wait(1s)
  expect color(tab, 0.0, 0.0) == sobolo and tab.is_enabled("Undo")
}

test "a fold isn't thumped if Space was interrupted during it, but the next turn is" {
  set_time_limit(120s)
  tab = open_match()
  hold(tab, -400.0, 0.0)
  point(tab, -350.0, 0.0)
  tab.key_down("space")
  tab.press("tab")
  point(tab, -260.0, 0.0)
  tab.pointer_up()
  for _ in 0..100 {
    wait(50ms)
    expect is_covered(tab, 480.0, -470.0)
  }

  expect score(tab) == "1 – 0" and color(tab, -260.0, 0.0) == sobolo
  tab.key_up("space")
  tap(tab, 0.0, 200.0)
  expect score(tab) == "2 – 1"
}

test "moving the focus costs no thump unless Space is down" {
  set_time_limit(120s)
  tab = open_match()
  hold(tab, -100.0, 0.0)
  point(tab, 0.0, 0.0)
  if each(false, true) { tab.press("space") }
  expect tab.is_focused(bowl())
  tab.press("tab")
  expect not tab.is_focused(bowl())
  tab.pointer_up()
  wait(600ms)
  expect score(tab) == "1 – 1"
}

test "Space dabs inside the aiming ring that the mouse has placed" {
  set_time_limit(120s)
  tab = open_match()
  tab.focus(bowl())
  point(tab, -300.0, 200.0)
  tab.key_down("space")
  wait(200ms)
  expect color(tab, -300.0, 200.0) == sobolo
}

test "the mouse and the arrows move one aim, but the mouse can't pull a fold that Space holds" {
  set_time_limit(300s)
  var rng = random.new(each(1..=4)), x = 0.0, y = 0.0
  tab = open_match()
  tab.focus(bowl())
  for _ in 0..3 {
    if rng.chance(0.5) {
      x = -300.0 * rng.float()
      y = 300.0 * rng.float()
      point(tab, x, y)
    } else {
      x += steer_right(tab)
    }
  }

  tab.key_down("space")
  wait(200ms)
  expect color(tab, x, y) == sobolo
  point(tab, 0.0, -400.0)
  x += steer_right(tab)
  expect color(tab, x, y) == sobolo and color(tab, 70.0, -400.0) == fufu
}

// Returns how far that moves the hand.
fn steer_right(tab: BrowserTab) -> F64 {
  tab.key_down("right")
  wait(200ms)
  tab.key_up("right")
  70.0
}
