import random
import test_tabs { BrowserTab, wait }
import ./driver { bowl, color, fufu, hold, is_covered, open_match, point, score, sobolo, tap }

with test_tabs

test "Space and the arrows make a fold, and the pestle waits for Space to be let go" {
  set_time_limit(120s)
  tab = open_match()
  tab.focus(bowl())
  tab.key_down("space")
  tab.key_down("up")
  wait(300ms)
  tab.key_up("up")
  tab.key_repeat("space")
  wait(1s)
  expect color(tab, 0.0, -105.0) == sobolo
  tab.key_up("space")
  wait(600ms)
  expect color(tab, 0.0, -105.0) == fufu and tab.is_visible("1 petal")
}

test "moving the focus with Space still down neither thumps the hand nor leaves it stuck" {
  set_time_limit(120s)
  tab = open_match()
  tab.focus(bowl())
  tab.key_down("space")
  expect tab.is_disabled("Undo")
  tab.focus("Keys")
  wait(1s)
  expect color(tab, 0.0, 0.0) == sobolo and tab.is_enabled("Undo")
}

test "a fold isn't thumped if Space was interrupted during it, but the next turn is" {
  set_time_limit(120s)
  tab = open_match()
  hold(tab, -400.0, 0.0)
  point(tab, -350.0, 0.0)
  tab.key_down("space")
  tab.press("tab")
  point(tab, -260.0, 0.0)
  tab.pointer_up()
  for _ in 0..100 {
    wait(50ms)
    expect is_covered(tab, 480.0, -470.0)
  }

  expect score(tab) == "1 – 0" and color(tab, -260.0, 0.0) == sobolo
  tab.key_up("space")
  tap(tab, 0.0, 200.0)
  expect score(tab) == "2 – 1"
}

test "moving the focus costs no thump unless Space is down" {
  set_time_limit(120s)
  tab = open_match()
  hold(tab, -100.0, 0.0)
  point(tab, 0.0, 0.0)
  if each(false, true) { tab.press("space") }
  expect tab.is_focused(bowl())
  tab.press("tab")
  expect not tab.is_focused(bowl())
  tab.pointer_up()
  wait(600ms)
  expect score(tab) == "1 – 1"
}

test "Space dabs inside the aiming ring that the mouse has placed" {
  set_time_limit(120s)
  tab = open_match()
  tab.focus(bowl())
  point(tab, -300.0, 200.0)
  tab.key_down("space")
  wait(200ms)
  expect color(tab, -300.0, 200.0) == sobolo
}

test "the mouse and the arrows move one aim, but the mouse can't pull a fold that Space holds" {
  set_time_limit(300s)
  var rng = random.new(each(1..=4)), x = 0.0, y = 0.0
  tab = open_match()
  tab.focus(bowl())
  for _ in 0..3 {
    if rng.chance(0.5) {
      x = -300.0 * rng.float()
      y = 300.0 * rng.float()
      point(tab, x, y)
    } else {
      x += steer_right(tab)
    }
  }

  tab.key_down("space")
  wait(200ms)
  expect color(tab, x, y) == sobolo
  point(tab, 0.0, -400.0)
  x += steer_right(tab)
  expect color(tab, x, y) == sobolo and color(tab, 70.0, -400.0) == fufu
}

// Returns how far that moves the hand.
fn steer_right(tab: BrowserTab) -> F64 {
  tab.key_down("right")
  wait(200ms)
  tab.key_up("right")
  70.0
}
