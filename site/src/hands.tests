import test_tabs { wait }
import ./driver { bowl, color, fufu, open_match, point, sobolo }

with test_tabs

test "Space and the arrows make a fold, and the pestle waits for Space to be let go" {
  set_time_limit(120s)
  tab = open_match()
  tab.focus(bowl())
  tab.key_down("space")
  tab.key_down("up")
  wait(300ms)
  tab.key_up("up")
  tab.key_repeat("space")
  wait(1s)
  expect color(tab, 0.0, -105.0) == sobolo
  tab.key_up("space")
  wait(600ms)
  expect color(tab, 0.0, -105.0) == fufu and tab.is_visible("1 petal")
}

test "moving the focus with Space still down neither thumps the hand nor leaves it stuck" {
  set_time_limit(120s)
  tab = open_match()
  tab.focus(bowl())
  tab.key_down("space")
  expect tab.is_disabled("Undo")
  tab.focus("Keys")
  wait(1s)
  expect color(tab, 0.0, 0.0) == sobolo and tab.is_enabled("Undo")
}

test "Space dabs inside the aiming ring that the mouse has placed" {
  set_time_limit(120s)
  tab = open_match()
  tab.focus(bowl())
  point(tab, -300.0, 200.0)
  tab.key_down("space")
  wait(200ms)
  expect color(tab, -300.0, 200.0) == sobolo
}
