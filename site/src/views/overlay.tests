import test_tabs { css, wait }
import ../driver {
  caption, color, fold, fufu, hold, open_match, rally, score, shown, sobolo, tap, touch,
}

with test_tabs

test "the score and the rally follow play, a rest and an undo" {
  set_time_limit(120s)
  tab = open_match()
  expect tab.count(css(".kickoff")) == 1 and shown(tab, ".whose-turn") == "your turn"
  for _ in 0..4 { tap(tab, 0.0, 0.0) }
  expect rally(tab) == "4 rally best 4" and tab.count(css(".kickoff")) == 0
  wait(4s)
  expect rally(tab) == "0 rally best 4" and caption(tab) == "water break"
  hold(tab, 0.0, 0.0)
  expect shown(tab, ".score") == "you 5 – 4 yaw" and shown(tab, ".whose-turn") == "i'll wait"
  tab.pointer_up()
  expect shown(tab, ".whose-turn") == "my turn"
  wait(600ms)
  expect rally(tab) == "1 rally best 4" and shown(tab, ".feed") == "live"
  tab.click("Undo")
  expect shown(tab, ".score") == "you 4 – 4 yaw" and shown(tab, ".feed") == "replay"
}

test "captions name each shape, and go away again" {
  set_time_limit(120s)
  tab = open_match()
  tap(tab, 0.0, 300.0)
  expect caption(tab) == "and we're off"
  wait(4s)
  expect tab.count(css(".caption")) == 0
  fold(tab, 0.0, 0.0, 100.0, 0.0)
  expect caption(tab) == "petal"
  fold(tab, -300.0, 0.0, 100.0, 0.0)
  expect caption(tab) == "feather"
  wait(2s)
  for _ in 0..3 { tap(tab, 0.0, -200.0) }
  expect caption(tab) == "in rhythm"
  for _ in 0..4 { tap(tab, 0.0, -200.0) }
  expect caption(tab) == "full bloom"
}

test "a ring at the edge and a stroke of water have captions, and add nothing to the playbook" {
  set_time_limit(120s)
  tab = open_match()
  tap(tab, 0.0, 0.0)
  wait(5s)
  tap(tab, 470.0, 0.0)
  expect caption(tab) == "on the line"
  tab.press("9")
  expect tab.is_checked("Just water")
  fold(tab, -150.0, 0.0, 150.0, 0.0)
  expect caption(tab) == "wet hand" and score(tab) == "3 – 3"
  expect tab.texts(css(".playbook b")) == ["0 petals", "0 feathers", "0 roses"]
}

test "captions follow a lingering finger and a second one, and Yaw waits for both" {
  set_time_limit(120s)
  tab = open_match()
  touch(tab, 0.0, 0.0)
  wait(5s)
  expect caption(tab) == "no hurry"
  wait(8s)
  expect caption(tab) == "still waiting"
  wait(18s)
  expect caption(tab) == "extra time"
  touch(tab, 300.0, 0.0, finger: 2)
  expect caption(tab) == "extra hand" and score(tab) == "1 – 0"
  for finger in [1, 2] { tab.finger_up(finger: finger) }
  wait(600ms)
  expect score(tab) == "1 – 1"
}

test "a hand that darts back in is saved, and then waited for" {
  set_time_limit(120s)
  tab = open_match()
  hold(tab, -200.0, 0.0)
  tab.pointer_up()
  hold(tab, 200.0, 0.0)
  expect caption(tab) == "what a save"
  wait(5s)
  expect caption(tab) == "no hurry" and shown(tab, ".score") == "you 2 – 0 yaw"
  tab.pointer_up()
  wait(1s)
  expect color(tab, -200.0, 0.0) == sobolo and color(tab, 200.0, 0.0) == fufu
}
