import test_tabs { css, role, wait }
import ./driver { color, fufu, hold, open_match, sobolo, tap }

with test_tabs

test "keys choose a colour, undo, skip the replay and redo" {
  set_time_limit(120s)
  tab = open_match()
  tab.press("4")
  expect tab.is_checked("Turmeric")
  tap(tab, 0.0, 0.0)
  tab.press("ctrl+z")
  tab.press("escape")
  wait(100ms)
  expect color(tab, 38.0, 0.0) == fufu
  tab.press("ctrl+shift+z")
  wait(100ms)
  expect color(tab, 38.0, 0.0) == "#f2b411"
}

test "undo and the trophy wait until the hand is out" {
  set_time_limit(120s)
  tab = open_match()
  tab.press("t")
  hold(tab, 0.0, 0.0)
  tab.press("ctrl+z")
  tab.press("t")
  wait(2s)
  expect color(tab, 0.0, 0.0) == sobolo and tab.count(role(:dialog)) == 0
  tab.pointer_up()
  tab.press("t")
  expect tab.is_visible(role(:dialog, "The presentation"))
}

test "the keys are listed" {
  set_time_limit(120s)
  tab = open_match()
  tab.click("Keys")
  expect tab.has_text(role(:dialog), "Skip the replay")
  expect tab.texts(css("dialog dt"))[0] == "One more, Yaw" and tab.texts(css("dialog dd"))[0] == "Y"
}
