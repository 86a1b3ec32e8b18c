import test_tabs { wait }
import ../driver { color, cross_section, fold, fufu, hold, open_match, sobolo, tap }

with test_tabs

test "the chosen colour and helping are what's dabbed" {
  set_time_limit(120s)
  tab = open_match()
  tap(tab, -200.0, 0.0)
  expect color(tab, -200.0, 38.0) == sobolo and color(tab, -200.0, 62.0) == fufu
  tab.click("Pea flower")
  tab.click("Ladle")
  tap(tab, 200.0, 0.0)
  expect color(tab, 200.0, 62.0) == "#2458b3"
  tab.click("Just water")
  tap(tab, 0.0, 300.0)
  expect color(tab, 0.0, 350.0) == fufu
}

test "undo and redo bring back the very same pixels" {
  set_time_limit(120s)
  tab = open_match()
  expect tab.is_disabled("Undo") and tab.is_disabled("Redo")
  fold(tab, -350.0, 0.0, 300.0, 0.0)
  first = cross_section(tab)
  tab.click("Turmeric")
  fold(tab, 0.0, -300.0, 20.0, 200.0)
  second = cross_section(tab)
  expect first != second
  tab.click("Undo")
  wait(6s)
  expect cross_section(tab) == first
  tab.click("Redo")
  wait(200ms)
  expect cross_section(tab) == second and tab.is_disabled("Redo")
}

test "undoing a turn while the pestle is falling calls off its thump" {
  set_time_limit(120s)
  tab = open_match()
  tap(tab, 0.0, 0.0)
  first = cross_section(tab)
  hold(tab, 40.0, 0.0)
  tab.pointer_up()
  tab.click("Undo")
  wait(6s)
  expect cross_section(tab) == first
}

test "a fresh mound can be undone" {
  set_time_limit(120s)
  tab = open_match()
  expect tab.is_disabled("Fresh mound")
  tap(tab, 0.0, 0.0)
  tab.click("Fresh mound")
  wait(200ms)
  expect color(tab, 38.0, 0.0) == fufu and tab.is_disabled("Fresh mound")
  tab.click("Undo")
  wait(200ms)
  expect color(tab, 38.0, 0.0) == sobolo
}
