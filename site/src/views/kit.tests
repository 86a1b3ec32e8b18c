import test_tabs { BrowserTab, TestColor, css, wait }
import ../driver {
  color, cross_section, fold, fufu, hold, open_match, resume_match, save_trophy, saved_points,
  sobolo, survey, tap,
}
import ../rules/gestures { busy_picture }

with test_tabs

test "the chosen colour and helping are what's dabbed" {
  set_time_limit(120s)
  tab = open_match()
  tap(tab, -200.0, 0.0)
  expect color(tab, -200.0, 38.0) == sobolo and color(tab, -200.0, 62.0) == fufu
  tab.click("Pea flower")
  tab.click("Ladle")
  tap(tab, 200.0, 0.0)
  expect color(tab, 200.0, 62.0) == "#2458b3"
  tab.click("Just water")
  tap(tab, 0.0, 300.0)
  expect color(tab, 0.0, 350.0) == fufu
}

test "undo and redo bring back the very same pixels" {
  set_time_limit(120s)
  tab = open_match()
  expect tab.is_disabled("Undo") and tab.is_disabled("Redo")
  fold(tab, -350.0, 0.0, 300.0, 0.0)
  first = cross_section(tab)
  tab.click("Turmeric")
  fold(tab, 0.0, -300.0, 20.0, 200.0)
  second = cross_section(tab)
  expect first != second
  tab.click("Undo")
  wait(6s)
  expect cross_section(tab) == first
  tab.click("Redo")
  wait(200ms)
  expect cross_section(tab) == second and tab.is_disabled("Redo")
}

// A test can only read a canvas a pixel at a time, but the trophy's file has the whole drawing.
data Look { screen: List<TestColor>, trophy: List<u8> }

fn look(tab: BrowserTab) -> Look { Look { screen: survey(tab), trophy: save_trophy(tab) } }

test "undo and redo are exact for a turn that kneads a drawing from an earlier visit" {
  set_time_limit(600s)
  tab = resume_match(busy_picture())
  (before, points) = (look(tab), saved_points(tab))
  tab.click("Ladle")
  fold(tab, -150.0, -50.0, 150.0, 50.0)
  wait(1s)
  after = look(tab)

  // Only kneading takes points away.
  expect saved_points(tab) < points
  expect after.screen != before.screen and after.trophy != before.trophy
  tab.click("Undo")
  wait(6s)
  expect look(tab) == before
  tab.click("Redo")
  wait(200ms)
  expect look(tab) == after

  // This time the replay is cut short, partway back through the fold.
  tab.click("Undo")
  wait(2s)
  expect tab.count(css(".replay")) == 1
  tab.press("escape")
  wait(200ms)
  expect look(tab) == before
}

test "undoing a turn while the pestle is falling calls off its thump" {
  set_time_limit(120s)
  tab = open_match()
  tap(tab, 0.0, 0.0)
  first = cross_section(tab)
  hold(tab, 40.0, 0.0)
  tab.pointer_up()
  tab.click("Undo")
  wait(6s)
  expect cross_section(tab) == first
}

test "a fresh mound can be undone" {
  set_time_limit(120s)
  tab = open_match()
  expect tab.is_disabled("Fresh mound")
  tap(tab, 0.0, 0.0)
  tab.click("Fresh mound")
  wait(200ms)
  expect color(tab, 38.0, 0.0) == fufu and tab.is_disabled("Fresh mound")
  tab.click("Undo")
  wait(200ms)
  expect color(tab, 38.0, 0.0) == sobolo
}
