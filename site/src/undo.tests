// Undo and Redo, and the replay that Undo shows.
import math { tau }
import test_tabs { BrowserTab, TestColor, css, wait }
import ./driver {
  color, cross_section, fold, fufu, hold, open_match, point, resume_match, save_trophy,
  saved_points, score, sobolo, survey, tap,
}
import ./rules/gestures { busy_picture }

with test_tabs

test "undo and redo bring back the very same pixels" {
  set_time_limit(120s)
  tab = open_match()
  expect tab.is_disabled("Undo") and tab.is_disabled("Redo")
  fold(tab, -350.0, 0.0, 300.0, 0.0)
  first = cross_section(tab)
  tab.click("Turmeric")
  fold(tab, 0.0, -300.0, 20.0, 200.0)
  second = cross_section(tab)
  expect first != second
  tab.click("Undo")
  wait(6s)
  expect cross_section(tab) == first
  tab.click("Redo")
  wait(200ms)
  expect cross_section(tab) == second and tab.is_disabled("Redo")
}

// A test can only read a canvas a pixel at a time, but the trophy's file has the whole drawing.
data Look { screen: List<TestColor>, trophy: List<u8> }

fn look(tab: BrowserTab) -> Look { Look { screen: survey(tab), trophy: save_trophy(tab) } }

test "undo and redo are exact for a turn that kneads a drawing from an earlier visit" {
  set_time_limit(600s)
  tab = resume_match(busy_picture())
  (before, points) = (look(tab), saved_points(tab))
  tab.click("Ladle")
  fold(tab, -150.0, -50.0, 150.0, 50.0)
  wait(1s)
  after = look(tab)

  // Only kneading takes points away.
  expect saved_points(tab) < points
  expect after.screen != before.screen and after.trophy != before.trophy
  tab.click("Undo")
  wait(6s)
  expect look(tab) == before
  tab.click("Redo")
  wait(200ms)
  expect look(tab) == after

  // This time the replay is cut short, partway back through the fold.
  tab.click("Undo")
  wait(2s)
  expect tab.count(css(".replay")) == 1
  tab.press("escape")
  wait(200ms)
  expect look(tab) == before
}

test "undoing a turn while the pestle is falling calls off its thump" {
  set_time_limit(120s)
  tab = open_match()
  tap(tab, 0.0, 0.0)
  first = cross_section(tab)
  hold(tab, 40.0, 0.0)
  tab.pointer_up()
  tab.click("Undo")
  wait(6s)
  expect cross_section(tab) == first
}

fn has_chalk(tab: BrowserTab, x: F64, y: F64) -> Bool {
  for i in -3..=3 {
    if color(tab, x, y + F64(i) * 6.0, canvas: "#players") == "#ffe23d" { return true }
  }

  false
}

test "undo circles the last fold, and runs it backward" {
  set_time_limit(120s)
  tab = open_match()
  fold(tab, -200.0, 100.0, -80.0, 100.0)
  tab.click("Undo")
  wait(650ms)
  expect has_chalk(tab, -140.0, -5.0) and has_chalk(tab, -140.0, 205.0)
  expect color(tab, -80.0, 100.0) == fufu and color(tab, -80.0, 132.0) == sobolo
  wait(700ms)
  expect color(tab, -80.0, 100.0) == sobolo
  expect color(tab, -230.0, 100.0) == fufu
  wait(1s)
  expect color(tab, -230.0, 100.0) == sobolo and color(tab, -80.0, 132.0) == fufu
  wait(1s)
  expect color(tab, -200.0, 100.0) == fufu and not has_chalk(tab, -140.0, 205.0)
}

test "a fifteen-second stir starts to run backward in a second and a half, and is gone in five" {
  set_time_limit(600s)
  tab = open_match()
  for i in 0..8 {
    angle = tau * F64(i) / 8.0
    tab.press("{i + 1}")
    tap(tab, 250.0 * angle.cos(), 250.0 * angle.sin())
  }

  (rings, trophy) = (halfway_round(tab), save_trophy(tab))
  tab.press("1")
  tab.set_frame_rate(4)
  hold(tab, 250.0, 0.0)
  for i in 1..=15 * 12 {
    angle = tau * F64(i) / 12.0
    point(tab, 250.0 * angle.cos(), 250.0 * angle.sin())
    if i % 12 == 0 { wait(1s) }
  }

  tab.pointer_up()
  wait(1s)
  tab.set_frame_rate(20)
  stirred = halfway_round(tab)
  expect score(tab) == "9 – 9" and stirred[0] == fufu
  tab.click("Undo")
  wait(1500ms)

  // The dough has moved where the thump landed, and not yet on the far side.
  rewound = halfway_round(tab)
  expect tab.is_visible("Replay")
    and rewound[..5] != stirred[..5]
    and rewound[45..55] == stirred[45..55]
  expect has_chalk(tab, 0.0, -350.0) and has_chalk(tab, 0.0, 350.0)
  wait(3500ms)
  expect tab.is_visible("Live") and halfway_round(tab) == rings and save_trophy(tab) == trophy
}

// The colours on a circle that's halfway to the mound's edge.
fn halfway_round(tab: BrowserTab) -> List<Text> {
  var colors = List<Text>()
  for i in 0..100 {
    angle = tau * F64(i) / 100.0
    colors.push(color(tab, 250.0 * angle.cos(), 250.0 * angle.sin()))
  }

  colors
}

test "a hand in the bowl cuts a replay short, on the picture that undo brought back" {
  set_time_limit(120s)
  tab = open_match()
  tap(tab, -200.0, 0.0)
  tab.click("Undo")
  hold(tab, 300.0, 0.0)
  wait(200ms)
  expect color(tab, -200.0, 38.0) == fufu and color(tab, 300.0, 0.0) == sobolo
}

test "a second undo during a replay takes back a second turn" {
  set_time_limit(120s)
  tab = open_match()
  tap(tab, -200.0, 0.0)
  tap(tab, 200.0, 0.0)
  tab.click("Undo")
  tab.click("Undo")
  wait(3s)
  expect color(tab, -200.0, 38.0) == fufu and color(tab, 200.0, 38.0) == fufu
  expect tab.is_disabled("Undo")
}
