// Asking Yaw for one more, from the page.
import test_tabs { BrowserTab, css, wait }
import ./driver {
  beat, caption, color, fold, fufu, one_more, open_match, point, press_y, rally, score, sobolo,
  survey, tap, touch,
}
import ./rules/point as place { Point }
import ./rules/samples { spots_within }

with test_tabs

const button = "One more, Yaw"

// The plain fufu within a spoon's ring, in samples of about 20 square units.
fn hole(tab: BrowserTab, x: F64, y: F64) -> Int {
  var plain = 0
  for spot in spots_within(Point(x, y), 44.0, 300) {
    if color(tab, spot.x, spot.y) == fufu { plain += 1 }
  }

  plain
}

// A spoon's thump opens a hole out to 25, and a second takes it to 35.
fn is_widened(tab: BrowserTab, x: F64, y: F64) -> Bool {
  color(tab, x, y + 30.0) == fufu and color(tab, x, y + 42.0) == sobolo
}

// The dough's pixels along a line that passes through a spot.
fn line_through(tab: BrowserTab, x: F64, y: F64) -> List<Text> {
  var colors = List<Text>()
  for i in -60..=60 { colors.push(color(tab, x + 1.7 * F64(i), y + 0.3 * F64(i))) }
  colors
}

// Plays a ring and a tap of water in place of what's on the mound.
fn ring_and_water(tab: BrowserTab, helping: Str, x: F64, y: F64) {
  for choice in ["Fresh mound", "Sobolo", helping] { tab.click(choice) }
  tap(tab, x, y)
  tab.click("Just water")
  tap(tab, x, y)
}

test "one more opens a ring as a tap of water would, and counts for Yaw and the rally" {
  set_time_limit(300s)
  tab = open_match()
  press_y(tab)
  expect tab.is_disabled(button) and score(tab) == "0 – 0"
  tap(tab, 0.0, 0.0)
  narrow = hole(tab, 0.0, 0.0)
  wait(400ms)
  press_y(tab)
  expect score(tab) == "1 – 2" and rally(tab) == "2 rally best 2"
  expect (F64(hole(tab, 0.0, 0.0)) / F64(narrow)).is_near(2.0, 0.2)
  asked = (survey(tab), line_through(tab, 0.0, 0.0))
  wait(5s)
  one_more(tab)
  expect score(tab) == "1 – 3" and rally(tab) == "1 rally best 2"
  ring_and_water(tab, "Spoon", 0.0, 0.0)
  expect (survey(tab), line_through(tab, 0.0, 0.0)) == asked
}

test "nine more after a ring make a rally of ten, which has its own caption" {
  set_time_limit(120s)
  tab = open_match()
  tap(tab, 0.0, 0.0)
  for _ in 0..9 {
    tab.press("y")
    wait(1s)
  }

  expect score(tab) == "1 – 10" and rally(tab) == "10 rally best 10"
  expect caption(tab) == "what a rally"
}

test "one more has the turn's own spot and helping, whatever has been chosen since" {
  set_time_limit(300s)
  tab = open_match()
  tab.click("Ladle")
  tap(tab, -150.0, 100.0)
  tab.click("Pinch")
  tab.click("Pepper")
  point(tab, 250.0, -200.0)
  press_y(tab)
  expect tab.is_checked("Pinch") and tab.is_checked("Pepper")
  asked = (survey(tab), line_through(tab, -150.0, 100.0))
  ring_and_water(tab, "Ladle", -150.0, 100.0)
  expect (survey(tab), line_through(tab, -150.0, 100.0)) == asked
}

test "one more lands where a tuck ended, and adds nothing to the playbook" {
  set_time_limit(120s)
  tab = open_match()
  fold(tab, 0.0, 0.0, 100.0, 0.0)
  expect color(tab, 100.0, each(-30.0, 30.0)) == sobolo
  one_more(tab)
  expect is_widened(tab, 100.0, 0.0) and color(tab, 100.0, -30.0) == fufu
  expect score(tab) == "1 – 2" and tab.is_visible("1 petal")
  tab.click("Fresh mound")
  point(tab, 0.0, 0.0)
  for _ in 0..5 { beat(tab, 100ms, 400ms) }
  one_more(tab)
  expect score(tab) == "5 – 6" and tab.is_visible("1 rose") and tab.is_visible("0 petals")
}

test "one more is a step of its own, and follows the latest turn that still stands" {
  set_time_limit(300s)
  tab = open_match()
  tap(tab, -250.0, 0.0)
  tap(tab, 250.0, 0.0)
  rings = survey(tab)
  one_more(tab)
  wider = survey(tab)
  expect score(tab) == "2 – 3" and is_widened(tab, 250.0, 0.0) and not is_widened(tab, -250.0, 0.0)
  tab.click("Undo")
  wait(500ms)
  expect tab.is_visible("Replay") and is_widened(tab, 250.0, 0.0)
  wait(2s)
  expect tab.is_visible("Live") and score(tab) == "2 – 2" and survey(tab) == rings
  tab.click("Redo")
  wait(200ms)
  expect score(tab) == "2 – 3" and survey(tab) == wider and wider != rings
  tab.click("Undo")
  tab.click("Undo")
  wait(300ms)
  expect score(tab) == "1 – 1" and tab.is_visible("Replay") and tab.is_enabled("Redo")
  tab.press("y")
  expect tab.is_visible("Live") and tab.is_disabled("Redo")
  wait(600ms)
  expect is_widened(tab, -250.0, 0.0) and color(tab, 250.0, 42.0) == fufu
  expect score(tab) == "1 – 2" and tab.is_disabled("Redo")
}

test "Y asks once, whether it's pressed twice or held, and not while a name is typed" {
  set_time_limit(120s)
  tab = open_match()
  tap(tab, 0.0, 0.0)
  wait(1s)
  tab.press("y")
  wait(40ms)
  press_y(tab)
  expect score(tab) == "1 – 2"
  hold_key(tab, "y")
  expect score(tab) == "1 – 3"
  tab.click("Trophy shot")
  tab.type("Name on the cup", "")
  for letter in ["y", "a", "y"] { tab.press_in("Name on the cup", letter) }
  wait(600ms)
  expect tab.value("Name on the cup") == "yay" and score(tab) == "1 – 3"
}

fn hold_key(tab: BrowserTab, key: Str) {
  tab.key_down(key)
  for _ in 0..20 {
    wait(100ms)
    tab.key_repeat(key)
  }

  tab.key_up(key)
  wait(600ms)
}

test "one more is saved and reaches another tab, where there's no latest turn" {
  set_time_limit(120s)
  tab = open_match()
  tap(tab, -250.0, 0.0)
  early = open_match()

  // The ring has been saved already, so the thump has to call for a save of its own.
  wait(1s)
  one_more(tab)
  wait(1s)
  expect tab.is_enabled(button)
  late = open_match()
  tab.reload()
  for other in [early, late, tab] {
    press_y(other)
    expect is_widened(other, -250.0, 0.0) and score(other) == "1 – 2" and other.is_disabled(button)
  }

  tap(tab, 250.0, 0.0)
  one_more(tab)
  expect is_widened(tab, 250.0, 0.0) and score(tab) == "2 – 4"
}

test "on a phone, a fresh mound has no latest turn, and Undo brings it back" {
  set_time_limit(120s)
  tab = open_match()
  tab.resize(390, 800)
  for box in [tab.bounding_box(button), tab.bounding_box("Undo")] {
    expect box.y + box.height <= 800.0
  }

  expect not tab.overflows_horizontally(css("html"))
  tap(tab, 0.0, 0.0)
  tab.click("Fresh mound")
  expect tab.is_disabled(button)
  tab.click("Undo")
  one_more(tab)
  expect is_widened(tab, 0.0, 0.0) and score(tab) == "1 – 2"
}

test "Efua and Kojo break off for one more, and have three exchanges about it" {
  set_time_limit(120s)
  tab = open_match()
  tab.set_frame_rate(5)
  tap(tab, 0.0, 0.0)
  for opener in [
    "The call goes up for one more",
    "a thump with no turn",
    "A little wider, please",
  ] {
    press_y(tab)
    expect tab.has_text(css(".remark:last-child"), opener)
    expect tab.texts(css(".caption span")) == ["You only had to ask"]
    wait(5s)
  }
}

test "Y does nothing over a hand, or after a touch is interrupted until the next turn" {
  set_time_limit(120s)
  tab = open_match()
  tap(tab, -250.0, 0.0)
  touch(tab, 0.0, 0.0)
  press_y(tab)
  expect tab.is_disabled(button) and score(tab) == "2 – 1"
  tab.cancel_touch()
  press_y(tab)
  expect tab.is_disabled(button) and score(tab) == "2 – 1" and color(tab, 0.0, 0.0) == sobolo
  tap(tab, 250.0, 0.0)
  press_y(tab)
  expect is_widened(tab, 250.0, 0.0) and score(tab) == "3 – 3"
}

test "Yaw pulls out of an extra swing for a hand or an Undo, and that leaves no step" {
  set_time_limit(120s)
  tab = open_match()
  tap(tab, 0.0, 0.0)
  tab.press("y")
  expect tab.is_visible("My turn")
  tab.press("ctrl+z")
  wait(600ms)
  expect score(tab) == "1 – 1" and tab.is_visible("Live") and tab.is_disabled("Redo")
  tab.press("y")
  tap(tab, 250.0, 0.0)
  expect score(tab) == "2 – 2" and not is_widened(tab, 0.0, 0.0)
  for _ in 0..2 { tab.click("Undo") }
  expect score(tab) == "0 – 0"
}

test "Y does nothing while any dialog is open" {
  set_time_limit(120s)
  tab = open_match()
  tap(tab, 0.0, 0.0)
  for name in ["Trophy shot", "Cabinet", "Keys"] {
    tab.click(name)
    press_y(tab)
    tab.press("escape")
  }

  expect score(tab) == "1 – 1"
  press_y(tab)
  expect score(tab) == "1 – 2"
}

test "holding Enter on the button asks once, and it keeps the focus to be pressed again" {
  set_time_limit(120s)
  tab = open_match()
  tap(tab, 0.0, 0.0)
  tab.focus(button)
  hold_key(tab, "enter")
  expect score(tab) == "1 – 2" and tab.is_focused(button)
}
