import test_tabs { BrowserTab, css, wait }
import ./driver {
  beat, bowl, color, fold, fufu, hold, is_covered, open_match, point, score, sobolo, tap, touch,
}

with test_tabs

test "a dab travels with the hand, and is only thumped into a ring once the hand has gone" {
  set_time_limit(120s)
  tab = open_match()
  expect color(tab, 100.0, -200.0) == fufu
  hold(tab, 0.0, -200.0)
  point(tab, 100.0, -200.0)
  wait(30s)
  expect color(tab, 100.0, -200.0) == sobolo and color(tab, -20.0, -200.0) == fufu
  tab.pointer_up()
  wait(600ms)
  expect color(tab, 100.0, -200.0) == fufu
  expect color(tab, 100.0, -232.0) == sobolo and color(tab, 100.0, -168.0) == sobolo
}

test "the pestle waits for a second finger too" {
  set_time_limit(120s)
  tab = open_match()
  touch(tab, 0.0, 0.0)
  touch(tab, 300.0, 0.0, finger: 2)
  tab.finger_up()
  wait(3s)
  expect color(tab, 0.0, 0.0) == sobolo and color(tab, 300.0, 0.0) == fufu
  tab.finger_up(finger: 2)
  wait(600ms)
  expect color(tab, 0.0, 0.0) == fufu
}

test "a touch that's interrupted isn't thumped, since the finger may still be there" {
  set_time_limit(120s)
  tab = open_match()
  touch(tab, 0.0, 0.0)
  tab.cancel_touch()
  wait(2s)
  expect color(tab, 0.0, 0.0) == sobolo
}

test "a right click isn't a turn" {
  set_time_limit(120s)
  tab = open_match()
  tab.right_click(bowl())
  wait(600ms)
  expect color(tab, 35.0, 0.0) == fufu
}

test "the pestle is drawn where it lands, and is out of the mortar as soon as a hand is in" {
  set_time_limit(120s)
  tab = open_match()
  hold(tab, -200.0, 100.0)
  tab.pointer_up()
  wait(240ms)
  expect is_covered(tab, -200.0, 100.0) and not is_covered(tab, 480.0, -470.0)
  hold(tab, 200.0, 200.0)
  wait(60ms)
  expect not is_covered(tab, -200.0, 100.0) and is_covered(tab, 480.0, -470.0)
  expect is_covered(tab, 200.0, 200.0)
}

test "a press on the grass does nothing until it slides into the mortar" {
  set_time_limit(120s)
  tab = open_match()
  hold(tab, -610.0, 0.0)
  wait(300ms)
  expect color(tab, -480.0, 0.0) == fufu
  point(tab, -400.0, 0.0)
  wait(300ms)
  expect color(tab, -400.0, 0.0) == sobolo
}

fn line_out(tab: BrowserTab, from: Int, to: Int) -> List<Text> {
  var colors = List<Text>()
  for x in from..to { colors.push(color(tab, F64(x), 0.0)) }
  colors
}

test "one late tap neither swamps a rose nor starts another" {
  set_time_limit(120s)
  tab = open_match()
  tab.set_frame_rate(60)
  point(tab, 0.0, 0.0)
  for _ in 0..6 { beat(tab, 100ms, 300ms) }
  beat(tab, 280ms, 300ms)

  // Two small dabs push the rose's pale eye out to 21. A whole one would push it past 44.
  tab.pointer_down()
  wait(100ms)
  expect line_out(tab, 0, 18).all(shade => shade == sobolo)
  expect line_out(tab, 20, 24).any(shade => shade != sobolo)
  tab.pointer_up()
  wait(200ms)
  for _ in 0..2 { beat(tab, 100ms, 300ms) }
  expect score(tab) == "10 – 9" and tab.is_visible("1 rose")
}

test "five taps a second grow a rose, and are thumped from the third on" {
  set_time_limit(120s)
  tab = open_match()
  tab.set_frame_rate(60)
  point(tab, 0.0, 0.0)
  for _ in 0..10 { beat(tab, 80ms, 200ms) }
  wait(400ms)
  expect score(tab) is "10 – 8" | "10 – 9" | "10 – 10"
  expect tab.is_visible("1 rose")

  // A line out from its heart crosses several petals, whose edges are thinner than a pixel.
  is_petal = line_out(tab, 0, 200).map(shade => shade == sobolo)
  expect List.filled_by(199, i => is_petal[i] != is_petal[i + 1]).count(it => it) >= 8
}

test "the page fits a phone, and a short laptop screen without scrolling" {
  set_time_limit(120s)
  tab = open_match()
  tab.resize(340, 700)
  expect not tab.overflows_horizontally(css("html"))
  tab.resize(1366, 640)
  expect tab.bounding_box(css("main")).height <= 641.0
}

test "a phone's first screen has the mortar, the commentary, every pot, One more and Undo" {
  set_time_limit(120s)
  tab = open_match()
  (width, height) = each((390, 800), (360, 780), (412, 840))
  tab.resize(width, height)
  tap(tab, 0.0, 0.0)
  var boxes = tab.bounding_boxes(css(".pots label"))
  expect boxes.size == 9
  for part in [bowl(), css(".remark:last-child"), "One more, Yaw", "Undo", "Redo"] {
    boxes.push(tab.bounding_box(part))
  }

  for i, box in boxes {
    expect 0.0 <= box.x < box.x + box.width <= F64(width)
    expect 0.0 <= box.y < box.y + box.height <= F64(height)
    expect not boxes[..i].any(other => other.overlaps(box))
  }
}

test "an edge that has been folded a dozen times is still sharp to a pixel" {
  set_time_limit(120s)
  tab = open_match()
  tab.click("Ladle")
  tap(tab, 0.0, 0.0)
  tab.click("Just water")
  for i in 0..12 {
    side = if i % 2 == 0 { 300.0 } else { -300.0 }
    fold(tab, 0.0, side, 0.0, -side)
  }

  // The ring has been stretched into a thin band, and the thumps have nudged it out to here.
  var colors = List<Text>()
  for i in 0..24 { colors.push(color(tab, 110.0 + F64(i) * 1.75, 0.0)) }
  expect colors.find_where(it => it == sobolo) is some(first) and colors[first - 2] == fufu
  expect colors.find_last_where(it => it == sobolo) is some(last) and colors[last + 2] == fufu
}

test "the dough is painted with all of a sharp screen's pixels" {
  set_time_limit(120s)
  tab = open_match()
  tab.resize(390, 800, pixel_ratio: 3.0)
  wait(200ms)
  width = tab.attribute(css("#dough"), "width")?.to_float()
  expect width is some(painted) and painted.is_near(3.0 * tab.bounding_box(bowl()).width, 3.0)
}

test "the page stands up to random clicks and keys" {
  set_time_limit(120s)
  tab = open_match()
  tap(tab, 0.0, 0.0)
  tab.run_random_steps(40)
  expect tab.count(bowl()) == 1
}
