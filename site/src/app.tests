// The page as a whole: its layout, its sharpness, and random use.
import test_tabs { css, wait }
import ./driver { bowl, color, fold, fufu, open_match, sobolo, tap }

with test_tabs

test "the page fits a phone, and a short laptop screen without scrolling" {
  set_time_limit(120s)
  tab = open_match()
  tab.resize(340, 700)
  expect not tab.overflows_horizontally(css("html"))
  tab.resize(1366, 640)
  expect tab.bounding_box(css("main")).height <= 641.0
}

test "a phone's first screen has the mortar, the commentary, every pot, One more and Undo" {
  set_time_limit(120s)
  tab = open_match()
  (width, height) = each((390, 800), (360, 780), (412, 840))
  tab.resize(width, height)
  tap(tab, 0.0, 0.0)
  var boxes = tab.bounding_boxes(css(".pots label"))
  expect boxes.size == 9
  for part in [bowl(), css(".remark:last-child"), "One more, Yaw", "Undo", "Redo"] {
    boxes.push(tab.bounding_box(part))
  }

  for i, box in boxes {
    expect 0.0 <= box.x < box.x + box.width <= F64(width)
    expect 0.0 <= box.y < box.y + box.height <= F64(height)
    expect not boxes[..i].any(other => other.overlaps(box))
  }
}

test "an edge that has been folded a dozen times is still sharp to a pixel" {
  set_time_limit(120s)
  tab = open_match()
  tab.click("Ladle")
  tap(tab, 0.0, 0.0)
  tab.click("Just water")
  for i in 0..12 {
    side = if i % 2 == 0 { 300.0 } else { -300.0 }
    fold(tab, 0.0, side, 0.0, -side)
  }

  // The ring has been stretched into a thin band, and the thumps have nudged it out to here.
  var colors = List<Text>()
  for i in 0..24 { colors.push(color(tab, 110.0 + F64(i) * 1.75, 0.0)) }
  expect colors.find_where(it => it == sobolo) is some(first) and colors[first - 2] == fufu
  expect colors.find_last_where(it => it == sobolo) is some(last) and colors[last + 2] == fufu
}

test "the dough is painted with all of a sharp screen's pixels" {
  set_time_limit(120s)
  tab = open_match()
  tab.resize(390, 800, pixel_ratio: 3.0)
  wait(200ms)
  width = tab.attribute(css("#dough"), "width")?.to_float()
  expect width is some(painted) and painted.is_near(3.0 * tab.bounding_box(bowl()).width, 3.0)
}

test "the page stands up to random clicks and keys" {
  set_time_limit(120s)
  tab = open_match()
  tap(tab, 0.0, 0.0)
  tab.run_random_steps(40)
  expect tab.count(bowl()) == 1
}
