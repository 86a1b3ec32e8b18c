// Plays the page as a person would, in the dough's own units, and reads its canvases back.
import json
import test_tabs { BrowserTab, TestColor, becomes_true, css, open_tab, role, wait }
import ./rules/knead { point_count }
import ./rules/leftovers { Leftovers }
import ./rules/picture { Picture }
import ./rules/point { Point }
import ./rules/samples { spots_within }

pub const fufu = "#f8f1de"
pub const sobolo = "#b0174f"
pub const kontomire = "#1f7a4a"

pub fn bowl() -> Text { css("#bowl") }

pub fn open_match() -> BrowserTab {
  tab = open_tab("/")
  tab.set_frame_rate(20)
  wait(200ms)
  tab
}

// This browser shares no storage with the tabs that open_match opens.
pub fn open_other_browser() -> BrowserTab {
  tab = open_tab("/", browser: "other")
  tab.set_frame_rate(20)
  tab
}

// Opens the page as it is after a visit that left this picture.
pub fn resume_match(picture: Picture) -> BrowserTab {
  tab = open_tab("/")
  save_elsewhere(tab, picture)
  tab.reload()
  tab.set_frame_rate(20)
  wait(200ms)
  tab
}

// Stores a picture as another tab's save does. A tab that's frozen or busy doesn't hear of that.
pub fn save_elsewhere(tab: BrowserTab, picture: Picture, is_heard: Bool = true) {
  tab.store(:unsent, "leftovers", json.encode(Leftovers(picture)), is_heard: is_heard)
}

pub fn saved_picture(tab: BrowserTab) -> Picture? {
  json.decode<Leftovers>(try tab.stored(:unsent, "leftovers")).picture()
}

pub fn saved_points(tab: BrowserTab) -> Int {
  picture = saved_picture(tab) else panic("the drawing has been saved")
  point_count(picture.dough)
}

// The words on a part of the page, in lower case, since its style may put them in capitals.
pub fn shown(tab: BrowserTab, selector: Str) -> Text {
  tab.texts(css(selector)).join(" ").lower_ascii()
}

pub fn score(tab: BrowserTab) -> Text { shown(tab, ".score b") }

pub fn rally(tab: BrowserTab) -> Text { shown(tab, ".rally") }

pub fn caption(tab: BrowserTab) -> Text { shown(tab, ".caption strong") }

// Converts a distance from the middle of the mortar to pixels from the stage's edge.
pub fn pixels(tab: BrowserTab, units: F64) -> F64 {
  (units / 1260.0 + 0.5) * tab.bounding_box(bowl()).width
}

pub fn point(tab: BrowserTab, x: F64, y: F64) {
  tab.point_at(bowl(), pixels(tab, x), pixels(tab, y))
}

pub fn hold(tab: BrowserTab, x: F64, y: F64) {
  point(tab, x, y)
  tab.pointer_down()
}

pub fn touch(tab: BrowserTab, x: F64, y: F64, finger: Int = 1) {
  tab.finger_down(bowl(), pixels(tab, x), pixels(tab, y), finger: finger)
}

// Folds, lets go and waits for the thump to finish spreading.
pub fn fold(tab: BrowserTab, x: F64, y: F64, to_x: F64, to_y: F64) {
  hold(tab, x, y)
  point(tab, to_x, to_y)
  tab.pointer_up()
  wait(600ms)
}

pub fn tap(tab: BrowserTab, x: F64, y: F64) { fold(tab, x, y, x, y) }

// These two ask for one more, and wait for the thump to finish spreading.
pub fn one_more(tab: BrowserTab) {
  tab.click("One more, Yaw")
  wait(600ms)
}

pub fn press_y(tab: BrowserTab) {
  tab.press("y")
  wait(600ms)
}

// Taps wherever the mouse is, and waits until the next tap is due.
pub fn beat(tab: BrowserTab, held: Duration, apart: Duration) {
  tab.pointer_down()
  wait(held)
  tab.pointer_up()
  wait(apart - held)
}

pub fn color(tab: BrowserTab, x: F64, y: F64, canvas: Str = "#dough") -> Text {
  pixel = tab.color_at(css(canvas), pixels(tab, x), pixels(tab, y))
  "#{pixel.r.hex(2)}{pixel.g.hex(2)}{pixel.b.hex(2)}"
}

// Whether something solid, which is the pestle or a fingertip, is drawn over this spot.
pub fn is_covered(tab: BrowserTab, x: F64, y: F64) -> Bool {
  tab.color_at(css("#players"), pixels(tab, x), pixels(tab, y)).a == 255
}

// The colours along a slanting line through the middle of the mound.
pub fn cross_section(tab: BrowserTab) -> List<TestColor> {
  center = pixels(tab, 0.0)
  var colors = List<TestColor>()
  for i in -20..20 {
    colors.push(tab.color_at(css("#dough"), center + F64(i) * 4.0, center + F64(i) / 2.0))
  }

  colors
}

// The colours of a thousand pixels from all over the mound.
pub fn survey(tab: BrowserTab) -> List<TestColor> {
  center = pixels(tab, 0.0)
  var colors = List<TestColor>()
  for spot in spots_within(Point(center, center), pixels(tab, 500.0) - center, 1000) {
    colors.push(tab.color_at(css("#dough"), spot.x, spot.y))
  }

  colors
}

pub fn shade_gap(one: TestColor, other: TestColor) -> Int {
  max((one.r - other.r).abs(), max((one.g - other.g).abs(), (one.b - other.b).abs()))
}

// Saves a trophy shot, goes back to the match, and returns the file.
pub fn save_trophy(tab: BrowserTab) -> List<u8> {
  earlier = tab.downloads().size
  tab.click("Trophy shot")
  tab.click("Save the picture")
  expect becomes_true(10s, () => tab.downloads().size > earlier)
  tab.click("Play on")
  tab.downloads()[earlier].body
}

// What the dialog says about a request, once it has been carried out.
pub fn status(tab: BrowserTab) -> Text {
  line = css("dialog [role=status]")
  expect becomes_true(10s, () => tab.texts(line).any(text => not text.is_empty()))
  tab.texts(line).last() else ""
}

// Puts the mound in the cabinet, goes back to the match, and returns what the page said.
pub fn put_in(tab: BrowserTab, name: Str) -> Text {
  tab.click("Trophy shot")
  tab.type("Name on the cup", name)
  tab.click("Put it in the cabinet")
  answer = status(tab)
  tab.click("Play on")
  answer
}

pub fn three_rings(tab: BrowserTab) {
  for x in [-300.0, 0.0, 300.0] { tap(tab, x, 0.0) }
}

// Each trophy's name and score, in the open cabinet.
pub fn shelves(tab: BrowserTab) -> List<Text> {
  scores = tab.texts(css(".plaque b"))
  var lines = List<Text>()
  for i, name in tab.texts(css(".plaque h3")) { lines.push("{name} {scores.get(i) else "?"}") }
  lines
}

pub fn lists(tab: BrowserTab, trophies: [Text]) -> Bool {
  becomes_true(10s, () => not tab.is_visible("Finding the key…") and shelves(tab) == trophies)
}

// Looks at a spot on the first trophy's picture, where the light shifts each colour a little.
pub fn is_sobolo_on_shelf(tab: BrowserTab, x: F64, y: F64) -> Bool {
  cup = css("#shelves li:first-child canvas")
  box = tab.bounding_box(cup)
  scale = box.width / 1640.0
  pixel = tab.color_at(cup, box.width / 2.0 + x * scale, box.height / 2.0 + (y - 92.0) * scale)
  pixel.r > 150 and pixel.g < 90
}

// The shelves are counted from 1.
pub fn shelf_button(place: Int, label: Str) -> Text {
  css("#shelves li:nth-child({place}) button", text: label)
}

pub fn offer(tab: BrowserTab, place: Int, label: Str) { tab.click(shelf_button(place, label)) }

// Brings on a trophy from the open cabinet, and waits for that to close.
pub fn bring_on_from(tab: BrowserTab, place: Int) {
  offer(tab, place, "Bring it on")
  expect becomes_true(10s, () => tab.count(role(:dialog)) == 0)
  wait(100ms)
}

pub fn copy_of(tab: BrowserTab, place: Int) -> List<u8> {
  earlier = tab.downloads().size
  offer(tab, place, "Save a copy")
  expect becomes_true(10s, () => tab.downloads().size > earlier)
  tab.downloads()[earlier].body
}

pub fn choose(tab: BrowserTab, name: Str, file: [u8]) -> Text {
  tab.add_file(name, "application/octet-stream", file)
  tab.type(css("input[type=file]"), name)
  status(tab)
}
