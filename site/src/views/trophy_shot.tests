import random
import test_tabs { BrowserTab, TestColor, becomes_true, css, wait }
import ../driver {
  bring_on_from, copy_of, fold, fufu, hold, lists, offer, open_match, put_in, resume_match,
  save_elsewhere, save_trophy, shade_gap, status, tap,
}
import ../rules/gestures { busy_picture }
import ../rules/point { Point, middle }
import ../rules/samples { is_solid, spots_within }
import ../rules/dye { Dye }
import ../rules/picture { Picture }
import ../rules/trophy_file
import ../rules/turn { Dab, Turn }
import ./png_reader { Png }

with test_tabs

test "the trophy shows the drawing and its figures, and is saved under its name" {
  set_time_limit(120s)
  tab = open_match()
  expect tab.is_disabled("Trophy shot")
  fold(tab, -200.0, 0.0, -200.0, 100.0)
  wait(5s)
  tap(tab, 150.0, 0.0)
  tab.click("Trophy shot")
  tab.type("Name on the cup", " For Ama ")
  trophy = css("#trophy")
  expect tab.name_of(trophy)
    == "For Ama. You 2 – 2 Yaw · Best rally 1. 1 petal · No fingers thumped."
  scale = tab.bounding_box(trophy).width / 1680.0
  expect tab.color_at(trophy, 990.0 * scale, 878.0 * scale)
    == TestColor { r: 176, g: 23, b: 79, a: 255 }

  tab.click("Save the picture")
  expect becomes_true(10s, () => tab.downloads().size == 1)
  saved = tab.downloads()[0]
  expect saved.name == "For Ama.png" and saved.body[1..].starts_with("PNG")
  expect saved.body.be32(16) == 1680 and saved.body.be32(20) == 2100
  tab.click("Play on")
  expect tab.count(trophy) == 0
}

test "a thump that lands as the trophy comes out is counted on it" {
  set_time_limit(120s)
  tab = open_match()
  hold(tab, 0.0, 0.0)
  tab.pointer_up()
  tab.click("Trophy shot")
  wait(1s)
  expect tab.name_of(css("#trophy"))
    == "Your Turn, My Turn. You 1 – 1 Yaw · Best rally 1. No fingers thumped."
}

// In the file, a unit of dough is a pixel, and the middle of the mortar is 840 from the top left.
fn dye_in(png: Png, spot: Point) -> Dye? {
  dye_of(png.color_at((840.0 + spot.x).to_int_clamped(), (840.0 + spot.y).to_int_clamped()))
}

fn dye_on_cup(tab: BrowserTab, spot: Point) -> Dye? {
  scale = tab.bounding_box(css("#trophy")).width / 1680.0
  dye_of(tab.color_at(css("#trophy"), (840.0 + spot.x) * scale, (840.0 + spot.y) * scale))
}

// The light on the mound shifts each colour a little, so this finds the closest one.
fn dye_of(pixel: TestColor) -> Dye? {
  closest =
    Dye.all.min_by(dye => shade_gap(pixel, shade_of(dye.color))) else panic("there are dyes")
  (to_dye, to_fufu) = (shade_gap(pixel, shade_of(closest.color)), shade_gap(pixel, shade_of(fufu)))
  expect pixel.a == 255 and min(to_dye, to_fufu) <= 45
  if to_dye < to_fufu { closest } else { none }
}

fn shade_of(hex: Str) -> TestColor {
  rgb = hex[1..].parse_digits(16) else panic("a colour is written as #rrggbb")
  TestColor { r: rgb / 65_536, g: rgb / 256 % 256, b: rgb % 256, a: 255 }
}

test "the saved file has the drawing in it, all over the mound" {
  set_time_limit(600s)
  picture = busy_picture()
  png = Png(save_trophy(resume_match(picture)))
  spots = spots_within(middle, 450.0, 600).filter(spot => is_solid(picture.dough, spot))
  dyes = spots.map(spot => picture.dough.dye_at(spot))
  expect dyes.count(dye => dye is not none) > 50 and Set.of(dyes).size >= 6
  for i, spot in spots { expect dye_in(png, spot) == dyes[i] }
}

test "a second file has the drawing as it is by then, even in the middle of a replay" {
  set_time_limit(300s)
  tab = open_match()
  tap(tab, -200.0, 0.0)
  _ = save_trophy(tab)
  tab.click("Pea flower")
  tap(tab, 200.0, 0.0)
  tap(tab, 0.0, 300.0)
  tab.click("Undo")
  png = Png(save_trophy(tab))
  expect dye_in(png, Point(-200.0, 38.0)) == :sobolo and dye_in(png, Point(-200.0, 0.0)) is none
  expect dye_in(png, Point(200.0, 38.0)) == :pea_flower and dye_in(png, Point(0.0, 338.0)) is none
}

const left = Point(-200.0, 38.0)
const right = Point(200.0, 38.0)

fn dyes_in_trophy(tab: BrowserTab, place: Int) -> (Dye?, Dye?) {
  dough = trophy_file.opened(copy_of(tab, place)).drawing.picture().dough
  (dough.dye_at(left), dough.dye_at(right))
}

test "the cup changes with the mound and keeps its name, and what's on it is what's kept" {
  set_time_limit(300s)
  (first, second) = (open_match(), open_match())
  first.click("Kontomire")
  tap(first, 200.0, 0.0)
  _ = put_in(first, "Green")
  first.click("Fresh mound")
  first.click("Sobolo")
  tap(first, -200.0, 0.0)
  first.click("Trophy shot")
  first.type("Name on the cup", "Red")
  wait(1s)
  expect dye_on_cup(first, left) == :sobolo

  second.click("Cabinet")
  bring_on_from(second, 1)
  expect dye_on_cup(first, right) == :kontomire and dye_on_cup(first, left) is none
  expect first.value("Name on the cup") == "Red"
  first.click("Put it in the cabinet")
  expect status(first) == "“Red” is in the cabinet. Ayekoo!"
  first.click("Save the picture")
  expect becomes_true(10s, () => first.downloads().size == 1)
  png = Png(first.downloads()[0].body)
  expect dye_in(png, right) == :kontomire and dye_in(png, left) is none

  second.click("Cabinet")
  expect lists(second, ["Red 1 – 1", "Left on the bench 1 – 1", "Green 1 – 1"])
  expect dyes_in_trophy(second, 1) == (none, some(Dye.kontomire))
  expect dyes_in_trophy(second, 2) == (some(Dye.sobolo), none)
}

test "another tab's fresh mound empties the cup, its Undo fills it again, and the name stays" {
  set_time_limit(300s)
  first = open_match()
  tap(first, -200.0, 0.0)
  first.click("Trophy shot")
  first.type("Name on the cup", "Red")
  wait(1s)
  second = open_match()
  second.click("Fresh mound")
  wait(1s)
  expect is_on_cup(first, Picture {}) and first.is_disabled("Put it in the cabinet")
  expect first.value("Name on the cup") == "Red"
  second.click("Undo")
  wait(1s)
  expect dye_on_cup(first, left) == :sobolo and first.is_enabled("Put it in the cabinet")
  expect first.value("Name on the cup") == "Red"
}

// One ring or two. Many of these have the same figures.
fn some_rings(edit rng: random.Rng) -> Picture {
  var picture = Picture {}
  for x in [-200.0, 200.0][..1 + rng.below(2)] {
    picture.begin(Turn(Dab { dye: rng.choice(Dye.all) }, Point(x, 0.0)))
    picture.thump(1)
  }

  picture
}

fn is_on_cup(tab: BrowserTab, picture: Picture) -> Bool {
  for spot in [left, right] {
    if dye_on_cup(tab, spot) != picture.dough.dye_at(spot) { return false }
  }

  true
}

test "whatever comes on, the mound's shot shows it, and a trophy's shot stays" {
  set_time_limit(300s)
  var rng = random.new(each(1, 2)), picture = some_rings(edit rng)
  tab = resume_match(picture)
  tab.click("Trophy shot")
  for _ in 0..8 {
    picture = some_rings(edit rng)
    save_elsewhere(tab, picture)
    wait(100ms)
    expect is_on_cup(tab, picture)
  }

  tab.click("Put it in the cabinet")
  _ = status(tab)
  tab.click("Play on")
  tab.press("c")
  wait(1s)
  offer(tab, 1, "Trophy shot")
  expect becomes_true(10s, () => tab.count(css("#trophy")) == 1)
  for _ in 0..3 {
    save_elsewhere(tab, some_rings(edit rng))
    wait(100ms)
    expect is_on_cup(tab, picture)
  }
}
