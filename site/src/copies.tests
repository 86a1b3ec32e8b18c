// Save a copy and Open a file. Every real copy has to open, and no other file may break the page.
import test_tabs { BrowserTab, css, wait }
import ./driver {
  beat, bring_on_from, choose, color, copy_of, fufu, lists, one_more, open_match,
  open_other_browser, point, press_y, put_in, save_trophy, score, sobolo, survey, tap,
}
import ./rules/trophy_file { file_with }

with test_tabs

const impossible = "“copy” can't go in the cabinet. No match could have its figures."

// Puts the mound in the cabinet, and saves a copy of it.
fn copy_of_mound(tab: BrowserTab) -> Text {
  _ = put_in(tab, "A")
  tab.click("Cabinet")
  copy_of(tab, 1).utf8_lossy()
}

fn with_thumps(file: Str, real: Int, edited: Int) -> Text {
  expect file.contains("\"thumps\":{real},")
  file.replace("\"thumps\":{real},", "\"thumps\":{edited},")
}

fn empty_cabinet() -> BrowserTab {
  tab = open_other_browser()
  tab.click("Cabinet")
  tab
}

test "a copy is carried to another browser, with its own name, date and figures" {
  set_time_limit(300s)
  tab = open_match()
  point(tab, 0.0, 0.0)
  for _ in 0..8 { beat(tab, 100ms, 400ms) }
  _ = put_in(tab, "Rose")
  png = save_trophy(tab)
  tab.click("Cabinet")
  file = copy_of(tab, 1)
  expect tab.downloads()[1].name == "Rose.fufu.json"
  tab.reload()
  wait(200ms)
  rose = survey(tab)
  tab.close()
  wait(48h)

  other = open_other_browser()
  other.click("Cabinet")
  expect choose(other, "rose", file) == "“Rose” is in the cabinet. Ayekoo!"
  expect other.texts(css("time")) == ["Mar 1, 2027"] and score(other) == "0 – 0"
  expect choose(other, "rose", file) == "“Rose” is already in the cabinet."
  expect choose(other, "none", []) == "“none” can't go in the cabinet. It's empty."
  expect choose(other, "half", file[..file.size / 2]).ends_with("It has been cut short.")
  expect choose(other, "png", png).ends_with("It isn't a copy of a trophy.")
  expect lists(other, ["Rose 8 – 8"]) and color(other, 0.0, 15.0) == fufu

  bring_on_from(other, 1)
  expect other.is_visible("1 rose") and survey(other) == rose
}

test "a drawing with Yaw ahead is carried to another browser, and comes on with no latest turn" {
  set_time_limit(120s)
  tab = open_match()
  tap(tab, 0.0, 0.0)
  press_y(tab)
  _ = put_in(tab, "Wide")
  tab.click("Cabinet")
  file = copy_of(tab, 1)
  tab.close()

  other = open_other_browser()
  tap(other, 250.0, 0.0)
  other.click("Cabinet")
  expect choose(other, "wide", file) == "“Wide” is in the cabinet. Ayekoo!"
  expect lists(other, ["Wide 1 – 2"])
  bring_on_from(other, 1)
  press_y(other)
  expect score(other) == "1 – 2" and other.is_disabled("One more, Yaw")
  other.click("Undo")
  expect score(other) == "1 – 1" and other.is_enabled("One more, Yaw")
}

test "the oddest file that's let in is the latest arrival, and can be played on" {
  set_time_limit(120s)
  tab = open_match()
  tap(tab, 0.0, 0.0)
  _ = put_in(tab, "Ring")
  most = "1000000000000"
  file = file_with(
    ["turns", "thumps", "petals", "feathers", "roses"].map(it => "\"{it}\":{most}").join(","),
    ["[0,0]", "[-1000000,-1000000],[1000000,1000000],[0,0],[1000000,-1000000]"],
  )
  odd = file.replace("2027-01-08", each("0000-01-01", "9999-12-31")).replace("A", "W".repeat(32))
  tab.resize(390, 800)
  tab.click("Cabinet")
  _ = choose(tab, "odd", odd)
  tab.reload()
  tab.click("Cabinet")
  expect lists(tab, ["{"W".repeat(32)} {most} – {most}", "Ring 1 – 1"])
  expect not tab.overflows_horizontally(css("#shelves"))
  bring_on_from(tab, 1)
  tap(tab, 0.0, 0.0)
  tab.reload()
  expect score(tab) == "1000000000001 – 1000000000001"
  expect not tab.overflows_horizontally(css("html"))
}

test "a copy of 8,000,000 bytes goes in, and one that's a byte longer is refused" {
  set_time_limit(300s)
  tab = open_match()
  tap(tab, 0.0, 0.0)
  file = copy_of_mound(tab)
  largest = file + " ".repeat(8_000_000 - file.size)

  other = empty_cabinet()
  expect choose(other, "copy", largest + " ")
    == "“copy” can't go in the cabinet. It's too large to be a copy of a trophy."
  expect lists(other, [])
  expect choose(other, "copy", largest) == "“A” is in the cabinet. Ayekoo!"
  expect lists(other, ["A 1 – 1"])
}

test "a copy with more thumps than its turns and extra thumps is refused" {
  set_time_limit(300s)
  tab = open_match()
  tap(tab, 0.0, 0.0)
  expect choose(tab, "copy", with_thumps(copy_of_mound(tab), 1, 2)) == impossible
  expect lists(tab, ["A 1 – 1"])
  tab.click("Play on")
  for _ in 0..2 { one_more(tab) }
  tab.click("Undo")
  tab.reload()
  file = copy_of_mound(tab)

  other = empty_cabinet()
  expect choose(other, "copy", file) == "“A” is in the cabinet. Ayekoo!"
  expect choose(other, "copy", with_thumps(file, 2, 3)) == impossible
  expect lists(other, ["A 1 – 2"])
}

// These are as the page wrote them before it counted extra thumps.
const old_tally = `{"turns":1,"thumps":3,"petals":0,"feathers":0,"roses":0,"best_rally":3}`

const old_drawing = `{"patches":[{"dye":"sobolo","points":[[0,0],[9000,0],[0,9000]]}],"tally":`
  + old_tally
  + `,"is_cleared":false}`

const old_copy =
  `{"kind":"fufu_trophy","name":"A","date":"2027-01-08","drawing":` + old_drawing + "}"

const old_trophy =
  `{"name":"A","date":"2027-01-08","tally":` + old_tally + `,"arrival":0}` + "\n" + old_drawing

test "an older copy with Yaw ahead opens, can be played on, and gives a copy that opens" {
  set_time_limit(300s)
  tab = open_match()
  tab.click("Cabinet")
  expect choose(tab, "copy", old_copy) == "“A” is in the cabinet. Ayekoo!"
  bring_on_from(tab, 1)
  tap(tab, -200.0, 0.0)
  one_more(tab)
  expect score(tab) == "2 – 5"
  file = copy_of_mound(tab)

  other = empty_cabinet()
  expect choose(other, "copy", file) == "“A” is in the cabinet. Ayekoo!"
  expect lists(other, ["A 2 – 5"])
}

test "an older mound and an older trophy with Yaw ahead show, match, and give copies that open" {
  set_time_limit(300s)
  tab = open_match()
  tab.store(:unsent, "leftovers", old_drawing)
  tab.store_file("cabinet/trophy/older", old_trophy)
  tab.reload()
  expect score(tab) == "1 – 3" and put_in(tab, "A") == "“A” is already in the cabinet."
  _ = put_in(tab, "B")
  tab.click("Cabinet")
  expect lists(tab, ["B 1 – 3", "A 1 – 3"])
  expect choose(tab, "copy", old_copy) == "“A” is already in the cabinet."
  files = [copy_of(tab, 1), copy_of(tab, 2)]

  other = empty_cabinet()
  for file in files { _ = choose(other, "copy", file) }
  expect lists(other, ["A 1 – 3", "B 1 – 3"])
}
