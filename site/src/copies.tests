// A copy's score has to be one that a match could have, and every real copy has to open.
import test_tabs { BrowserTab }
import ./driver {
  bring_on_from, choose, copy_of, lists, one_more, open_match, open_other_browser, put_in, score,
  sobolo, tap,
}

with test_tabs

const impossible = "“copy” can't go in the cabinet. No match could have its figures."

// Puts the mound in the cabinet, and saves a copy of it.
fn copy_of_mound(tab: BrowserTab) -> Text {
  _ = put_in(tab, "A")
  tab.click("Cabinet")
  copy_of(tab, 1).utf8_lossy()
}

fn with_thumps(file: Str, real: Int, edited: Int) -> Text {
  expect file.contains("\"thumps\":{real},")
  file.replace("\"thumps\":{real},", "\"thumps\":{edited},")
}

fn empty_cabinet() -> BrowserTab {
  tab = open_other_browser()
  tab.click("Cabinet")
  tab
}

test "a copy with more thumps than its turns and extra thumps is refused" {
  set_time_limit(300s)
  tab = open_match()
  tap(tab, 0.0, 0.0)
  expect choose(tab, "copy", with_thumps(copy_of_mound(tab), 1, 2)) == impossible
  expect lists(tab, ["A 1 – 1"])
  tab.click("Play on")
  for _ in 0..2 { one_more(tab) }
  tab.click("Undo")
  tab.reload()
  file = copy_of_mound(tab)

  other = empty_cabinet()
  expect choose(other, "copy", file) == "“A” is in the cabinet. Ayekoo!"
  expect choose(other, "copy", with_thumps(file, 2, 3)) == impossible
  expect lists(other, ["A 1 – 2"])
}

// These are as the page wrote them before it counted extra thumps.
const old_tally = `{"turns":1,"thumps":3,"petals":0,"feathers":0,"roses":0,"best_rally":3}`

const old_drawing = `{"patches":[{"dye":"sobolo","points":[[0,0],[9000,0],[0,9000]]}],"tally":`
  + old_tally
  + `,"is_cleared":false}`

const old_copy =
  `{"kind":"fufu_trophy","name":"A","date":"2027-01-08","drawing":` + old_drawing + "}"

const old_trophy =
  `{"name":"A","date":"2027-01-08","tally":` + old_tally + `,"arrival":0}` + "\n" + old_drawing

test "an older copy with Yaw ahead opens, can be played on, and gives a copy that opens" {
  set_time_limit(300s)
  tab = open_match()
  tab.click("Cabinet")
  expect choose(tab, "copy", old_copy) == "“A” is in the cabinet. Ayekoo!"
  bring_on_from(tab, 1)
  tap(tab, -200.0, 0.0)
  one_more(tab)
  expect score(tab) == "2 – 5"
  file = copy_of_mound(tab)

  other = empty_cabinet()
  expect choose(other, "copy", file) == "“A” is in the cabinet. Ayekoo!"
  expect lists(other, ["A 2 – 5"])
}

test "an older mound and an older trophy with Yaw ahead show, match, and give copies that open" {
  set_time_limit(300s)
  tab = open_match()
  tab.store(:unsent, "leftovers", old_drawing)
  tab.store_file("cabinet/trophy/older", old_trophy)
  tab.reload()
  expect score(tab) == "1 – 3" and put_in(tab, "A") == "“A” is already in the cabinet."
  _ = put_in(tab, "B")
  tab.click("Cabinet")
  expect lists(tab, ["B 1 – 3", "A 1 – 3"])
  expect choose(tab, "copy", old_copy) == "“A” is already in the cabinet."
  files = [copy_of(tab, 1), copy_of(tab, 2)]

  other = empty_cabinet()
  for file in files { _ = choose(other, "copy", file) }
  expect lists(other, ["A 1 – 3", "B 1 – 3"])
}
