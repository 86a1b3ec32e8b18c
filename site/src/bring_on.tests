// Bringing a trophy on, and benching the drawing that it replaces.
import test_tabs { BrowserTab, becomes_true, css, wait }
import ./driver {
  bring_on_from, color, copy_of, cross_section, fold, fufu, hold, lists, offer, open_match, put_in,
  score, sobolo, status, tap, three_rings,
}
import ./rules/trophy_file

with test_tabs

fn has_three_rings(tab: BrowserTab) -> Bool {
  for x in [-300.0, 0.0, 300.0] {
    if color(tab, x, 38.0) != sobolo { return false }
  }

  true
}

test "a trophy comes on with its figures, and the mound is benched just once" {
  set_time_limit(300s)
  tab = open_match()
  three_rings(tab)
  _ = put_in(tab, "Three rings")
  tab.click("Fresh mound")
  fold(tab, -50.0, 0.0, 50.0, 0.0)
  petal = cross_section(tab)
  expect tab.is_visible("1 petal") and tab.texts(css(".rally b")) == ["1"]

  tab.click("Cabinet")
  bring_on_from(tab, 1)
  expect has_three_rings(tab) and score(tab) == "3 – 3" and tab.is_visible("Substitution")
  expect tab.texts(css(".rally b")) == ["0"] and tab.is_visible("0 petals")
  tab.click("Undo")
  wait(100ms)
  expect cross_section(tab) == petal and score(tab) == "1 – 1"

  both: List<Text> = ["Left on the bench 1 – 1", "Three rings 3 – 3"]
  tab.click("Cabinet")
  expect lists(tab, both)
  bring_on_from(tab, 2)
  tab.reload()
  wait(200ms)
  expect has_three_rings(tab)
  tab.click("Cabinet")
  expect lists(tab, both)
  bring_on_from(tab, 1)
  expect score(tab) == "1 – 1" and tab.is_visible("1 petal")
  tab.click("Cabinet")
  expect lists(tab, both)
}

test "a drawing that has been cleared isn't benched, and is two undos away" {
  set_time_limit(120s)
  tab = open_match()
  tap(tab, 0.0, 0.0)
  _ = put_in(tab, "A")
  tab.click("Fresh mound")
  fold(tab, 0.0, 200.0, 100.0, 200.0)
  tab.click("Fresh mound")
  tab.click("Cabinet")
  bring_on_from(tab, 1)
  tab.click("Undo")
  expect score(tab) == "0 – 0"
  tab.click("Undo")
  expect score(tab) == "1 – 1" and tab.is_visible("1 petal")
  tab.click("Cabinet")
  expect lists(tab, ["A 1 – 1"])
}

test "a thump that's on its way as a trophy is called for is benched with its turn" {
  set_time_limit(120s)
  tab = open_match()
  tap(tab, 0.0, 0.0)
  _ = put_in(tab, "A")
  hold(tab, 200.0, 0.0)
  tab.pointer_up()
  tab.press("c")
  expect score(tab) == "2 – 1"
  bring_on_from(tab, 1)
  tab.click("Cabinet")
  expect lists(tab, ["Left on the bench 2 – 2", "A 1 – 1"])
}

test "a damaged trophy can't come on, and doesn't count as holding the mound" {
  set_time_limit(120s)
  tab = open_match()
  tap(tab, 0.0, 0.0)
  _ = put_in(tab, "A")
  tap(tab, 200.0, 0.0)
  tally = `{"turns":2,"thumps":2,"best_rally":2}`
  tab.store_file(
    "cabinet/trophy/damaged",
    `{"name":"B","date":"2027-01-08","arrival":1,"tally":` + tally + "}\n" + `{"patches":[`,
  )
  tab.click("Cabinet")
  expect becomes_true(5s, () => tab.is_visible("This trophy can't be read."))
  offer(tab, 1, "Bring it on")
  expect status(tab) == "That trophy couldn't be read." and score(tab) == "2 – 2"
  bring_on_from(tab, 2)
  tab.click("Cabinet")
  expect lists(tab, ["Left on the bench 2 – 2", "B 2 – 2", "A 1 – 1"])
}

test "if the mound can't be benched, nothing comes on" {
  set_time_limit(120s)
  tab = open_match()
  tap(tab, -200.0, 0.0)
  _ = put_in(tab, "A")
  tap(tab, 200.0, 0.0)
  tab.set_storage_full(true)
  expect put_in(tab, "B").starts_with("“B” couldn't be put in the cabinet.")
  tab.click("Cabinet")
  offer(tab, 1, "Bring it on")
  expect status(tab).starts_with("The mound couldn't be put in the cabinet, so nothing came on.")
  wait(1s)
  expect lists(tab, ["A 1 – 1"]) and score(tab) == "2 – 2"
  expect color(tab, -200.0, 38.0) == sobolo and color(tab, 200.0, 38.0) == sobolo
  expect trophy_file.opened(copy_of(tab, 1)).name == "A"

  tab.set_storage_full(false)
  bring_on_from(tab, 1)
  tab.reload()
  wait(200ms)
  expect score(tab) == "1 – 1" and color(tab, 200.0, 38.0) == fufu
  tab.click("Cabinet")
  expect lists(tab, ["Left on the bench 2 – 2", "A 1 – 1"])
}
