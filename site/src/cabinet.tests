import test_tabs { BrowserTab, becomes_true, css, wait }
import ./driver {
  beat, bring_on_from, choose, color, copy_of, cross_section, fold, fufu, hold, lists, offer,
  open_match, open_other_browser, point, press_y, put_in, save_trophy, score, sobolo, status,
  survey, tap, three_rings,
}
import ./rules/trophy_file { file_with }

with test_tabs

test "a trophy goes in once under each name, and the mound is left alone" {
  set_time_limit(120s)
  tab = open_match()
  tap(tab, 0.0, 0.0)
  expect put_in(tab, " Ring ") == "“Ring” is in the cabinet. Ayekoo!"
  expect tab.is_visible("Silverware")
  expect put_in(tab, "Ring") == "“Ring” is already in the cabinet."
  expect put_in(tab, "") == "“Your Turn, My Turn” is in the cabinet. Ayekoo!"
  expect score(tab) == "1 – 1"

  // This has the same name and figures, and another drawing.
  tab.click("Fresh mound")
  tap(tab, 200.0, 0.0)
  expect put_in(tab, "Ring") == "“Ring” is in the cabinet. Ayekoo!"
  tab.reload()
  expect put_in(tab, "Ring") == "“Ring” is already in the cabinet."
}

test "a trophy isn't said to be in until it's stored" {
  set_time_limit(120s)
  tab = open_match()
  tap(tab, 0.0, 0.0)
  tab.set_storage_full(true)
  expect put_in(tab, "A").starts_with("“A” couldn't be put in the cabinet.")
  expect not tab.is_visible("Silverware")
  tab.set_storage_full(false)
  expect put_in(tab, "A") == "“A” is in the cabinet. Ayekoo!"
}

fn has_three_rings(tab: BrowserTab) -> Bool {
  for x in [-300.0, 0.0, 300.0] {
    if color(tab, x, 38.0) != sobolo { return false }
  }

  true
}

test "case 2: a trophy comes on with its figures, and the mound is benched just once" {
  set_time_limit(300s)
  tab = open_match()
  three_rings(tab)
  _ = put_in(tab, "Three rings")
  tab.click("Fresh mound")
  fold(tab, -50.0, 0.0, 50.0, 0.0)
  petal = cross_section(tab)
  expect tab.is_visible("1 petal") and tab.texts(css(".rally b")) == ["1"]

  tab.click("Cabinet")
  bring_on_from(tab, 1)
  expect has_three_rings(tab) and score(tab) == "3 – 3" and tab.is_visible("Substitution")
  expect tab.texts(css(".rally b")) == ["0"] and tab.is_visible("0 petals")
  tab.click("Undo")
  wait(100ms)
  expect cross_section(tab) == petal and score(tab) == "1 – 1"

  both: List<Text> = ["Left on the bench 1 – 1", "Three rings 3 – 3"]
  tab.click("Cabinet")
  expect lists(tab, both)
  bring_on_from(tab, 2)
  tab.reload()
  wait(200ms)
  expect has_three_rings(tab)
  tab.click("Cabinet")
  expect lists(tab, both)
  bring_on_from(tab, 1)
  expect score(tab) == "1 – 1" and tab.is_visible("1 petal")
  tab.click("Cabinet")
  expect lists(tab, both)
}

test "case 4: a drawing that has been cleared isn't benched, and is two undos away" {
  set_time_limit(120s)
  tab = open_match()
  tap(tab, 0.0, 0.0)
  _ = put_in(tab, "A")
  tab.click("Fresh mound")
  fold(tab, 0.0, 200.0, 100.0, 200.0)
  tab.click("Fresh mound")
  tab.click("Cabinet")
  bring_on_from(tab, 1)
  tab.click("Undo")
  expect score(tab) == "0 – 0"
  tab.click("Undo")
  expect score(tab) == "1 – 1" and tab.is_visible("1 petal")
  tab.click("Cabinet")
  expect lists(tab, ["A 1 – 1"])
}

test "a thump that's on its way as a trophy is called for is benched with its turn" {
  set_time_limit(120s)
  tab = open_match()
  tap(tab, 0.0, 0.0)
  _ = put_in(tab, "A")
  hold(tab, 200.0, 0.0)
  tab.pointer_up()
  tab.press("c")
  expect score(tab) == "2 – 1"
  bring_on_from(tab, 1)
  tab.click("Cabinet")
  expect lists(tab, ["Left on the bench 2 – 2", "A 1 – 1"])
}

test "a damaged trophy can't come on, and doesn't count as holding the mound" {
  set_time_limit(120s)
  tab = open_match()
  tap(tab, 0.0, 0.0)
  _ = put_in(tab, "A")
  tap(tab, 200.0, 0.0)
  tally = `{"turns":2,"thumps":2,"best_rally":2}`
  tab.store_file(
    "cabinet/trophy/damaged",
    `{"name":"B","date":"2027-01-08","arrival":1,"tally":` + tally + "}\n" + `{"patches":[`,
  )
  tab.click("Cabinet")
  expect becomes_true(5s, () => tab.is_visible("This trophy can't be read."))
  offer(tab, 1, "Bring it on")
  expect status(tab) == "That trophy couldn't be read." and score(tab) == "2 – 2"
  bring_on_from(tab, 2)
  tab.click("Cabinet")
  expect lists(tab, ["Left on the bench 2 – 2", "B 2 – 2", "A 1 – 1"])
}

test "case 6: if the mound can't be benched, nothing comes on" {
  set_time_limit(120s)
  tab = open_match()
  tap(tab, -200.0, 0.0)
  _ = put_in(tab, "A")
  tap(tab, 200.0, 0.0)
  tab.set_storage_full(true)
  expect put_in(tab, "B").starts_with("“B” couldn't be put in the cabinet.")
  tab.click("Cabinet")
  offer(tab, 1, "Bring it on")
  expect status(tab).starts_with("The mound couldn't be put in the cabinet, so nothing came on.")
  wait(1s)
  expect lists(tab, ["A 1 – 1"]) and score(tab) == "2 – 2"
  expect color(tab, -200.0, 38.0) == sobolo and color(tab, 200.0, 38.0) == sobolo
  expect trophy_file.opened(copy_of(tab, 1)).name == "A"

  tab.set_storage_full(false)
  bring_on_from(tab, 1)
  tab.reload()
  wait(200ms)
  expect score(tab) == "1 – 1" and color(tab, 200.0, 38.0) == fufu
  tab.click("Cabinet")
  expect lists(tab, ["Left on the bench 2 – 2", "A 1 – 1"])
}

fn rename_to(tab: BrowserTab, place: Int, name: Str) -> Text {
  offer(tab, place, "Rename")
  tab.type("New name", name)
  tab.press("enter")
  status(tab)
}

fn remove_from(tab: BrowserTab, place: Int) -> Text {
  offer(tab, place, "Remove")
  tab.click("Remove it")
  status(tab)
}

test "case 5: two tabs share one cabinet, and neither undoes the other's changes" {
  set_time_limit(300s)
  (first, second) = (open_match(), open_match())
  tap(first, -200.0, 0.0)
  _ = put_in(first, "One")
  expect becomes_true(2s, () => score(second) == "1 – 1")
  tap(second, 200.0, 0.0)
  _ = put_in(second, "Two")
  expect becomes_true(2s, () => score(first) == "2 – 2")
  both: List<Text> = ["Two 2 – 2", "One 1 – 1"]
  for tab in [first, second] {
    tab.click("Cabinet")
    expect lists(tab, both)
  }

  bring_on_from(first, 2)
  wait(1s)
  first.click("Cabinet")
  for tab in [first, second] { expect score(tab) == "1 – 1" and lists(tab, both) }

  // The second tab is in the middle of its change as the first makes its own.
  offer(second, 1, "Rename")
  second.type("New name", "Pair")
  expect remove_from(first, 2) == "“One” has been removed."
  second.press("enter")
  expect lists(first, ["Pair 2 – 2"])
  for tab in [first, second] {
    tab.reload()
    wait(200ms)
    expect color(tab, -200.0, 38.0) == sobolo and color(tab, 200.0, 38.0) == fufu
    tab.click("Cabinet")
    expect lists(tab, ["Pair 2 – 2"])
  }
}

test "a renamed trophy keeps its date, and is a repeat under its new name and not its old" {
  set_time_limit(120s)
  tab = open_match()
  tap(tab, 0.0, 0.0)
  _ = put_in(tab, "A")
  tab.set_frame_rate(1)
  tab.hide()
  wait(24h)
  tab.show()
  tab.click("Cabinet")
  expect rename_to(tab, 1, "  ") == "It's now called “Your Turn, My Turn”."
  tab.click("Play on")
  expect put_in(tab, "") == "“Your Turn, My Turn” is already in the cabinet."
  _ = put_in(tab, "A")
  tab.click("Cabinet")
  expect lists(tab, ["A 1 – 1", "Your Turn, My Turn 1 – 1"])
  expect tab.texts(css("time")) == ["Mar 2, 2027", "Mar 1, 2027"]
}

test "a rename that's called off or can't be stored leaves the name as it was" {
  set_time_limit(120s)
  tab = open_match()
  tap(tab, 0.0, 0.0)
  _ = put_in(tab, "A")
  tab.click("Cabinet")
  offer(tab, 1, "Rename")
  tab.type("New name", "B")
  tab.press("escape")
  expect lists(tab, ["A 1 – 1"]) and tab.is_focused("Rename")
  tab.set_storage_full(true)
  expect rename_to(tab, 1, "B").starts_with("It couldn't be renamed.") and lists(tab, ["A 1 – 1"])
}

test "a trophy that can't be read goes when it's removed, and keys then stay in the cabinet" {
  set_time_limit(120s)
  tab = open_match()
  tap(tab, 0.0, 0.0)
  tab.store_file("cabinet/trophy/spoiled", "soup")
  tab.click("Cabinet")
  expect remove_from(tab, 1) == "“Unknown trophy” has been removed." and lists(tab, [])
  expect tab.stored_file("cabinet/trophy/spoiled") is none
  tab.press("ctrl+z")
  expect score(tab) == "1 – 1"
}

test "undo, redo and a fresh mound leave the cabinet alone" {
  set_time_limit(120s)
  tab = open_match()
  tap(tab, 0.0, 0.0)
  _ = put_in(tab, "A")
  for button in ["Undo", "Redo", "Fresh mound"] {
    tab.click(button)
    tab.click("Cabinet")
    expect lists(tab, ["A 1 – 1"])
    tab.click("Play on")
  }
}

test "case 3: a trophy's shot, a second of the same name, a rename and a removal" {
  set_time_limit(300s)
  tab = open_match()
  three_rings(tab)
  _ = put_in(tab, "Three rings")
  tab.click("Fresh mound")
  fold(tab, -50.0, 0.0, 50.0, 0.0)
  tab.click("Cabinet")
  bring_on_from(tab, 1)
  rings_shot = save_trophy(tab)
  tap(tab, 0.0, 300.0)

  tab.click("Cabinet")
  offer(tab, 2, "Trophy shot")
  expect becomes_true(10s, () => tab.count(css("#trophy")) == 1)
  expect tab.name_of(css("#trophy"))
    == "Three rings. You 3 – 3 Yaw · Best rally 3. No fingers thumped."
  tab.click("Save the picture")
  expect becomes_true(10s, () => tab.downloads().size == 2)
  expect tab.downloads()[1].name == "Three rings.png" and tab.downloads()[1].body == rings_shot
  tab.press("escape")
  expect tab.is_focused(css("#shelves li:nth-child(2) button", text: "Trophy shot"))
  tab.click("Play on")
  expect score(tab) == "4 – 4"

  _ = put_in(tab, "Three rings")
  tab.click("Cabinet")
  expect lists(tab, ["Three rings 4 – 4", "Left on the bench 1 – 1", "Three rings 3 – 3"])
  _ = rename_to(tab, 3, " cat 2 ")
  offer(tab, 2, "Remove")
  expect tab.is_visible("Remove “Left on the bench” from the cabinet?")
  tab.click("Keep it")
  expect lists(tab, ["Three rings 4 – 4", "Left on the bench 1 – 1", "cat 2 3 – 3"])
  _ = remove_from(tab, 2)
  tab.click("Play on")
  expect tab.is_checked("Sobolo")
  tab.reload()
  tab.click("Cabinet")
  expect lists(tab, ["Three rings 4 – 4", "cat 2 3 – 3"])
}

test "case 7: a copy is carried to another browser, with its own name, date and figures" {
  set_time_limit(300s)
  tab = open_match()
  point(tab, 0.0, 0.0)
  for _ in 0..8 { beat(tab, 100ms, 400ms) }
  _ = put_in(tab, "Rose")
  png = save_trophy(tab)
  tab.click("Cabinet")
  file = copy_of(tab, 1)
  expect tab.downloads()[1].name == "Rose.fufu.json"
  tab.reload()
  wait(200ms)
  rose = survey(tab)
  tab.close()
  wait(48h)

  other = open_other_browser()
  other.click("Cabinet")
  expect choose(other, "rose", file) == "“Rose” is in the cabinet. Ayekoo!"
  expect other.texts(css("time")) == ["Mar 1, 2027"] and score(other) == "0 – 0"
  expect choose(other, "rose", file) == "“Rose” is already in the cabinet."
  expect choose(other, "none", []) == "“none” can't go in the cabinet. It's empty."
  expect choose(other, "half", file[..file.size / 2]).ends_with("It has been cut short.")
  expect choose(other, "png", png).ends_with("It isn't a copy of a trophy.")
  expect lists(other, ["Rose 8 – 8"]) and color(other, 0.0, 15.0) == fufu

  bring_on_from(other, 1)
  expect other.is_visible("1 rose") and survey(other) == rose
}

test "a drawing with Yaw ahead is carried to another browser, and comes on with no latest turn" {
  set_time_limit(120s)
  tab = open_match()
  tap(tab, 0.0, 0.0)
  press_y(tab)
  _ = put_in(tab, "Wide")
  tab.click("Cabinet")
  file = copy_of(tab, 1)
  tab.close()

  other = open_other_browser()
  tap(other, 250.0, 0.0)
  other.click("Cabinet")
  expect choose(other, "wide", file) == "“Wide” is in the cabinet. Ayekoo!"
  expect lists(other, ["Wide 1 – 2"])
  bring_on_from(other, 1)
  press_y(other)
  expect score(other) == "1 – 2" and other.is_disabled("One more, Yaw")
  other.click("Undo")
  expect score(other) == "1 – 1" and other.is_enabled("One more, Yaw")
}

test "the oddest file that's let in is the latest arrival, and can be played on" {
  set_time_limit(120s)
  tab = open_match()
  tap(tab, 0.0, 0.0)
  _ = put_in(tab, "Ring")
  most = "1000000000000"
  file = file_with(
    ["turns", "thumps", "petals", "feathers", "roses"].map(it => "\"{it}\":{most}").join(","),
    ["[0,0]", "[-1000000,-1000000],[1000000,1000000],[0,0],[1000000,-1000000]"],
  )
  odd = file.replace("2027-01-08", each("0000-01-01", "9999-12-31")).replace("A", "W".repeat(32))
  tab.resize(390, 800)
  tab.click("Cabinet")
  _ = choose(tab, "odd", odd)
  tab.reload()
  tab.click("Cabinet")
  expect lists(tab, ["{"W".repeat(32)} {most} – {most}", "Ring 1 – 1"])
  expect not tab.overflows_horizontally(css("#shelves"))
  bring_on_from(tab, 1)
  tap(tab, 0.0, 0.0)
  tab.reload()
  expect score(tab) == "1000000000001 – 1000000000001"
  expect not tab.overflows_horizontally(css("html"))
}
