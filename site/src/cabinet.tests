// Putting trophies in, renaming them and removing them. See also bring_on.tests and copies.tests.
import test_tabs { BrowserTab, becomes_true, css, wait }
import ./driver {
  bring_on_from, color, fold, fufu, lists, offer, open_match, put_in, save_trophy, score,
  shelf_button, shelves, sobolo, status, tap, three_rings,
}

with test_tabs

test "a trophy goes in once under each name, and the mound is left alone" {
  set_time_limit(120s)
  tab = open_match()
  tap(tab, 0.0, 0.0)
  expect put_in(tab, " Ring ") == "“Ring” is in the cabinet. Ayekoo!"
  expect tab.is_visible("Silverware")
  expect put_in(tab, "Ring") == "“Ring” is already in the cabinet."
  expect put_in(tab, "") == "“Your Turn, My Turn” is in the cabinet. Ayekoo!"
  expect score(tab) == "1 – 1"

  // This has the same name and figures, and another drawing.
  tab.click("Fresh mound")
  tap(tab, 200.0, 0.0)
  expect put_in(tab, "Ring") == "“Ring” is in the cabinet. Ayekoo!"
  tab.reload()
  expect put_in(tab, "Ring") == "“Ring” is already in the cabinet."
}

test "a trophy isn't said to be in until it's stored" {
  set_time_limit(120s)
  tab = open_match()
  tap(tab, 0.0, 0.0)
  tab.set_storage_full(true)
  expect put_in(tab, "A").starts_with("“A” couldn't be put in the cabinet.")
  expect not tab.is_visible("Silverware")
  tab.set_storage_full(false)
  expect put_in(tab, "A") == "“A” is in the cabinet. Ayekoo!"
}

fn rename_to(tab: BrowserTab, place: Int, name: Str) -> Text {
  offer(tab, place, "Rename")
  tab.type("New name", name)
  tab.press("enter")
  status(tab)
}

fn remove_from(tab: BrowserTab, place: Int) -> Text {
  offer(tab, place, "Remove")
  tab.click("Remove it")
  status(tab)
}

test "two tabs share one cabinet, and neither undoes the other's changes" {
  set_time_limit(300s)
  (first, second) = (open_match(), open_match())
  tap(first, -200.0, 0.0)
  _ = put_in(first, "One")
  expect becomes_true(2s, () => score(second) == "1 – 1")
  tap(second, 200.0, 0.0)
  _ = put_in(second, "Two")
  expect becomes_true(2s, () => score(first) == "2 – 2")
  both: List<Text> = ["Two 2 – 2", "One 1 – 1"]
  for tab in [first, second] {
    tab.click("Cabinet")
    expect lists(tab, both)
  }

  bring_on_from(first, 2)
  wait(1s)
  first.click("Cabinet")
  for tab in [first, second] { expect score(tab) == "1 – 1" and lists(tab, both) }

  // The second tab is in the middle of its change as the first makes its own.
  offer(second, 1, "Rename")
  second.type("New name", "Pair")
  expect remove_from(first, 2) == "“One” has been removed."
  second.press("enter")
  expect lists(first, ["Pair 2 – 2"])
  for tab in [first, second] {
    tab.reload()
    wait(200ms)
    expect color(tab, -200.0, 38.0) == sobolo and color(tab, 200.0, 38.0) == fufu
    tab.click("Cabinet")
    expect lists(tab, ["Pair 2 – 2"])
  }
}

test "a renamed trophy keeps its date, and is a repeat under its new name and not its old" {
  set_time_limit(120s)
  tab = open_match()
  tap(tab, 0.0, 0.0)
  _ = put_in(tab, "A")
  tab.set_frame_rate(1)
  tab.hide()
  wait(24h)
  tab.show()
  tab.click("Cabinet")
  expect rename_to(tab, 1, "  ") == "It's now called “Your Turn, My Turn”."
  tab.click("Play on")
  expect put_in(tab, "") == "“Your Turn, My Turn” is already in the cabinet."
  _ = put_in(tab, "A")
  tab.click("Cabinet")
  expect lists(tab, ["A 1 – 1", "Your Turn, My Turn 1 – 1"])
  expect tab.texts(css("time")) == ["Mar 2, 2027", "Mar 1, 2027"]
}

test "names that differ only in case are two trophies, and a rename may make them repeats" {
  set_time_limit(120s)
  tab = open_match()
  tap(tab, 0.0, 0.0)
  for name in ["Rose", "rose"] { _ = put_in(tab, name) }
  tab.click("Cabinet")
  both: List<Text> = ["rose 1 – 1", "Rose 1 – 1"]
  expect lists(tab, both)
  offer(tab, 1, "Rename")
  tab.type("New name", "Lily")
  tab.click("Cancel")
  wait(1s)
  expect shelves(tab) == both and tab.count(css("#shelves input")) == 0
  expect rename_to(tab, 1, "Rose") == "It's now called “Rose”."
  tab.reload()
  tab.click("Cabinet")
  expect lists(tab, ["Rose 1 – 1", "Rose 1 – 1"])
}

test "a rename that's called off or can't be stored leaves the name as it was" {
  set_time_limit(120s)
  tab = open_match()
  tap(tab, 0.0, 0.0)
  _ = put_in(tab, "A")
  tab.click("Cabinet")
  offer(tab, 1, "Rename")
  tab.type("New name", "B")
  tab.press("escape")
  expect lists(tab, ["A 1 – 1"]) and tab.is_focused("Rename")
  tab.set_storage_full(true)
  expect rename_to(tab, 1, "B").starts_with("It couldn't be renamed.") and lists(tab, ["A 1 – 1"])
}

test "a trophy that can't be read goes when it's removed, and keys then stay in the cabinet" {
  set_time_limit(120s)
  tab = open_match()
  tap(tab, 0.0, 0.0)
  tab.store_file("cabinet/trophy/spoiled", "soup")
  tab.click("Cabinet")
  expect remove_from(tab, 1) == "“Unknown trophy” has been removed." and lists(tab, [])
  expect tab.stored_file("cabinet/trophy/spoiled") is none
  tab.press("ctrl+z")
  expect score(tab) == "1 – 1"
}

test "undo, redo and a fresh mound leave the cabinet alone" {
  set_time_limit(120s)
  tab = open_match()
  tap(tab, 0.0, 0.0)
  _ = put_in(tab, "A")
  for button in ["Undo", "Redo", "Fresh mound"] {
    tab.click(button)
    tab.click("Cabinet")
    expect lists(tab, ["A 1 – 1"])
    tab.click("Play on")
  }
}

test "one of two namesakes has its own shot and its own rename, and a removal asks first" {
  set_time_limit(300s)
  tab = open_match()
  three_rings(tab)
  _ = put_in(tab, "Three rings")
  tab.click("Fresh mound")
  fold(tab, -50.0, 0.0, 50.0, 0.0)
  tab.click("Cabinet")
  bring_on_from(tab, 1)
  rings_shot = save_trophy(tab)
  tap(tab, 0.0, 300.0)

  tab.click("Cabinet")
  offer(tab, 2, "Trophy shot")
  expect becomes_true(10s, () => tab.count(css("#trophy")) == 1)
  expect tab.name_of(css("#trophy"))
    == "Three rings. You 3 – 3 Yaw · Best rally 3. No fingers thumped."
  tab.click("Save the picture")
  expect becomes_true(10s, () => tab.downloads().size == 2)
  expect tab.downloads()[1].name == "Three rings.png" and tab.downloads()[1].body == rings_shot
  tab.press("escape")
  expect tab.is_focused(shelf_button(2, "Trophy shot"))
  tab.click("Play on")
  expect score(tab) == "4 – 4"

  _ = put_in(tab, "Three rings")
  tab.click("Cabinet")
  expect lists(tab, ["Three rings 4 – 4", "Left on the bench 1 – 1", "Three rings 3 – 3"])
  _ = rename_to(tab, 3, " cat 2 ")
  offer(tab, 2, "Remove")
  expect tab.is_visible("Remove “Left on the bench” from the cabinet?")
  tab.click("Keep it")
  expect lists(tab, ["Three rings 4 – 4", "Left on the bench 1 – 1", "cat 2 3 – 3"])
  _ = remove_from(tab, 2)
  tab.click("Play on")
  expect tab.is_checked("Sobolo")
  tab.reload()
  tab.click("Cabinet")
  expect lists(tab, ["Three rings 4 – 4", "cat 2 3 – 3"])
}
