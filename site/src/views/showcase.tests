import test_tabs { becomes_true, css, open_blank_tab, role, wait }
import ../driver {
  bowl, bring_on_from, fold, is_sobolo_on_shelf, lists, open_match, put_in, score, shelf_button,
  status, tap, three_rings,
}

with test_tabs

test "an empty cabinet says how to fill it, and doesn't open over a hand" {
  set_time_limit(120s)
  tab = open_match()
  tab.focus(bowl())
  tab.key_down("space")
  tab.press("c")
  expect tab.count(role(:dialog)) == 0
  tab.key_up("space")
  tab.press("c")
  expect lists(tab, []) and tab.has_text(role(:dialog), "press “Put it in the cabinet”")
}

test "a trophy outlasts a fresh mound and a reload, with its picture and its date" {
  set_time_limit(120s)
  tab = open_match()
  three_rings(tab)
  expect put_in(tab, "Three rings") == "“Three rings” is in the cabinet. Ayekoo!"
  expect put_in(tab, "Three rings") == "“Three rings” is already in the cabinet."
  expect score(tab) == "3 – 3"
  tab.click("Fresh mound")
  fold(tab, 0.0, 200.0, 100.0, 200.0)
  tab.reload()
  tab.click("Cabinet")
  expect lists(tab, ["Three rings 3 – 3"]) and tab.texts(css("time")) == ["Mar 1, 2027"]
  for x in [-300.0, 0.0, 300.0] {
    expect becomes_true(5s, () => is_sobolo_on_shelf(tab, x, 38.0))
    expect not is_sobolo_on_shelf(tab, x, 0.0)
  }

  expect not is_sobolo_on_shelf(tab, 100.0, 232.0)
}

test "a trophy has the date where it was won" {
  set_time_limit(120s)
  tab = open_blank_tab()

  // It's 9 in the morning on the first of March in London.
  tab.set_time_zone("Pacific/Honolulu")
  tab.visit("/")
  tap(tab, 0.0, 0.0)
  _ = put_in(tab, "Ring")
  tab.click("Cabinet")
  expect tab.texts(css("time")) == ["Feb 28, 2027"]
}

test "a trophy that can't be read doesn't hide the rest, and isn't erased" {
  set_time_limit(120s)
  tab = open_match()
  tab.store_file("cabinet/trophy/spoiled", "soup")
  tap(tab, 0.0, 0.0)
  _ = put_in(tab, "Ring")
  tab.reload()
  tab.click("Cabinet")
  expect lists(tab, ["Ring 1 – 1", "Unknown trophy ?"])
  expect tab.is_visible("This trophy can't be read.")
  expect tab.stored_file("cabinet/trophy/spoiled")?.text() == "soup"
}

test "an open cabinet shows what another tab puts in" {
  set_time_limit(120s)
  (watching, tab) = (open_match(), open_match())
  watching.click("Cabinet")
  tap(tab, 0.0, 0.0)
  _ = put_in(tab, "Ring")
  expect lists(watching, ["Ring 1 – 1"])
}

test "on a phone, the keys alone put trophies in, and walk along the shelves to bring one on" {
  set_time_limit(120s)
  tab = open_match()
  tab.resize(390, 800)
  for _ in 0..3 {
    tab.press_in(bowl(), "space")
    wait(2s)
    for key in ["t", "tab", "enter"] { tab.press(key) }
    expect status(tab).ends_with("is in the cabinet. Ayekoo!")
    answer = tab.bounding_box(css("dialog [role=status]"))
    expect answer.y + answer.height <= 800.0 and not answer.overlaps(tab.bounding_box("Play on"))
    tab.press("escape")
  }

  for key in ["c", "tab", "end", "right", "left"] { tab.press(key) }
  expect not tab.overflows_horizontally(css("html, dialog, #shelves, #shelves button"))
  tab.press("enter")
  expect becomes_true(10s, () => score(tab) == "2 – 2") and tab.is_focused(bowl())
}

test "Home goes to the latest trophy, and bringing on another leaves the name on the cup" {
  set_time_limit(120s)
  tab = open_match()
  for (x, name) in [(-200.0, "A"), (200.0, "B")] {
    tap(tab, x, 0.0)
    _ = put_in(tab, name)
  }

  tab.click("Cabinet")
  expect lists(tab, ["B 2 – 2", "A 1 – 1"])
  tab.focus(shelf_button(2, "Save a copy"))
  tab.press("home")
  expect tab.is_focused(shelf_button(1, "Bring it on"))
  bring_on_from(tab, 2)
  tab.click("Trophy shot")
  expect score(tab) == "1 – 1" and tab.value("Name on the cup") == "B"
}
