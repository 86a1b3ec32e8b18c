// The drawing is kept from one visit to the next. See also tabs.tests and full_storage.tests.
import json
import test_tabs { open_blank_tab, wait }
import ./driver {
  color, fufu, hold, open_match, point, resume_match, saved_picture, saved_points, score, shade_gap,
  sobolo, survey, tap,
}
import ./rules/gestures { busy_picture }
import ./rules/leftovers { Leftovers }
import ./rules/set_piece { SetPiece }

with test_tabs

test "the drawing is still there after a reload, without the turn that was undone" {
  set_time_limit(120s)
  tab = open_match()
  tap(tab, -200.0, 0.0)
  tap(tab, 200.0, 0.0)
  wait(1s)
  tab.click("Undo")
  wait(1s)
  tab.reload()
  wait(200ms)
  expect color(tab, -200.0, 38.0) == sobolo and color(tab, 200.0, 38.0) == fufu
  expect tab.is_disabled("Undo") and tab.is_enabled("Trophy shot")
}

// A test can't kill its browser. Of a page's areas of storage, only :unsent outlasts that.
test "at a pause, the drawing is put where a crash can't take it back" {
  set_time_limit(120s)
  tab = open_match()
  tap(tab, 0.0, 0.0)
  wait(1s)
  expect saved_picture(tab)?.tally.thumps == 1
}

test "a drawing that an earlier version saved is taken up, and stays cleared until an undo" {
  set_time_limit(120s)
  tab = open_blank_tab()
  tab.store(:local, "leftovers", json.encode(Leftovers(SetPiece.rose.picture())))
  tab.visit("/")
  expect tab.is_visible("1 rose")
  tab.click("Fresh mound")
  tab.reload()
  expect tab.is_visible("0 roses")
  tab.click("Undo")
  expect tab.is_visible("1 rose")
}

test "a saved drawing that can't be read gives a fresh mound" {
  set_time_limit(120s)
  tab = open_match()
  tab.store(:unsent, "leftovers", "soup")
  tab.reload()
  tap(tab, 0.0, 0.0)
  expect color(tab, 0.0, 38.0) == sobolo
}

test "a rally that never paused is still there after a reload" {
  set_time_limit(120s)
  tab = open_match()
  for i in 0..12 {
    tap(tab, F64(i % 4) * 200.0 - 300.0, F64(i / 4) * 200.0 - 200.0)
  }

  tab.reload()
  wait(200ms)
  expect score(tab) == "12 – 12"
  expect color(tab, -300.0, -162.0) == sobolo and color(tab, 300.0, 238.0) == sobolo
}

test "the drawing is kept as soon as its tab is hidden, since a phone may never wake it again" {
  set_time_limit(120s)
  tab = open_match()
  hold(tab, 0.0, 0.0)
  tab.hide()
  expect color(open_match(), 0.0, 0.0) == sobolo
}

test "a reload keeps a fold that the hand is still making" {
  set_time_limit(120s)
  tab = open_match()
  hold(tab, 0.0, 0.0)
  tab.hide()
  tab.show()
  point(tab, 100.0, 0.0)
  tab.reload()
  wait(1s)
  expect color(tab, 100.0, 0.0) == sobolo and score(tab) == "1 – 0"
}

test "an undo, a redo or a fresh mound is kept, even just before a reload" {
  set_time_limit(120s)
  (button, kept) = each(("Undo", "1 – 1"), ("Redo", "3 – 3"), ("Fresh mound", "0 – 0"))
  tab = open_match()
  for x in [-200.0, 0.0, 200.0] { tap(tab, x, 0.0) }
  tab.click("Undo")
  wait(1s)
  tab.click(button)
  tab.reload()
  expect score(tab) == kept
}

test "the drawing stays on the screen if its saved copy is erased or spoiled" {
  set_time_limit(120s)
  tab = resume_match(SetPiece.rose.picture())
  tab.store(:unsent, "leftovers", each(none, some("soup")))
  wait(200ms)
  expect tab.is_visible("1 rose")
}

test "a drawing near the limit on points looks the same after a reload" {
  set_time_limit(600s)
  picture = busy_picture()
  tab = resume_match(picture)
  tab.click("Pinch")
  tap(tab, 0.0, 450.0)
  before = survey(tab)
  expect Set.of(before).size > 100
  tab.reload()
  wait(200ms)
  turns = picture.tally.turns + 1
  expect saved_points(tab) > 42_000 and score(tab) == "{turns} – {turns}"

  // Places are rounded as they're saved, which can change the shade of a pixel that's on an edge.
  for i, pixel in survey(tab) { expect shade_gap(pixel, before[i]) <= 4 }
}
