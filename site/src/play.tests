import json
import random
import test_tabs { open_blank_tab, role, wait }
import ./driver {
  color, fufu, hold, lists, open_match, point, resume_match, save_elsewhere, saved_picture,
  saved_points, score, shade_gap, sobolo, survey, tap,
}
import ./rules/gestures { busy_picture }
import ./rules/leftovers { Leftovers }
import ./rules/set_piece { SetPiece }

with test_tabs

test "the drawing is still there after a reload, without the turn that was undone" {
  set_time_limit(120s)
  tab = open_match()
  tap(tab, -200.0, 0.0)
  tap(tab, 200.0, 0.0)
  wait(1s)
  tab.click("Undo")
  wait(1s)
  tab.reload()
  wait(200ms)
  expect color(tab, -200.0, 38.0) == sobolo and color(tab, 200.0, 38.0) == fufu
  expect tab.is_disabled("Undo") and tab.is_enabled("Trophy shot")
}

// A test can't kill its browser. Of a page's areas of storage, only :unsent outlasts that.
test "at a pause, the drawing is put where a crash can't take it back" {
  set_time_limit(120s)
  tab = open_match()
  tap(tab, 0.0, 0.0)
  wait(1s)
  expect saved_picture(tab)?.tally.thumps == 1
}

test "a drawing that an earlier version saved is taken up, and stays cleared until an undo" {
  set_time_limit(120s)
  tab = open_blank_tab()
  tab.store(:local, "leftovers", json.encode(Leftovers(SetPiece.rose.picture())))
  tab.visit("/")
  expect tab.is_visible("1 rose")
  tab.click("Fresh mound")
  tab.reload()
  expect tab.is_visible("0 roses")
  tab.click("Undo")
  expect tab.is_visible("1 rose")
}

test "a saved drawing that can't be read gives a fresh mound" {
  set_time_limit(120s)
  tab = open_match()
  tab.store(:unsent, "leftovers", "soup")
  tab.reload()
  tap(tab, 0.0, 0.0)
  expect color(tab, 0.0, 38.0) == sobolo
}

test "a tab that's only been looked at doesn't replace another tab's drawing" {
  set_time_limit(120s)
  (idle, tab) = (open_match(), open_match())
  tap(tab, 0.0, 0.0)
  wait(1s)
  idle.press("escape")
  wait(1s)
  tab.reload()
  wait(200ms)
  expect color(tab, 0.0, 38.0) == sobolo
}

test "a rally that never paused is still there after a reload" {
  set_time_limit(120s)
  tab = open_match()
  for i in 0..12 {
    tap(tab, F64(i % 4) * 200.0 - 300.0, F64(i / 4) * 200.0 - 200.0)
  }

  tab.reload()
  wait(200ms)
  expect score(tab) == "12 – 12"
  expect color(tab, -300.0, -162.0) == sobolo and color(tab, 300.0, 238.0) == sobolo
}

test "the drawing is kept as soon as its tab is hidden, since a phone may never wake it again" {
  set_time_limit(120s)
  tab = open_match()
  hold(tab, 0.0, 0.0)
  tab.hide()
  expect color(open_match(), 0.0, 0.0) == sobolo
}

test "a reload keeps a fold that the hand is still making" {
  set_time_limit(120s)
  tab = open_match()
  hold(tab, 0.0, 0.0)
  tab.hide()
  tab.show()
  point(tab, 100.0, 0.0)
  tab.reload()
  wait(1s)
  expect color(tab, 100.0, 0.0) == sobolo and score(tab) == "1 – 0"
}

test "an undo, a redo or a fresh mound is kept, even just before a reload" {
  set_time_limit(120s)
  (button, kept) = each(("Undo", "1 – 1"), ("Redo", "3 – 3"), ("Fresh mound", "0 – 0"))
  tab = open_match()
  for x in [-200.0, 0.0, 200.0] { tap(tab, x, 0.0) }
  tab.click("Undo")
  wait(1s)
  tab.click(button)
  tab.reload()
  expect score(tab) == kept
}

test "leaving a tab that was played in earlier doesn't replace a later drawing" {
  set_time_limit(120s)
  (earlier, later) = (open_match(), open_match())
  tap(earlier, -200.0, 0.0)
  wait(1s)
  tap(later, 200.0, 0.0)
  wait(1s)
  earlier.hide()
  earlier.show()
  earlier.reload()
  wait(200ms)
  expect color(earlier, -200.0, 38.0) == sobolo and color(earlier, 200.0, 38.0) == sobolo
}

test "a tap in a tab that was left open doesn't wipe out a drawing from another" {
  set_time_limit(120s)
  (forgotten, tab) = (open_match(), open_match())
  tap(tab, -200.0, 0.0)
  wait(1s)
  tab.close()
  tap(forgotten, 200.0, 0.0)
  forgotten.reload()
  wait(200ms)
  expect color(forgotten, -200.0, 38.0) == sobolo and color(forgotten, 200.0, 38.0) == sobolo
}

test "whichever tab each turn is played in, no ring is lost from any of them" {
  set_time_limit(300s)
  var rng = random.new(each(1, 2, 3))
  tabs = List.filled_by(3, _ => open_match())
  places = [-400.0, -200.0, 0.0, 200.0, 400.0]
  for played, place in places {
    tab = tabs[rng.below(tabs.size)]
    tap(tab, place, 0.0)
    match rng.below(3) {
      0 => tab.reload()
      1 => {
        tab.hide()
        tab.show()
      }
      else => wait(500ms)
    }

    wait(200ms)
    for other in tabs {
      for x in places[..=played] { expect color(other, x, 38.0) == sobolo }
    }
  }
}

test "a tab that slept through another's save catches up when it wakes" {
  set_time_limit(120s)
  tab = open_match()
  tab.hide()
  save_elsewhere(tab, SetPiece.rose.picture(), is_heard: false)
  tab.show()
  wait(200ms)
  expect tab.is_visible("1 rose")
}

test "a drawing that arrives in the middle of a fold isn't thumped, and undo brings the fold back" {
  set_time_limit(120s)
  tab = open_match()
  hold(tab, 300.0, 0.0)
  save_elsewhere(tab, SetPiece.rose.picture())
  wait(200ms)
  expect tab.is_visible("Substitution") and tab.is_visible("I'll wait")
  tab.pointer_up()
  wait(1s)
  expect score(tab) == "6 – 6" and color(tab, 300.0, 0.0) == fufu
  tab.click("Undo")
  wait(200ms)
  expect score(tab) == "1 – 0" and color(tab, 300.0, 0.0) == sobolo
  tab.click("Redo")
  expect tab.is_visible("1 rose") and tab.is_visible("Decision overturned")
}

test "the drawing stays on the screen if its saved copy is erased or spoiled" {
  set_time_limit(120s)
  tab = resume_match(SetPiece.rose.picture())
  tab.store(:unsent, "leftovers", each(none, some("soup")))
  wait(200ms)
  expect tab.is_visible("1 rose")
}

test "when storage is full, the page says so, plays on, and leaves the last drawing that fitted" {
  set_time_limit(120s)
  tab = open_match()
  tap(tab, -200.0, 0.0)
  wait(1s)
  fitted = tab.stored(:unsent, "leftovers")
  expect fitted is not none and tab.texts(role(:alert)).is_empty()
  tab.set_storage_full(true)
  tap(tab, 0.0, 0.0)
  wait(1s)
  expect tab.has_text(role(:alert), "couldn't be saved")
  expect color(tab, 0.0, 38.0) == sobolo and tab.stored(:unsent, "leftovers") == fitted

  tab.set_storage_full(false)
  tap(tab, 200.0, 0.0)
  wait(1s)
  expect tab.texts(role(:alert)).is_empty()
  tab.reload()
  wait(200ms)
  for x in [-200.0, 0.0, 200.0] { expect color(tab, x, 38.0) == sobolo }
}

test "a fresh mound that can't be saved leaves the saved drawing as it was" {
  set_time_limit(120s)
  tab = resume_match(SetPiece.rose.picture())
  tab.set_storage_full(true)
  tab.click("Fresh mound")
  tab.reload()
  expect tab.is_visible("1 rose")
}

test "a drawing that couldn't be saved isn't replaced by the older one that could" {
  set_time_limit(120s)
  tab = open_match()
  tap(tab, -200.0, 0.0)
  wait(1s)
  tab.set_storage_full(true)
  tap(tab, 200.0, 0.0)
  tab.hide()
  tab.show()
  wait(200ms)
  expect score(tab) == "2 – 2"
}

test "a drawing that couldn't be saved is kept on leaving, if there's room by then" {
  set_time_limit(120s)
  tab = open_match()
  tab.set_storage_full(true)
  tap(tab, 0.0, 0.0)
  wait(1s)
  tab.set_storage_full(false)
  match each(0..3) {
    0 => tab.reload()
    1 => tab.hide()
    else => tab.close()
  }

  expect color(open_match(), 0.0, 38.0) == sobolo
}

test "trying a save again only replaces another tab's drawing after a turn, and benches it first" {
  set_time_limit(120s)
  tab = open_match()
  tab.set_storage_full(true)
  tap(tab, 0.0, 0.0)
  wait(1s)
  tab.hide()
  tab.set_storage_full(false)
  newer = json.encode(Leftovers(SetPiece.rose.picture()))
  tab.store(:unsent, "leftovers", newer, is_heard: each(true, false))
  tab.show()
  wait(1s)
  expect tab.stored(:unsent, "leftovers") == newer
  expect score(tab) == "1 – 1" and tab.has_text(role(:alert), "couldn't be saved")
  tap(tab, 200.0, 0.0)
  wait(1s)
  tab.click("Cabinet")
  expect lists(tab, ["Left on the bench 6 – 6"]) and tab.texts(role(:alert)).is_empty()
  tab.reload()
  expect score(tab) == "2 – 2"
}

test "a drawing near the limit on points looks the same after a reload" {
  set_time_limit(600s)
  picture = busy_picture()
  tab = resume_match(picture)
  tab.click("Pinch")
  tap(tab, 0.0, 450.0)
  before = survey(tab)
  expect Set.of(before).size > 100
  tab.reload()
  wait(200ms)
  turns = picture.tally.turns + 1
  expect saved_points(tab) > 42_000 and score(tab) == "{turns} – {turns}"

  // Places are rounded as they're saved, which can change the shade of a pixel that's on an edge.
  for i, pixel in survey(tab) { expect shade_gap(pixel, before[i]) <= 4 }
}
