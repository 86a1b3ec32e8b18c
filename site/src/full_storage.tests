// A tab that can't save its drawing, and the drawings that other tabs save meanwhile.
import json
import random
import test_tabs { BrowserTab, role, wait }
import ./driver {
  bring_on_from, color, copy_of, fufu, kontomire, lists, open_match, put_in, resume_match,
  save_elsewhere, saved_picture, score, shelves, sobolo, tap,
}
import ./rules/leftovers { Leftovers }
import ./rules/picture { Picture }
import ./rules/point { Point, middle }
import ./rules/set_piece { SetPiece }
import ./rules/trophy_file
import ./rules/turn { Dab, Turn }

with test_tabs

fn ring_and_pause(tab: BrowserTab, x: F64) {
  tap(tab, x, 0.0)
  wait(1s)
}

fn says_it_cannot_save(tab: BrowserTab) -> Bool {
  tab.texts(role(:alert)).any(words => words.contains("couldn't be saved"))
}

test "when storage is full, the page says so, plays on, and leaves the last drawing that fitted" {
  set_time_limit(120s)
  tab = open_match()
  tap(tab, -200.0, 0.0)
  wait(1s)
  fitted = tab.stored(:unsent, "leftovers")
  expect fitted is not none and tab.texts(role(:alert)).is_empty()
  tab.set_storage_full(true)
  tap(tab, 0.0, 0.0)
  wait(1s)
  expect says_it_cannot_save(tab)
  expect color(tab, 0.0, 38.0) == sobolo and tab.stored(:unsent, "leftovers") == fitted

  tab.set_storage_full(false)
  tap(tab, 200.0, 0.0)
  wait(1s)
  expect tab.texts(role(:alert)).is_empty()
  tab.reload()
  wait(200ms)
  for x in [-200.0, 0.0, 200.0] { expect color(tab, x, 38.0) == sobolo }
}

test "a fresh mound that can't be saved leaves the saved drawing as it was" {
  set_time_limit(120s)
  tab = resume_match(SetPiece.rose.picture())
  tab.set_storage_full(true)
  tab.click("Fresh mound")
  tab.reload()
  expect tab.is_visible("1 rose")
}

test "a drawing that couldn't be saved isn't replaced by the older one that could" {
  set_time_limit(120s)
  tab = open_match()
  tap(tab, -200.0, 0.0)
  wait(1s)
  tab.set_storage_full(true)
  tap(tab, 200.0, 0.0)
  tab.hide()
  tab.show()
  wait(200ms)
  expect score(tab) == "2 – 2"
}

test "a drawing that couldn't be saved is kept on leaving, if there's room by then" {
  set_time_limit(120s)
  tab = open_match()
  tab.set_storage_full(true)
  tap(tab, 0.0, 0.0)
  wait(1s)
  tab.set_storage_full(false)
  match each(0..3) {
    0 => tab.reload()
    1 => tab.hide()
    else => tab.close()
  }

  expect color(open_match(), 0.0, 38.0) == sobolo
}

test "trying a save again only replaces another tab's drawing after a turn, and benches it first" {
  set_time_limit(120s)
  tab = open_match()
  tab.set_storage_full(true)
  tap(tab, 0.0, 0.0)
  wait(1s)
  tab.hide()
  tab.set_storage_full(false)
  newer = json.encode(Leftovers(SetPiece.rose.picture()))
  tab.store(:unsent, "leftovers", newer, is_heard: each(true, false))
  tab.show()
  wait(1s)
  expect tab.stored(:unsent, "leftovers") == newer
  expect score(tab) == "1 – 1" and says_it_cannot_save(tab)
  tap(tab, 200.0, 0.0)
  wait(1s)
  tab.click("Cabinet")
  expect lists(tab, ["Left on the bench 6 – 6"]) and tab.texts(role(:alert)).is_empty()
  tab.reload()
  expect score(tab) == "2 – 2"
}

// The first tab has Sobolo rings that it couldn't save. The second has saved a Kontomire ring.
fn parted_tabs(unsaved: [F64] = [-300.0]) -> (BrowserTab, BrowserTab) {
  (first, second) = (open_match(), open_match())
  first.set_storage_full(true)
  for x in unsaved { ring_and_pause(first, x) }
  expect says_it_cannot_save(first)
  first.set_storage_full(false)
  second.click("Kontomire")
  ring_and_pause(second, 300.0)
  expect says_it_cannot_save(first) and color(first, 300.0, 38.0) == fufu
  (first, second)
}

fn has_two_sobolo_rings(tab: BrowserTab) -> Bool {
  wait(200ms)
  score(tab) == "2 – 2"
    and color(tab, -300.0, 38.0) == sobolo
    and color(tab, 0.0, 38.0) == sobolo
    and color(tab, 300.0, 38.0) == fufu
}

test "once there's room a tab saves again, and the other tab's drawing goes on the bench" {
  set_time_limit(300s)
  (first, second) = parted_tabs()
  is_closed = each(false, true)
  if is_closed { second.close() }
  ring_and_pause(first, 0.0)
  expect not says_it_cannot_save(first) and has_two_sobolo_rings(first)
  if not is_closed {
    expect has_two_sobolo_rings(second) and second.is_visible("Substitution")
  }

  first.reload()
  expect has_two_sobolo_rings(first)
  first.click("Cabinet")
  expect lists(first, ["Left on the bench 1 – 1"])
  bring_on_from(first, 1)
  expect color(first, 300.0, 38.0) == kontomire and color(first, -300.0, 38.0) == fufu
}

test "the pause after an Undo saves again too, and benches the other tab's drawing" {
  set_time_limit(300s)
  (first, second) = parted_tabs(unsaved: [-300.0, 0.0])
  first.click("Undo")
  wait(1s)
  expect not says_it_cannot_save(first)
  first.press("escape")
  wait(200ms)
  for tab in [first, second] {
    expect score(tab) == "1 – 1" and color(tab, -300.0, 38.0) == sobolo
    expect color(tab, 0.0, 38.0) == fufu and color(tab, 300.0, 38.0) == fufu
  }

  first.click("Cabinet")
  expect lists(first, ["Left on the bench 1 – 1"])
  bring_on_from(first, 1)
  expect color(first, 300.0, 38.0) == kontomire and color(first, -300.0, 38.0) == fufu
}

test "the other tab's drawing isn't benched if a trophy holds it, or if it has been cleared" {
  set_time_limit(300s)
  (first, second) = parted_tabs()
  is_cleared = each(false, true)
  if is_cleared { second.click("Fresh mound") } else { _ = put_in(second, "Green") }
  wait(1s)
  ring_and_pause(first, 0.0)
  expect has_two_sobolo_rings(second)
  first.click("Cabinet")
  expect if is_cleared { lists(first, []) } else { lists(first, ["Green 1 – 1"]) }
}

test "a trophy that comes on in a tab that couldn't save is saved, even with the same figures" {
  set_time_limit(300s)
  (first, second) = parted_tabs()
  _ = put_in(first, "Red")
  first.click("Cabinet")
  bring_on_from(first, 1)
  wait(1500ms)
  expect not says_it_cannot_save(first) and color(second, -300.0, 38.0) == sobolo
  first.click("Cabinet")
  expect lists(first, ["Left on the bench 1 – 1", "Red 1 – 1"])

  // From then on it takes the other tab's saves again.
  ring_and_pause(second, 0.0)
  expect score(first) == "2 – 2"
}

fn saved(tab: BrowserTab) -> Picture { saved_picture(tab) else Picture {} }

fn has_ring(picture: Picture, at: Point) -> Bool {
  picture.dough.dye_at(Point(at.x, at.y + 38.0)) is not none
}

// Another tab adds a ring, while this one is frozen or too busy to hear of it.
fn save_unheard(tab: BrowserTab, at: Point) {
  var picture = saved(tab)
  picture.begin(Turn(Dab { dye: :pepper }, at))
  picture.thump(1)
  save_elsewhere(tab, picture, is_heard: false)
}

fn trophies(tab: BrowserTab) -> List<Picture> {
  tab.click("Cabinet")
  wait(1s)
  var pictures = List<Picture>()
  for place in 1..=shelves(tab).size {
    pictures.push(trophy_file.opened(copy_of(tab, place)).drawing.picture())
  }

  pictures
}

test "however storage comes and goes, no saved ring is lost, and a tab with room is saved" {
  set_time_limit(600s)
  var rng = random.new(each(1..=4)), once_saved = List<Point>()
  tabs = List.filled_by(2, _ => open_match())
  for tab in tabs { tab.set_frame_rate(5) }
  for round in 0..6 {
    (at, unheard_at) = (middle.around(400.0, F64(round)), middle.around(200.0, F64(round)))
    tab = tabs[rng.below(2)]
    if rng.chance(0.3) {
      save_unheard(tab, unheard_at)
      once_saved.push(unheard_at)
    }

    is_full = rng.chance(0.4)
    tab.set_storage_full(is_full)
    tap(tab, at.x, at.y)
    if rng.chance(0.3) {
      tab.hide()
      tab.show()
    }

    wait(1s)
    tab.set_storage_full(false)
    if has_ring(saved(tab), at) { once_saved.push(at) }
    if not is_full {
      tally = saved(tab).tally
      expect not says_it_cannot_save(tab) and score(tab) == "{tally.turns} – {tally.thumps}"
      expect has_ring(saved(tab), at) == (color(tab, at.x, at.y + 38.0) == sobolo)
    }
  }

  kept = trophies(tabs[0]) + [saved(tabs[0])]
  for at in once_saved { expect kept.any(picture => has_ring(picture, at)) }
}
