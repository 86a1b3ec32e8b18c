// A tab whose save has failed, and the drawings that other tabs save meanwhile.
import test_tabs { BrowserTab, role, wait }
import ./driver { bring_on_from, color, fufu, kontomire, lists, open_match, score, sobolo, tap }

with test_tabs

fn ring_and_pause(tab: BrowserTab, x: F64) {
  tap(tab, x, 0.0)
  wait(1s)
}

fn says_it_cannot_save(tab: BrowserTab) -> Bool {
  tab.texts(role(:alert)).any(words => words.contains("couldn't be saved"))
}

// The first tab has a Sobolo ring that it couldn't save. The second has saved a Kontomire ring.
fn parted_tabs() -> (BrowserTab, BrowserTab) {
  (first, second) = (open_match(), open_match())
  first.set_storage_full(true)
  ring_and_pause(first, -300.0)
  first.set_storage_full(false)
  second.click("Kontomire")
  ring_and_pause(second, 300.0)
  expect says_it_cannot_save(first) and color(first, 300.0, 38.0) == fufu
  (first, second)
}

fn has_two_sobolo_rings(tab: BrowserTab) -> Bool {
  wait(200ms)
  score(tab) == "2 – 2"
    and color(tab, -300.0, 38.0) == sobolo
    and color(tab, 0.0, 38.0) == sobolo
    and color(tab, 300.0, 38.0) == fufu
}

test "once there's room a tab saves again, and the other tab's drawing goes on the bench" {
  set_time_limit(300s)
  (first, second) = parted_tabs()
  is_closed = each(false, true)
  if is_closed { second.close() }
  ring_and_pause(first, 0.0)
  expect not says_it_cannot_save(first) and has_two_sobolo_rings(first)
  if not is_closed {
    expect has_two_sobolo_rings(second) and second.is_visible("Substitution")
  }

  first.reload()
  expect has_two_sobolo_rings(first)
  first.click("Cabinet")
  expect lists(first, ["Left on the bench 1 – 1"])
  bring_on_from(first, 1)
  expect color(first, 300.0, 38.0) == kontomire and color(first, -300.0, 38.0) == fufu
}
