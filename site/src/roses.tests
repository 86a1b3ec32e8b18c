// Tapping to a beat.
import test_tabs { BrowserTab, wait }
import ./driver { beat, color, open_match, point, score, sobolo }

with test_tabs

fn line_out(tab: BrowserTab, from: Int, to: Int) -> List<Text> {
  var colors = List<Text>()
  for x in from..to { colors.push(color(tab, F64(x), 0.0)) }
  colors
}

test "one late tap neither swamps a rose nor starts another" {
  set_time_limit(120s)
  tab = open_match()
  tab.set_frame_rate(60)
  point(tab, 0.0, 0.0)
  for _ in 0..6 { beat(tab, 100ms, 300ms) }
  beat(tab, 280ms, 300ms)

  // Two small dabs push the rose's pale eye out to 21. A whole one would push it past 44.
  tab.pointer_down()
  wait(100ms)
  expect line_out(tab, 0, 18).all(shade => shade == sobolo)
  expect line_out(tab, 20, 24).any(shade => shade != sobolo)
  tab.pointer_up()
  wait(200ms)
  for _ in 0..2 { beat(tab, 100ms, 300ms) }
  expect score(tab) == "10 – 9" and tab.is_visible("1 rose")
}

test "five taps a second grow a rose, and are thumped from the third on" {
  set_time_limit(120s)
  tab = open_match()
  tab.set_frame_rate(60)
  point(tab, 0.0, 0.0)
  for _ in 0..10 { beat(tab, 80ms, 200ms) }
  wait(400ms)
  expect score(tab) is "10 – 8" | "10 – 9" | "10 – 10"
  expect tab.is_visible("1 rose")

  // A line out from its heart crosses several petals, whose edges are thinner than a pixel.
  is_petal = line_out(tab, 0, 200).map(shade => shade == sobolo)
  expect List.filled_by(199, i => is_petal[i] != is_petal[i + 1]).count(it => it) >= 8
}
