import test_tabs
import ../driver { color, fufu, open_match, sobolo, tap }

with test_tabs

test "the chosen colour and helping are what's dabbed" {
  set_time_limit(120s)
  tab = open_match()
  tap(tab, -200.0, 0.0)
  expect color(tab, -200.0, 38.0) == sobolo and color(tab, -200.0, 62.0) == fufu
  tab.click("Pea flower")
  tab.click("Ladle")
  tap(tab, 200.0, 0.0)
  expect color(tab, 200.0, 62.0) == "#2458b3"
  tab.click("Just water")
  tap(tab, 0.0, 300.0)
  expect color(tab, 0.0, 350.0) == fufu
}
