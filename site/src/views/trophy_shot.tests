import test_tabs { TestColor, becomes_true, css, wait }
import ../driver { fold, hold, open_match, tap }

with test_tabs

test "the trophy shows the drawing and its figures, and is saved under its name" {
  set_time_limit(120s)
  tab = open_match()
  expect tab.is_disabled("Trophy shot")
  fold(tab, -200.0, 0.0, -200.0, 100.0)
  wait(5s)
  tap(tab, 150.0, 0.0)
  tab.click("Trophy shot")
  tab.type("Name on the cup", " For Ama ")
  trophy = css("#trophy")
  expect tab.name_of(trophy)
    == "For Ama. You 2 – 2 Yaw · Best rally 1. 1 petal · No fingers thumped."
  scale = tab.bounding_box(trophy).width / 1680.0
  expect tab.color_at(trophy, 990.0 * scale, 878.0 * scale)
    == TestColor { r: 176, g: 23, b: 79, a: 255 }

  tab.click("Save the picture")
  expect becomes_true(10s, () => tab.downloads().size == 1)
  saved = tab.downloads()[0]
  expect saved.name == "For Ama.png" and saved.body[1..].starts_with("PNG")
  expect saved.body.be32(16) == 1680 and saved.body.be32(20) == 2100
  tab.click("Play on")
  expect tab.count(trophy) == 0
}

test "a thump that lands as the trophy comes out is counted on it" {
  set_time_limit(120s)
  tab = open_match()
  hold(tab, 0.0, 0.0)
  tab.pointer_up()
  tab.click("Trophy shot")
  wait(1s)
  expect tab.name_of(css("#trophy"))
    == "Your Turn, My Turn. You 1 – 1 Yaw · Best rally 1. No fingers thumped."
}
