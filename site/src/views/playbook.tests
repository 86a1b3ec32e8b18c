import test_tabs { css, wait }
import ../driver { fold, open_match, tap }

with test_tabs

test "doing as the playbook says makes each shape, and undo takes one off the count" {
  set_time_limit(120s)
  tab = open_match()
  for i in 0..3 { fold(tab, 100.0, F64(i) * 150.0, 200.0, F64(i) * 150.0) }
  wait(2s)
  for _ in 0..4 { tap(tab, -200.0, 0.0) }
  for _ in 0..2 { fold(tab, -200.0, -300.0, 200.0, -300.0) }
  expect tab.texts(css(".playbook b")) == ["3 petals", "2 feathers", "1 rose"]
  tab.click("Undo")
  expect tab.texts(css(".playbook b")) == ["3 petals", "1 feather", "1 rose"]
}
