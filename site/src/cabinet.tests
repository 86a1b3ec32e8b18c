import test_tabs { BrowserTab, becomes_true, css, role, wait }
import ./driver { open_match, put_in, score, status, tap }

with test_tabs

test "a trophy goes in once under each name, and the mound is left alone" {
  set_time_limit(120s)
  tab = open_match()
  tap(tab, 0.0, 0.0)
  expect put_in(tab, " Ring ") == "“Ring” is in the cabinet. Ayekoo!"
  expect tab.is_visible("Silverware")
  expect put_in(tab, "Ring") == "“Ring” is already in the cabinet."
  expect put_in(tab, "") == "“Your Turn, My Turn” is in the cabinet. Ayekoo!"
  expect score(tab) == "1 – 1"

  // This has the same name and figures, and another drawing.
  tab.click("Fresh mound")
  tap(tab, 200.0, 0.0)
  expect put_in(tab, "Ring") == "“Ring” is in the cabinet. Ayekoo!"
  tab.reload()
  expect put_in(tab, "Ring") == "“Ring” is already in the cabinet."
}

test "a trophy isn't said to be in until it's stored" {
  set_time_limit(120s)
  tab = open_match()
  tap(tab, 0.0, 0.0)
  tab.set_storage_full(true)
  expect put_in(tab, "A").starts_with("“A” couldn't be put in the cabinet.")
  expect not tab.is_visible("Silverware")
  tab.set_storage_full(false)
  expect put_in(tab, "A") == "“A” is in the cabinet. Ayekoo!"
}
