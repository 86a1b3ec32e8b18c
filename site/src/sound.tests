import test_tabs
import ./driver { open_match }

test "sound that's turned off stays off" with test_tabs {
  set_time_limit(120s)
  tab = open_match()
  expect tab.attribute("Sound", "aria-pressed") == "true"
  tab.click("Sound")
  tab.reload()
  expect tab.attribute("Sound", "aria-pressed") == "false"
}

test "sound can be turned off even if the choice can't be saved" with test_tabs {
  set_time_limit(120s)
  tab = open_match()
  tab.set_storage_full(true)
  tab.click("Sound")
  expect tab.attribute("Sound", "aria-pressed") == "false"
}
