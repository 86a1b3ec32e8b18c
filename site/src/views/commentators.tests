import test_tabs { css, wait }
import ../driver { hold, open_match }

with test_tabs

test "the commentators are moved to tears when the pestle waits" {
  set_time_limit(120s)
  tab = open_match()
  expect tab.count(css(".tears")) == 0 and tab.texts(css(".tissues")) == ["0 tissues"]
  hold(tab, 0.0, 0.0)
  wait(6s)
  expect tab.texts(css(".remark"))[2..] == [
    "Auntie Efua: The hand is taking its time, and the pestle stays up.",
    "Uncle Kojo: That's solid hardwood he's holding. Not one word of complaint.",
  ]
  expect tab.count(css(".tears")) == 1 and tab.texts(css(".tissues")) == ["1 tissue"]
}
