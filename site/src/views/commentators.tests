import test_tabs { css, wait }
import ../driver { hold, open_match, tap }

with test_tabs

test "the commentators are moved to tears when the pestle waits" {
  set_time_limit(120s)
  tab = open_match()
  expect tab.count(css(".tears")) == 0 and tab.texts(css(".tissues")) == ["0 tissues"]
  hold(tab, 0.0, 0.0)
  wait(6s)
  expect tab.texts(css(".remark"))[2..] == [
    "Auntie Efua: The hand is taking its time, and the pestle stays up.",
    "Uncle Kojo: That's solid hardwood he's holding. Not one word of complaint.",
  ]
  expect tab.count(css(".tears")) == 1 and tab.texts(css(".tissues")) == ["1 tissue"]
}

test "a bubble is shown whole or not at all, and the newest is lowest" {
  set_time_limit(300s)
  tab = open_match()
  tab.set_frame_rate(4)
  for x in [-200.0, 200.0] {
    tap(tab, x, 0.0)
    wait(5s)
  }

  expect tab.count(css(".remark")) == 6
  for (width, height, least) in [(1280, 800, 3), (1366, 640, 3), (1000, 480, 1), (320, 640, 1)] {
    tab.resize(width, height)
    wait(1s)
    log = tab.bounding_box(css("[role=log]"))
    shown = tab.bounding_boxes(css(".remark")).filter(box => box.overlaps(log))
    expect least <= shown.size < 6 and shown.last() == tab.bounding_box(css(".remark:last-child"))
    for i, box in shown {
      expect log.x <= box.x and box.x + box.width <= log.x + log.width
      expect log.y <= box.y and box.y + box.height <= log.y + log.height
      expect i == 0 or shown[i - 1].y + shown[i - 1].height <= box.y
    }
  }
}
