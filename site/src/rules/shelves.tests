import time { Date }
import ./picture { Tally }

fn exhibit(id: Str, arrival: Size, year: Int) -> Exhibit {
  date = Date.of(year, 1, 8) else panic("that's a date")
  Exhibit { id, plaque: Plaque { name: "Rose", date, tally: Tally {}, arrival } }
}

test "the latest arrival is first whatever its date, and one that can't be read is last" {
  exhibits = [
    exhibit("a", 0, 9999),
    Exhibit { id: "b", plaque: none },
    exhibit("c", 5, 1990),
    exhibit("d", 2, 2027),
  ]
  expect latest_first(exhibits).map(it => it.id) == ["c", "d", "a", "b"]
  expect next_arrival(exhibits) == 6 and next_arrival([]) == 0
}
