fn beats(times: [Size]) -> List<Int> {
  var rhythm = Rhythm(), heard = List<Int>()
  for time in times {
    rhythm.hear(time)
    heard.push(rhythm.beat)
  }

  heard
}

test "the third steady press is on the beat, and a human wobble keeps it" {
  expect beats([0, 600, 1200, 1900, 2450]) == [0, 0, 1, 2, 3]
}

test "a stumble loses the beat, and a new tempo finds it again" {
  expect beats([0, 500, 1000, 2000, 3000]) == [0, 0, 1, 0, 1]
  expect beats([0, 1000, 2000, 2699]) == [0, 0, 1, 0]
}

test "evenly spaced but slow isn't a rhythm" { expect beats([0, 2000, 4000, 6000]) == [0, 0, 0, 0] }
