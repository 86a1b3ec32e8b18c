fn last_line(booth: Booth) -> Line? { booth.remarks.last()?.line }

test "a reply follows its opener, and small talk waits until both have been read" {
  var booth = Booth()
  booth.watch(Game(), 1700)
  booth.notice(:petal)
  expect booth.remarks.size == 2 and last_line(booth) == exchange_for(:welcome, 0).reply
  expect booth.caption?.moment == :petal
  booth.watch(Game(), 3300)
  expect booth.caption is none
  booth.notice(:petal)
  expect last_line(booth) == exchange_for(:petal, 0).opener
}

test "a big moment cuts in without losing the last reply, but doesn't cut in on itself" {
  var booth = Booth()
  booth.notice(:close_call)
  booth.notice(:close_call)
  expect booth.remarks.size == 3 and last_line(booth) == exchange_for(:close_call, 0).opener
  booth.notice(:ring)
  expect booth.caption?.moment == :close_call
}

test "they find something new to say, and use a tissue each time that they're moved" {
  var booth = Booth()
  for _ in 0..3 {
    booth.notice(:close_call)
    booth.watch(Game(), 5000)
  }

  expect Set.of(booth.remarks.map(remark => remark.line.words)).size == 6
  expect booth.tissues == 2
}
