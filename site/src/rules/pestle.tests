test "a called pestle lands after 143 ms, once, and goes back up" {
  var pestle = Pestle()
  pestle.call()
  expect not pestle.swing(142)
  expect pestle.swing(1)
  expect not pestle.swing(90) and pestle.height == 0
  expect not pestle.swing(250) and pestle.height == top
}

test "it waits for the last of two hands, even for a day" {
  var pestle = Pestle()
  pestle.hand_in(1)
  pestle.hand_in(2)
  pestle.hand_out(1)
  pestle.call()
  expect not pestle.swing(86_400_000) and pestle.height == top
  pestle.hand_out(2)
  expect pestle.swing(200)
}

test "a hand that darts back in sends a falling pestle up again" {
  var pestle = Pestle()
  pestle.call()
  expect not pestle.swing(142) and pestle.height == 6
  pestle.hand_in(1)
  expect pestle.height == clearance
  expect not pestle.swing(100) and pestle.height == top
}

test "a hand that's reported twice only has to leave once" {
  var pestle = Pestle()
  pestle.hand_in(1)
  pestle.hand_in(1)
  pestle.hand_out(1)
  expect not pestle.sees_hand()
}
