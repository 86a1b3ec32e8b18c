import ./dye { Dye }
import ./game { Game }
import ./gestures { play_all, sixteen_rings }
import ./point { middle }
import ./samples { spots_within }
import ./turn { Dab, Helping }

fn replay_of(turn: Turn) -> Replay {
  Replay(Dough(), turn, Dough().after_all(turn.steps.flat_map(step => step.moves)))
}

test "a replay starts on the finished turn, takes back the thump, and walks the hand home" {
  var turn = Turn(Dab { dye: :pepper }, middle)
  turn.drag(Point(96.5, 0.0))
  turn.land()
  var replay = replay_of(turn), hand_xs = List<F64>(), lowest = top
  expect replay.dough().dye_at(turn.hand) is none and not replay.dough().is_plain()
  while not replay.is_over() {
    match replay.player() {
      :hand(at) => {
        expect replay.dough().dye_at(at) == :pepper
        hand_xs.push(at.x)
      }
      :pestle(height) => {
        expect hand_xs.is_empty()
        lowest = min(lowest, height)
      }
    }

    replay.advance(10)
  }

  expect lowest == 0 and hand_xs == hand_xs.sorted().reversed()
  expect hand_xs[0].is_near(96.0, 0.001) and hand_xs.last() == 0.0
}

test "the replay of an extra thump shows the pestle, and no hand" {
  var turn = Turn(Dab { dye: :pepper }, middle).one_more()
  turn.land()
  var replay = replay_of(turn), lowest = top
  while not replay.is_over() {
    :pestle(height) = replay.player() else panic("no hand went in")
    lowest = min(lowest, height)
    replay.advance(10)
  }

  expect lowest == 0
}

test "even a scribble that was never thumped has a replay that ends soon" {
  var turn = Turn(Dab { dye: none }, middle)
  for i in 0..each(0, 12) { turn.drag(middle.around(400.0, 2.0 * F64(i))) }
  var replay = replay_of(turn)
  for _ in 0..360 { replay.advance(16) }
  expect replay.is_over()
}

fn stir(dab: Dab, strides: Size) -> Turn {
  var turn = Turn(dab, Point(250.0, 0.0))
  for i in 1..=strides {
    turn.drag(middle.around(250.0, F64(i) * turn.scale() * 0.0321))
  }

  turn
}

type Strides = Int where 0 <= it <= 500
type Laps = Int where 0 <= it <= 100
type FrameMs = Int where 4 <= it <= 200

test "however long the turn or slow the frames, it runs backward in 1.5 s and is over in 5" (
  laps: Laps,
  strides: Strides,
  is_thumped: Bool,
  frame_ms: FrameMs,
) {
  var turn = stir(Dab { dye: none }, 196 * laps + strides)
  if is_thumped { turn.land() }
  var replay = Replay(Dough(), turn, Dough()), age_ms = 0
  expect replay.lasso == Lasso.round(turn.steps.map(step => step.hand), 95.0)
  while not replay.is_rewinding() {
    replay.advance(frame_ms)
    age_ms += frame_ms
  }

  // The first frame to have moved is the next.
  expect age_ms + frame_ms <= 1500 and replay.circled() == 1.0 and not replay.is_over()
  while not replay.is_over() {
    replay.advance(frame_ms)
    age_ms += frame_ms
    expect age_ms <= 5000
  }
}

test "a turn right across the mound is replayed all the way back to its dab" {
  var turn = Turn(Dab { dye: none, helping: each(Helping.all) }, Point(-485.0, 0.0))
  turn.drag(Point(485.0, 0.0))
  turn.land()
  var replay = replay_of(turn), last = replay.player()
  while not replay.is_over() {
    last = replay.player()
    replay.advance(17)
  }

  expect last == :hand(Point(-485.0, 0.0))
}

test "the ending of a long turn shows the dough much as it was when the hand was there" {
  set_time_limit(120s)
  var game = Game(), turn = stir(Dab { dye: each(none, some(Dye.sobolo)) }, 450)
  play_all(edit game, sixteen_rings())
  turn.land()
  var doughs: List<Dough> = [game.picture.dough]
  for step in turn.steps { doughs.push(after_step(doughs[doughs.size - 1], step)) }
  var replay = Replay(doughs[0], turn, doughs[turn.steps.size])
  for _ in 0..(600 + 850) / 25 { replay.advance(25) }

  // The thump has been taken back, and each stride takes 45 ms.
  for at in reverse turn.steps.size - 40..turn.steps.size - 1 {
    (hand, shown) = (turn.steps[at].hand, replay.dough())
    expect replay.player() == :hand(hand)
    spots = spots_within(hand, 120.0, 200)
    expect spots.count(spot => shown.dye_at(spot) == doughs[at + 1].dye_at(spot)) >= 190
    replay.advance(45)
  }

  expect replay.is_over()
}
