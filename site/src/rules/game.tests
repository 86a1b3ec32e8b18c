import ./picture { Tally }
import ./point { middle }
import ./turn { Helping }

const red = Dab { dye: :pepper }

// A whole turn, which takes `ms`. A run of equal turns is pressed that far apart.
fn play(edit game: Game, from: Point, to: Point, ms: Size = 2000) {
  game.press(1, from, red, game.picture.tally.turns * ms)
  game.drag(1, to)
  game.release(1)
  game.tick(200)
  game.tick(ms - 200)
}

test "the thump lands where the hand let go, and not where it went in" {
  var game = Game()
  game.press(1, middle, red, 0)
  game.drag(1, Point(100.0, 0.0))
  expect not game.tick(3_600_000)
  expect game.picture.dough.dye_at(Point(100.0, 0.0)) == :pepper
  game.release(1)
  expect game.tick(200)
  expect game.picture.dough.dye_at(Point(100.0, 0.0)) is none
  expect game.picture.dough.dye_at(Point(100.0, 30.0)) == :pepper
}

test "a second hand holds up the pestle, but doesn't fold" {
  var game = Game()
  game.press(1, middle, red, 0)
  dabbed = game.picture
  expect not game.press(2, Point(200.0, 0.0), red, 0)
  game.drag(2, middle)
  game.release(1)
  expect not game.tick(60_000) and game.picture == dabbed
  game.release(2)
  expect game.tick(200)
}

test "a hand that's dragged off the dough stays at its edge" {
  var game = Game()
  play(edit game, Point(400.0, 0.0), Point(9000.0, 0.0))
  expect game.picture.turn is some(turn)
    and turn.has_landed
    and turn.hand.distance(Point(485.0, 0.0)) < 0.001
}

test "a rally survives lingering, and ends after four idle seconds" {
  var game = Game()
  play(edit game, middle, middle, ms: 4199)
  game.press(1, middle, red, 0)
  game.tick(60_000)
  game.release(1)
  game.tick(200)
  expect game.rally == 2
  game.tick(4000)
  expect game.rally == 0 and game.picture.tally.best_rally == 2
}

test "the tally counts each shape, and a rose only once" {
  var game = Game()
  play(edit game, middle, Point(100.0, 0.0))
  play(edit game, middle, Point(0.0, 100.0))
  play(edit game, middle, Point(-300.0, 0.0), ms: 9000)
  for _ in 0..5 { play(edit game, middle, middle, ms: 500) }
  expect game.picture.tally
    == Tally { turns: 8, thumps: 8, petals: 2, feathers: 1, roses: 1, best_rally: 5 }
}

test "the pestle keeps up with four taps a second" {
  var game = Game()
  for i in 0..5 {
    game.press(1, middle, red, 250 * i)
    game.tick(90)
    game.release(1)
    expect game.tick(160)
  }
}

test "undo reaches back a hundred turns" {
  var game = Game()
  for _ in 0..103 {
    game.press(1, middle, Dab { dye: none }, 0)
    game.release(1)
  }

  while game.undo() {}
  expect game.picture.tally.turns == 3
}

type Hand = Int where 1 <= it <= 3
type Place = Int where -2 <= it <= 2

type Input =
  | press(Hand, Place)
  | drag(Hand, Place)
  | release(Hand)
  | release_all
  | interrupt(Hand)
  | tick(u8)
  | ask
  | undo
  | clear

test "however three hands mix things up, none is thumped and each undo is exact" (
  inputs: List<Input>,
) {
  var game = Game(), hands = Set<Int>(), snapshots = List<Picture>(), is_asked = false
  for input in inputs {
    before = game.picture
    match input {
      :press(id, place) => {
        _ = hands.add(id)
        if game.press(id, Point(F64(place) * 40.0, 0.0), red, 0) { snapshots.push(before) }
      }
      :drag(id, place) => game.drag(id, Point(0.0, F64(place) * 40.0))
      :release(id) => {
        _ = hands.swap_remove(id)
        game.release(id)
      }
      :release_all => {
        for id in hands { game.release(id) }
        hands.clear()
      }
      :interrupt(id) => {
        _ = hands.swap_remove(id)
        game.interrupt(id)
      }
      :tick(ms) => if game.tick(Int(ms) * 10) {
        expect hands.is_empty()
        if is_asked { snapshots.push(before) }
      }
      :ask => if game.ask() { is_asked = true }
      :undo => if game.undo() {
        expect game.picture == if is_asked { before } else { snapshots.pop() }
      }
      :clear => if game.clear() { snapshots.push(before) }
    }

    if not game.pestle.is_due { is_asked = false }
  }
}

type Contact = press | release | interrupt

test "a turn is thumped just if no hand that was in the bowl was interrupted during it" (
  contacts: List<(Contact, Hand)>,
) {
  var game = Game(), hands = Set<Int>(), is_earned = false
  for (contact, id) in contacts {
    match contact {
      :press => {
        _ = hands.add(id)
        if game.press(id, middle, Dab { dye: none }, 0) { is_earned = true }
      }
      :release => {
        _ = hands.swap_remove(id)
        game.release(id)
      }
      :interrupt => {
        if hands.swap_remove(id) { is_earned = false }
        game.interrupt(id)
      }
    }
  }

  for id in hands { game.release(id) }
  expect game.tick(200) == is_earned
}

type Tempo = Int where 200 <= it <= 1600
type Ending = thumped | late | interrupted
type Endings = List<Ending> where it.size <= 10

// Returns the radius of the tap's dab.
fn tap(
  edit game: Game,
  made_ms: Size,
  ending: Ending = :thumped,
  at: Point = middle,
) -> ignorable F64 {
  game.press(1, at, red, made_ms)
  if ending == :interrupted { game.interrupt(1) } else { game.release(1) }
  game.tick(if ending == :late { 20 } else { 150 })
  turn = game.picture.turn else panic("a turn has just been played")
  :spread(dab) = turn.steps[0].moves[0] else panic("a turn starts with its dab")
  dab.radius
}

test "steady taps on one spot make one rose of small dabs, whichever thumps are missed" (
  apart_ms: Tempo,
  endings: Endings,
) {
  var game = Game(), petalled = 0
  for i, ending in endings {
    expect tap(edit game, i * apart_ms, ending).is_near(if i < 2 { 44.0 } else { 14.7 }, 0.1)
    if i >= 2 and ending == :thumped {
      petalled += 1
      expect game.picture.turn?.rose_age() == petalled
    }

    expect game.picture.tally.roses == min(petalled, 1)
  }

  expect game.picture.tally.thumps == endings.count(ending => ending == :thumped)
}

type FrameRate = Int where 10 <= it <= 144
type QuickTempo = Int where 200 <= it <= 400

test "from the third tap on, the pestle keeps up with five a second, wherever the frames fall" (
  apart_ms: QuickTempo,
  rate: FrameRate,
  phase_ms: u8,
) {
  var game = Game(), unseen_ms = 0
  for i in 0..8 {
    game.press(1, middle, Dab { dye: none }, i * apart_ms)
    for ms in 0..apart_ms {
      if ms == 80 { game.release(1) }
      unseen_ms += 1
      is_frame = (i * apart_ms + ms + phase_ms) * rate % 1000 < rate
      if is_frame { game.tick(replace(edit unseen_ms, 0)) }
    }

    expect i < 2 or game.picture.turn?.has_landed == true
  }
}

test "the pestle only hurries for a quick beat, and still pulls out for an early hand" {
  (apart_ms, taps, swing_ms) = each((200, 1, 143), (200, 2, 59), (500, 2, 143))
  var game = Game()
  for i in 0..taps { tap(edit game, i * apart_ms) }
  game.press(1, middle, red, taps * apart_ms)
  game.tick(80)
  game.release(1)
  expect not game.tick(swing_ms - 1)
  is_early = each(false, true)
  if is_early { game.press(1, middle, red, (taps + 1) * apart_ms) }
  expect game.tick(1) == not is_early
}

type Upset = lost_beat | moved_off | one_more | undo | redo | fresh_mound | substitution

test "a rose is ended by a lost beat, a move or a stop in play, whether or not a thump was missed" {
  (upset, ending) = (each(Upset.all), each(Ending.all))
  var game = Game()
  for i in 0..4 { tap(edit game, 300 * i) }
  at = if upset == :moved_off { Point(80.0, 0.0) } else { middle }
  made_ms = if upset == :lost_beat { 1400 } else { 1200 }
  tap(edit game, made_ms, ending, at)
  match upset {
    :one_more => {
      game.tick(150)

      // After an interruption Yaw won't come, so there's nothing to end the rose.
      expect game.ask() == (ending != :interrupted)
      if ending == :interrupted { return }
      expect game.tick(143)
    }
    :undo => expect game.undo()
    :redo => expect game.undo() and game.redo()
    :fresh_mound => expect game.clear() and game.undo()
    :substitution => game.substitute(copy game.picture)
    :lost_beat | :moved_off => {}
  }

  expect tap(edit game, made_ms + 300) == 44.0 and game.picture.tally.roses == 1
  for i in 2..5 { tap(edit game, made_ms + 300 * i) }
  expect game.picture.tally.roses == 2
}

fn one_more(edit game: Game) { expect game.ask() and game.tick(143) }

test "one more is the thump that a tap of water gets where the turn left off, with its helping" {
  (helping, length) = (each(Helping.all), each(0.0, 70.0, 300.0))
  var game = Game()
  game.press(1, middle, Dab { dye: :pepper, helping }, 0)
  game.drag(1, Point(length, 3.0))
  game.release(1)
  game.tick(200)
  var tapped = copy game
  shapes = game.picture.tally
  for thumps in 2..=4 {
    one_more(edit game)
    tapped.press(1, Point(length, 3.0), Dab { dye: none, helping }, thumps * 5000)
    tapped.release(1)
    tapped.tick(200)
    expect game.picture.dough == tapped.picture.dough and game.rally == thumps
    expect game.picture.tally == Tally { ..shapes, thumps, best_rally: thumps, extras: thumps - 1 }
  }
}

test "however often it's asked for, one more on a rose adds no colour, and undo goes back 100" {
  var game = Game()
  for i in 0..5 { tap(edit game, 400 * i) }
  for _ in 0..103 {
    area = game.picture.dough.area_of(:pepper)
    one_more(edit game)
    expect game.picture.dough.area_of(:pepper) <= area
    expect game.picture.dough.dye_at(middle) is none
  }

  while game.undo() {}
  expect game.picture.tally == Tally { turns: 5, thumps: 8, roses: 1, best_rally: 8, extras: 3 }

  // The latest turn still stands, and the asking can be taken back with no past to go to.
  expect game.ask() and game.undo() and not game.tick(1000)
}

test "one more takes a whole swing, even after a quick beat or with the pestle still low" {
  var game = Game()
  for i in 0..4 { tap(edit game, 200 * i) }
  game.tick(each(0, 100, 1000))
  expect game.ask() and not game.tick(142) and game.tick(1) and not game.tick(60_000)
}

test "asking while a thump is on its way adds nothing" {
  var game = Game()
  tap(edit game, 0, :late)
  expect not game.ask() and game.tick(123)
  expect game.ask() and not game.tick(40) and not game.ask() and game.tick(103)
  expect not game.tick(60_000) and game.picture.tally.thumps == 2
}

test "Yaw can't be asked over a hand, or after an interruption until another turn has begun" {
  var game = Game()
  tap(edit game, 0)
  game.press(1, middle, red, 5000)
  expect not game.ask()
  game.interrupt(1)
  expect not game.ask() and not game.tick(60_000)
  expect game.undo() and not game.ask()
  tap(edit game, 9000)
  one_more(edit game)
}

test "an extra thump that's called off leaves no step to undo or redo" {
  var game = Game()
  tap(edit game, 0)
  ring = game.picture
  expect game.ask() and not game.tick(142)
  match each(0..4) {
    0 => tap(edit game, 5000)
    1 => expect game.clear()
    2 => game.substitute(Picture {})
    else => {}
  }

  expect game.undo() and not game.tick(1000) and game.picture == ring
  expect game.undo() and game.picture == Picture {}
  expect game.redo() and game.picture == ring
  expect not game.redo() or game.picture != ring
}

test "a turn that missed its thump can be given one, which adds nothing to the playbook" {
  var game = Game()
  game.press(1, middle, red, 0)
  game.drag(1, Point(100.0, 0.0))
  game.release(1)
  expect game.undo() and game.redo()
  one_more(edit game)
  expect game.picture.tally == Tally { turns: 1, thumps: 1, best_rally: 1, extras: 1 }
  expect game.picture.dough.dye_at(Point(100.0, 0.0)) is none
}
