// Rules that span many steps of a match. Each function plays those steps, and claims how they end.
// Only the prover uses them.
part of game

// From any point in a match, a turn of any length can be undone, bit for bit.
// Each point of the path comes with the time that the hand lingers there.
pub fn turn_undone(
  start: Game,
  dab: Dab,
  at: Point,
  made_ms: Size,
  path: [(Point, Size)],
  ms: Size,
) -> Picture {
  claim if start.pestle.hands.is_empty() { identical(result, start.picture) }

  var game = start
  game.press(1, at, dab, made_ms)
  for (to, pause_ms) in path {
    invariant if start.pestle.hands.is_empty() {
      game.pestle.hands == [1] and is_remembered(start, game)
    }

    game.drag(1, to)
    game.tick(pause_ms)
  }

  game.release(1)
  game.tick(ms)
  game.undo()
  game.picture
}

// From any point in a match, one undo takes back an extra thump, bit for bit, whether or not it has
// landed.
pub fn extra_undone(start: Game, pauses: [Size]) -> Picture {
  claim identical(result, start.picture)

  var game = start
  if not game.ask() { return game.picture }
  for ms in pauses {
    invariant if game.is_extra_due {
      identical(game.picture, start.picture) and identical(game.past, start.past)
    } else {
      not game.pestle.is_due and is_remembered(start, game)
    }

    game.tick(ms)
  }

  game.undo()
  game.picture
}

// Everything that can be done in a match.
pub type Event =
  | press(id: Int, at: Point, dab: Dab, made_ms: Size)
  | drag(id: Int, to: Point)
  | release(id: Int)
  | interrupt(id: Int)
  | tick(ms: Size)
  | ask
  | undo
  | redo
  | clear
  | substitute(Picture)

type Effect = began_turn | landed | neither

fn Game.apply(edit self, event: Event) -> Effect {
  match event {
    :press(id, at, dab, made_ms) => if @press(id, at, dab, made_ms) { return :began_turn }
    :drag(id, to) => @drag(id, to)
    :release(id) => @release(id)
    :interrupt(id) => @interrupt(id)
    :tick(ms) => if @tick(ms) { return :landed }
    :ask => @ask()
    :undo => @undo()
    :redo => @redo()
    :clear => @clear()
    :substitute(picture) => @substitute(picture)
  }

  :neither
}

// Once any hand has been interrupted, nothing brings the pestle down, short of starting another
// turn.
pub fn dips_after_interruption(start: Game, hand: Int, events: [Event]) -> Bool {
  claim if start.pestle.hands.has(hand) { not result }

  var game = start
  game.interrupt(hand)
  for event in events {
    invariant if start.pestle.hands.has(hand) { game.was_interrupted }

    height = game.pestle.height
    effect = game.apply(event)
    if effect == :began_turn { return false }
    if effect == :landed or game.pestle.height < height { return true }
  }

  false
}

// From any point in a match, and whatever follows, Yaw thumps no more often than he's asked to or
// given a turn to answer.
pub fn thumps_in(start: Game, events: [Event]) -> Int {
  claim result <= events.count(is_request) + owed(start)

  var game = start, thumps = 0
  for done, event in events {
    invariant thumps + owed(game) <= events[..done].count(is_request) + owed(start)

    if game.apply(event) == :landed { thumps += 1 }
  }

  thumps
}

spec fn is_request(event: Event) -> Bool { event is :ask | :press(_, _, _, _) }

spec fn owed(game: Game) -> Int {
  if game.pestle.is_due or game.folding_hand is not none { 1 } else { 0 }
}

// Whatever is done in a match, its score is one that a file may have, so long as the drawings that
// come on have such scores.
pub fn score_after(first: Picture, events: [Event]) -> Tally {
  claim if is_possible(first) and events.all(brings_possible) {
    result.thumps <= result.turns + result.extras
  }

  var game = Game(first)
  for event in events {
    invariant if is_possible(first) and events.all(brings_possible) {
      game.past.all(is_possible)
        and game.undone.all(is_possible)
        and spare_thumps(game.picture) >= if game.is_extra_due { 0 } else { owed(game) }
    }

    _ = game.apply(event)
  }

  game.picture.tally
}

spec fn spare_thumps(picture: Picture) -> Int {
  picture.tally.turns + picture.tally.extras - picture.tally.thumps
}

spec fn is_possible(picture: Picture) -> Bool { spare_thumps(picture) >= 0 }

spec fn brings_possible(event: Event) -> Bool {
  event is not :substitute(picture) or is_possible(picture)
}
