// Everything that undo takes back: the dough, the turn that last shaped it, and the match figures.
import json { Json }
import ./dough { Dough }
import ./knead { kneaded, point_count }
import ./point { Point }
import ./turn { Spot, Step, Turn }

pub data Tally {
  turns: Int = 0,
  thumps: Int = 0,
  petals: Int = 0,
  feathers: Int = 0,
  roses: Int = 0,
  best_rally: Int = 0,
  // How many of the thumps were asked for, and didn't answer a turn.
  extras: Int = 0,
}

pub Tally is Json {
  version = 2

  // An older score can't be judged, so it's credited with the fewest extras that explain it.
  fn upgrade(take older: TallyV1) -> Tally {
    TallyV1 { turns, thumps, petals, feathers, roses, best_rally } = older
    extras = if 0 <= turns < thumps { thumps - turns } else { 0 }
    Tally { turns, thumps, petals, feathers, roses, best_rally, extras }
  }
}

// The figures as they were saved before extra thumps were counted.
data TallyV1 {
  turns: Int = 0,
  thumps: Int = 0,
  petals: Int = 0,
  feathers: Int = 0,
  roses: Int = 0,
  best_rally: Int = 0,
}

pub TallyV1 is Json

pub data Picture { dough: Dough = Dough(), turn: Turn? = none, tally: Tally = Tally {} }

pub fn after_step(take dough: Dough, step: Step) -> Dough {
  claim point_count(result) <= 45_000
  claim before kneaded(_, limit) { limit == 45_000 }
  claim last kneaded returned lighter and identical(result, lighter)

  kneaded(dough.after_all(step.moves))
}

// Even a turn of just water makes a drawing, so this goes by the score and not by the dough.
pub fn Picture.has_drawing(self) -> Bool { @tally.turns > 0 }

// Where the hand is, or last was.
pub fn Picture.hand(self) -> Point? { @turn?.hand }

pub fn Picture.last_spot(self) -> Spot? {
  turn = try @turn
  Spot { at: turn.hand, rose_age: turn.rose_age() }
}

pub fn Picture.begin(edit self, take turn: Turn) {
  for step in turn.steps { @dough = after_step(@dough, step) }
  @turn = turn
  @tally.turns += 1
}

pub fn Picture.drag(edit self, to: Point) {
  if edit @turn is some(turn) {
    done = turn.steps.size
    turn.drag(to)
    for step in turn.steps[done..] { @dough = after_step(@dough, step) }
  }
}

pub fn Picture.thump(edit self, rally: Int) {
  if edit @turn is some(turn) {
    @dough = after_step(@dough, turn.land())
    @tally.add_thump(turn, rally)
  }
}

pub fn Picture.thump_again(edit self, rally: Int) {
  @turn = @turn?.one_more()
  @tally.extras += 1
  @thump(rally)
}

fn Tally.add_thump(edit self, turn: Turn, rally: Int) {
  @thumps += 1
  @best_rally = max(@best_rally, rally)
  match turn.shape() {
    :petal => @petals += 1
    :feather => @feathers += 1
    :rose if turn.rose_age() == 1 => @roses += 1
    else => {}
  }
}
