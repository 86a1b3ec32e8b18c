// The whole match: whose turn it is, the picture, and the pictures that came before it.
import ./dye { Dye }
import ./pestle { Pestle }
import ./picture { Picture, Tally, after_step }
import ./point { Point, mound_radius }
import ./rhythm { Rhythm }
import ./turn { Dab, Turn }

// These are for the prover alone.
part game_specs, game_proofs

pub const most_undos = 100

// A rally ends when the bowl has stood idle for this long. Lingering in it never ends one.
const rally_pause_ms = 4000

pub type Game {
  pub readonly pestle: Pestle = Pestle(),
  pub readonly picture: Picture,
  pub readonly past: List<Picture> = [],
  pub readonly undone: List<Picture> = [],
  pub readonly rally: Int = 0,
  // Only one hand folds at a time. Any others just rest in the bowl, and the pestle waits for them.
  pub readonly folding_hand: Int? = none,
  // Whether any hand has been interrupted since the latest turn began.
  pub readonly was_interrupted: Bool = false,
  // Whether the thump that's on its way is an extra one. It only becomes a step once it lands.
  pub readonly is_extra_due: Bool = false,
  rhythm: Rhythm = Rhythm(),
  idle_ms: Size = 0,
}
  claim @folding_hand is not some(id) or (@pestle.hands.has(id) and @picture.turn is not none)
  // A thump is only ever owed to the latest turn, after its fold, and no turn is thumped twice
  // unasked.
  claim if @pestle.is_due { @folding_hand is none and not @was_interrupted }
  claim if @pestle.is_due or @folding_hand is not none {
    @picture.turn is some(turn) and (@is_extra_due or not turn.has_landed) and @undone.is_empty()
  }
  claim if @is_extra_due { @pestle.is_due and @pestle.hands.is_empty() }
  claim @past.size + @undone.size <= most_undos

pub fn Game.new(take picture: Picture = Picture {}) -> Game {
  claim identical(result.picture, old picture) and not result.pestle.is_due

  Game { picture }
}

// A hand that strays onto the mortar still has hold of the dough's edge.
pub fn on_dough(at: Point) -> Point { at.kept_within(mound_radius - 15.0) }

// A hand goes into the bowl. Returns true if that begins a turn.
pub fn Game.press(edit self, id: Int, at: Point, dab: Dab, made_ms: Size) -> ignorable Bool {
  claim @pestle.hands.has(id) and every other in old @pestle.hands { @pestle.hands.has(other) }
  claim @pestle.height >= old @pestle.height
  claim result == (old @folding_hand is none or old @folding_hand == id)
  claim if result { is_remembered(old self, self) } else { has_same_pictures(old self, self) }
  claim every other in @pestle.hands { other == id or old @pestle.hands.has(other) }

  // A new turn gives up the thump that was owed, and ends what could be redone.
  claim if result {
    @folding_hand == id and not @pestle.is_due and not @was_interrupted and @undone.is_empty()
  }

  claim if result { identical(@picture.hand(), some(on_dough(at))) }
  claim if not result { is_same_turn(old self, self) }

  @pestle.hand_in(id)
  if @folding_hand is some(other) and other != id { return false }

  // The pestle follows the hand, so it gives up any thump that it owed the last turn.
  @pestle.call_off()
  @is_extra_due = false
  @rhythm.hear(made_ms)
  @remember()
  @picture.begin(Turn(dab, on_dough(at), @rhythm.beat, @picture.last_spot()))
  @folding_hand = id
  @was_interrupted = false
  true
}

pub fn Game.drag(edit self, id: Int, to: Point) {
  claim identical(self, Game { ..old self, picture: @picture })
  claim if @folding_hand == id {
    identical(@picture.hand(), some(on_dough(to)))
  } else {
    identical(self, old self)
  }

  if @folding_hand == id { @picture.drag(on_dough(to)) }
}

// A hand lets go and leaves the bowl. If it was folding, it's now the pestle's turn, unless a hand
// that was interrupted may still be there.
pub fn Game.release(edit self, id: Int) {
  claim if old @folding_hand == id { @pestle.is_due == not old @was_interrupted }

  // A resting hand's leaving neither calls for a thump nor loses one.
  claim if old @folding_hand != id { is_same_turn(old self, self) }
  claim has_only_left(id, old self, self)
  claim @pestle.height == old @pestle.height and has_same_pictures(old self, self)

  was_folding = @folding_hand == id
  @remove_hand(id)
  if was_folding and not @was_interrupted { @pestle.call(is_hurried: @rhythm.is_quick()) }
}

// The page can no longer follow a hand, which may not have let go. So this turn gets no thump.
pub fn Game.interrupt(edit self, id: Int) {
  claim if old @pestle.hands.has(id) { not @pestle.is_due and @was_interrupted }
  claim if old @folding_hand != id { @folding_hand == old @folding_hand }

  // A browser also reports a pointer as lost just after it has let go, which mustn't cost a thump.
  claim if not old @pestle.hands.has(id) { is_same_turn(old self, self) }
  claim has_only_left(id, old self, self)
  claim @pestle.height == old @pestle.height and has_same_pictures(old self, self)

  if not @pestle.hands.has(id) { return }
  @pestle.call_off()
  @was_interrupted = true
  @remove_hand(id)
}

// Asks for an extra thump where the latest turn left off. Returns true if that calls for one.
pub fn Game.ask(edit self) -> ignorable Bool {
  spec is_clear = old @pestle.hands.is_empty() and not old @was_interrupted
  claim result == (is_clear and old @picture.turn is not none and not old @pestle.is_due)
  claim if result { @is_extra_due and @undone.is_empty() } else { identical(self, old self) }
  claim identical(@picture, old @picture) and identical(@past, old @past)
  claim @rally == old @rally and @was_interrupted == old @was_interrupted

  if not @can_ask() or @pestle.is_due { return false }
  @undone.clear()
  @rhythm = Rhythm()
  @pestle.call_from_top()
  @is_extra_due = true
  true
}

// Lets time pass, and returns true if the pestle has just landed.
pub fn Game.tick(edit self, ms: Size) -> ignorable Bool {
  claim if old @pestle.sees_hand() { not result and @pestle.height >= old @pestle.height }
  claim if old @pestle.sees_hand() { @rally == old @rally }
  claim result or identical(@picture, old @picture)
  claim if result {
    @picture.turn is some(turn)
      and turn.has_landed
      and identical(some(turn.hand), old @picture.hand())
  }

  claim if old @pestle.is_falling() and ms >= 143 { result }
  claim if old @pestle.is_falling() and ms > 0 { result or @pestle.height < old @pestle.height }
  claim if result {
    old @pestle.is_due and not @pestle.is_due
  } else {
    is_same_turn(old self, self)
  }

  claim identical(@picture.hand(), old @picture.hand()) and @pestle.hands == old @pestle.hands
  claim identical(@undone, old @undone)
  claim if result and old @is_extra_due {
    is_remembered(old self, self) and is_one_more(old self, self)
  } else {
    identical(@past, old @past)
  }

  @idle_ms = if @pestle.sees_hand() or @pestle.is_due { 0 } else { @idle_ms + ms }
  if @is_resting() { @rally = 0 }
  if not @pestle.swing(ms) { return false }
  @rally += 1
  if replace(edit @is_extra_due, false) {
    @remember()
    @picture.thump_again(@rally)
  } else {
    @picture.thump(@rally)
  }

  true
}

pub fn Game.is_resting(self) -> Bool { @idle_ms >= rally_pause_ms }

// A hand that was interrupted may still be on the very spot.
pub fn Game.can_ask(self) -> Bool {
  @picture.turn is not none and not @pestle.sees_hand() and not @was_interrupted
}

pub fn Game.can_undo(self) -> Bool {
  not @pestle.sees_hand() and (@is_extra_due or not @past.is_empty())
}

pub fn Game.can_redo(self) -> Bool { not @pestle.sees_hand() and not @undone.is_empty() }

pub fn Game.can_clear(self) -> Bool { not @pestle.sees_hand() and @picture.has_drawing() }

// The drawing that a fresh mound replaced, until a turn is played on it.
pub fn Game.cleared_drawing(self) -> read Picture? {
  if @picture.has_drawing() { return none }
  @past.last_where(picture => picture.has_drawing())
}

// While an extra thump is on its way, the latest thing to take back is the asking.
pub fn Game.undo(edit self) -> ignorable Bool {
  claim result == (old @pestle.hands.is_empty() and (old @is_extra_due or old @past.size > 0))
  claim if result and not old @is_extra_due { is_one_back(old self, self) }
  claim if old @is_extra_due { has_same_pictures(old self, self) }
  claim if result { not @pestle.is_due } else { identical(self, old self) }

  if not @can_undo() { return false }
  was_extra_due = @is_extra_due
  @stop_play()
  if was_extra_due { return true }
  earlier = @past.pop() else panic("there's a picture to go back to")
  @undone.push(replace(edit @picture, earlier))
  true
}

pub fn Game.redo(edit self) -> ignorable Bool {
  claim result == (old @pestle.hands.is_empty() and old @undone.size > 0)
  claim if result { is_one_back(self, old self) } else { identical(self, old self) }
  claim if result { not @pestle.is_due }

  if not @can_redo() { return false }
  @stop_play()
  later = @undone.pop() else panic("there's a picture to go forward to")
  @past.push(replace(edit @picture, later))
  true
}

// Brings out a fresh mound, which can be undone like a turn.
pub fn Game.clear(edit self) -> ignorable Bool {
  claim if result { is_remembered(old self, self) } else { identical(self, old self) }
  claim result == (old @pestle.hands.is_empty() and old @picture.tally.turns > 0)
  claim if result {
    is_fresh_mound(@picture) and not @pestle.is_due and @undone.is_empty()
  }

  if not @can_clear() { return false }
  @substitute(Picture {})
  true
}

// Brings on a picture that was drawn elsewhere, which can be undone like a turn. A hand that was
// folding the old one is left resting in the bowl.
pub fn Game.substitute(edit self, take picture: Picture) {
  claim identical(@picture, old picture) and is_remembered(old self, self)
  claim @pestle.hands == old @pestle.hands and @pestle.height == old @pestle.height
  claim @folding_hand is none and not @pestle.is_due and @undone.is_empty()

  @stop_play()
  @folding_hand = none
  @remember()
  @picture = picture
}

fn Game.remove_hand(edit self, id: Int) {
  if @folding_hand == id { @folding_hand = none }
  @pestle.hand_out(id)
}

fn Game.remember(edit self) {
  if @past.size >= most_undos { _ = @past.remove(0) }
  @past.push(@picture)
  @undone.clear()
}

fn Game.stop_play(edit self) {
  @pestle.call_off()
  @is_extra_due = false
  @rhythm = Rhythm()
  @rally = 0
}
