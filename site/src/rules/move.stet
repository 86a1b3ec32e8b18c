// The ways in which dough can move. Each says where it carries every speck, so whatever is drawn on
// the dough goes along with it.
import ./dye { Dye }
import ./point { Point }

// Only a replay closes a patch that has spread.
pub type Move = spread(Spread) | fold(Fold) | bloom(Bloom) | close(Spread)

// A round patch opens, and pushes aside what was there. With no dye, it's plain fufu from below.
pub data Spread { at: Point, radius: F64, dye: Dye? = none }

// The hand takes a short step. Dough within about `width` goes with it, at `grip` times its speed,
// and dough out to `reach` rolls round to fill the gap.
pub data Fold { from: Point, to: Point, grip: F64, width: F64, reach: F64 }

// The dough swells outward in five scallops.
pub data Bloom { at: Point, reach: F64, strength: F64 = 1.0 }

// A spread is felt this many radii away.
const spread_reach = 7.0

pub fn Move.center(self) -> Point {
  match self {
    :spread(spread) | :close(spread) => spread.at
    :fold(fold) => fold.from
    :bloom(bloom) => bloom.at
  }
}

// Nothing moves that's further than this from the center.
pub fn Move.reach(self) -> F64 {
  match self {
    :spread(spread) | :close(spread) => spread.radius * spread_reach
    :fold(fold) => fold.reach + fold.from.distance(fold.to)
    :bloom(bloom) => bloom.reach
  }
}

// The move when only a share of it has happened.
pub fn Move.part(self, share: F64) -> Move {
  match self {
    :spread(spread) => :spread(Spread { ..spread, radius: spread.radius * share })
    :fold(fold) => :fold(Fold { ..fold, to: fold.from.toward(fold.to, share) })
    :bloom(bloom) => :bloom(Bloom { ..bloom, strength: bloom.strength * share })
    :close(spread) => :close(Spread { ..spread, radius: spread.radius * share })
  }
}

// The move that carries the dough back again, though not exactly.
pub fn Move.reversed(self) -> Move {
  match self {
    :spread(spread) => :close(spread)
    :fold(fold) => :fold(Fold { ..fold, from: fold.to, to: fold.from })
    :bloom(bloom) => :bloom(Bloom { ..bloom, strength: -bloom.strength })
    :close(spread) => :spread(spread)
  }
}

pub fn Move.carry(self, speck: Point) -> Point {
  match self {
    :spread(spread) => spread.carry(speck)
    :fold(fold) => fold.carry(speck)
    :bloom(bloom) => bloom.carry(speck)
    :close(spread) => spread.carry_back(speck)
  }
}

// Each circle round the center grows by the patch's area, and less so further out, where the soft
// dough takes up the push.
fn Spread.carry(self, speck: Point) -> Point {
  squared = speck.distance_squared(@at)
  nearness = 1.0 - squared / (@radius * spread_reach).powi(2)
  if nearness <= 0.0 { return speck }
  if squared == 0.0 { return @at.around(@radius, 0.0) }
  @at.toward(speck, (1.0 + (@radius * nearness).powi(2) / squared).sqrt())
}

// This solves `carry` for the speck's nearness. The patch itself shrinks to a dot that's too small
// to see, but not to a point, so that its outline can open again.
fn Spread.carry_back(self, speck: Point) -> Point {
  squared = speck.distance_squared(@at)
  reach_squared = (@radius * spread_reach).powi(2)
  if squared >= reach_squared or squared == 0.0 { return speck }
  half = spread_reach * spread_reach / 2.0
  nearness = half - (half * half - 2.0 * half * (1.0 - squared / reach_squared)).sqrt()
  @at.toward(speck, max((1.0 - nearness) * reach_squared / squared, 0.00001).sqrt())
}

// The flow is read halfway through the step, which keeps areas far better than at its start.
fn Fold.carry(self, speck: Point) -> Point {
  guess = @flow(speck.x - @from.x, speck.y - @from.y)
  hand = @from.toward(@to, 0.5)
  flow = @flow(speck.x + guess.x / 2.0 - hand.x, speck.y + guess.y / 2.0 - hand.y)
  Point(speck.x + flow.x, speck.y + flow.y)
}

// How far the dough moves at (x, y) from the hand. This is the curl of `pull` times the distance
// from the hand's track, and a curl neither squeezes nor swells what it carries.
fn Fold.flow(self, x: F64, y: F64) -> Point {
  squared = x * x + y * y
  nearness = max(1.0 - squared / (@reach * @reach), 0.0)
  core = @width * @width + squared
  hold = @grip * @width / core.sqrt() * nearness * nearness
  pull = hold * nearness
  slope = -6.0 * hold / (@reach * @reach) - pull / core
  (step_x, step_y) = (@to.x - @from.x, @to.y - @from.y)
  roll = (step_x * y - step_y * x) * slope
  Point(step_x * pull + roll * y, step_y * pull - roll * x)
}

fn Bloom.carry(self, speck: Point) -> Point {
  out = speck.distance(@at) / @reach
  if out >= 1.0 { return speck }
  angle = (speck.y - @at.y).atan2(speck.x - @at.x)

  // The scallops fade toward the heart, which stays round.
  scallop = ((2.5 * angle).sin().powi(2) + 0.004).sqrt() * out * out / (out * out + 0.05)
  @at.toward(speck, 1.0 + @strength * (0.25 + 0.3 * scallop) * (1.0 - out).powi(2))
}
