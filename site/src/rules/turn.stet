// One turn is a dab, a fold and a thump. This works out the moves that they make in the dough, and
// so holds the recipes for petals, feathers and roses.
import ./dye { Dye, water_color }
import ./move { Bloom, Fold, Move, Spread }
import ./point { Point }

pub table Helping | label: Str | scale: F64 {
  pinch           | "Pinch"    | 0.6
  spoon           | "Spoon"    | 1.0
  ladle           | "Ladle"    | 1.45
}

// With no dye, the hand is only wet, and folds what's already there.
pub data Dab { dye: Dye?, helping: Helping = :spoon }

pub fn Dab.radius(self) -> F64 { dab_radius * @helping.scale }

pub fn Dab.color(self) -> Literal { @dye?.color else water_color }

pub type Shape = ring | petal | feather | rose | swirl

// The moves that happen at one moment: the dab, a stride of the hand, or the thump.
pub data Step { hand: Point, moves: List<Move> }

// Where a turn left off, thumped or not, and the age of any rose that's growing there.
pub data Spot { at: Point, rose_age: Int = 0 }

// These lengths are for a spoonful, and the other helpings scale them.
const dab_radius = 44.0
const thump_radius = 25.0
const stride = 8.0
const same_spot = 70.0

// These count strides.
const longest_tap = 3
const longest_tuck = 19
const strides_between_prints = 4

const golden_angle = 2.39996

pub type Turn {
  pub readonly dab: Dab,
  pub readonly steps: List<Step>,
  // The hand is here, or was when it left. The fold follows in whole strides, so it may lag.
  pub readonly hand: Point,
  folded_to: Point,
  strides: Size = 0,
  pub readonly has_landed: Bool = false,
  // How many turns in a row have been on the beat, counting this one.
  pub readonly beat: Size,
  last_spot: Spot?,
  // An extra thump is kept as a turn in which only the pestle moves.
  pub readonly is_extra: Bool = false,
}

pub fn Turn.new(dab: Dab, at: Point, beat: Size = 0, last_spot: Spot? = none) -> Turn {
  var turn = Turn { dab, steps: [], hand: at, folded_to: at, beat, last_spot }

  // A whole dab would swamp the heart of a growing rose.
  radius = if beat > 0 and turn.is_at_last_spot() { dab_radius / 3.0 } else { dab_radius }
  moves: List<Move> = if dab.dye is none { [] } else { [turn.patch(at, radius, dab.dye)] }
  turn.steps.push(Step { hand: at, moves })
  turn
}

// A tap of just water where this turn left off, without the hand.
pub fn Turn.one_more(self) -> Turn {
  dab = Dab { dye: none, helping: @dab.helping }
  Turn { dab, steps: [], hand: @hand, folded_to: @hand, beat: 0, last_spot: none, is_extra: true }
}

pub fn Turn.drag(edit self, to: Point) {
  claim identical(@hand, to)

  length = stride * @scale()
  while @folded_to.distance(to) >= length {
    @stride_to(@folded_to.toward(to, length / @folded_to.distance(to)))
  }

  @hand = to
}

pub fn Turn.land(edit self) -> ignorable Step {
  // Whatever the shape, the thump opens plain fufu at the very spot that the hand left.
  claim any move in result.moves {
    move is :spread(patch) and patch.dye is none and identical(patch.at, old @hand)
  }

  moves = if @shape() == :rose { @rose_moves() } else { [@patch(@hand, thump_radius, none)] }
  thump = Step { hand: @hand, moves }
  @steps.push(thump)
  @has_landed = true
  thump
}

pub fn Turn.shape(self) -> Shape {
  is_tap = @strides <= longest_tap
  if @dab.dye is none {
    return if is_tap { :ring } else { :swirl }
  }

  if @strides > longest_tuck { return :feather }
  if @beat > 0 and @is_at_last_spot() { return :rose }
  if is_tap { :ring } else { :petal }
}

// How many thumps the rose under this turn has had, or 0 if it isn't a rose.
pub fn Turn.rose_age(self) -> Int {
  if @shape() != :rose { return 0 }
  (@last_spot?.rose_age else 0) + if @has_landed { 1 } else { 0 }
}

pub fn Turn.scale(self) -> F64 { @dab.helping.scale }

fn Turn.is_at_last_spot(self) -> Bool {
  @last_spot is some(spot) and spot.at.distance(@hand) < same_spot * @scale()
}

fn Turn.patch(self, at: Point, radius: F64, dye: Dye?) -> Move {
  :spread(Spread { at, radius: radius * @scale(), dye })
}

fn Turn.stride_to(edit self, to: Point) {
  @strides += 1
  var moves: List<Move> = [@fold_to(to)]
  moves.append(@fingerprint(@folded_to.toward(to, 5.2)))
  @steps.push(Step { hand: to, moves })
  @folded_to = to
}

// A tuck is made with cupped fingers, which carry the dab along and leave it a pointed tail. As a
// turn goes on they narrow to one fingertip, which combs the colours into long lines.
fn Turn.fold_to(self, to: Point) -> Move {
  narrowed = (F64(@strides - longest_tuck + 4) / 8.0).clamp(0.0, 1.0)
  :fold(Fold {
    from: @folded_to,
    to,
    grip: 1.25 - 0.25 * narrowed,
    width: (120.0 - 98.0 * narrowed) * @scale(),
    reach: (135.0 + 75.0 * narrowed) * @scale(),
  })
}

// On a long turn the fingers leave rings of colour ahead of themselves, smaller as it wears thin.
// Pulling through each ring makes a pair of a feather's barbs.
fn Turn.fingerprint(self, at: Point) -> List<Move> {
  beyond = @strides - longest_tuck - 1
  number = beyond / strides_between_prints
  is_due = beyond >= 0 and beyond % strides_between_prints == 0
  if @dab.dye is none or not is_due { return [] }
  radius = max(36.0 - 1.2 * F64(number), 18.0)
  [@patch(at, radius, @dab.dye), @patch(at, 0.7 * radius, none)]
}

// On the beat, a thump squeezes out two petals and a bud, each edged with plain fufu, and swells
// the older petals outward. They're set round the heart by the golden angle, as a real rose's are.
fn Turn.rose_moves(self) -> List<Move> {
  var moves = List<Move>()
  for petal in 0..2 {
    at = @hand.around(24.0 * @scale(), golden_angle * F64(2 * @beat + petal))
    moves.extend([@patch(at, 11.0, none), @patch(at, 23.0, @dab.dye)])
  }

  moves.extend([@patch(@hand, 6.0, none), @patch(@hand, 16.0, @dab.dye), @patch(@hand, 10.0, none)])
  moves.push(:bloom(Bloom { at: @hand, reach: 220.0 * @scale() }))
  moves
}
