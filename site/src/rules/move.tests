import ./point { middle }

type Coordinate = Int where -400 <= it <= 400

const step = Fold { from: middle, to: Point(8.0, 0.0), grip: 1.0, width: 22.0, reach: 260.0 }
const thump = Move.spread(Spread { at: middle, radius: 25.0 })
const swell = Move.bloom(Bloom { at: middle, reach: 260.0 })

test "a spread or a bloom nudges everything nearby straight outward" (
  x: Coordinate,
  y: Coordinate,
) {
  speck = Point(F64(x) / 2.0 + 0.1, F64(y) / 2.0)
  move = each(thump, swell)
  moved = move.carry(speck)
  expect moved.is_by_line(middle, speck, 1e-9)
  expect (moved.distance(middle) > speck.distance(middle))
    == (speck.distance(middle) < move.reach())
}

test "nothing moves beyond a move's reach" (x: Coordinate, y: Coordinate) {
  speck = Point(F64(x), F64(y))
  move = each(thump, swell, Move.fold(step))
  if speck.distance(move.center()) >= move.reach() { expect move.carry(speck) == speck }
}

test "the dough under the hand goes with it" { expect step.carry(middle).distance(step.to) < 1e-9 }

test "a fold neither squeezes nor swells the dough" (x: Coordinate, y: Coordinate) {
  corner = Point(F64(x) / 2.0, F64(y) / 2.0)
  right = Point(corner.x + 0.001, corner.y)
  below = Point(corner.x, corner.y + 0.001)
  after = step.carry(below).side_of(step.carry(corner), step.carry(right))
  expect (after / below.side_of(corner, right)).is_near(1.0, 0.02)
}

test "a reversed thump or stride carries a speck back to where it was" (
  x: Coordinate,
  y: Coordinate,
) {
  speck = Point(F64(x) / 2.0 + 0.1, F64(y) / 2.0)
  (move, slip) = each((thump, 1e-6), (Move.fold(step), 0.1))
  expect move.reversed().carry(move.carry(speck)).distance(speck) < slip
}
