import ./dough { Dough }
import ./point { middle }

const red = Dab { dye: :pepper }

fn played(dab: Dab, length: F64, beat: Size = 0, last_spot: Point? = none) -> Turn {
  var turn = Turn(dab, middle, beat, last_spot.map(at => Spot { at }))
  turn.drag(Point(length, 0.0))
  turn.land()
  turn
}

fn picture(turns: [Turn]) -> Dough {
  Dough().after_all(turns.flat_map(turn => turn.steps.flat_map(step => step.moves)))
}

// Whether there's colour, at each unit along a line.
fn along(dough: Dough, from: Point, angle: F64, length: Size) -> List<Bool> {
  List.filled_by(length, i => dough.dye_at(from.around(F64(i), angle)) is not none)
}

fn stripes(line: [Bool]) -> Int {
  List.filled_by(line.size, i => line[i] and (i == 0 or not line[i - 1])).count(starts => starts)
}

fn width_at(dough: Dough, x: F64) -> Int {
  along(dough, Point(x, -100.0), 1.5708, 200).count(is_colored => is_colored)
}

test "a turn's shape goes by its length, its dye and the beat" {
  expect played(red, 20.0).shape() == :ring
  expect played(red, 100.0).shape() == :petal
  expect played(red, 300.0, beat: 2).shape() == :feather
  expect played(red, 0.0, beat: 1, last_spot: middle).shape() == :rose
  expect played(red, 0.0, beat: 0, last_spot: middle).shape() == :ring
  expect played(red, 0.0, beat: 1, last_spot: Point(90.0, 0.0)).shape() == :ring
  expect played(red, 100.0, beat: 1, last_spot: Point(90.0, 0.0)).shape() == :rose
  expect played(red, 100.0, beat: 1, last_spot: Point(0.0, 100.0)).shape() == :petal
  expect played(Dab { dye: none }, 300.0).shape() == :swirl
}

test "a quick tuck makes a petal, with a narrow tail and a ring for its eye" {
  dough = picture([played(red, 110.0)])
  expect 0 < width_at(dough, 30.0) < width_at(dough, 80.0) / 2
  expect stripes(along(dough, Point(110.0, -100.0), 1.5708, 200)) == 2
}

test "a long turn makes a feather, with barbs down both sides" {
  dough = picture([played(red, 600.0)])
  expect stripes(along(dough, Point(0.0, each(-22.0, 22.0)), 0.0, 600)) >= 10
}

test "the colour never runs out, however long the turn" {
  dough = picture([played(red, 1500.0)])
  expect stripes(along(dough, Point(1200.0, 10.0), 0.0, 250)) >= 5
}

test "a rose gains petals and grows with each beat" {
  turns = List.filled_by(6, i => played(red, 0.0, beat: i + 1, last_spot: middle))
  angle = each(0.0, 2.0, 4.0)
  bud = along(picture(turns[..2]), middle, angle, 300)
  rose = along(picture(turns), middle, angle, 300)
  expect stripes(rose) > stripes(bud)
  expect rose.count(is_colored => is_colored) > bud.count(is_colored => is_colored) + 40
}

test "a wet hand adds no colour" {
  expect picture([played(Dab { dye: none }, each(0.0, 600.0), beat: each(0, 1))]).is_plain()
}

test "a fold is the same however often the pointer reports" {
  var slow = Turn(red, middle)
  for x in 1..=300 { slow.drag(Point(F64(x), 0.0)) }
  slow.land()
  quick = played(red, 300.0)
  expect slow.steps.size == quick.steps.size
  expect picture([slow]).area_of(:pepper).is_near(picture([quick]).area_of(:pepper), 0.1)
}
