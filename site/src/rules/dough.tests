import math { pi }
import random
import ./move { Fold }
import ./point { middle }

fn dab(at: Point, dye: Dye?, radius: F64 = 44.0) -> Move { :spread(Spread { at, radius, dye }) }

fn drag(from: Point, angle: F64, steps: Size) -> List<Move> {
  List.filled_by(steps, step => {
    start = from.around(8.0 * F64(step), angle)
    Move.fold(Fold {
      from: start,
      to: start.around(8.0, angle),
      grip: 1.0,
      width: 22.0,
      reach: 260.0,
    })
  })
}

fn somewhere(edit rng: random.Rng) -> Point {
  middle.around(300.0 * rng.float().sqrt(), 2.0 * pi * rng.float())
}

// Each turn is a dab, a drag and a thump.
fn random_turns(edit rng: random.Rng, count: Int) -> List<Move> {
  var moves = List<Move>()
  for _ in 0..count {
    (start, angle) = (somewhere(edit rng), 2.0 * pi * rng.float())
    moves.push(dab(start, rng.choice(Dye.all)))
    moves.append(drag(start, angle, 20))
    moves.push(dab(start.around(160.0, angle), none, radius: 25.0))
  }

  moves
}

// A slow model with no outlines. It follows a speck from each patch through all the later moves.
fn follow_specks(edit rng: random.Rng, moves: [Move]) -> List<(Point, Dye?)> {
  var specks = List<(Point, Dye?)>()
  for move in moves {
    for edit speck in specks { speck.0 = move.carry(speck.0) }
    :spread(patch) = move else continue
    for _ in 0..20 {
      specks.push(
        (
          patch.at.around(patch.radius * 0.9 * rng.float().sqrt(), 2.0 * pi * rng.float()),
          patch.dye,
        )
      )
    }
  }

  specks
}

test "a thump spreads a dab into a ring" {
  dough = Dough().after_all([dab(middle, :pepper, radius: 40.0), dab(middle, none, radius: 30.0)])
  expect dough.dye_at(Point(29.0, 1.0)) is none
  expect dough.dye_at(Point(31.0, 1.0)) == :pepper
  expect dough.dye_at(Point(1.0, -48.0)) == :pepper
  expect dough.dye_at(Point(1.0, -51.0)) is none
}

test "a dab pushes another colour aside, and joins its own" {
  mixed = Dough().after_all([dab(middle, :shito), dab(middle, :pepper)])
  expect mixed.dye_at(Point(40.0, 1.0)) == :pepper and mixed.dye_at(Point(50.0, 1.0)) == :shito
  same = Dough().after_all([dab(middle, :pepper), dab(middle, :pepper)])
  expect same.layers.sum(layer => layer.outlines.size) == 1
}

test "a thump on the very edge of a dab still opens cleanly" {
  edge = Point(44.0, 0.0)
  dough = Dough().after_all([dab(middle, :pepper), dab(edge, none, radius: 25.0)])
  expect dough.dye_at(edge.around(20.0, F64(each(0..12)) / 2.0)) is none
}

test "a long fold stretches a colour and keeps all of it" {
  dough = Dough().after(dab(middle, :pepper)).after_all(drag(middle, 0.0, 50))
  expect dough.dye_at(Point(400.0, 0.0)) == :pepper and dough.dye_at(Point(100.0, 0.0)) == :pepper
  expect (dough.area_of(:pepper) / (pi * 44.0 * 44.0)).is_near(1.0, 0.01)
}

test "after thirty turns, colours are where their own specks of dough have gone" {
  var rng = random.new(each(1, 2, 3))
  moves = random_turns(edit rng, 30)
  dough = Dough().after_all(moves)
  specks = follow_specks(edit rng, moves)

  // A few specks end in threads that are far thinner than a pixel, which an outline can miss.
  expect specks.count(speck => dough.dye_at(speck.0) == speck.1) * 100 >= specks.size * 98
}
