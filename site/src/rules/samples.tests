// Moves for the tests of the dough to share.
import math { pi }
import random
import ./dough { Dough }
import ./dye { Dye }
import ./move { Fold, Move, Spread }
import ./point { Point, middle }

pub fn dab(at: Point, dye: Dye?, radius: F64 = 44.0) -> Move { :spread(Spread { at, radius, dye }) }

pub fn drag(from: Point, angle: F64, steps: Size) -> List<Move> {
  List.filled_by(steps, step => {
    start = from.around(8.0 * F64(step), angle)
    Move.fold(Fold {
      from: start,
      to: start.around(8.0, angle),
      grip: 1.0,
      width: 22.0,
      reach: 260.0,
    })
  })
}

fn somewhere(edit rng: random.Rng) -> Point {
  middle.around(300.0 * rng.float().sqrt(), 2.0 * pi * rng.float())
}

// Each turn is a dab, a drag and a thump.
pub fn random_turns(edit rng: random.Rng, count: Int) -> List<Move> {
  var moves = List<Move>()
  for _ in 0..count {
    (start, angle) = (somewhere(edit rng), 2.0 * pi * rng.float())
    moves.push(dab(start, rng.choice(Dye.all)))
    moves.append(drag(start, angle, 20))
    moves.push(dab(start.around(160.0, angle), none, radius: 25.0))
  }

  moves
}

// A slow model with no outlines. It follows a speck from each patch through all the later moves.
pub fn follow_specks(
  edit rng: random.Rng,
  moves: [Move],
  per_patch: Size = 20,
) -> List<(Point, Dye?)> {
  var specks = List<(Point, Dye?)>()
  for move in moves {
    for edit speck in specks { speck.0 = move.carry(speck.0) }
    :spread(patch) = move else continue
    for _ in 0..per_patch {
      specks.push(
        (
          patch.at.around(patch.radius * 0.9 * rng.float().sqrt(), 2.0 * pi * rng.float()),
          patch.dye,
        )
      )
    }
  }

  specks
}

// Spots that are spread evenly over a disc.
pub fn spots_within(center: Point, radius: F64, count: Size) -> List<Point> {
  List.filled_by(count, i => center.around(radius * (F64(i) / F64(count)).sqrt(), 2.39996 * F64(i)))
}

// A spot and those within two units of it, which is about a pixel on a laptop.
pub fn pixel_round(spot: Point) -> List<Point> { spots_within(spot, 2.0, 24) }

// Whether a spot is at least a pixel from any edge.
pub fn is_solid(dough: Dough, spot: Point) -> Bool {
  dye = dough.dye_at(spot)
  pixel_round(spot).all(near => dough.dye_at(near) == dye)
}
