// Whole turns, played through the game as the page plays them.
import math { tau }
import random
import ./dye { Dye }
import ./game { Game }
import ./knead { point_count }
import ./move { Move }
import ./picture { Picture }
import ./point { Point, middle }
import ./turn { Dab, Helping }

// A gesture takes `ms`, and a run of equal ones is pressed that far apart.
pub data Gesture { dab: Dab, path: List<Point>, ms: Size = 2000 }

// Returns the moves that the turns made.
pub fn play_all(edit game: Game, gestures: [Gesture]) -> ignorable List<Move> {
  var moves = List<Move>()
  for gesture in gestures {
    game.press(1, gesture.path[0], gesture.dab, game.picture.tally.turns * gesture.ms)
    for point in gesture.path { game.drag(1, point) }
    game.release(1)
    game.tick(gesture.ms)
    turn = game.picture.turn else panic("a turn has just been played")
    for step in turn.steps { moves.extend(step.moves) }
  }

  moves
}

pub fn sixteen_rings() -> List<Gesture> {
  List.filled_by(16, i => {
    at = Point(160.0 * F64(i % 4) - 240.0, 160.0 * F64(i / 4) - 240.0)
    Gesture { dab: Dab { dye: Dye.all[i % 8] }, path: [at] }
  })
}

// Each goes right across the mound, from a new side. With no slant, it goes through the middle.
pub fn water_strokes(count: Size, slant: F64 = 0.0) -> List<Gesture> {
  List.filled_by(count, i => {
    angle = 2.4 * F64(i + 1)
    path: List<Point> = [middle.around(480.0, angle), middle.around(-480.0, angle + slant)]
    Gesture { dab: Dab { dye: none }, path }
  })
}

// A round is ten turns: a ring, a petal, a feather, a water stroke, and a rose of six taps. The
// rounds go through the helpings in order.
pub fn mixed_rounds(edit rng: random.Rng, count: Size) -> List<Gesture> {
  var gestures = List<Gesture>()
  for round in 0..count {
    helping = Helping.all[round % 3]
    dabs = List.filled_by(4, _ => Dab { dye: rng.choice(Dye.all), helping })
    tuck = anywhere(edit rng)
    gestures.extend([
      Gesture { dab: dabs[0], path: [anywhere(edit rng)] },
      Gesture { dab: dabs[1], path: [tuck, tuck.around(100.0 * helping.scale, tau * rng.float())] },
      Gesture { dab: dabs[2], path: bent_sweep(edit rng) },
      Gesture { dab: Dab { dye: none, helping }, path: bent_sweep(edit rng) },
    ])
    gestures.append(List.filled(6, Gesture { dab: dabs[3], path: [anywhere(edit rng)], ms: 500 }))
  }

  gestures
}

// It has been kneaded, and is close to the limit on points again.
pub fn busy_picture() -> Picture {
  var game = Game(), rng = random.new(1), is_kneaded = false
  for gesture in mixed_rounds(edit rng, 10) {
    before = point_count(game.picture.dough)
    play_all(edit game, [gesture])
    points = point_count(game.picture.dough)
    if points < before { is_kneaded = true }
    if is_kneaded and 42_000 <= points <= 44_000 { return game.picture }
  }

  panic("some turn ends close to the limit")
}

fn anywhere(edit rng: random.Rng) -> Point {
  middle.around(420.0 * rng.float().sqrt(), tau * rng.float())
}

fn bent_sweep(edit rng: random.Rng) -> List<Point> {
  angle = tau * rng.float()
  [middle.around(350.0, angle), anywhere(edit rng), middle.around(-350.0, angle)]
}
