// What becomes of the colours over the turns that the page makes, kneading and all.
import random
import ./dye { Dye }
import ./game { Game }
import ./gestures { mixed_rounds, play_all, sixteen_rings, water_strokes }
import ./knead { point_count }
import ./samples { follow_specks, pixel_round }

// The percentages of specks that are in their own colour, and that are within a pixel of it.
data Accuracy { exact: Int, near: Int }

// It's the worse of the coloured specks' and the plain ones', since a blank mound suits the latter.
fn accuracy_after(rounds: Size, seed: u64) -> Accuracy {
  var game = Game(), rng = random.new(seed)
  moves = play_all(edit game, mixed_rounds(edit rng, rounds))
  (dough, tally) = (game.picture.dough, game.picture.tally)
  expect tally.petals > 0 and tally.feathers == rounds and tally.roses >= rounds
  expect point_count(dough) <= 45_000

  specks = follow_specks(edit rng, moves, per_patch: 5)
  var worst = Accuracy { exact: 100, near: 100 }
  for is_plain in [false, true] {
    these = specks.filter(((_, dye)) => (dye is none) == is_plain)
    strays = these.filter(((at, dye)) => dough.dye_at(at) != dye)
    lost = strays.count(((at, dye)) => pixel_round(at).all(near => dough.dye_at(near) != dye))
    worst.exact = min(worst.exact, 100 * (these.size - strays.size) / these.size)
    worst.near = min(worst.near, 100 * (these.size - lost) / these.size)
  }

  worst
}

test "after thirty turns of every shape and helping, colours are where their specks have gone" {
  set_time_limit(300s)
  accuracy = accuracy_after(3, each(1, 2, 3))
  expect accuracy.exact >= 85 and accuracy.near >= 95
}

test "after a hundred such turns, most of them still are" {
  set_time_limit(600s)
  accuracy = accuracy_after(10, 1)
  expect accuracy.exact >= 75 and accuracy.near >= 85
}

test "water strokes right across sixteen rings wear no colour away faster than this" {
  set_time_limit(300s)
  var game = Game(), done = 0
  play_all(edit game, sixteen_rings())
  rings = game.picture.dough
  slant = each(0.0, 0.6)
  for (strokes, least) in [(10, 0.93), (20, 0.85), (40, 0.62)] {
    play_all(edit game, water_strokes(strokes, slant)[done..])
    done = strokes
    for dye in Dye.all {
      expect least <= game.picture.dough.area_of(dye) / rings.area_of(dye) <= 1.01
    }
  }
}
