import random
import ./dye { Dye }
import ./game { Game }
import ./gestures { mixed_rounds, play_all, sixteen_rings, water_strokes }
import ./move { Move }
import ./point { middle }
import ./samples { dab, drag, follow_specks, is_solid, random_turns, spots_within }

fn worked(moves: [Move]) -> Dough {
  var dough = Dough()
  for move in moves { dough = kneaded(dough.after(move)) }
  dough
}

test "a thread goes, and the patch that it trails from stays" {
  dough = Dough().after(dab(middle, :pepper)).after_all(drag(middle, 0.0, 120))
  trimmed = Dough { layers: dough.layers.map(layer => without_threads(layer, 2.0)) }
  expect dough.dye_at(Point(700.0, 0.0)) == :pepper and trimmed.dye_at(Point(700.0, 0.0)) is none
  expect trimmed.dye_at(Point(30.0, 0.0)) == :pepper
  expect trimmed.area_of(:pepper) > 0.85 * dough.area_of(:pepper)
}

test "kneading ends even if nothing may be left" {
  expect kneaded(Dough().after(dab(middle, :pepper)), limit: 0).is_plain()
}

test "after a hundred turns, colours are still where their own specks of dough have gone" {
  set_time_limit(120s)
  var rng = random.new(each(1, 2))
  moves = random_turns(edit rng, 100)
  expect point_count(Dough().after_all(moves)) > 2 * most_points
  dough = worked(moves)
  specks = follow_specks(edit rng, moves)
  expect specks.count(speck => dough.dye_at(speck.0) == speck.1) * 100 >= specks.size * 97
}

test "points are counted over every outline of every colour" {
  corners = [middle, Point(9.0, 0.0), Point(9.0, 9.0), Point(0.0, 9.0)]
  (square, triangle) = (Frozen.of(Outline(corners)), Frozen.of(Outline(corners[..3])))
  layers: List<Layer> = [
    Layer { dye: :pepper, outlines: [square, triangle] },
    Layer { dye: :shito, outlines: [square] },
  ]
  expect point_count(Dough { layers }) == 11
}

test "one kneading keeps nearly all of each colour, and changes nothing a pixel from an edge" {
  set_time_limit(300s)
  var game = Game(), rng = random.new(1)
  play_all(edit game, each(sixteen_rings() + water_strokes(12), mixed_rounds(edit rng, 5)))

  // These are three more strokes, which the game doesn't get to knead.
  var spare = Game()
  busy = game.picture.dough.after_all(play_all(edit spare, water_strokes(3)))
  expect point_count(busy) > 45_000
  lighter = kneaded(busy)
  for dye in Dye.all {
    expect lighter.area_of(dye).is_near(busy.area_of(dye), 0.04 * busy.area_of(dye))
  }

  for spot in spots_within(middle, 500.0, 2000) {
    expect lighter.dye_at(spot) == busy.dye_at(spot) or not is_solid(busy, spot)
  }
}

test "a pile of points on one spot is kneaded away without comparing each with all the rest" {
  pile = Frozen.of(Outline(List.filled(45_001, middle)))
  expect kneaded(Dough { layers: [Layer { dye: :pepper, outlines: [pile] }] }).is_plain()
}
