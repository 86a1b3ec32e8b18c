import random
import ./move { Move }
import ./point { middle }
import ./samples { dab, drag, follow_specks, random_turns }

fn worked(moves: [Move]) -> Dough {
  var dough = Dough()
  for move in moves { dough = kneaded(dough.after(move)) }
  dough
}

test "a thread goes, and the patch that it trails from stays" {
  dough = Dough().after(dab(middle, :pepper)).after_all(drag(middle, 0.0, 120))
  trimmed = Dough { layers: dough.layers.map(layer => without_threads(layer, 2.0)) }
  expect dough.dye_at(Point(700.0, 0.0)) == :pepper and trimmed.dye_at(Point(700.0, 0.0)) is none
  expect trimmed.dye_at(Point(30.0, 0.0)) == :pepper
  expect trimmed.area_of(:pepper) > 0.85 * dough.area_of(:pepper)
}

test "kneading ends even if nothing may be left" {
  expect kneaded(Dough().after(dab(middle, :pepper)), limit: 0).is_plain()
}

test "after a hundred turns, colours are still where their own specks of dough have gone" {
  set_time_limit(120s)
  var rng = random.new(each(1, 2))
  moves = random_turns(edit rng, 100)
  expect point_count(Dough().after_all(moves)) > 2 * most_points
  dough = worked(moves)
  specks = follow_specks(edit rng, moves)
  expect specks.count(speck => dough.dye_at(speck.0) == speck.1) * 100 >= specks.size * 97
}
