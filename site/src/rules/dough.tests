import math { pi }
import random
import ./point { middle }
import ./samples { dab, drag, follow_specks, random_turns }

test "a thump spreads a dab into a ring" {
  dough = Dough().after_all([dab(middle, :pepper, radius: 40.0), dab(middle, none, radius: 30.0)])
  expect dough.dye_at(Point(29.0, 1.0)) is none
  expect dough.dye_at(Point(31.0, 1.0)) == :pepper
  expect dough.dye_at(Point(1.0, -48.0)) == :pepper
  expect dough.dye_at(Point(1.0, -51.0)) is none
}

test "a dab pushes another colour aside, and joins its own" {
  mixed = Dough().after_all([dab(middle, :shito), dab(middle, :pepper)])
  expect mixed.dye_at(Point(40.0, 1.0)) == :pepper and mixed.dye_at(Point(50.0, 1.0)) == :shito
  same = Dough().after_all([dab(middle, :pepper), dab(middle, :pepper)])
  expect same.layers.sum(layer => layer.outlines.size) == 1
}

test "a thump on the very edge of a dab still opens cleanly" {
  edge = Point(44.0, 0.0)
  dough = Dough().after_all([dab(middle, :pepper), dab(edge, none, radius: 25.0)])
  expect dough.dye_at(edge.around(20.0, F64(each(0..12)) / 2.0)) is none
}

test "a long fold stretches a colour and keeps all of it" {
  dough = Dough().after(dab(middle, :pepper)).after_all(drag(middle, 0.0, 50))
  expect dough.dye_at(Point(400.0, 0.0)) == :pepper and dough.dye_at(Point(100.0, 0.0)) == :pepper
  expect (dough.area_of(:pepper) / (pi * 44.0 * 44.0)).is_near(1.0, 0.01)
}

test "after thirty turns, colours are where their own specks of dough have gone" {
  var rng = random.new(each(1, 2, 3))
  moves = random_turns(edit rng, 30)
  dough = Dough().after_all(moves)
  specks = follow_specks(edit rng, moves)

  // A few specks end in threads that are far thinner than a pixel, which an outline can miss.
  expect specks.count(speck => dough.dye_at(speck.0) == speck.1) * 100 >= specks.size * 98
}
