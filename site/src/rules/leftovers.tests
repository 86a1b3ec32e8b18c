import ./samples { dab }

test "a picture comes back with its colours, its holes and its figures" {
  spot = Point(100.0, -200.0)
  dough = Dough().after_all([dab(spot, :pepper), dab(spot, :shito), dab(spot, none, radius: 25.0)])
  text = json.encode(Leftovers(Picture { dough, tally: Tally { turns: 2, thumps: 1 } }))
  back = json.decode<Leftovers>(text).picture()
  expect back.tally == Tally { turns: 2, thumps: 1 }
  for i in 0..100 {
    expect back.dough.dye_at(spot.around(F64(i), 0.5)) == dough.dye_at(spot.around(F64(i), 0.5))
  }
}
