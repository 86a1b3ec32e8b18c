import ./gestures { busy_picture }
import ./samples { dab }

test "a picture comes back with its colours, its holes and its figures" {
  spot = Point(100.0, -200.0)
  dough = Dough().after_all([dab(spot, :pepper), dab(spot, :shito), dab(spot, none, radius: 25.0)])
  text = json.encode(Leftovers(Picture { dough, tally: Tally { turns: 2, thumps: 1 } }))
  back = json.decode<Leftovers>(text).picture()
  expect back.tally == Tally { turns: 2, thumps: 1 }
  for i in 0..100 {
    expect back.dough.dye_at(spot.around(F64(i), 0.5)) == dough.dye_at(spot.around(F64(i), 0.5))
  }
}

test "a picture near the limit comes back point for point, and doesn't drift with more visits" {
  set_time_limit(300s)
  picture = busy_picture()
  text = json.encode(Leftovers(picture))
  back = json.decode<Leftovers>(text).picture()
  expect back.tally == picture.tally and json.encode(Leftovers(back)) == text
  for i, layer in picture.dough.layers {
    kept = back.dough.layers[i]
    expect kept.dye == layer.dye and kept.outlines.size == layer.outlines.size
    for j, outline in layer.outlines {
      expect kept.outlines[j].point_count() == outline.point_count()
      for k in 0..outline.point_count() {
        expect kept.outlines[j].point(k).distance(outline.point(k)) < 0.01
      }
    }
  }

  // A browser gives a site about five megabytes.
  expect text.size < 1_000_000
}
