import ./gestures { busy_picture }
import ./samples { dab }
import ./set_piece { SetPiece }

test "a picture comes back with its colours, its holes and its figures" {
  spot = Point(100.0, -200.0)
  dough = Dough().after_all([dab(spot, :pepper), dab(spot, :shito), dab(spot, none, radius: 25.0)])
  text = json.encode(Leftovers(Picture { dough, tally: Tally { turns: 2, thumps: 1 } }))
  back = json.decode<Leftovers>(text).picture()
  expect back.tally == Tally { turns: 2, thumps: 1 }
  for i in 0..100 {
    expect back.dough.dye_at(spot.around(F64(i), 0.5)) == dough.dye_at(spot.around(F64(i), 0.5))
  }
}

test "a picture near the limit comes back point for point, and doesn't drift with more visits" {
  set_time_limit(300s)
  picture = busy_picture()
  text = json.encode(Leftovers(picture))
  back = json.decode<Leftovers>(text).picture()
  expect back.tally == picture.tally and json.encode(Leftovers(back)) == text
  for i, layer in picture.dough.layers {
    kept = back.dough.layers[i]
    expect kept.dye == layer.dye and kept.outlines.size == layer.outlines.size
    for j, outline in layer.outlines {
      expect kept.outlines[j].point_count() == outline.point_count()
      for k in 0..outline.point_count() {
        expect kept.outlines[j].point(k).distance(outline.point(k)) < 0.01
      }
    }
  }

  // A browser gives a site about five megabytes.
  expect text.size < 1_000_000
}

test "a drawing that was saved before any could be marked as cleared still opens" {
  patch = `{"dye":"pepper","points":[[0,0],[9000,0],[0,9000]]}`
  tally = `{"turns":2,"thumps":1,"petals":1,"feathers":0,"roses":0,"best_rally":1}`
  game = json.decode<Leftovers>(`{"patches":[` + patch + `],"tally":` + tally + `}`).game()
  expect game.picture.dough.dye_at(Point(10.0, 10.0)) == :pepper and not game.can_undo()
  expect game.picture.tally == Tally { turns: 2, thumps: 1, petals: 1, best_rally: 1 }
}

test "another tab's fresh mound is one step, or two if this tab wasn't showing what it replaced" {
  var other = Game(SetPiece.rose.picture())
  other.clear()
  for (piece, scores) in [(SetPiece.rose, "6"), (SetPiece.petal, "5 6")] {
    var game = Game(piece.picture())
    Leftovers.from_game(other).substitute_into(edit game)
    expect game.picture == Picture {} and game.past[0] == piece.picture()
    expect game.past.map(picture => "{picture.tally.turns}").join(" ") == scores
  }
}
