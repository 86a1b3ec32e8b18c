import math { tau }
import ./game { Game }
import ./gestures { busy_picture, play_all, sixteen_rings }
import ./point { middle }
import ./turn { Dab }
import ./set_piece { SetPiece }

fn trophy_of(drawing: Leftovers) -> Trophy {
  Trophy { name: "Rɔse “1”", date: Date.of(2027, 1, 8) else panic("that's a date"), drawing }
}

fn rose() -> Trophy { trophy_of(Leftovers(SetPiece.rose.picture())) }

// A file as someone might write it by hand. Unless its tally says otherwise, it's an older one.
pub fn file_with(tally: Str = `"turns":1`, patches: [Text] = []) -> Text {
  `{"kind":"fufu_trophy","name":"A","date":"2027-01-08","drawing":{"tally":{`
    + tally
    + `},"patches":[`
    + patches.map(points => `{"dye":"pepper","points":[` + points + "]}").join(",")
    + "]}}"
}

fn circle(count: Size, radius: F64 = 40_000.0) -> Text {
  corners = List.filled_by(count, i => middle.around(radius, tau * F64(i) / F64(count)))
  corners.map(it => "[{it.x.to_int_clamped()},{it.y.to_int_clamped()}]").join(",")
}

test "a copy opens as the trophy that it was, even near the limit on points" {
  set_time_limit(300s)
  for trophy in [rose(), trophy_of(Leftovers(busy_picture()))] {
    expect opened(written(trophy)) == trophy and written(trophy).size < most_bytes / 8
  }
}

test "a copy opens as the trophy that it was, however far Yaw is ahead" {
  var game = Game()
  play_all(edit game, sixteen_rings())
  for _ in 0..200 { expect game.ask() and game.tick(143) }
  trophy = trophy_of(Leftovers(game.picture))
  expect trophy.drawing.tally.thumps == 216 and opened(written(trophy)) == trophy
}

type Play = turn | unthumped_turn | one_more | undo | redo | reload

test "after any play on an older drawing a copy opens, but not with a thump too many" (
  older_thumps: u8,
  plays: List<Play>,
) {
  older = opened(file_with("\"turns\":100,\"thumps\":{older_thumps}"))
  var game = older.drawing.game()
  for play in plays {
    match play {
      :turn | :unthumped_turn => {
        game.press(1, middle, Dab { dye: none }, 0)
        game.release(1)
        if play == :turn { game.tick(200) }
      }
      :one_more => if game.ask() { game.tick(200) }
      :undo => game.undo()
      :redo => game.redo()
      :reload => game = json.decode<Leftovers>(json.encode(Leftovers.from_game(game))).game()
    }
  }

  var picture = game.picture
  trophy = trophy_of(Leftovers(picture))
  expect opened(written(trophy)) == trophy
  picture.tally.thumps = picture.tally.turns + picture.tally.extras + 1
  expect opened(written(trophy_of(Leftovers(picture)))) fails :odd_figures
}

test "a copy that's cut anywhere is refused as cut short" {
  file = written(trophy_of(opened(file_with(patches: [circle(5)])).drawing))
  for size in 1..file.size { expect opened(file.bytes[..size]) fails :cut_short }
}

test "a copy with a byte changed is refused, or opens and is saved again" (at: u16, byte: u8) {
  var file = file_with(`"turns":12,"thumps":9`, [circle(5)]).into_bytes()
  file[Int(at) % file.size] = byte
  trophy = opened(file) catch _ { return }
  expect opened(written(trophy)) == trophy
}

expect opened("") fails :empty
expect opened(each("soup", "[]", `{"kind":"soup"}`, "[".repeat(100_000))) fails :not_a_trophy
expect opened(json.encode(rose().drawing)) fails :not_a_trophy
expect opened(file_with().replace("2027-01-08", "2027-02-30")) fails :not_a_trophy
expect opened(file_with().replace(`"A"`, json.encode("A".repeat(33)))) fails :not_a_trophy
expect opened(file_with().replace(`"A"`, `"  "`)).name == "Your Turn, My Turn"
expect opened(file_with(patches: [each("", "[0,1000001]", "[0,0.5]")])) fails :not_a_trophy
expect opened(file_with(each("", `"turns":0`, `"turns":-1,"thumps":-1`))) fails :no_turns

expect opened(file_with(`"turns":2,"thumps":3`)).drawing.tally
  == Tally { turns: 2, thumps: 3, extras: 1 }

expect opened(file_with(`"turns":2,"thumps":2`)).drawing.tally == Tally { turns: 2, thumps: 2 }
expect opened(file_with(`"turns":9223372036854775807`)) fails :odd_figures

test "no figure may be negative, or large enough to overflow" {
  figure = each("thumps", "petals", "feathers", "roses", "best_rally")
  expect opened(file_with("\"turns\":1,\"{figure}\":{each(-1, Int.max_value())}")) fails
}

test "nor may the count of extra thumps" {
  file = written(rose()).replace(`"extras":0`, "\"extras\":{each(-1, Int.max_value())}")
  expect opened(file) fails :odd_figures
}

test "a file may have 45,000 points, and no more" {
  set_time_limit(120s)
  expect opened(file_with(patches: [circle(44_997), circle(3)])).drawing.point_count() == 45_000
  expect opened(file_with(patches: [circle(44_998), circle(3)])) fails :too_many_points
}

test "a file that's marked as cleared holds the same drawing as one that isn't" {
  file = written(rose())
  expect file.contains(`"is_cleared":false`)
  expect opened(file.replace(`"is_cleared":false`, `"is_cleared":true`)) == rose()
}

test "a drawing that would stop the page at its next turn is refused" {
  set_time_limit(120s)
  zigzag = List.filled(20_000, "[-40000,0],[40000,100]").join(",")
  expect opened(file_with(patches: [zigzag])) fails :tangled
  for radius in [3.0, 800.0] {
    expect opened(file_with(patches: List.filled(1000, circle(3, radius)))) fails :tangled
    spiral = List.filled(1000, circle(3, radius)).join(",")
    expect opened(file_with(patches: [spiral])) fails :tangled
  }
}
