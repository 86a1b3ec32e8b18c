import ./point { middle }
import ./set_piece { SetPiece }
import ./turn { Dab }

test "a trophy doesn't come on over a mound that has changed since it was benched" {
  rose = Leftovers(SetPiece.rose.picture())
  var game = Game()
  game.press(1, middle, Dab { dye: :pepper }, 0)
  game.release(1)
  before_thump = to_bench(game)
  game.tick(200)
  expect not swap(edit game, rose, before_thump) and not swap(edit game, rose, none)
  expect game.picture.tally.turns == 1
  expect swap(edit game, rose, to_bench(game)) and Leftovers(game.picture) == rose
}
