import ./point { middle }
import ./set_piece { SetPiece }
import ./turn { Dab }

test "a trophy doesn't come on over a mound that has changed since it was benched" {
  rose = Leftovers(SetPiece.rose.picture())
  var game = Game()
  game.press(1, middle, Dab { dye: :pepper }, 0)
  game.release(1)
  before_thump = to_bench(game)
  game.tick(200)
  expect not swap(edit game, rose, before_thump) and not swap(edit game, rose, none)
  expect game.picture.tally.turns == 1
  expect swap(edit game, rose, to_bench(game)) and Leftovers(game.picture) == rose
}

test "a fresh mound isn't saved over a drawing that another tab has cleared, but a turn is" {
  var other = Game(SetPiece.rose.picture()), game = Game(SetPiece.petal.picture())
  other.clear()
  stored = Leftovers.from_game(other)
  expect before_saving(game, stored, none) is none
  game.clear()
  expect before_saving(game, stored, none) == Leftovers(SetPiece.rose.picture())
  expect before_saving(game, stored, stored) is none
}
