// Bringing a trophy on, or saving over another tab's work, without losing the drawing that's
// replaced.
import ./game { Game }
import ./leftovers { Leftovers }
import ./picture { Picture }

// What has to be in the cabinet first. A fresh mound has nothing, even if it replaced a drawing.
pub fn to_bench(game: Game) -> Leftovers? {
  claim (result is none) == (game.picture.tally.turns <= 0)
  claim result is not some(drawing) or drawing == Leftovers(game.picture)

  if game.picture.has_drawing() { Leftovers(game.picture) } else { none }
}

// What has to be in the cabinet before `game` is saved in place of `stored`. `shown` is the last
// saved copy that was on this tab's mound. A cleared drawing is only given up for a turn.
pub fn before_saving(game: Game, stored: Leftovers?, shown: Leftovers?) -> Leftovers? {
  claim result is not some(drawing)
    or (stored is some(other) and other != shown and drawing == Leftovers(other.picture()))

  claim result is not none
    or stored is not some(other)
    or other == shown
    or other.tally.turns <= 0
    or (other.is_cleared and game.picture.tally.turns > 0)

  other = try stored
  if other == shown or (other.is_cleared and game.picture.has_drawing()) { return none }
  to_bench(Game(other.picture()))
}

// `benched` is a drawing that the cabinet is known to hold. Storing it takes time, in which the
// mound may change, and then this refuses.
pub fn swap(edit game: Game, trophy: Leftovers, benched: Leftovers?) -> Bool {
  claim result == (benched == to_bench(old game))
  claim if result and old game.picture.tally.turns > 0 { benched == Leftovers(old game.picture) }
  claim if result {
    identical(game.picture, trophy.picture()) and game.rally == 0 and not game.pestle.is_due
  } else {
    identical(game, old game)
  }

  if benched != to_bench(game) { return false }
  game.substitute(trophy.picture())
  true
}

// From any point in a match, one undo takes a trophy off again, and gives back the picture bit for
// bit. Only the prover uses this.
pub fn trophy_undone(start: Game, trophy: Leftovers) -> Picture {
  claim if start.pestle.hands.is_empty() { identical(result, start.picture) }

  var game = start
  _ = swap(edit game, trophy, to_bench(start))
  game.undo()
  game.picture
}
