// The match that's on the screen. Every change to it goes through this file.
import ./rules/dough { Dough }
import ./rules/game { Game }
import ./rules/point { Point }
import ./rules/turn { Dab }

pub var game = Game()
pub var dab = Dab { dye: :sobolo }

// This goes up whenever the dough needs painting again.
pub var revision = 0

pub fn shown_dough() -> Dough { @game.picture.dough }

pub fn press(id: Int, at: Point) {
  if @game.press(id, at, @dab) { @revision += 1 }
}

pub fn drag(id: Int, to: Point) {
  if @game.folding_hand != id { return }
  @game.drag(id, to)
  @revision += 1
}

pub fn release(id: Int) { @game.release(id) }

pub fn interrupt(id: Int) { @game.interrupt(id) }

pub fn advance(ms: Size) {
  if @game.tick(ms) { @revision += 1 }
}
