// The overhead camera. It has a stack of canvases, so that each is only painted when it has to be.
import browser
import ../art/bowl { paint_dough, paint_mortar }
import ../art/pen { Pen, start_over }
import ../art/players { paint_aim, paint_dent, paint_hand, paint_lasso, paint_pestle }
import ../hands
import ../play
import ../rules/pestle { top }
import ../rules/point { middle }
import ../rules/replay { Replay }
import ./wipes

// The camera sees this many of the dough's units across.
pub const span = 1260.0

const dent_ms = 1100

// Runs the match's clock and paints each frame, for as long as the stage is there.
pub fn film() {
  (dough, mortar, players) = (pen_of("#dough"), pen_of("#mortar"), pen_of("#players"))
  var painted = -1, wipes_seen = wipes.count
  var last_ms = await next_frame_ms()
  loop {
    now_ms = await next_frame_ms()
    passed_ms = max(now_ms - last_ms, 0)
    hands.steer(passed_ms)
    play.advance(passed_ms)
    last_ms = now_ms
    is_wiped = wipes_seen != wipes.count
    wipes_seen = wipes.count
    if refit(mortar) or is_wiped {
      start_over(mortar, span)
      paint_mortar(mortar)
    }

    if refit(dough) or is_wiped or painted != play.revision {
      start_over(dough, span)
      paint_dough(dough, play.shown_dough())
      painted = play.revision
    }

    _ = refit(players)
    start_over(players, span)
    if play.replay is some(replay) {
      paint_replay(players, replay)
    } else {
      paint_live(players, now_ms)
    }
  }
}

fn paint_replay(pen: Pen, replay: Replay) {
  turn = replay.turn
  match replay.player() {
    :hand(at) => {
      paint_hand(pen, at, turn.dab.color())
      paint_pestle(pen, turn.hand, top, 0.0)
    }
    :pestle(height) => paint_pestle(pen, turn.hand, height, 0.0)
  }

  paint_lasso(pen, replay.lasso, replay.circled())
}

fn paint_live(pen: Pen, now_ms: Int) {
  game = play.game
  if game.picture.turn is some(turn) {
    if turn.has_landed and play.ms_since_thump < dent_ms {
      paint_dent(pen, turn.hand, turn.scale(), F64(play.ms_since_thump) / F64(dent_ms))
    }

    if game.folding_hand is not none { paint_hand(pen, turn.hand, turn.dab.color()) }
  }

  if hands.aim is some(aim) and not game.pestle.sees_hand() {
    paint_aim(pen, aim, play.dab.radius(), play.dab.color())
  }

  is_still = Window.matches_media("(prefers-reduced-motion: reduce)")
  sway = if is_still { 0.0 } else { 6.0 * (F64(now_ms) / 600.0).sin() }
  paint_pestle(pen, game.picture.hand() else middle, game.pestle.height, sway)
}

fn next_frame_ms() -> Int { (await Window.next_frame()).to_int_clamped() }

fn pen_of(selector: Str) -> Pen {
  document.query_selector(selector)?.as<HTMLCanvasElement>()?.get_context("2d")
    else panic("the stage has its canvases")
}

// Gives a canvas as many pixels as it covers. Returns true if that has changed, which wipes it.
fn refit(pen: Pen) -> Bool {
  canvas = pen.canvas
  pixels = (F64(canvas.client_width) * window.device_pixel_ratio).to_int_clamped(1, 1800)
  if canvas.width == pixels and canvas.height == pixels { return false }
  canvas.width = pixels
  canvas.height = pixels
  true
}
