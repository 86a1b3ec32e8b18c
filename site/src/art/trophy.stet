// The trophy shot, in which the mortar is given handles and lifted as the cup.
import browser
import math { tau }
import random
import ../rules/dye { Dye }
import ../rules/picture { Picture, Tally }
import ../rules/point { Point, middle }
import ../rules/set_piece { SetPiece }
import ./bowl { mortar_radius, paint_dough, paint_mortar }
import ./pen { Pen, blend, glow, start_over, trace_circle }

// The mortar is at the origin, and the shot reaches this far from it.
const half_width = 840.0
const above = 840.0
const below = 1260.0

const typeface =
  `"Avenir Next Condensed", Bahnschrift, "Arial Narrow", "Liberation Sans Narrow", sans-serif`

pub fn paint_trophy(pen: Pen, picture: Picture, title: Str) {
  start_over(pen, 2.0 * half_width)
  pen.translate(0, (above - below) / 2.0)
  paint_floodlights(pen)
  paint_confetti(pen)
  paint_silverware(pen, picture)
  write(pen, "THE FUFU CUP · JOINT CHAMPIONS", -712.0, "italic 800 92px", "#f8f1de", 1500.0)
  write(pen, title, 920.0, "italic 800 92px", "#2b1706", 900.0)
  write(pen, result_line(picture.tally), 1000.0, "700 40px", "#4a2a0a", 900.0)
  write(pen, honours_line(picture.tally), 1175.0, "700 50px", "#f8f1de", 1500.0)
}

// The cup as it stands on a shelf, on a canvas that's 8 wide to 7 high. Its plinth is cut off.
pub fn paint_exhibit(pen: Pen, picture: Picture) {
  start_over(pen, 1640.0)
  pen.translate(0, -92)
  paint_silverware(pen, picture)
}

fn paint_silverware(pen: Pen, picture: Picture) {
  for side in [1.0, -1.0] { paint_handle(pen, side) }
  paint_stand(pen)
  paint_cup(pen, picture)
}

pub fn result_line(tally: Tally) -> Text {
  "You {tally.turns} – {tally.thumps} Yaw · Best rally {tally.best_rally}"
}

pub fn honours_line(tally: Tally) -> Text {
  made = SetPiece.all.filter(piece => piece.count_in(tally) > 0)
  counts = made.map(piece => piece.count_in(tally).with_noun(piece.noun, piece.plural))
  (counts + ["No fingers thumped"]).join(" · ")
}

fn write(pen: Pen, words: Str, y: F64, style: Str, color: Str, most_width: F64) {
  pen.font = "{style} {typeface}"
  pen.text_align = :center
  pen.text_baseline = :middle
  pen.fill_style = color
  pen.fill_text(words, 0, y, max_width: most_width)
}

fn gold(pen: Pen, from: Point, to: Point) -> CanvasGradient {
  blend(pen, from, to, [(0.0, "#c8901c"), (0.3, "#fff0a8"), (0.55, "#f2bd2c"), (1.0, "#b07812")])
}

fn paint_floodlights(pen: Pen) {
  glow(pen, middle, 1600.0, [(0.3, "#237a4b"), (0.9, "#081a13")])
  pen.fill_style = "#fff6c812"
  for i in 0..18 {
    pen.begin_path()
    pen.move_to(0, 0)
    pen.arc(0, 0, 1600, tau * F64(i) / 18.0, tau * (F64(i) + 0.5) / 18.0)
    pen.fill()
  }
}

// The confetti keeps clear of the words at the top and the bottom.
fn paint_confetti(pen: Pen) {
  var rng = random.new(11)
  for i in 0..420 {
    pen.save()
    pen.translate((2.0 * rng.float() - 1.0) * half_width, 1740.0 * rng.float() - 630.0)
    pen.rotate(tau * rng.float())
    pen.fill_style = Dye.all[i % Dye.all.size].color
    pen.fill_rect(-14, -6, 28, 5.0 + 10.0 * rng.float())
    pen.restore()
  }
}

// Each handle has the winners' ribbons tied to it.
fn paint_handle(pen: Pen, side: F64) {
  pen.save()
  pen.scale(side, 1)
  pen.line_width = 30
  for i, color in ["#c8281c", "#f6c333", "#1f9a58"] {
    pen.stroke_style = color
    pen.stroke(
      Path2D("M700 -40 C{720 + 34 * i} 200 {590 + 40 * i} 380 {650 + 52 * i} {690 - 50 * i}")
    )
  }

  pen.stroke_style = gold(pen, Point(500.0, -520.0), Point(760.0, 300.0))
  pen.line_width = 54
  pen.line_cap = :round
  pen.stroke(Path2D("M460 -370 C560 -560 800 -470 765 -220 C740 -40 640 90 545 230"))
  pen.restore()
}

fn paint_stand(pen: Pen) {
  pen.fill_style = gold(pen, Point(-260.0, 0.0), Point(260.0, 0.0))
  pen.fill(Path2D("M-230 540 C-40 660 -40 750 -320 815 H320 C40 750 40 660 230 540"))
  pen.fill_style =
    blend(pen, Point(0.0, 810.0), Point(0.0, 1090.0), [(0.0, "#6d3819"), (1.0, "#32170a")])
  pen.fill(Path2D("M-530 810 H530 L570 1090 H-570"))
  pen.fill_style = gold(pen, Point(-700.0, 700.0), Point(800.0, 1200.0))
  pen.fill_rect(-480, 848, 960, 200)
}

fn paint_cup(pen: Pen, picture: Picture) {
  pen.save()
  trace_circle(pen, middle, mortar_radius)
  pen.clip()
  paint_dough(pen, picture.dough)
  pen.restore()
  paint_mortar(pen)
  pen.stroke_style = gold(pen, Point(-500.0, -500.0), Point(500.0, 500.0))
  pen.line_width = 26
  trace_circle(pen, middle, mortar_radius + 10.0)
  pen.stroke()
}
