// The two players, which are your hand and your partner's pestle, and the marks drawn over play.
import browser
import math { tau }
import ../rules/lasso { Lasso }
import ../rules/pestle { Height, clearance, top }
import ../rules/point { Point, middle }
import ./pen { Pen, blend, disc, glow, ring, trace_circle }

// The pestle waits here, outside the mortar, whenever it's high enough to let a hand in.
const waiting_spot = Point(480.0, -470.0)

// The pole leans this way from its head, toward the partner.
const lean = -0.85

pub fn paint_pestle(pen: Pen, aim: Point, height: Height, sway: F64) {
  away = min(F64(height) / F64(clearance), 1.0)
  up = F64(height) / F64(top)
  head = aim.toward(waiting_spot.around(sway, lean), away * away)
  radius = 50.0 + 26.0 * up
  shadow = head.around(10.0 + 70.0 * up, 1.2)
  glow(pen, shadow, radius * 1.4, [(0.55, "rgb(30 14 0 / {0.5 - 0.25 * up})"), (1.0, "#1e0e0000")])
  pen.save()
  pen.translate(head.x, head.y)
  pen.rotate(lean)
  pen.scale(radius / 50.0, radius / 50.0)
  paint_pole(pen)
  pen.restore()
}

// The head is at the origin, and the pole runs to the right, widening as it nears the camera.
fn paint_pole(pen: Pen) {
  // Years of pounding fray a pestle's head into a soft mushroom.
  for i in 0..22 {
    disc(pen, middle.around(43.0, F64(i) * 0.2856), 9.0, "#d9bf8f")
  }

  glow(pen, middle, 47.0, [(0.5, "#b98a50"), (0.85, "#f1e2bd"), (1.0, "#e2cb9c")])
  pole = Path2D("M-8 -40 A20 41 0 0 0 -8 40 Q8 29 40 29 L1800 70 V-70 L40 -29 Q8 -29 -8 -40")
  pen.fill_style = blend(pen, Point(0.0, -42.0), Point(0.0, 42.0), [
    (0.0, "#b47f45"), (0.3, "#e8c088"), (1.0, "#74431d"),
  ])
  pen.fill(pole)
  pen.stroke_style = "#5a301238"
  pen.line_width = 1.5
  pen.stroke(
    Path2D("M-12 -14 Q90 -8 340 -17 M10 6 Q200 1 620 10 M-6 21 Q80 14 260 20 M380 -4 L1100 -14")
  )
  paint_team_colors(pen)
}

fn paint_team_colors(pen: Pen) {
  pen.line_width = 13
  for i, color in ["#c8281c", "#f6c333", "#1f7a4a"] {
    pen.stroke_style = color
    pen.stroke(Path2D("M{62 + 12 * i} -29 q-12 29 0 58"))
  }
}

// The dent that a thump leaves, which fills in again as `age` goes from 0 to 1.
pub fn paint_dent(pen: Pen, at: Point, scale: F64, age: F64) {
  pen.save()
  trace_circle(pen, middle, 500.0)
  pen.clip()
  pen.global_alpha = (1.0 - age).powi(2)
  radius = scale * (70.0 + 110.0 * age.sqrt())
  glow(pen, at, radius, [
    (0.0, "#6b401420"), (0.45, "#6b401450"), (0.7, "#ffffff70"), (1.0, "#ffffff00"),
  ])
  pen.restore()
}

// The hand fades toward the wrist, so that it hides little of the picture.
pub fn paint_hand(pen: Pen, at: Point, stain: Str) {
  pen.save()
  pen.translate(at.x, at.y)
  pen.rotate(0.5)
  pen.fill_style = blend(pen, middle, Point(0.0, 230.0), [
    (0.0, "#94572f"), (0.45, "#7a4322e0"), (1.0, "#6b391c00"),
  ])
  pen.fill(Path2D(hand_outline))
  pen.stroke_style = "#3d1d0a70"
  pen.line_width = 2
  pen.line_cap = :round
  pen.stroke(Path2D("M-33 34 V78 M-11 10 V72 M11 10 V72"))
  for nail in [Point(-43.0, 33.0), Point(-22.0, 10.0), Point(0.0, 1.0), Point(22.0, 10.0)] {
    disc(pen, nail, 7.0, stain)
  }

  pen.restore()
}

const hand_outline = """
  M-53 32 a10 10 0 0 1 20 0 V9 a11 11 0 0 1 22 0 V0 a11 11 0 0 1 22 0 V9 a11 11 0 0 1 22 0
  V104 L54 74 a12 12 0 0 1 21 12 Q56 140 28 168 L32 230 H-42 L-38 168 Q-55 140 -53 100 Z
  """

// Shows where the next dab would go, and how large it would be.
pub fn paint_aim(pen: Pen, at: Point, radius: F64, color: Str) {
  ring(pen, at, radius, 7.0, "#ffffffb0")
  ring(pen, at, radius, 3.0, color)
}

// A pundit's pen never quite closes a circle, so this spirals out a little and overshoots.
pub fn paint_lasso(pen: Pen, lasso: Lasso, share: F64) {
  pen.save()
  pen.translate(lasso.center.x, lasso.center.y)
  pen.rotate(lasso.angle)
  pen.begin_path()
  for i in 0..=100 {
    laps = 1.12 * share * F64(i) / 100.0
    angle = tau * laps - 2.0
    pen.line_to(
      (lasso.length + 16.0 * laps) * angle.cos(),
      (lasso.width + 16.0 * laps) * angle.sin(),
    )
  }

  pen.line_cap = :round
  pen.line_join = :round
  for (width, color) in [(17, "#1c130b"), (11, "#ffe23d")] {
    pen.line_width = width
    pen.stroke_style = color
    pen.stroke()
  }

  pen.restore()
}
