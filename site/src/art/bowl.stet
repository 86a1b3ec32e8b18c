// The dough and the mortar, seen from above and lit from the top left.
import browser
import math { tau }
import random
import ../rules/dough { Dough }
import ../rules/outline { Outline }
import ../rules/point { Point, middle, mound_radius }
import ./pen { Pen, blend, disc, glow, ring, trace_circle }

pub const fufu_color = "#f8f1de"
pub const mortar_radius = 585.0
const lip_radius = 532.0

// The colours are flat here. The mortar goes over them, and brings the light and shade.
pub fn paint_dough(pen: Pen, dough: Dough) {
  disc(pen, middle, lip_radius, fufu_color)
  pen.save()

  // This keeps the colours on the disc, and is quicker than a clip.
  pen.global_composite_operation = :source_atop
  for layer in dough.layers {
    pen.begin_path()
    for outline in layer.outlines { trace_outline(pen, outline) }
    pen.fill_style = layer.dye.color
    pen.fill()
  }

  pen.restore()
}

fn trace_outline(pen: Pen, outline: Outline) {
  start = outline.last_point() else return
  pen.move_to(start.x, start.y)
  for i in 0..outline.point_count() {
    point = outline.point(i)
    pen.line_to(point.x, point.y)
  }
}

// Leaves a hole for the mound to show through.
pub fn paint_mortar(pen: Pen) {
  shade_mound(pen)
  pen.save()
  trace_mound(pen)
  pen.rect(-2000, -2000, 4000, 4000)
  pen.clip(:evenodd)
  glow(pen, Point(12.0, 18.0), 635.0, [(0.88, "#00140bb0"), (1.0, "#00140b00")])
  paint_rim(pen)
  glow(pen, middle, lip_radius, [(0.93, "#1d0c04"), (0.98, "#4a2410"), (1.0, "#693618")])
  pen.restore()
}

// A hand-made mound is never quite round.
fn trace_mound(pen: Pen) {
  pen.begin_path()
  for i in 0..180 {
    angle = tau * F64(i) / 180.0
    wobble = 4.0 * (3.0 * angle + 1.0).sin() + 3.0 * (7.0 * angle).sin()
    edge = middle.around(mound_radius + 4.0 + wobble, angle)
    pen.line_to(edge.x, edge.y)
  }

  pen.close_path()
}

fn shade_mound(pen: Pen) {
  pen.save()
  trace_circle(pen, middle, lip_radius)
  pen.clip()
  glow(pen, Point(-26.0, -32.0), 575.0, [
    (0.6, "#8a5a2000"), (0.78, "#8a5a2014"), (0.88, "#7a4a1840"), (1.0, "#40200aa0"),
  ])
  glow(pen, Point(-170.0, -200.0), 300.0, [(0.0, "#ffffff2c"), (1.0, "#ffffff00")])
  pen.restore()
}

fn paint_rim(pen: Pen) {
  (lit, shaded) = (Point(-420.0, -420.0), Point(420.0, 420.0))
  pen.fill_style = blend(pen, lit, shaded, [(0.0, "#bd7c42"), (0.5, "#96552a"), (1.0, "#6d3819")])
  trace_circle(pen, middle, mortar_radius)
  pen.fill()
  paint_grain(pen)
  carve_zigzag(pen, Point(1.5, 1.5), "#f5c88c55")
  carve_zigzag(pen, middle, "#3a1a08b0")
  ring(pen, middle, lip_radius + 2.0, 4.0, "#f5c88c60")
  ring(pen, middle, mortar_radius - 2.0, 4.0, "#3a1a0870")
}

fn paint_grain(pen: Pen) {
  var rng = random.new(7)
  for _ in 0..140 {
    start = tau * rng.float()
    pen.stroke_style = if rng.chance(0.6) { "#3a1a0824" } else { "#ffd9a01c" }
    pen.line_width = 1.0 + 2.0 * rng.float()
    pen.begin_path()
    pen.arc(0, 0, lip_radius + 50.0 * rng.float(), start, start + 0.2 + rng.float())
    pen.stroke()
  }
}

fn carve_zigzag(pen: Pen, center: Point, color: Str) {
  pen.begin_path()
  for i in 0..144 {
    corner = center.around(if i % 2 == 0 { 548.0 } else { 570.0 }, tau * F64(i) / 144.0)
    pen.line_to(corner.x, corner.y)
  }

  pen.close_path()
  pen.stroke_style = color
  pen.line_width = 3
  pen.stroke()
}
