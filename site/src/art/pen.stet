// Small helpers that all of the paintings share.
import browser
import math { tau }
import ../rules/point { Point }

pub type Pen = CanvasRenderingContext2D

// Wipes the canvas, and sets the pen to measure from its middle, with `span` units across it.
pub fn start_over(pen: Pen, span: F64) {
  (width, height) = (F64(pen.canvas.width), F64(pen.canvas.height))
  pen.reset_transform()
  pen.clear_rect(0, 0, width, height)
  pen.set_transform(width / span, 0, 0, width / span, width / 2.0, height / 2.0)
}

pub fn trace_circle(pen: Pen, center: Point, radius: F64) {
  pen.begin_path()
  pen.arc(center.x, center.y, radius, 0, tau)
}

pub fn disc(pen: Pen, center: Point, radius: F64, color: Str) {
  pen.fill_style = color
  trace_circle(pen, center, radius)
  pen.fill()
}

pub fn ring(pen: Pen, center: Point, radius: F64, width: F64, color: Str) {
  pen.stroke_style = color
  pen.line_width = width
  trace_circle(pen, center, radius)
  pen.stroke()
}

// A disc whose colour changes from its center, at 0, to its edge, at 1.
pub fn glow(pen: Pen, center: Point, radius: F64, stops: [(F64, Str)]) {
  gradient = pen.create_radial_gradient(center.x, center.y, 0, center.x, center.y, radius)
  for (place, color) in stops { gradient.add_color_stop(place, color) }
  pen.fill_style = gradient
  trace_circle(pen, center, radius)
  pen.fill()
}

pub fn blend(pen: Pen, from: Point, to: Point, stops: [(F64, Str)]) -> CanvasGradient {
  gradient = pen.create_linear_gradient(from.x, from.y, to.x, to.y)
  for (place, color) in stops { gradient.add_color_stop(place, color) }
  gradient
}
