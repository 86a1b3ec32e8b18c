// The closed edge of a patch of colour. It gains points as it stretches, so it stays smooth and
// sharp where a grid of pixels would smear.
import math { tau }
import ./move { Move }
import ./point { Point }

pub const longest_edge = 16.0

// An edge is split if a move would bend its middle by more than this.
const most_bend = 0.07

// An edge that almost meets the center of a spread takes many splits to wrap round it.
const most_splits = 32

// An outline that runs clockwise has its colour inside, and one that runs the other way is a hole.
pub type Outline { pub readonly points: List<Point>, low: Point, high: Point }

pub fn Outline.new(take points: List<Point>) -> Outline {
  var left = F64.max_value(), top = F64.max_value()
  var right = F64.min_value(), bottom = F64.min_value()
  for point in points {
    if point.x < left { left = point.x }
    if point.x > right { right = point.x }
    if point.y < top { top = point.y }
    if point.y > bottom { bottom = point.y }
  }

  Outline { points, low: Point(left, top), high: Point(right, bottom) }
}

pub fn Outline.circle(center: Point, radius: F64, is_hole: Bool = false) -> Outline {
  count = (radius.sqrt() * 9.0).to_int_clamped(8, 120)
  turn = if is_hole { -tau } else { tau }

  // Starting at an odd angle keeps the points off round numbers, where a later spread might open.
  Outline(List.filled_by(count, i => center.around(radius, 1.0 + turn * F64(i) / F64(count))))
}

// This is negative for a hole.
pub fn Outline.area(self) -> F64 {
  var total = 0.0, from = @points.last() else return 0.0
  for to in @points {
    total += (from.x * to.y - to.x * from.y) / 2.0
    from = to
  }

  total
}

pub fn Outline.length(self) -> F64 {
  var total = 0.0, from = @points.last() else return 0.0
  for to in @points {
    total += from.distance(to)
    from = to
  }

  total
}

// How many times the outline goes clockwise round a spot.
pub fn Outline.windings(self, spot: Point) -> Int {
  if not @comes_within(0.0, spot) { return 0 }
  var count = 0, from = @points.last() else return 0
  for to in @points {
    if from.y <= spot.y < to.y and spot.side_of(from, to) > 0.0 { count += 1 }
    if to.y <= spot.y < from.y and spot.side_of(from, to) < 0.0 { count -= 1 }
    from = to
  }

  count
}

// Whether the box round the outline comes this close to a spot.
pub fn Outline.comes_within(self, distance: F64, spot: Point) -> Bool {
  nearest = Point(spot.x.clamp(@low.x, @high.x), spot.y.clamp(@low.y, @high.y))
  nearest.distance(spot) <= distance
}

pub fn Outline.carried_by(self, move: Move) -> Outline {
  center = move.center()
  far_squared = (move.reach() + longest_edge).powi(2)
  var points = List<Point>()
  var from = @points.last() else return self
  var moved_from = move.carry(from)
  for to in @points {
    if to.distance_squared(center) > far_squared {
      moved_from = to
    } else {
      moved_to = move.carry(to)
      add_between(edit points, move, from, to, moved_from, moved_to, most_splits)
      moved_from = moved_to
    }

    points.push(moved_from)
    from = to
  }

  Outline(points)
}

// Adds the points that an edge needs between its two ends, once it has been moved.
fn add_between(
  edit points: List<Point>,
  move: Move,
  from: Point,
  to: Point,
  moved_from: Point,
  moved_to: Point,
  splits_left: Size,
) {
  if splits_left == 0 { return }
  half = from.toward(to, 0.5)
  moved_half = move.carry(half)
  is_bent = moved_half.distance_squared(moved_from.toward(moved_to, 0.5)) > most_bend * most_bend
  if is_bent or moved_from.distance_squared(moved_to) > longest_edge * longest_edge {
    add_between(edit points, move, from, half, moved_from, moved_half, splits_left - 1)
    points.push(moved_half)
    add_between(edit points, move, half, to, moved_half, moved_to, splits_left - 1)
  }
}
