// The closed edge of a patch of colour. It gains points as it stretches, so it stays smooth and
// sharp where a grid of pixels would smear.
import math { tau }
import ./move { Move }
import ./point { Point }

pub const longest_edge = 16.0

// An edge is split if a move would bend its middle by more than this, unless it's very short.
const most_bend = 0.07
const shortest_split = 2.0

// An edge that almost meets the center of a spread takes many splits to wrap round it.
const most_splits = 32

// An outline that runs clockwise has its colour inside, and one that runs the other way is a hole.
// Its points are packed as x, y, x, y, since a list of records takes six times the memory in a
// page.
pub type Outline { packed: List<F32>, low: Point, high: Point }

pub fn Outline.new(points: [Point]) -> Outline {
  claim result.point_count() == points.size

  var packed = List<F32>()
  for point in points { pack(edit packed, point) }
  from_packed(packed)
}

fn pack(edit packed: List<F32>, point: Point) {
  packed.push(F32(point.x))
  packed.push(F32(point.y))
}

fn from_packed(take packed: List<F32>) -> Outline {
  var left = F64.max_value(), top = F64.max_value()
  var right = F64.min_value(), bottom = F64.min_value()
  for i in 0..packed.size / 2 {
    (x, y) = (F64(packed[2 * i]), F64(packed[2 * i + 1]))
    if x < left { left = x }
    if x > right { right = x }
    if y < top { top = y }
    if y > bottom { bottom = y }
  }

  Outline { packed, low: Point(left, top), high: Point(right, bottom) }
}

pub fn Outline.point_count(self) -> Size { @packed.size / 2 }

pub fn Outline.point(self, i: Size) -> Point { Point(F64(@packed[2 * i]), F64(@packed[2 * i + 1])) }

pub fn Outline.last_point(self) -> Point? {
  if @point_count() == 0 { none } else { @point(@point_count() - 1) }
}

pub fn Outline.circle(center: Point, radius: F64, is_hole: Bool = false) -> Outline {
  count = (radius.sqrt() * 9.0).to_int_clamped(8, 120)
  turn = if is_hole { -tau } else { tau }

  // Starting at an odd angle keeps the points off round numbers, where a later spread might open.
  Outline(List.filled_by(count, i => center.around(radius, 1.0 + turn * F64(i) / F64(count))))
}

// This is negative for a hole.
pub fn Outline.area(self) -> F64 {
  var total = 0.0, from = @last_point() else return 0.0
  for i in 0..@point_count() {
    to = @point(i)
    total += (from.x * to.y - to.x * from.y) / 2.0
    from = to
  }

  total
}

pub fn Outline.length(self) -> F64 {
  var total = 0.0, from = @last_point() else return 0.0
  for i in 0..@point_count() {
    to = @point(i)
    total += from.distance(to)
    from = to
  }

  total
}

// How many times the outline goes clockwise round a spot.
pub fn Outline.windings(self, spot: Point) -> Int {
  if not @comes_within(0.0, spot) { return 0 }
  var count = 0, from = @last_point() else return 0
  for i in 0..@point_count() {
    to = @point(i)
    if from.y <= spot.y < to.y and spot.side_of(from, to) > 0.0 { count += 1 }
    if to.y <= spot.y < from.y and spot.side_of(from, to) < 0.0 { count -= 1 }
    from = to
  }

  count
}

// Whether the box round the outline comes this close to a spot.
pub fn Outline.comes_within(self, distance: F64, spot: Point) -> Bool {
  nearest = Point(spot.x.clamp(@low.x, @high.x), spot.y.clamp(@low.y, @high.y))
  nearest.distance(spot) <= distance
}

pub fn Outline.carried_by(self, move: Move) -> Outline {
  center = move.center()
  far_squared = (move.reach() + longest_edge).powi(2)
  var packed = List<F32>()
  packed.reserve(@packed.size + @packed.size / 8 + 16)
  var from = @last_point() else return self
  var moved_from = move.carry(from)
  for i in 0..@point_count() {
    to = @point(i)
    if to.distance_squared(center) > far_squared {
      moved_from = to
    } else {
      moved_to = move.carry(to)
      add_between(edit packed, move, from, to, moved_from, moved_to, most_splits)
      moved_from = moved_to
    }

    pack(edit packed, moved_from)
    from = to
  }

  from_packed(packed)
}

// Adds the points that an edge needs between its two ends, once it has been moved.
fn add_between(
  edit packed: List<F32>,
  move: Move,
  from: Point,
  to: Point,
  moved_from: Point,
  moved_to: Point,
  splits_left: Size,
) {
  length_squared = moved_from.distance_squared(moved_to)
  if splits_left == 0 or length_squared < shortest_split * shortest_split { return }
  half = from.toward(to, 0.5)
  moved_half = move.carry(half)
  is_bent = moved_half.distance_squared(moved_from.toward(moved_to, 0.5)) > most_bend * most_bend
  if is_bent or length_squared > longest_edge * longest_edge {
    add_between(edit packed, move, from, half, moved_from, moved_half, splits_left - 1)
    pack(edit packed, moved_half)
    add_between(edit packed, move, half, to, moved_half, moved_to, splits_left - 1)
  }
}
