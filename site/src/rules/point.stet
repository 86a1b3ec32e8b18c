// Places on the dough, measured from the middle of the mortar, with y pointing down the screen.

pub const mound_radius = 500.0

pub data Point { x: F64, y: F64 }

pub fn Point.new(x: F64, y: F64) -> Point { Point { x, y } }

pub const middle = Point(0.0, 0.0)

pub fn Point.distance_squared(self, other: Point) -> F64 {
  (@x - other.x) * (@x - other.x) + (@y - other.y) * (@y - other.y)
}

pub fn Point.distance(self, other: Point) -> F64 { @distance_squared(other).sqrt() }

// The point that's a share of the way to `other`. A share above 1 goes past it.
pub fn Point.toward(self, other: Point, share: F64) -> Point {
  Point(@x + (other.x - @x) * share, @y + (other.y - @y) * share)
}

// The point at this distance, in the direction of `angle`.
pub fn Point.around(self, distance: F64, angle: F64) -> Point {
  Point(@x + distance * angle.cos(), @y + distance * angle.sin())
}

// The nearest point that's no further than `radius` from the middle.
pub fn Point.kept_within(self, radius: F64) -> Point {
  distance = @distance(middle)
  if distance <= radius { self } else { middle.toward(self, radius / distance) }
}

// Twice the area of the triangle that this point makes with a line. Its sign tells the side.
pub fn Point.side_of(self, from: Point, to: Point) -> F64 {
  (to.x - from.x) * (@y - from.y) - (to.y - from.y) * (@x - from.x)
}

// Whether the point is within `gap` of the endless line through `from` and `to`.
pub fn Point.is_by_line(self, from: Point, to: Point, gap: F64) -> Bool {
  @side_of(from, to).powi(2) <= gap * gap * from.distance_squared(to)
}
