type Coordinate = Int where -500 <= it <= 500

test "a straight fold gets a slim oval that lies along it" {
  lasso = Lasso.round([Point(100.0, 0.0), Point(100.0, 400.0)], 80.0)
  expect lasso.center.distance(Point(100.0, 200.0)) < 0.001 and lasso.angle.is_near(1.5708, 0.001)
  expect lasso.length.is_near(280.0, 0.001) and lasso.width.is_near(80.0, 0.001)
}

test "the oval takes in the whole of any path" (places: List<(Coordinate, Coordinate)>) {
  path = places.map(((x, y)) => Point(F64(x), F64(y))) + [Point(9.0, 9.0)]
  lasso = Lasso.round(path, 80.0)
  for point in path {
    offset = turned(Point(point.x - lasso.center.x, point.y - lasso.center.y), -lasso.angle)
    expect (offset.x / lasso.length).hypot(offset.y / lasso.width) < 1.0
  }
}
