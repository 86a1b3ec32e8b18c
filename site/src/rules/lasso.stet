// The oval that a pundit draws round a fold.
import ./point { Point, middle }

// `length` and `width` are the oval's two radii, and its length lies along `angle`.
pub data Lasso { center: Point, length: F64, width: F64, angle: F64 }

pub fn Lasso.round(path: [Point], margin: F64) -> Lasso {
  require not path.is_empty()

  start = path[0]
  far = path.max_by(point => point.distance(start)) else start
  angle = (far.y - start.y).atan2(far.x - start.x)
  level = path.map(point => turned(point, -angle))
  (x, length) = middle_and_radius(level.map(point => point.x), margin)
  (y, width) = middle_and_radius(level.map(point => point.y), margin)

  // An oval cuts the corners of its box, so it may have to grow to take in a bent path.
  var growth = 1.0
  for point in level {
    growth = max(growth, 1.05 * ((point.x - x) / length).hypot((point.y - y) / width))
  }

  Lasso {
    center: turned(Point(x, y), angle),
    length: length * growth,
    width: width * growth,
    angle,
  }
}

fn turned(point: Point, angle: F64) -> Point {
  middle.around(point.distance(middle), point.y.atan2(point.x) + angle)
}

fn middle_and_radius(values: [F64], margin: F64) -> (F64, F64) {
  (low, high) = (values.min() else 0.0, values.max() else 0.0)
  ((low + high) / 2.0, (high - low) / 2.0 + margin)
}
