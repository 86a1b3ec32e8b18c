// Every fold lengthens the outlines, and without a limit they would soon be too long to draw.
// Kneading trims them without blurring anything. It drops points that add nothing to a curve, and
// if the dough is still too busy, it works in the very finest threads.
import ./dough { Dough, Layer }
import ./outline { Outline, longest_edge }
import ./point { Point }

pub const most_points = 45_000

// The mound is 1000 across, so these are both far less than a pixel.
const unseen_bend = 0.06
const finest_thread = 0.1

pub fn point_count(dough: Dough) -> Int {
  dough.layers.sum(layer => layer.outlines.sum(outline => outline.point_count()))
}

// Leaves the dough alone unless it has too many points. Then it makes room for some more folds.
pub fn kneaded(take dough: Dough, limit: Size = most_points) -> Dough {
  claim point_count(result) <= limit
  claim if point_count(old dough) <= limit { identical(result, old dough) }

  // It takes the finest threads first, and stops as soon as a fifth of the limit is free.
  claim before kneaded_once(busy, _) { 5 * point_count(busy) > 4 * limit }
  claim before kneaded_once(_, wider) {
    if kneaded_once called {
      last kneaded_once(_, finer) returned _ and identical(wider, finer * 1.6)
    } else {
      wider == 0.1
    }
  }

  // Nothing else is done to the dough, between those rounds or after them.
  claim before kneaded_once(busy, _) { is_latest(busy, old dough) }
  claim is_latest(result, old dough)

  if point_count(dough) <= limit { return dough }
  var lighter = dough, width = finest_thread
  while point_count(lighter) > limit - limit / 5 {
    invariant is_latest(lighter, old dough)
    invariant if kneaded_once called {
      last kneaded_once(_, finer) returned _ and identical(width, finer * 1.6)
    } else {
      width == 0.1
    }

    lighter = kneaded_once(lighter, width)
    width *= 1.6
  }

  lighter
}

spec fn is_latest(dough: Dough, start: Dough) -> Bool {
  if kneaded_once called {
    last kneaded_once returned latest and identical(dough, latest)
  } else {
    identical(dough, start)
  }
}

fn kneaded_once(dough: Dough, width: F64) -> Dough {
  claim result.layers.size == dough.layers.size
  claim every i, layer in dough.layers {
    identical(result.layers[i], without_threads(layer, width))
  }

  Dough { layers: dough.layers.map(layer => without_threads(layer, width)) }
}

fn without_threads(layer: Layer, width: F64) -> Layer {
  claim result.dye == layer.dye

  // A piece is only thrown away if, on average, it's no wider than a thread.
  claim every piece in pieces(layer, width) {
    2.0 * piece.area().abs() <= width * piece.length()
      or any kept in result.outlines { identical(kept, Frozen.of(piece)) }
  }

  var outlines = List<Frozen<Outline>>()
  for piece in take pieces(layer, width) {
    is_sliver = 2.0 * piece.area().abs() <= width * piece.length()
    if not is_sliver { outlines.push(Frozen.of(piece)) }
  }

  Layer { dye: layer.dye, outlines }
}

// A colour's outlines, smoothed, and with each thread cut off as a piece of its own.
fn pieces(layer: Layer, width: F64) -> List<Outline> {
  claim 2 * result.sum(it => it.point_count()) >= layer.outlines.sum(it => it.point_count())

  var web = Web(layer)
  web.pinch_threads(width)
  var outlines = List<Outline>()
  loops = web.loops()
  for done, points in loops {
    invariant 2 * outlines.sum(it => it.point_count()) >= loops[..done].sum(it => it.size)

    outlines.push(Outline(smoothed(points, max(unseen_bend, width / 4.0))))
  }

  outlines
}

// It never drops two points in a row, so the curve strays by no more than `bend`.
fn smoothed(points: [Point], bend: F64) -> List<Point> {
  claim 2 * result.size >= points.size
  claim every point in result {
    any given in points { identical(point, given) }
  }

  var kept = List<Point>(), may_drop = false
  for i, point in points {
    invariant 2 * kept.size >= if may_drop { i + 1 } else { i }

    is_dropped =
      may_drop and adds_nothing(points[i - 1], point, points[(i + 1) % points.size], bend)
    if not is_dropped { kept.push(point) }
    may_drop = not is_dropped
  }

  kept
}

fn adds_nothing(before: Point, point: Point, after: Point, bend: F64) -> Bool {
  before.distance_squared(after) < longest_edge * longest_edge
    and point.is_by_line(before, after, bend)
}

// All of a colour's points, each linked to the next on its outline. An edge goes by the index of
// the point that it starts from.
type Web { points: List<Point> = [], next: List<Int> = [] }

fn Web.new(layer: Layer) -> Web {
  claim result.points.size == layer.outlines.sum(outline => outline.point_count())

  var web = Web {}
  for outline in layer.outlines {
    first = web.points.size
    for i in 0..outline.point_count() {
      web.points.push(outline.point(i))
      web.next.push(first + (i + 1) % outline.point_count())
    }
  }

  web
}

// Where two edges are the sides of a thread, swapping their ends cuts the thread there. The same
// swap closes a thin gap. Either way, only the sliver between the two edges changes colour.
fn Web.pinch_threads(edit self, width: F64) {
  claim identical(@points, old @points) and is_permutation(@next, old @next)

  var unpaired = Map<Int, List<Int>>()
  for edge in 0..@points.size {
    // An edge with no length is never a thread's side, and a file could have thousands in one cell.
    if @points[edge] == @points[@next[edge]] { continue }
    cell = cell_of(@points[edge].toward(@points[@next[edge]], 0.5), width)
    edit others = unpaired.get_or_insert(cell, [])
    if others.find_where(other => @is_thread(edge, other, width)) is some(found) {
      @next.swap(edge, others.swap_remove(found))
    } else {
      others.push(edge)
    }
  }
}

// Edges are only compared with others in the same square of a grid. The grid shifts with the width,
// so a thread that lies along one of its lines is caught the next time.
fn cell_of(point: Point, width: F64) -> Int {
  size = 12.0 + width
  column = ((point.x + 1500.0) / size).to_int_clamped(0, 255)
  row = ((point.y + 1500.0) / size).to_int_clamped(0, 255)
  row * 256 + column
}

// The sides of a thread lie close together and run opposite ways, so a swap makes them shorter.
fn Web.is_thread(self, edge: Int, other: Int, width: F64) -> Bool {
  (from, to) = (@points[edge], @points[@next[edge]])
  (back_from, back_to) = (@points[other], @points[@next[other]])
  back_from.is_by_line(from, to, width)
    and back_to.is_by_line(from, to, width)
    and from.distance(back_to) + back_from.distance(to)
      < 0.9 * (from.distance(to) + back_from.distance(back_to))
}

fn Web.loops(self) -> List<List<Point>> {
  claim result.sum(points => points.size) == @points.size

  var loops = List<List<Point>>(), is_taken = List.filled(@points.size, false)
  for start in 0..@points.size {
    invariant loops.sum(points => points.size) == is_taken.count(it => it)

    if is_taken[start] { continue }
    var points = List<Point>(), at = start
    while not is_taken[at] {
      invariant is_taken.size == @points.size and every i in 0..start { is_taken[i] }
      invariant at == start or is_taken[start]
      invariant loops.sum(it => it.size) + points.size == is_taken.count(it => it)

      is_taken[at] = true
      points.push(@points[at])
      at = @next[at]
    }

    loops.push(points)
  }

  loops
}
