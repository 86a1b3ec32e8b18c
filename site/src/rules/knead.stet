// Every fold lengthens the outlines, and without a limit they would soon be too long to draw.
// Kneading trims them without blurring anything. It drops points that add nothing to a curve, and
// if the dough is still too busy, it works in the very finest threads.
import ./dough { Dough, Layer }
import ./outline { Outline, longest_edge }
import ./point { Point }

pub const most_points = 45_000

// The mound is 1000 across, so these are both far less than a pixel.
const unseen_bend = 0.06
const finest_thread = 0.1

pub fn point_count(dough: Dough) -> Int {
  dough.layers.sum(layer => layer.outlines.sum(outline => outline.point_count()))
}

// Leaves the dough alone unless it has too many points. Then it makes room for some more folds.
pub fn kneaded(take dough: Dough, limit: Size = most_points) -> Dough {
  claim point_count(result) <= limit
  claim if point_count(old dough) <= limit { identical(result, old dough) }

  if point_count(dough) <= limit { return dough }
  var lighter = dough, width = finest_thread
  while point_count(lighter) > limit - limit / 5 {
    lighter = Dough { layers: lighter.layers.map(layer => without_threads(layer, width)) }
    width *= 1.6
  }

  lighter
}

fn without_threads(layer: Layer, width: F64) -> Layer {
  var web = Web(layer)
  web.pinch_threads(width)
  var outlines = List<Frozen<Outline>>()
  for points in web.loops() {
    outline = Outline(smoothed(points, max(unseen_bend, width / 4.0)))
    is_sliver = 2.0 * outline.area().abs() <= width * outline.length()
    if not is_sliver { outlines.push(Frozen.of(outline)) }
  }

  Layer { dye: layer.dye, outlines }
}

// It never drops two points in a row, so the curve strays by no more than `bend`.
fn smoothed(points: [Point], bend: F64) -> List<Point> {
  var kept = List<Point>(), may_drop = false
  for i, point in points {
    is_dropped =
      may_drop and adds_nothing(points[i - 1], point, points[(i + 1) % points.size], bend)
    if not is_dropped { kept.push(point) }
    may_drop = not is_dropped
  }

  kept
}

fn adds_nothing(before: Point, point: Point, after: Point, bend: F64) -> Bool {
  before.distance_squared(after) < longest_edge * longest_edge
    and point.is_by_line(before, after, bend)
}

// All of a colour's points, each linked to the next on its outline. An edge goes by the index of
// the point that it starts from.
type Web { points: List<Point> = [], next: List<Int> = [] }

fn Web.new(layer: Layer) -> Web {
  var web = Web {}
  for outline in layer.outlines {
    first = web.points.size
    for i in 0..outline.point_count() {
      web.points.push(outline.point(i))
      web.next.push(first + (i + 1) % outline.point_count())
    }
  }

  web
}

// Where two edges are the sides of a thread, swapping their ends cuts the thread there. The same
// swap closes a thin gap. Either way, only the sliver between the two edges changes colour.
fn Web.pinch_threads(edit self, width: F64) {
  var unpaired = Map<Int, List<Int>>()
  for edge in 0..@points.size {
    cell = cell_of(@points[edge].toward(@points[@next[edge]], 0.5), width)
    edit others = unpaired.get_or_insert(cell, [])
    if others.find_where(other => @is_thread(edge, other, width)) is some(found) {
      @next.swap(edge, others.swap_remove(found))
    } else {
      others.push(edge)
    }
  }
}

// Edges are only compared with others in the same square of a grid. The grid shifts with the width,
// so a thread that lies along one of its lines is caught the next time.
fn cell_of(point: Point, width: F64) -> Int {
  size = 12.0 + width
  column = ((point.x + 1500.0) / size).to_int_clamped(0, 255)
  row = ((point.y + 1500.0) / size).to_int_clamped(0, 255)
  row * 256 + column
}

// The sides of a thread lie close together and run opposite ways, so a swap makes them shorter.
fn Web.is_thread(self, edge: Int, other: Int, width: F64) -> Bool {
  (from, to) = (@points[edge], @points[@next[edge]])
  (back_from, back_to) = (@points[other], @points[@next[other]])
  back_from.is_by_line(from, to, width)
    and back_to.is_by_line(from, to, width)
    and from.distance(back_to) + back_from.distance(to)
      < 0.9 * (from.distance(to) + back_from.distance(back_to))
}

fn Web.loops(self) -> List<List<Point>> {
  var loops = List<List<Point>>(), is_taken = List.filled(@points.size, false)
  for start in 0..@points.size {
    if is_taken[start] { continue }
    var points = List<Point>(), at = start
    while not is_taken[at] {
      is_taken[at] = true
      points.push(@points[at])
      at = @next[at]
    }

    loops.push(points)
  }

  loops
}
