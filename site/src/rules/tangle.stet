// A drawing from a file can be within the limit on points, and still stop the page at its next
// turn. These bounds are well beyond what play makes.
import ./dough { Dough, Layer }
import ./knead { most_points }
import ./outline { longest_edge }
import ./point { Point }

// A move splits each long edge that it reaches, so a few could become millions of points.
const most_length = 2.0 * longest_edge * F64(most_points)

// A dab has to cut a hole in each thickness of colour under it. Hairlines cross as they're folded,
// and two hundred tight circles with a wet hand have piled up 42.
const most_thicknesses = 500

const edges_between_soundings = 101

pub fn is_tangled(dough: Dough) -> Bool {
  dough.layers.sum(layer => layer.outlines.sum(outline => outline.length())) > most_length
    or dough.layers.any(layer => thickness(layer) > most_thicknesses)
}

// A pile of outlines has many edges, however small it is, so this looks just beside some of those.
fn thickness(layer: Layer) -> Int {
  var thickest = 0, edges = 0
  for outline in layer.outlines {
    for i in 0..outline.point_count() {
      edges += 1
      if edges % edges_between_soundings != 0 { continue }
      (from, to) = (outline.point(i), outline.point((i + 1) % outline.point_count()))
      half = from.toward(to, 0.5)
      for side in [0.001, -0.001] {
        spot = Point(half.x + side * (to.y - from.y), half.y - side * (to.x - from.x))
        thickest = max(thickest, layer.windings(spot).abs())
      }
    }
  }

  thickest
}
