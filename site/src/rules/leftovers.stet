// A picture in the form that's kept between visits.
import json { Json }
import ./dough { Dough, Layer }
import ./dye { Dye }
import ./outline { Outline }
import ./picture { Picture, Tally }
import ./point { Point }

// Places are kept to a hundredth of a unit, which is far less than a pixel.
const fineness = 100.0
const furthest = 1_000_000
type Coordinate = Int where -furthest <= it <= furthest

data Patch { dye: Dye, points: List<(Coordinate, Coordinate)> }
Patch is Json

pub type Leftovers { patches: List<Patch>, tally: Tally }
pub Leftovers is Json

pub fn Leftovers.new(picture: Picture) -> Leftovers {
  var patches = List<Patch>()
  for layer in picture.dough.layers {
    for outline in layer.outlines {
      points = List.filled_by(
        outline.point_count(),
        i => (rounded(outline.point(i).x), rounded(outline.point(i).y)),
      )
      patches.push(Patch { dye: layer.dye, points })
    }
  }

  Leftovers { patches, tally: picture.tally }
}

pub fn Leftovers.picture(self) -> Picture {
  layers = Dye.all.map(dye => {
    patches = @patches.filter(patch => patch.dye == dye)
    Layer { dye, outlines: patches.map(patch => Frozen.of(patch.outline())) }
  })

  Picture { dough: Dough { layers }, tally: @tally }
}

fn Patch.outline(self) -> Outline {
  Outline(@points.map(((x, y)) => Point(F64(x) / fineness, F64(y) / fineness)))
}

fn rounded(place: F64) -> Coordinate {
  (place * fineness).round().to_int_clamped(-furthest, furthest)
}
