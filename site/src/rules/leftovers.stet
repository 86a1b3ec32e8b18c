// A picture in the form that's kept between visits.
import json { Json }
import ./dough { Dough, Layer }
import ./dye { Dye }
import ./game { Game }
import ./outline { Outline }
import ./picture { Picture, Tally }
import ./point { Point }

// Places are kept to a hundredth of a unit, which is far less than a pixel.
const fineness = 100.0
const furthest = 1_000_000
type Coordinate = Int where -furthest <= it <= furthest

data Patch { dye: Dye, points: List<(Coordinate, Coordinate)> }
Patch is Json

// A fresh mound is kept as the drawing that it replaced, marked as cleared.
pub type Leftovers {
  patches: List<Patch>,
  pub readonly tally: Tally,
  pub readonly is_cleared: Bool = false,
}

pub Leftovers is Json { is_saved = true }

pub fn Leftovers.new(picture: Picture) -> Leftovers {
  var patches = List<Patch>()
  for layer in picture.dough.layers {
    for outline in layer.outlines {
      points = List.filled_by(
        outline.point_count(),
        i => (rounded(outline.point(i).x), rounded(outline.point(i).y)),
      )
      patches.push(Patch { dye: layer.dye, points })
    }
  }

  Leftovers { patches, tally: picture.tally }
}

pub fn Leftovers.picture(self) -> Picture {
  layers = Dye.all.map(dye => {
    patches = @patches.filter(patch => patch.dye == dye)
    Layer { dye, outlines: patches.map(patch => Frozen.of(patch.outline())) }
  })

  Picture { dough: Dough { layers }, tally: @tally }
}

pub fn Leftovers.point_count(self) -> Int { @patches.sum(patch => patch.points.size) }

pub fn Leftovers.has_empty_patch(self) -> Bool { @patches.any(patch => patch.points.is_empty()) }

pub fn Leftovers.from_game(game: Game) -> Leftovers {
  cleared = game.cleared_drawing() else return Leftovers(game.picture)
  Leftovers { ..Leftovers(cleared), is_cleared: true }
}

// The match as a later visit finds it.
pub fn Leftovers.game(self) -> Game {
  var game = Game(@picture())
  if @is_cleared { game.clear() }
  game
}

// Takes another tab's save as a substitution. A cleared drawing that the match isn't showing comes
// on first, so that it's one undo away here too.
pub fn Leftovers.substitute_into(self, edit game: Game) {
  is_showing = @is_cleared and self == Leftovers { ..Leftovers(game.picture), is_cleared: true }
  if not is_showing { game.substitute(@picture()) }
  if @is_cleared { game.substitute(Picture {}) }
}

// From any point in a match, a fresh mound is still fresh on the next visit, and one undo gives
// just the drawing that would have been kept without it. Only the prover uses this.
pub fn visit_after_clearing(start: Game) -> (Picture, Picture) {
  claim if start.can_clear() { identical(result.0, Picture {}) }
  claim if start.can_clear() { identical(result.1, Leftovers(start.picture).picture()) }

  var game = start
  game.clear()
  var next = Leftovers.from_game(game).game()
  found = next.picture
  next.undo()
  (found, next.picture)
}

fn Patch.outline(self) -> Outline {
  Outline(@points.map(((x, y)) => Point(F64(x) / fineness, F64(y) / fineness)))
}

fn rounded(place: F64) -> Coordinate {
  (place * fineness).round().to_int_clamped(-furthest, furthest)
}
