// The picture, kept as the outlines of each colour. New colour pushes old colour aside and never
// covers it, so the layers don't overlap.
import ./dye { Dye }
import ./move { Move, Spread }
import ./outline { Outline }
import ./point { Point }

// Outlines are frozen, so each version of the picture shares those that a move didn't reach.
pub data Layer { dye: Dye, outlines: List<Frozen<Outline>> = [] }

pub data Dough { layers: List<Layer> }

pub fn Dough.new() -> Dough { Dough { layers: Dye.all.map(dye => Layer { dye }) } }

pub fn Dough.is_plain(self) -> Bool { @layers.all(layer => layer.outlines.is_empty()) }

pub fn Dough.dye_at(self, spot: Point) -> Dye? {
  @layers.last_where(layer => layer.windings(spot) != 0)?.dye
}

pub fn Dough.area_of(self, dye: Dye) -> F64 {
  @layers.sum(layer => if layer.dye == dye { layer.outlines.sum(it => it.area()) } else { 0.0 })
}

pub fn Dough.after(self, move: Move) -> Dough {
  // Opening plain fufu never brings in a colour that the mound didn't have.
  claim result.layers.size == @layers.size
  claim if move is :spread(patch) and patch.dye is none {
    every i, layer in @layers {
      if layer.outlines.is_empty() { result.layers[i].outlines.is_empty() }
    }
  }

  Dough { layers: @layers.map(layer => layer.after(move)) }
}

pub fn Dough.after_all(take self, moves: [Move]) -> Dough {
  var dough = self
  for move in moves { dough = dough.after(move) }
  dough
}

pub fn Layer.windings(self, spot: Point) -> Int { @outlines.sum(outline => outline.windings(spot)) }

fn Layer.after(self, move: Move) -> Layer {
  var outlines = List<Frozen<Outline>>()
  for outline in @outlines {
    is_reached = outline.comes_within(move.reach(), move.center())
    outlines.push(if is_reached { Frozen.of(outline.carried_by(move)) } else { outline })
  }

  if move is :spread(spread) { outlines.append(@rims_of(spread)) }
  Layer { dye: @dye, outlines }
}

// A patch needs an outline in its own colour, and leaves a hole in the colour that it opened in.
// If those are the same, it needs neither.
fn Layer.rims_of(self, spread: Spread) -> List<Frozen<Outline>> {
  wanted = if spread.dye == @dye { 1 } else { 0 }
  missing = wanted - @windings(spread.at)
  List.filled_by(missing.abs(), _ => {
    Frozen.of(Outline.circle(spread.at, spread.radius, is_hole: missing < 0))
  })
}
