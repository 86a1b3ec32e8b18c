// The three shapes that the playbook teaches. Their pictures are made by playing real turns.
import math { tau }
import ./picture { Picture, Tally }
import ./point { Point, middle }
import ./turn { Dab, Turn }

// `span` is how much of the dough its picture shows.
pub table SetPiece | noun: Str | plural: Str | how: Str                        | span: F64 {
  petal            | "petal"   | "petals"    | "A quick, short tuck"           | 440.0
  feather          | "feather" | "feathers"  | "One long, sweeping turn"       | 620.0
  rose             | "rose"    | "roses"     | "Tap one spot to a steady beat" | 340.0
}

pub fn SetPiece.count_in(self, tally: Tally) -> Int {
  match self {
    :petal => tally.petals
    :feather => tally.feathers
    :rose => tally.roses
  }
}

pub fn SetPiece.picture(self) -> Picture {
  var picture = Picture {}
  match self {
    :petal => {
      for i in 0..5 {
        angle = tau * F64(i) / 5.0
        play(edit picture, Dab { dye: :palm_oil }, [
          middle.around(25.0, angle),
          middle.around(125.0, angle),
        ])
      }
    }
    :feather => {
      sweep = List.filled_by(12, i => Point(400.0, 400.0).around(620.0, 3.47 + F64(i) * 0.078))
      play(edit picture, Dab { dye: :kontomire }, sweep)
    }
    :rose => {
      for i in 0..6 {
        play(edit picture, Dab { dye: :sobolo }, [middle], beat: max(i - 1, 0))
      }
    }
  }

  picture
}

fn play(edit picture: Picture, dab: Dab, path: [Point], beat: Size = 0) {
  picture.begin(Turn(dab, path[0], beat, picture.last_spot()))
  for point in path { picture.drag(point) }
  picture.thump(1)
}
