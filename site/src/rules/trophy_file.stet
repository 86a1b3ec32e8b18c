// The file that Save a copy writes. One that's opened may have come from anywhere.
import json { Json }
import time { Date }
import ./knead { most_points }
import ./leftovers { Leftovers }
import ./picture { Tally }
import ./tangle { is_tangled }
import ./trophy { Name, Trophy, engraved }

type Kind = fufu_trophy
Kind is Json

data Contents { kind: Kind, name: Name, date: Date, drawing: Leftovers }
Contents is Json { is_saved = true }

const opening = `{"kind":"fufu_trophy",`

// A drawing at the limit on points takes under a megabyte, so a larger file than this isn't read.
pub const most_bytes = 8_000_000

// A figure much beyond this would overflow as play went on.
const largest_figure = 1_000_000_000_000

pub table Refusal | reason: Str {
  unreadable      | "The browser couldn't read it."
  empty           | "It's empty."
  not_a_trophy    | "It isn't a copy of a trophy."
  too_large       | "It's too large to be a copy of a trophy."
  cut_short       | "It has been cut short."
  no_turns        | "It has no turns."
  odd_figures     | "No match could have its figures."
  too_many_points | "Its drawing has more than 45,000 points."
  tangled         | "Its drawing is too tangled to have been folded here."
}

pub fn written(trophy: Trophy) -> Text {
  json.encode(Contents {
    kind: :fufu_trophy,
    name: trophy.name,
    date: trophy.date,
    drawing: trophy.drawing,
  })
}

pub fn opened(file: [u8]) -> Trophy fails Refusal {
  claim if succeeds { result.drawing.tally.turns >= 1 }
  claim if succeeds { 0 <= result.drawing.tally.thumps <= 1_000_000_000_000 }
  claim if succeeds {
    result.drawing.tally.thumps <= result.drawing.tally.turns + result.drawing.tally.extras
  }

  claim if succeeds { result.drawing.point_count() <= 45_000 }

  if file.is_empty() { fail :empty }
  contents = json.decode<Contents>(file) catch e {
    starts_right = file.starts_with(opening) or opening.bytes.starts_with(file)
    fail if starts_right and e.cause == :not_json { :cut_short } else { :not_a_trophy }
  }

  if contents.drawing.has_empty_patch() { fail :not_a_trophy }

  // This is how the mound would keep it, so that a repeat is known however its file was laid out.
  picture = contents.drawing.picture()
  drawing = Leftovers(picture)
  check(drawing)
  if is_tangled(picture.dough) { fail :tangled }
  Trophy { name: engraved(contents.name), date: contents.date, drawing }
}

fn check(drawing: Leftovers) fails Refusal {
  Tally { turns, thumps, petals, feathers, roses, best_rally, extras } = drawing.tally
  if turns <= 0 { fail :no_turns }
  for figure in [turns, thumps, petals, feathers, roses, best_rally, extras] {
    if not 0 <= figure <= largest_figure { fail :odd_figures }
  }

  if thumps > turns + extras { fail :odd_figures }
  if drawing.point_count() > most_points { fail :too_many_points }
}
