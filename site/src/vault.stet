// Where the cabinet is stored. Each trophy has a file of its own, which is written once and never
// again, and a new name goes in a second file. So no change can touch another trophy, and a rename
// can't bring back one that another tab has just removed.
import browser
import json
import page
import ./rules/leftovers { Leftovers }
import ./rules/shelves { Exhibit, latest_first }
import ./rules/trophy { Plaque, Trophy, drawing_in, plaque_bytes, plaque_in }

pub const prefix = "cabinet/"
const trophies = "cabinet/trophy/"

// Gives none if the browser won't let the page read its storage.
pub fn exhibits() -> List<Exhibit>? {
  files = try await Storage.files(trophies)
  latest_first(await all_of(files, ((key, file)) => await exhibit_in(file, key[trophies.size..])))
}

fn exhibit_in(file: File, id: Str) -> Exhibit {
  Exhibit { id, plaque: await plaque_of(file) }
}

fn plaque_of(file: File) -> Plaque? {
  plaque_in(try await Files.read_bytes(Files.slice(file, 0, plaque_bytes)))
}

// Gives none if the trophy has gone, or can't be read.
pub fn drawing_of(id: Str) -> Leftovers? {
  :found(file) = await Storage.get_file("{trophies}{id}") else return none
  drawing_in(try await Files.read_text(file))
}

// Returns true once it's on disk.
pub fn add(trophy: Trophy, arrival: Size) -> Bool {
  await Storage.set_file("{trophies}{page.uuid()}", File([trophy.stored(arrival)], "trophy"))
}
