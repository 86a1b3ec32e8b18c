// Where the cabinet is stored. Each trophy has a file of its own, which is written once and never
// again, and a new name goes in a second file. So no change can touch another trophy, and a rename
// can't bring back one that another tab has just removed.
import browser
import json
import page
import ./rules/leftovers { Leftovers }
import ./rules/shelves { Exhibit, latest_first }
import ./rules/trophy { Name, Plaque, Trophy, drawing_in, plaque_bytes, plaque_in }

pub const prefix = "cabinet/"
const trophies = "cabinet/trophy/"
const new_names = "cabinet/name/"

// Gives none if the browser won't let the page read its storage.
pub fn exhibits() -> List<Exhibit>? {
  files = try await Storage.files(trophies)
  name_files = Map.of(try await Storage.files(new_names), pair => pair)
  found = await all_of(files, ((key, file)) => {
    id = key[trophies.size..]
    Exhibit { id, plaque: await plaque_of(file, name_files.get("{new_names}{id}")) }
  })

  latest_first(found)
}

// A new name that can't be read leaves the trophy with its first.
fn plaque_of(file: File, name_file: File?) -> Plaque? {
  plaque = try plaque_in(try await Files.read_bytes(Files.slice(file, 0, plaque_bytes)))
  new_name = await Files.read_text(name_file else return plaque) else return plaque
  Plaque { ..plaque, name: json.try_decode<Name>(new_name) else plaque.name }
}

// Gives none if the trophy has gone, or can't be read.
pub fn drawing_of(id: Str) -> Leftovers? {
  :found(file) = await Storage.get_file("{trophies}{id}") else return none
  drawing_in(try await Files.read_text(file))
}

// These three return true once the change is on disk.
pub fn add(trophy: Trophy, arrival: Size) -> Bool {
  claim before Storage.set_file(key, _) {
    last page.uuid returned id and key == "cabinet/trophy/{id}"
  }

  claim result == Storage.set_file returned true

  await Storage.set_file("{trophies}{page.uuid()}", File([trophy.stored(arrival)], "trophy"))
}

pub fn rename(id: Str, name: Name) -> Bool {
  claim before Storage.set_file(key, _) { key == "cabinet/name/{id}" }
  claim result == Storage.set_file returned true

  await Storage.set_file("{new_names}{id}", File([json.encode(name)], "name"))
}

pub fn remove(id: Str) -> Bool {
  claim before Storage.set_file(key, _) {
    key == "cabinet/trophy/{id}" or key == "cabinet/name/{id}"
  }

  if not await Storage.set_file("{trophies}{id}", none) { return false }

  // If this fails, it leaves a few bytes that nothing reads.
  _ = await Storage.set_file("{new_names}{id}", none)
  true
}
