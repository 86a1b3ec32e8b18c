// A drawing as the cabinet keeps it, with its name and its date.
import json { Json }
import time { Date }
import unicode
import ./leftovers { Leftovers }
import ./picture { Picture, Tally }

pub const usual_name = "Your Turn, My Turn"
pub const longest_name = 32

pub type Name = Text where 1 <= it.char_count() <= longest_name

pub data Trophy { name: Name, date: Date, drawing: Leftovers }

// What the shelves say about a trophy. The latest arrival has the highest number.
pub data Plaque { name: Name, date: Date, tally: Tally, arrival: Size }
pub Plaque is Json { is_saved = true }

// What's engraved when someone asks for this name.
pub fn engraved(typed: Str) -> Name {
  var name = ""
  for character in unicode.trim(typed).chars {
    if name.char_count() == longest_name { break }
    name.push_char(character)
  }

  Name.of(unicode.trim(name)) else usual_name
}

// A trophy is stored as two lines, so that the shelves can be listed without reading the drawings.
pub fn Trophy.stored(self, arrival: Size) -> Text {
  plaque = Plaque { name: @name, date: @date, tally: @drawing.tally, arrival }
  "{json.encode(plaque)}\n{json.encode(@drawing)}"
}

// The first line is always within this many bytes.
pub const plaque_bytes = 1024

pub fn plaque_in(stored: [u8]) -> Plaque? {
  (first_line, _) = stored.cut('\n')
  json.try_decode<Plaque>(try first_line.utf8())
}

pub fn drawing_in(stored: Str) -> Leftovers? {
  (_, second_line) = stored.cut('\n')
  json.try_decode<Leftovers>(try second_line)
}
