import ./set_piece { SetPiece }

expect engraved(" cat 2 ") == "cat 2"
expect engraved(each("", "   ", "\u{a0}\u{3000}")) == "Your Turn, My Turn"
expect engraved("ɔ".repeat(32)) == "ɔ".repeat(32)
expect engraved("  " + "ɔ".repeat(33)) == "ɔ".repeat(32)
expect engraved("a".repeat(31) + " b") == "a".repeat(31)

test "a name that has been engraved is engraved the same again" (typed: Text) {
  expect engraved(engraved(typed)) == engraved(typed)
}

test "a stored trophy gives back its drawing, and its first bytes give its plaque" {
  name = engraved(each("Rose", "two\nlines", "\u{1}".repeat(32), "🏆".repeat(32)))
  date = Date.of(2027, 1, 8) else panic("that's a date")
  drawing = Leftovers(SetPiece.rose.picture())
  stored = Trophy { name, date, drawing }.stored(7)
  expect drawing_in(stored) == drawing
  expect plaque_in(stored.bytes[..plaque_bytes])
    == Plaque { name, date, tally: drawing.tally, arrival: 7 }
  expect drawing_in(stored.first_bytes(stored.size - 1)) is none
}

expect plaque_in("soup") is none and drawing_in("soup") is none
