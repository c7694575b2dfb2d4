test "notes are kept in road order, whatever order they're written in" {
  var book = Notebook()
  book.write(Note { at: 300, hazard: :crest })
  book.write(Note { at: 100, hazard: :bend(:left, 3) })
  book.write(Note { at: 100, hazard: :gravel })
  expect book.notes.map(note => note.hazard) == [:gravel, :bend(:left, 3), :crest]
}

test "a second note for a bend replaces the first" {
  var book = Notebook()
  book.write(Note { at: 100, hazard: :bend(:left, 3) })
  book.write(Note { at: 100, hazard: :bend(:left, 5) })
  expect book.notes == [Note { at: 100, hazard: :bend(:left, 5) }]
  expect book.find(100, :bend) == book.notes[0] and book.find(100, :crest) is none
}

test "erasing a note leaves another in the same place" {
  var book = Notebook()
  book.write(Note { at: 100, hazard: :crest })
  book.write(Note { at: 100, hazard: :gravel })
  book.erase(100, :crest)
  expect book.notes == [Note { at: 100, hazard: :gravel }]
}
