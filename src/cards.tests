import ./notes { Note, Notebook }
import ./road { Road }

// The words on the cards, once a car has come this far down the first straight.
fn cards_at(notes: [Note], at: Int, columns: Int = 80) -> Text {
  var book = Notebook()
  for note in notes { book.write(note) }
  road = Road(7)
  var race = Race(book), frame = Frame.new((columns, 5))
  while race.car.at() < at { race.advance(road) }
  draw(edit frame, race)
  frame.text().lines().last_items(1).join("").words().list().join(" ")
}

test "a card shows a note as it was written, though the road has no such bend" {
  notes = [Note { at: 60, hazard: :bend(:right, 1) }]
  expect cards_at(notes, 20) == "RIGHT 1 40m"
  expect cards_at(notes, 60) == "RIGHT 1 now"
  expect cards_at(notes, 95) == ""
}

test "a note has no card until it's called, and a close one brings it forward" {
  far = Note { at: 190, hazard: :bend(:left, 4) }
  expect cards_at([far], 10) == ""
  expect cards_at([far, Note { at: 55, hazard: :crest }], 10) == "CREST 45m LEFT 4 180m"
}

test "when cards don't all fit, the next ones ahead are shown" {
  notes = List.filled_by(6, i => Note { at: 10 + i * 10, hazard: :gravel })
  expect cards_at(notes, 25, columns: 40) == "GRAVEL 5m GRAVEL 15m"
}
