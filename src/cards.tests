import ./codriver { Timing }
import ./notes { Notebook }
import ./pilot
import ./road { Road, RoadNumber, Side }

// The cards, once a car has come this far down the first straight.
fn drawn_at(notes: [Note], at: Int, columns: Int = 80) -> Frame {
  var book = Notebook()
  for note in notes { book.write(note) }
  road = Road(7)
  var race = Race(book), frame = Frame.new((columns, 17))
  while race.car.at() < at { race.advance(road) }
  _ = draw(edit frame, race)
  frame
}

// The words on them, with a slash between rows.
fn cards_at(notes: [Note], at: Int, columns: Int = 80) -> Text {
  text = drawn_at(notes, at, columns).text()
  rows = text.lines().filter(line => line.bytes.any(byte => byte.is_letter()))
  rows.map(row => row.words().list().join(" ")).join(" / ")
}

// The notes that have a card at 80 columns, without the cost of drawing them.
pub fn on_show(race: Race) -> List<Note> {
  deal(race.codriver, race.car.at(), 4).map(card => race.codriver.book.notes[card.index])
}

// Reads the captions off a screen, as notes whose `at` is how far ahead they are.
pub fn read_cards(screen: Str) -> List<Note> {
  found = screen.replace("\n", " ").words().list()
  var notes = List<Note>()
  for i, word in found {
    (hazard, distance): (Hazard, Str) = match word {
      "GRAVEL" => (:gravel, found[i + 1])
      "CREST" => (:crest, found[i + 1])
      "LEFT" => (:bend(:left, number_in(found[i + 1])), found[i + 2])
      "RIGHT" => (:bend(:right, number_in(found[i + 1])), found[i + 2])
      else => continue
    }

    notes.push(Note { at: if distance == "now" { 0 } else { number_in(distance) }, hazard })
  }

  notes
}

pub fn card_names(screen: Str) -> List<Text> {
  read_cards(screen).map(card => words.hazard_name(card.hazard))
}

fn number_in(word: Str) -> Int {
  word.trim_suffix("m").to_int() else panic("{word} isn't a number")
}

fn every_hazard() -> List<Hazard> {
  var hazards: List<Hazard> = [:gravel, :crest]
  for side in Side.all {
    for severity in 1..=6 { hazards.push(:bend(side, severity)) }
  }

  hazards
}

test "a card shows a note as it was written, though the road has no such bend" {
  notes = [Note { at: 60, hazard: :bend(:right, 1) }]
  expect cards_at(notes, 20) == "RIGHT 1 40m"
  expect cards_at(notes, 60) == "RIGHT 1 now"
  expect cards_at(notes, 95) == ""
}

test "a note has no card until it's called, and a close one brings it forward" {
  far = Note { at: 190, hazard: :bend(:left, 4) }
  expect cards_at([far], 10) == ""
  expect cards_at([far, Note { at: 55, hazard: :crest }], 10) == "CREST 45m LEFT 4 180m"
}

test "when cards don't all fit in the top row, it has the next ones ahead" {
  notes = List.filled_by(6, i => Note { at: 10 + i * 10, hazard: :gravel })
  expect cards_at(notes, 25, columns: 40) == "GRAVEL 5m GRAVEL 15m / then GRAVEL 25m GRAVEL 35m"
}

test "a large card's picture says the same as its words, and a small card has only the words" {
  hazards: List<Hazard> = [:bend(:left, 1), :bend(:right, 2), :crest, :gravel, :bend(:left, 3)]
  notes = List.filled_by(5, i => Note { at: 50 + i * 10, hazard: hazards[i] })
  expect drawn_at(notes, 20).text().lines()[1..7].map(line => line.trim()) == [
    "▄█   ▄█          ▀▀█   █▄             ▄▄▄             ▄  ▀ ▄ ▀",
    "█████  █     »    █▀▀ █████    »     ▄█████▄     »    ▄ ▀ ▄  ▀     »",
    "▀█   ▄█▄         █▄▄   █▀          █████████          ▀ ▄ ▀▄ ▄",
    "LEFT 1    30m     RIGHT 2   40m     CREST     50m     GRAVEL    60m",
    "",
    "then  LEFT 3    70m",
  ]
}

test "each severity has its own large digit" {
  expect List.filled_by(3, row => List.filled_by(6, i => large_digit(i + 1)[row]).join(" "))
    == ["▄█  ▀▀█ ▀▀█ █ █ █▀▀ █▀▀", " █  █▀▀  ▀█ █▄█ ▀▀█ █▀█", "▄█▄ █▄▄ ▄▄█   █ ▄▄█ █▄█"]
}

test "after three rows, notes that say the same thing share the nearest one's card" {
  var notes = List.filled_by(40, i => Note { at: 30 + i, hazard: :crest })
  notes.push(Note { at: 120, hazard: :bend(:left, 1) })
  expect cards_at(notes, 20, columns: 40)
    == "CREST 10m CREST 11m / then CREST 12m CREST 13m / then CREST 14m CREST 15m"
      + " / then CREST 16m + LEFT 1 100m"
}

// One call, near the start line, which takes the most cards that there can be at 80 columns.
pub fn longest_call() -> List<Note> {
  var notes = List.filled_by(12, i => Note { at: 30 + i, hazard: :crest })
  for i, hazard in every_hazard() { notes.push(Note { at: 50 + i, hazard }) }
  notes
}

test "the most cards that there can be fit on an 80 by 20 screen" {
  notes = longest_call()
  expect read_cards(drawn_at(notes, 20).text())
    == notes.map(note => Note { at: note.at - 20, hazard: note.hazard })
}

// A key that was held down for some meters.
data Held { at: u16, meters: u8, hazard: Hazard }
type HeldKeys = List<Held> where it.size <= 6

test "whatever is in the notebook, the screen warns of each note while there's room to stop" (
  number: RoadNumber,
  held_keys: HeldKeys,
  columns: u8,
) {
  road = Road(number)
  var book = pilot.true_notes(road)
  for held in held_keys {
    for meter in 0..=Int(held.meters) % 32 {
      book.write(Note { at: Int(held.at) % 400 + meter, hazard: held.hazard })
    }
  }

  var race = Race(book, each(Timing.all))
  while race.car.at() < 400 {
    for _ in 0..10 { race.advance(road) }
    if race.time == 0s { continue }
    var frame = Frame.new((80 + Int(columns) / 2, 17))
    _ = draw(edit frame, race)
    seen = read_cards(frame.text())
    expect frame.runs()[5].is_empty()  // No small card touches a large one.

    room_to_stop = race.car.speed * 1.5 + race.car.speed.powi(2) / 18.0
    for note in book.notes.filter(each => 0.0 <= F64(each.at) - race.car.distance <= room_to_stop) {
      expect seen.any(card => card.hazard == note.hazard and card.at <= note.at - race.car.at())
    }
  }
}
