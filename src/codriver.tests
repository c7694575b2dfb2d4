import ./car { gear_speed }
import ./road { Road, RoadNumber }

fn reading(notes: [Note], timing: Timing = :usual) -> CoDriver {
  var book = Notebook()
  for note in notes { book.write(note) }
  CoDriver(book, timing)
}

// Drives at a steady speed, and returns each call with the place where it was made.
fn calls(take codriver: CoDriver, speed: Kmh) -> List<(Int, List<Note>)> {
  var made = List<(Int, List<Note>)>()
  for at in 0..3000 {
    notes = codriver.call(at, speed)
    if not notes.is_empty() { made.push((at, notes)) }
  }

  made
}

const left = Note { at: 500, hazard: :bend(:left, 3) }

test "a call comes earlier at a higher speed" {
  expect calls(reading([left]), 45) == [(442, [left])]
  expect calls(reading([left]), 150) == [(303, [left])]
}

test "close bends are called together, and others apart" {
  close = Note { at: 635, hazard: :bend(:right, 1) }
  apart = Note { at: 636, hazard: :bend(:right, 1) }
  expect calls(reading([close, left]), 45) == [(442, [left, close])]
  expect calls(reading([apart, left]), 45) == [(442, [left]), (578, [apart])]
}

// How far off a lone note is called in each gear.
fn leads_by_gear(timing: Timing) -> List<Int> {
  List.filled_by(6, i => left.at - calls(reading([left], timing), gear_speed(i + 1))[0].0)
}

test "an early call is a third further off, and a late one a third nearer if there's room to stop" {
  expect leads_by_gear(:usual) == [58, 82, 107, 133, 161, 197]
  expect leads_by_gear(:early) == [77, 109, 142, 177, 214, 262]
  expect leads_by_gear(:late) == [39, 55, 72, 92, 120, 160]
}

test "notes that are called together have the timing of the first" {
  close = Note { at: 635, hazard: :crest }
  expect calls(reading([close, left], :late), 45) == [(461, [left, close])]
  expect calls(reading([close, left], :early), 45) == [(423, [left, close])]
}

test "an empty notebook is never called" { expect calls(reading([]), 150).is_empty() }

test "slowing down doesn't repeat a call" {
  var codriver = reading([left])
  expect codriver.call(320, 150) == [left]
  expect codriver.call(330, 20).is_empty() and codriver.call(490, 20).is_empty()
}

test "bends with only a short link between them are called together" (number: RoadNumber) {
  bends = Road(number).features.filter(each => each.hazard is :bend(_, _))
  notes = bends.map(bend => Note { at: bend.at, hazard: bend.hazard })
  for i in 1..bends.size {
    expect is_linked(notes, i) == (bends[i].at - bends[i - 1].end < 50)
  }
}
