import ./notes { Note }

pub fn crest_at(at: Size) -> Progress {
  var book = Notebook()
  book.write(Note { at, hazard: :crest })
  Progress { book }
}

pub fn damaged(number: RoadNumber) -> Obstacles { Map.of_pairs([(number, Obstacle.damaged)]) }

// Each pair is a road, and the place of its one note.
fn roads_of(crests: [(RoadNumber, Size)]) -> Roads {
  Map.of(crests, ((number, at)) => (number, Frozen.of(crest_at(at))))
}

test "a road is due to be saved once for each change, and not for being looked at" {
  var logbook = Logbook()
  logbook.load(roads_of([(7, 70), (8, 80)]), Map())
  logbook.put(7, crest_at(70))
  logbook.put(9, Progress {})
  expect logbook.take_changes().is_empty()
  logbook.put(8, crest_at(81))
  expect logbook.take_changes() == roads_of([(8, 81)])
  expect logbook.take_changes().is_empty()
}

test "saves that turn up late are taken in, and never replaced by a road that was played without" {
  var logbook = Logbook()
  for number in 1..=4 { logbook.put(number, crest_at(10)) }
  logbook.forget(5)
  logbook.load(roads_of([(1, 10), (2, 20), (5, 50)]), damaged(3))
  expect logbook.roads == roads_of([(1, 10), (2, 10), (3, 10), (4, 10), (5, 50)])
  expect logbook.held_back() == [(2, :changed_outside), (3, :damaged)]
    and logbook.obstacles.size == 2
  expect logbook.take_changes() == roads_of([(4, 10)])
}
