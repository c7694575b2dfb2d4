import ./pilot
import ./road { RoadNumber, Severity }

fn faults(road: Road, race: Race) -> List<Fault> {
  findings(road, race).filter_map(each => each.fault)
}

type Slip = leave_out(u8) | misjudge(u8, Severity)

fn notes_with(road: Road, slips: [Slip]) -> Notebook {
  var book = pilot.true_notes(road)
  for slip in slips {
    match slip {
      :leave_out(pick) => {
        feature = road.features[Int(pick) % road.features.size]
        book.erase(feature.at, feature.hazard.kind())
      }
      :misjudge(pick, severity) => {
        feature = road.features[Int(pick) % road.features.size]
        :bend(side, _) = feature.hazard else continue
        book.write(Note { at: feature.at, hazard: :bend(side, severity) })
      }
    }
  }

  book
}

test "a driver who does what the notes say is never blamed" (
  number: RoadNumber,
  slips: List<Slip>,
) {
  road = Road(number)
  race = pilot.drive(road, notes_with(road, slips))
  expect faults(road, race).size == race.incidents.size
  expect faults(road, race).filter(fault => fault.blame.is_driving) == []
}

test "true notes are never blamed, however wild the driving" (number: RoadNumber) {
  road = Road(number)
  race = pilot.drive(road, pilot.true_notes(road), daring: each(1, 2, 5))
  expect not faults(road, race).is_empty() and faults(road, race).size == race.incidents.size
  expect faults(road, race).filter(fault => fault.blame.is_notes) == []
  expect findings(road, race).all(finding => not finding.has_bad_note())
}

test "each kind of bad note is told apart, even if the car got away with it" {
  road = Road(7)
  var book = pilot.true_notes(road)
  bends = road.features.filter(each => each.hazard is :bend(_, 3))
  for (index, severity) in [(0, 2), (1, 4)] {
    :bend(side, _) = bends[index].hazard else panic("not a bend")
    book.write(Note { at: bends[index].at, hazard: :bend(side, severity) })
  }

  book.write(Note { at: 5, hazard: :crest })
  book.erase(road.features[0].at, :gravel)
  bad = findings(road, pilot.drive(road, book, daring: -5)).filter(each => each.has_bad_note())
  expect bad.filter_map(each => each.verdict()) == [:nothing_there, :missing, :too_slow, :too_fast]
  expect bad.all(each => each.fault is none)
}

test "sliding off on gravel that wasn't flagged is the notes' fault" {
  road = Road(7)
  var book = pilot.true_notes(road)
  book.erase(road.features[0].at, :gravel)
  found = findings(road, pilot.drive(road, book))
  expect found[0].verdict() == :missing
  expect found[1].verdict() == :good and found[1].fault?.blame == :misled
}

test "leaving a straight is a driving mistake, whatever the notes" {
  road = Road(7)
  var race = Race(Notebook())
  while race.car.footing is :rolling {
    race.car.gear = 1
    race.car.steer(:left)
    race.advance(road)
  }

  expect faults(road, race) == [Fault { mishap: :crashed, blame: :steering }]
}

test "a slide that crosses the road into the next bend belongs to the first" {
  road = Road(12)
  race = pilot.drive(road, notes_with(road, [:leave_out(10), :misjudge(11, 3)]))
  expect faults(road, race).map(fault => fault.blame) == [:no_warning]
}
