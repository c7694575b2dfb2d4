import ./pilot
import ./road { RoadNumber, Severity, Side }

fn faults(road: Road, race: Race) -> List<Fault> {
  findings(road, race).filter_map(each => each.fault)
}

type Slip = leave_out(u8) | misjudge(u8, Severity)

fn notes_with(road: Road, slips: [Slip]) -> Notebook {
  var book = pilot.true_notes(road)
  for slip in slips {
    match slip {
      :leave_out(pick) => {
        feature = road.features[Int(pick) % road.features.size]
        book.erase(feature.at, feature.hazard.kind())
      }
      :misjudge(pick, severity) => {
        feature = road.features[Int(pick) % road.features.size]
        :bend(side, _) = feature.hazard else continue
        book.write(Note { at: feature.at, hazard: :bend(side, severity) })
      }
    }
  }

  book
}

test "a driver who does what the notes say is never blamed" (
  number: RoadNumber,
  slips: List<Slip>,
) {
  road = Road(number)
  race = pilot.drive(road, notes_with(road, slips))
  expect faults(road, race).size == race.incidents.size
  expect faults(road, race).filter(fault => fault.blame.is_driving) == []
}

test "true notes are never blamed, however wild the driving" (number: RoadNumber) {
  road = Road(number)
  race = pilot.drive(road, pilot.true_notes(road), daring: each(1, 2, 5))
  expect not faults(road, race).is_empty() and faults(road, race).size == race.incidents.size
  expect faults(road, race).filter(fault => fault.blame.is_notes) == []
  expect findings(road, race).all(finding => not finding.has_bad_note())
}

test "each kind of bad note is told apart, even if the car got away with it" {
  road = Road(7)
  var book = pilot.true_notes(road)
  bends = road.features.filter(each => each.hazard is :bend(_, 3))
  for (index, severity) in [(0, 2), (1, 4)] {
    :bend(side, _) = bends[index].hazard else panic("not a bend")
    book.write(Note { at: bends[index].at, hazard: :bend(side, severity) })
  }

  book.write(Note { at: 5, hazard: :crest })
  book.erase(road.features[0].at, :gravel)
  bad = findings(road, pilot.drive(road, book, daring: -5)).filter(each => each.has_bad_note())
  expect bad.filter_map(each => each.verdict()) == [:nothing_there, :missing, :too_slow, :too_fast]
  expect bad.all(each => each.fault is none)
}

test "sliding off on gravel that wasn't flagged is the notes' fault" {
  road = Road(7)
  var book = pilot.true_notes(road)
  book.erase(road.features[0].at, :gravel)
  found = findings(road, pilot.drive(road, book))
  expect found[0].verdict() == :missing
  expect found[1].verdict() == :good and found[1].fault?.blame == :misled
}

test "leaving a straight is a driving mistake, whatever the notes" {
  road = Road(7)
  var race = Race(Notebook())
  while race.car.footing is :rolling {
    race.car.gear = 1
    race.car.steer(:left)
    race.advance(road)
  }

  expect faults(road, race) == [Fault { mishap: :crashed, blame: :steering }]
}

test "a slide that crosses the road into the next bend belongs to the first" {
  road = Road(12)
  race = pilot.drive(road, notes_with(road, [:leave_out(10), :misjudge(11, 3)]))
  expect faults(road, race).map(fault => fault.blame) == [:no_warning]
}

// Drives as the true notes would say, in `top_gear` at most, until the car has come this far.
fn drive_by_heart(edit race: Race, road: Road, until: Int, top_gear: Gear = 6) {
  truth = pilot.true_notes(road).notes
  while race.car.at() < until {
    pilot.work_controls(edit race, road)
    race.car.gear = min(pilot.gear_for(truth, race, road), top_gear)
    race.advance(road)
  }
}

fn steer_into_ditch(edit race: Race, road: Road, side: Side) {
  while race.car.footing is not :in_ditch(_) {
    race.car.steer(side)
    race.advance(road)
  }
}

fn away_from(bend: Feature) -> Side {
  if bend.hazard is :bend(:left, _) { :right } else { :left }
}

test "steering off the side of a crest is a driving mistake, though it had no note" {
  road = Road(31)
  crest = road.features[1]
  var race = Race(Notebook())
  drive_by_heart(edit race, road, until: crest.at - 10, top_gear: 1)
  steer_into_ditch(edit race, road, each(Side.all))
  expect crest.hazard is :crest and race.incidents.map(each => each.cause.feature) == [crest]
  expect faults(road, race) == [Fault { mishap: :crashed, blame: :steering }]
}

test "a spin after a crest is the notes' fault only if it had no note" {
  road = Road(31)
  crest = road.features[1]
  is_noted = each(false, true)
  var race = Race(if is_noted { pilot.true_notes(road) } else { Notebook() })
  drive_by_heart(edit race, road, until: crest.at - 80)
  race.car.gear = 6
  while race.incidents.is_empty() { race.advance(road) }
  expect faults(road, race)
    == [Fault { mishap: :spun, blame: if is_noted { :too_fast } else { :no_warning } }]
}

test "steering out of a bend that the car was taking is a driving mistake, whatever its note" (
  number: RoadNumber,
  slips: List<Slip>,
  pick: u8,
  top_gear: Gear,
) {
  road = Road(number)
  bend = road.features.filter(each => each.hazard is :bend(_, _))[Int(pick) % 10]
  var race = Race(each(notes_with(road, slips), Notebook()))
  drive_by_heart(edit race, road, until: bend.at + 5, top_gear: top_gear)
  steer_into_ditch(edit race, road, away_from(bend))
  expect faults(road, race) == [Fault { mishap: :crashed, blame: :steering }]
}

test "missing a bend that had no note is the notes' fault even in first gear, as they say when to turn" {
  road = Road(31)
  bend = road.features[0]
  var race = Race(Notebook())
  drive_by_heart(edit race, road, until: bend.at - 1, top_gear: 1)
  while race.car.footing is :rolling { race.advance(road) }
  expect faults(road, race) == [Fault { mishap: :crashed, blame: :no_warning }]
}

test "of two mishaps in one bend, the worse is listed, with its own cause" {
  road = Road(31)
  bend = road.features[0]
  var race = Race(Notebook())
  drive_by_heart(edit race, road, until: bend.at - 1, top_gear: 1)
  while race.incidents.is_empty() { race.advance(road) }
  drive_by_heart(edit race, road, until: bend.end - 25, top_gear: 1)
  expect faults(road, race) == [Fault { mishap: :ran_wide, blame: :no_warning }]
  steer_into_ditch(edit race, road, away_from(bend))
  expect faults(road, race) == [Fault { mishap: :crashed, blame: :steering }]
}
