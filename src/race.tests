import ./car { Gear }
import ./codriver { Timing, lead_distance }
import ./erratic { Spells }
import ./notes { Note }
import ./novice { Habits }
import ./pilot
import ./road { RoadNumber, Side }

test "with true notes, every road can be driven cleanly" (number: RoadNumber) {
  road = Road(number)
  race = pilot.drive(road, pilot.true_notes(road), timing: each(Timing.all))
  expect race.incidents.is_empty() and 60s < race.time < 100s
}

test "with true notes, a novice gets down every road cleanly by the cards alone" (
  number: RoadNumber,
  habits: Habits,
) {
  road = Road(number)
  expect novice.drive(road, pilot.true_notes(road), habits, each(Timing.all)).incidents == []
}

test "a race with no notes is slower, and has crashes" (number: RoadNumber) {
  road = Road(number)
  race = pilot.drive(road, Notebook())
  expect race.time > pilot.drive(road, pilot.true_notes(road)).time
  expect race.incidents.any(incident => incident.mishap is :crashed)
}

// The last two roads are unusually kind to a car that goes flat out.
test "true notes save time on each of these roads, and over 5 s on average" {
  var saved = 0s
  numbers: List<RoadNumber> = [1, 2, 3, 4, 37678, 895209829031414]
  for number in numbers {
    road = Road(number)
    gap = pilot.drive(road, Notebook()).time - pilot.drive(road, pilot.true_notes(road)).time
    expect gap > 0s
    saved += gap
  }

  expect saved / numbers.size > 5s
}

test "the same driving gives the same race" {
  expect pilot.drive(Road(7), Notebook()) == pilot.drive(Road(7), Notebook())
}

test "the car and the clock wait for the countdown, and stop at the finish" {
  road = Road(7)
  var race = Race(Notebook())
  for _ in 0..150 { race.advance(road) }
  expect race.time == 0s and race.car.distance == 0.0
  race.advance(road)
  expect race.time == tick and race.car.distance > 0.0

  finished = pilot.drive(road, Notebook())
  var later = copy finished
  later.advance(road)
  expect later == finished
}

test "a crash is one incident, at the bend that caused it" {
  road = Road(7)
  hairpin = road.features.first_where(each => each.hazard is :bend(_, 1)) else panic("no hairpin")
  var book = pilot.true_notes(road)
  book.erase(hairpin.at, :bend)
  expect pilot.drive(road, book).incidents.map(each => (each.mishap, each.cause.feature))
    == [(:crashed, hairpin)]
}

test "a bend is the lead-up to whatever follows it for two seconds, and no longer" {
  road = Road(31)
  bend = road.features[0]
  var race = Race(pilot.true_notes(road)), ticks = 0
  while race.car.at() < road.features[1].at {
    pilot.work_controls(edit race, road)
    race.advance(road)
    lead_up = race.lead_up else continue
    expect lead_up.bend.feature == bend and not (lead_up.is_at_edge or lead_up.bend.has_skidded)
    ticks += 1
  }

  expect ticks == 101
}

test "turning the other way is only steering out of a bend until its end" {
  road = Road(31)
  bend = road.features[0]
  (at, expected): (Int, Hold) = each((bend.end - 1, :steered_out), (bend.end, :holding))
  var race = Race(pilot.true_notes(road))
  while race.car.at() < at {
    pilot.work_controls(edit race, road)
    race.advance(road)
  }

  race.car.steer(:right)
  race.follow_hold()
  expect race.passage.feature == bend and race.passage.hold == expected
}

test "a turn is missed 0.3 s into its bend, until the wheel is turned that way" {
  road = Road(31)
  bend = road.features[0]
  (meters, expected): (Int, Hold) = each((8, :yet_to_turn), (9, :missed_turn))
  var race = Race(Notebook())
  race.car.gear = 4  // which goes 8.75 m in that time
  while race.car.at() < bend.at + meters { race.advance(road) }
  expect race.passage.hold == expected
  race.car.steer(:left)
  race.advance(road)
  expect race.passage.hold is :not_holding | :holding
}

test "the gear that a bend is entered in counts, even if it's changed at once" {
  road = Road(31)
  var race = Race(Notebook())
  while race.passage.feature is none { race.advance(road) }
  race.car.gear = 1
  race.advance(road)
  expect race.passage.gear == 6
}

type Control = shift(Gear) | steer(Side) | nothing

test "however it's driven, the car finishes, and each note is called before it's reached" (
  number: RoadNumber,
  controls: List<Control>,
  ticks_between: u8,
) {
  road = Road(number)
  timing = each(Timing.all)
  var race = Race(pilot.true_notes(road), timing), ticks = 0
  period = Int(ticks_between) + 1
  while not race.is_finished(road) {
    if ticks % period == 0 and not controls.is_empty() {
      match controls[ticks / period % controls.size] {
        :shift(gear) => race.car.gear = gear
        :steer(side) => race.car.steer(side)
        :nothing => {}
      }
    }

    race.advance(road)
    ticks += 1
    expect race.time < 30m
    if race.codriver.book.notes.get(race.codriver.called) is some(next) {
      expect next.at > race.car.at() + lead_distance(race.car.kmh(), timing)
    }
  }
}

test "however it's driven, each turn on record is a key that was just pressed, toward the edge" (
  number: RoadNumber,
  spells: Spells,
) {
  road = Road(number)
  var race = Race(Notebook()), pressed = Map<(Int, Side), Duration>()
  while not race.is_finished(road) {
    if erratic.work_controls(edit race, road, spells) is some(side) {
      pressed[(race.car.at(), side)] = race.time
    }

    (time, offset) = (race.time, race.car.offset)
    race.advance(road)
    for turn in race.outward_turns.filter(each => each.time == time) {
      expect pressed.get((turn.at, turn.side)) is some(then) and time <= then + 600ms
      expect turn.side.sign * offset > 0.0
    }
  }
}
