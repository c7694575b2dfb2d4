import ./car { Kmh }
import ./codriver { Timing }
import ./erratic { Spells }
import ./novice { Habits, Novice }
import ./pilot
import ./race { Hold }
import ./recce { Tap }
import ./road { RoadNumber, Severity, Side }

fn faults(road: Road, race: Race) -> List<Fault> {
  findings(road, race).filter_map(each => each.fault)
}

// Taps in a row, a few meters apart, of which those that have nothing in reach are kept.
data Strays { at: u16, count: u8, gap: u8, tap: Tap }

type Slip = leave_out(u8) | misjudge(u8, Severity) | stray(Strays)

fn notes_with(road: Road, slips: [Slip]) -> Notebook {
  var book = pilot.true_notes(road)
  for slip in slips {
    match slip {
      :leave_out(pick) => {
        feature = road.features[Int(pick) % road.features.size]
        book.erase(feature.at, feature.hazard.kind())
      }
      :misjudge(pick, severity) => {
        feature = road.features[Int(pick) % road.features.size]
        :bend(side, _) = feature.hazard else continue
        book.write(Note { at: feature.at, hazard: :bend(side, severity) })
      }
      :stray(strays) => for i in 0..=Int(strays.count) % 8 {
        at = (Int(strays.at) + i * (1 + Int(strays.gap) % 15)) % road.length()
        car = recce.parked_at(at)
        note = car.note_for(road, strays.tap)
        if car.target(road, note.hazard.kind()) is none { book.write(note) }
      }
    }
  }

  book
}

test "a driver who does what the notes say is never blamed" (
  number: RoadNumber,
  slips: List<Slip>,
) {
  road = Road(number)
  race = pilot.drive(road, notes_with(road, slips), timing: each(Timing.all))
  expect faults(road, race).size == race.incidents.size
  expect faults(road, race).filter(fault => fault.blame.is_driving) == []
}

// The bends whose notes allow more speed than the road does.
fn badly_noted_bends(road: Road, book: Notebook) -> List<Feature> {
  road.features.filter(bend => {
    :bend(_, actual) = bend.hazard else return false
    some(:bend(_, noted)) = book.find(bend.at, :bend)?.hazard else return true
    noted > actual or road.features.any(patch => {
      patch.hazard is :gravel and patch.end == bend.end and book.find(patch.at, :gravel) is none
    })
  })
}

// Races a novice, and also returns the incidents that came after the benefit of the doubt had run
// out. That lasts for 3 s from a turn for a false bend, and for 2 s from the end of a badly noted
// bend, or of a slide that began there.
fn race_novice(
  road: Road,
  book: Notebook,
  habits: Habits,
  timing: Timing = :usual,
) -> (Race, List<Incident>) {
  bad_bends = badly_noted_bends(road, book)
  var race = Race(book, timing), driver = Novice(habits), late = List<Incident>()
  var is_upset = false, excused_until = 0s
  while not race.is_finished(road) {
    if driver.work_controls(edit race, road) is some(note)
        and not road.features.any(each => each.at == note.at and each.hazard is :bend(_, _)) {
      excused_until = race.time + 3s
    }

    before = race.incidents.last().map(each => (each.at, each.mishap))
    race.advance(road)
    is_upset = bad_bends.any(bend => bend.at <= race.car.at() < bend.end)
      or (is_upset and not race.car.is_settled())
    if is_upset { excused_until = max(excused_until, race.time + 2s) }
    latest = race.incidents.last() else continue
    if before != (latest.at, latest.mishap) and race.time > excused_until { late.push(latest) }
  }

  (race, late)
}

// The lines that blame the driving, other than for the steering in one of those late incidents.
fn unfair_lines(road: Road, race: Race, late: [Incident]) -> List<Finding> {
  allowed = late.map(incident => judge(road, race.codriver.book, incident))
  findings(road, race).filter(line => {
    fault = line.fault else return false
    fault.blame.is_driving and not (fault.blame is :steering and allowed.has(line))
  })
}

test "nor is a novice, whose timing isn't perfect, while they have the benefit of the doubt" (
  number: RoadNumber,
  slips: List<Slip>,
  habits: Habits,
) {
  road = Road(number)
  (race, late) = race_novice(road, notes_with(road, slips), habits, each(Timing.all))
  expect faults(road, race).is_empty() == race.incidents.is_empty()
  expect unfair_lines(road, race, late) == []
}

fn false_bends(at: u16, count: u8, gap: u8, severity: Severity) -> Slip {
  :stray(Strays { at, count, gap, tap: :severity(severity) })
}

test "once the benefit of the doubt has run out, a loose turn is the driver's" {
  (number, slips, habits, blamed_at): (RoadNumber, List<Slip>, Habits, Int) = each(
    // Left off center by false bends, and then late into a fast bend on gravel.
    (96610, [false_bends(5, 5, 14, 4)], Habits { lateness: [200, -171], reaction: 981 }, 138),
    // Left at the edge by them, and then early into a bend on that side.
    (
      88943,
      [false_bends(0, 0, 3, 1), false_bends(467, 6, 4, 3), false_bends(1365, 6, 2, 2)],
      Habits { lateness: [125, -200, 200], reaction: 955 },
      1457,
    ),
    // Out of the ditch just before a hairpin, and then a second late into it.
    (
      95947,
      [:leave_out(20), :leave_out(159), :leave_out(246), false_bends(927, 1, 2, 3)],
      Habits { lateness: [-195, -200, -200], reaction: 1000 },
      1132,
    ),
  )

  road = Road(number)
  (race, late) = race_novice(road, notes_with(road, slips), habits)
  expect blames(road, race).filter(((_, blamed)) => blamed.is_driving) == [(blamed_at, :steering)]
  expect unfair_lines(road, race, late) == []
}

test "true notes are never blamed, however wild the driving" (number: RoadNumber) {
  road = Road(number)
  race = pilot.drive(road, pilot.true_notes(road), daring: each(1, 2, 5))
  expect not faults(road, race).is_empty() and faults(road, race).size == race.incidents.size
  expect faults(road, race).filter(fault => fault.blame.is_notes) == []
  expect findings(road, race).all(finding => not finding.has_bad_note())
}

test "each kind of bad note is told apart, even if the car got away with it" {
  road = Road(7)
  var book = pilot.true_notes(road)
  bends = road.features.filter(each => each.hazard is :bend(_, 3))
  for (index, severity) in [(0, 2), (1, 4)] {
    :bend(side, _) = bends[index].hazard else panic("not a bend")
    book.write(Note { at: bends[index].at, hazard: :bend(side, severity) })
  }

  book.write(Note { at: 5, hazard: :crest })
  book.erase(road.features[0].at, :gravel)
  bad = findings(road, pilot.drive(road, book, daring: -5)).filter(each => each.has_bad_note())
  expect bad.filter_map(each => each.verdict()) == [:nothing_there, :missing, :too_slow, :too_fast]
  expect bad.all(each => each.fault is none)
}

test "sliding off on gravel that wasn't flagged is the notes' fault" {
  road = Road(7)
  var book = pilot.true_notes(road)
  book.erase(road.features[0].at, :gravel)
  found = findings(road, pilot.drive(road, book))
  expect found[0].verdict() == :missing
  expect found[1].verdict() == :good and found[1].fault?.blame == :misled
}

test "leaving a straight is a driving mistake, whatever the notes" {
  road = Road(7)
  var race = Race(Notebook())
  while race.car.footing is :rolling {
    race.car.gear = 1
    race.car.steer(:left)
    race.advance(road)
  }

  expect faults(road, race) == [Fault { mishap: :crashed, blame: :steering }]
}

test "a slide that crosses the road into the next bend belongs to the first" {
  road = Road(12)
  race = pilot.drive(road, notes_with(road, [:leave_out(10), :misjudge(11, 3)]))
  expect faults(road, race).map(fault => fault.blame) == [:no_warning]
}

// Drives as the true notes would say, in `top_gear` at most, until the car has come this far.
fn drive_by_heart(edit race: Race, road: Road, until: Int, top_gear: Gear = 6) {
  truth = pilot.true_notes(road).notes
  while race.car.at() < until {
    pilot.work_controls(edit race, road)
    race.car.gear = min(pilot.gear_for(truth, race, road), top_gear)
    race.advance(road)
  }
}

fn steer_into_ditch(edit race: Race, road: Road, side: Side) {
  while race.car.footing is not :in_ditch(_) {
    race.car.steer(side)
    race.advance(road)
  }
}

fn away_from(bend: Feature) -> Side {
  if bend.hazard is :bend(:left, _) { :right } else { :left }
}

test "steering off the side of a crest is a driving mistake, though it had no note" {
  road = Road(31)
  crest = road.features[1]
  var race = Race(Notebook())
  drive_by_heart(edit race, road, until: crest.at - 10, top_gear: 1)
  steer_into_ditch(edit race, road, each(Side.all))
  expect crest.hazard is :crest and race.incidents.map(each => each.cause.feature) == [crest]
  expect faults(road, race) == [Fault { mishap: :crashed, blame: :steering }]
}

test "a spin after a crest is the notes' fault only if it had no note" {
  road = Road(31)
  crest = road.features[1]
  is_noted = each(false, true)
  var race = Race(if is_noted { pilot.true_notes(road) } else { Notebook() })
  drive_by_heart(edit race, road, until: crest.at - 80)
  race.car.gear = 6
  while race.incidents.is_empty() { race.advance(road) }
  expect faults(road, race)
    == [Fault { mishap: :spun, blame: if is_noted { :too_fast } else { :no_warning } }]
}

test "steering out of a bend that the car was taking is a driving mistake, whatever its note" (
  number: RoadNumber,
  slips: List<Slip>,
  pick: u8,
  top_gear: Gear,
) {
  road = Road(number)
  bend = road.features.filter(each => each.hazard is :bend(_, _))[Int(pick) % 10]
  var race = Race(each(notes_with(road, slips), Notebook()))
  drive_by_heart(edit race, road, until: bend.at + 5, top_gear: top_gear)
  steer_into_ditch(edit race, road, away_from(bend))
  expect faults(road, race) == [Fault { mishap: :crashed, blame: :steering }]
}

test "missing a bend that had no note is the notes' fault even in first gear, as they say when to turn" {
  road = Road(31)
  bend = road.features[0]
  var race = Race(Notebook())
  drive_by_heart(edit race, road, until: bend.at - 1, top_gear: 1)
  while race.car.footing is :rolling { race.advance(road) }
  expect faults(road, race) == [Fault { mishap: :crashed, blame: :no_warning }]
}

test "of two mishaps in one bend, the worse is listed, with its own cause" {
  road = Road(31)
  bend = road.features[0]
  var race = Race(Notebook())
  drive_by_heart(edit race, road, until: bend.at - 1, top_gear: 1)
  while race.incidents.is_empty() { race.advance(road) }
  drive_by_heart(edit race, road, until: bend.end - 25, top_gear: 1)
  expect faults(road, race) == [Fault { mishap: :ran_wide, blame: :no_warning }]
  steer_into_ditch(edit race, road, away_from(bend))
  expect faults(road, race) == [Fault { mishap: :crashed, blame: :steering }]
}

// Where each fault is listed, and what it's blamed on.
fn blames(road: Road, race: Race) -> List<(Int, Blame)> {
  findings(road, race).filter_map(each => each.fault.map(fault => (each.at, fault.blame)))
}

const early_and_slow = Habits { lateness: [-200], reaction: 800 }

test "a car that only reaches the verge after a misjudged bend was still sent there by its note" {
  (number, index, is_still_sliding): (RoadNumber, u8, Bool) = each((8, 9, true), (113, 1, false))
  road = Road(number)
  bend = road.features[Int(index)]
  race = novice.drive(road, notes_with(road, [:misjudge(index, 3)]), early_and_slow)
  expect race.incidents.map(each => each.cause.feature)
    == [if is_still_sliding { bend } else { none }]
  expect race.incidents[0].at > bend.end and blames(road, race) == [(bend.at, :misled)]
}

test "a bad note that leaves the car at the edge is blamed for running wide in the next bend" {
  road = Road(109)
  race = novice.drive(road, notes_with(road, [:misjudge(10, 3)]), early_and_slow)
  expect race.incidents.map(each => each.cause.feature) == [road.features[11]]
  expect blames(road, race) == [(road.features[10].at, :misled)]
}

test "a bad note whose skid spoils the braking is blamed for overshooting the next bend" {
  road = Road(22078)
  habits = Habits { lateness: [-200, 200, 193, -200], reaction: 98 }
  slips: List<Slip> = [:leave_out(1), :leave_out(2), :leave_out(8), :leave_out(10)]
  race = novice.drive(road, notes_with(road, slips), habits)
  expect race.incidents[1].cause.feature == road.features[11] and race.incidents[1].cause.speed > 67
  expect blames(road, race)[1..] == [(road.features[9].at, :misled)]
}

// The blame for a crash in a well noted third-gear bend, just after a bend that had no note.
fn blame_after(at_edge: Bool, skid: Bool, gear: Gear, speed: Kmh, hold: Hold) -> Blame? {
  road = Road(7)
  (first, second) = (road.features[4], road.features[5])
  bend = Passage { feature: first, speed: 65, has_skidded: skid }
  incident = Incident {
    at: second.at,
    mishap: :crashed,
    cause: Passage { feature: second, speed, gear, hold },
    lead_up: LeadUp { bend, ended: 0s, is_at_edge: at_edge },
  }

  judge(road, notes_with(road, [:leave_out(4)]), incident).fault?.blame
}

// The bend before excuses only what it could have caused.
test blame_after {
  true, false, 3, 85, :not_holding => some(:no_warning)
  false, true, 3, 85, :not_holding => some(:steering)
  true, true, 3, 85, :steered_out  => some(:steering)
  false, true, 3, 95, :not_holding => some(:no_warning)
  true, false, 3, 95, :not_holding => some(:too_fast)
  true, true, 4, 95, :not_holding  => some(:too_fast)
}

test "steering off the straight after a bend that had no note is still a driving mistake" {
  road = Road(31)
  var race = Race(Notebook())
  drive_by_heart(edit race, road, until: road.features[0].end, top_gear: 1)
  steer_into_ditch(edit race, road, each(Side.all))
  expect faults(road, race) == [Fault { mishap: :crashed, blame: :steering }]
}

// Bends to the left that aren't there, every 10 m from this far down the first straight.
fn with_false_bends(road: Road, from: Int, count: Int) -> Notebook {
  var book = pilot.true_notes(road)
  for i in 0..count {
    book.write(Note { at: from + i * 10, hazard: :bend(:left, 1) })
  }

  book
}

test "turning off the road for bends that aren't there is the fault of their notes" {
  road = Road(31)
  race = novice.drive(road, with_false_bends(road, from: 30, count: 4), Habits { reaction: 1000 })
  expect blames(road, race) == [(60, :false_bend)]
}

// In first gear, three taps put the car near the edge of a straight, and a fourth takes it over.
fn tap_at(edit race: Race, road: Road, places: [Int], side: Side) {
  race.car.gear = 1
  for at in places {
    while race.car.at() < at { race.advance(road) }
    race.car.steer(side)
  }

  for _ in 0..50 { race.advance(road) }
}

test "a bend that isn't there excuses only a turn that was made its way, and at its place" {
  road = Road(31)
  (turns_at, side): (Int, Side) =
    each((34, :left), (35, :left), (80, :left), (81, :left), (50, :right))
  var race = Race(with_false_bends(road, from: 50, count: 1))
  tap_at(edit race, road, [5, 14, 23, turns_at], side)
  is_as_noted = side is :left and 35 <= turns_at <= 80
  expect faults(road, race).map(fault => fault.blame)
    == [if is_as_noted { :false_bend } else { :steering }]
}

test "bends that aren't there are also blamed for leaving the car at the edge for a real one" {
  road = Road(82996)
  var book = pilot.true_notes(road)
  for (at, severity) in [(1833, 2), (1844, 2), (1869, 6), (1892, 6)] {
    book.write(Note { at, hazard: :bend(:right, severity) })
  }

  book.write(Note { at: 1872, hazard: :crest })
  race = novice.drive(road, book, Habits { lateness: [200, -200, -70, 200], reaction: 916 })
  expect race.incidents.map(each => each.cause.feature?.at) == [none, 1968]
  expect blames(road, race) == [(1892, :false_bend)]
}

test "a bend that isn't there is no excuse once there's been time to get back from the edge" {
  road = Road(31)
  (last_turn, expected): (Int, Blame) = each((55, :false_bend), (62, :steering))
  var race = Race(with_false_bends(road, from: 23, count: 1))
  tap_at(edit race, road, [5, 14, 23, last_turn], :left)
  expect faults(road, race).map(fault => fault.blame) == [expected]
}

test "speeding up on a crest is judged by the highest speed and gear there" {
  road = Road(31)
  crest = road.features[1]
  var race = Race(pilot.true_notes(road))
  drive_by_heart(edit race, road, until: crest.at + 2)
  race.car.gear = 5
  while race.incidents.is_empty() { race.advance(road) }
  expect race.incidents[0].cause.gear == 5 and blames(road, race) == [(crest.at, :too_fast)]
}

test "a wrong turn of the wheel isn't steering out, if a bend with no note was already being missed" {
  road = Road(31)
  bend = road.features[0]
  var race = Race(Notebook())
  drive_by_heart(edit race, road, until: bend.at - 1)
  while race.car.at() < bend.at + 14 { race.advance(road) }
  race.car.steer(:left)
  race.advance(road)
  expect not race.car.is_skidding and race.incidents.is_empty()
  steer_into_ditch(edit race, road, :right)
  expect faults(road, race) == [Fault { mishap: :crashed, blame: :no_warning }]
}

test "a turn for a false bend is no excuse once the car has settled, clear of the edge" {
  road = Road(31)
  var race = Race(with_false_bends(road, from: 0, count: 1))
  tap_at(edit race, road, [28], :left)
  steer_into_ditch(edit race, road, :left)
  expect faults(road, race) == [Fault { mishap: :crashed, blame: :steering }]
}

test "a crash long after a bad note left the car on the verge is judged where it happened" {
  road = Road(0)
  (unnoted, noted) = (road.features[0], road.features[1])
  var race = Race(notes_with(road, [:leave_out(0)]))
  while race.car.at() < unnoted.at + 30 { race.advance(road) }
  drive_by_heart(edit race, road, until: unnoted.end - 1)
  while race.car.footing is :rolling { race.advance(road) }
  expect noted.at < race.car.at() < noted.end
  expect blames(road, race) == [(unnoted.at, :no_warning), (noted.at, :steering)]
}

test "a driver who strayed onto the verge long before isn't blamed for a bend that had no note" {
  road = Road(31)
  var race = Race(Notebook())
  tap_at(edit race, road, [5, 14, 23, 34], :left)
  while race.car.footing is :rolling { race.advance(road) }
  expect blames(road, race) == [(36, :steering), (road.features[0].at, :no_warning)]
}

// The last place on the road that a line of the results is about.
fn reach_of(finding: Finding) -> Int {
  finding.feature?.end else if finding.note is none { finding.at } else { finding.at + 30 }
}

test "however it's driven, nothing from before five quiet seconds is blamed for a mishap" (
  number: RoadNumber,
  slips: List<Slip>,
  spells: Spells,
) {
  road = Road(number)
  book = notes_with(road, slips)
  var race = Race(book), quiet_ticks = 0, quiet_from = 0, cutoff = 0
  while not race.is_finished(road) {
    _ = erratic.work_controls(edit race, road, spells)
    before = race.incidents.last().map(each => (each.at, each.mishap))
    race.advance(road)
    if race.car.footing is :rolling and not race.car.is_skidding and race.car.drift.abs() < 0.4 {
      quiet_ticks += 1
      if quiet_ticks >= 250 { cutoff = quiet_from }
    } else {
      (quiet_ticks, quiet_from) = (0, race.car.at())
    }

    latest = race.incidents.last() else continue
    if race.car.footing is :in_ditch(_) { expect latest.mishap is :crashed }
    if before != (latest.at, latest.mishap) { expect reach_of(judge(road, book, latest)) >= cutoff }
  }
}

test "the driver isn't blamed for the last few centimeters of a bad note's slide" {
  road = Road(34462)
  var book = pilot.true_notes(road)
  book.erase(150, :gravel)
  book.erase(272, :bend)
  book.write(Note { at: 392, hazard: :bend(:right, 6) })
  race = novice.drive(road, book, Habits { lateness: [-200, 200, 200], reaction: 668 })
  expect blames(road, race) == [(160, :misled), (392, :false_bend)]
}

test "a spin at a crest with no note is the notes' fault, though the car had just run wide" {
  road = Road(31)
  crest = road.features[1]
  var race = Race(Notebook())
  drive_by_heart(edit race, road, until: crest.at - 110)
  race.car.gear = 6
  while race.car.at() < crest.at + 60 {
    if race.car.at() >= crest.at - 80 and race.car.offset > -3.5 { race.car.steer(:left) }
    race.advance(road)
  }

  expect faults(road, race)
    == [Fault { mishap: :ran_wide, blame: :steering }, Fault { mishap: :spun, blame: :no_warning }]
}

test "however it's driven, each spin is listed at its crest, and is the notes' if that had none" (
  number: RoadNumber,
  spells: Spells,
) {
  road = Road(number)
  is_noted = each(false, true)
  var race = Race(if is_noted { pilot.true_notes(road) } else { Notebook() })
  var jumped = List<Feature>()
  for crest in road.features.filter(each => each.hazard is :crest) {
    drive_by_heart(edit race, road, until: crest.at - 90)
    while race.car.at() < crest.at + 48 {
      _ = erratic.work_controls(edit race, road, spells)
      race.advance(road)
      if race.car.footing is :airborne(_) { jumped.push_unique(crest) }
    }
  }

  // A crash can take a spin's place on its line.
  for finding in findings(road, race) {
    if finding.fault?.mishap == :crashed { continue }
    expect (finding.fault?.mishap == :spun) == jumped.any(crest => finding.feature == crest)
    if finding.fault?.mishap == :spun { expect finding.fault?.blame.is_driving == is_noted }
  }
}

test "a false bend that was left behind long ago is no excuse for steering off after a crash" {
  road = Road(26)
  bend = road.features.first_where(each => each.hazard is :bend(_, _)) else panic("no bend")
  var book = Notebook()
  book.write(Note { at: 20, hazard: :bend(:right, 6) })
  var race = Race(book)
  tap_at(edit race, road, [20], :right)
  while race.car.at() < bend.end { race.advance(road) }
  steer_into_ditch(edit race, road, :right)
  expect faults(road, race).map(fault => fault.blame) == [:no_warning, :steering]
}

test "turning left when the card said right is a driving mistake, though the note was too fast" {
  road = Road(7)
  bend = road.features[5]
  var race = Race(notes_with(road, [:misjudge(5, 4)]))
  while race.car.at() < bend.at - 1 {
    pilot.work_controls(edit race, road)
    race.advance(road)
  }

  steer_into_ditch(edit race, road, :left)
  expect bend.hazard == :bend(:right, 3)
  expect faults(road, race).map(fault => fault.blame.is_driving) == [true]
}

test "not turning for a bend that was called is a driving mistake, whatever its note said" (
  number: RoadNumber,
  pick: u8,
  noted: Severity,
) {
  road = Road(number)
  bend = road.features.filter(each => each.hazard is :bend(_, _))[Int(pick) % 10]
  :bend(side, actual) = bend.hazard else panic("not a bend")
  var book = pilot.true_notes(road)
  book.write(Note { at: bend.at, hazard: :bend(side, noted) })
  var race = Race(book)
  while race.car.at() < bend.at {
    pilot.work_controls(edit race, road)
    race.advance(road)
  }

  is_wrong_way = each(false, true)
  while race.car.footing is :rolling and race.car.at() < bend.end {
    if is_wrong_way { race.car.steer(away_from(bend)) }
    race.advance(road)
  }

  expect blames(road, race).map(((at, blamed)) => (at, blamed.is_driving)) == [(bend.at, true)]
  if noted <= actual { expect not faults(road, race)[0].blame.is_notes }
}
