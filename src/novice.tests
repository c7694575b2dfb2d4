// A second test driver, who is more like a player than the pilot is. They know only the cards that
// have been on the screen, tap the wheel for every bend that's called, and have imperfect timing.
import ./car { tick }
import ./cards
import ./codriver { Timing }
import ./notes { Note, Notebook }
import ./pilot
import ./race { Race }
import ./road { Road, Side }

// How late each tap for a called bend is, in milliseconds. A negative one is early.
pub type Lateness = Int where -200 <= it <= 200

// How long it takes to notice a bend that wasn't called, or the edge of the road, in milliseconds.
pub type Reaction = Int where 0 <= it <= 1000

// The taps take each lateness in turn.
pub data Habits { lateness: List<Lateness> = [], reaction: Reaction = 300 }

pub type Novice {
  habits: Habits,
  seen: List<Note> = [],
  taps: Size = 0,
  to_tap: List<Note> = [],
  astray_for: Duration = 0s,
}

pub fn Novice.new(habits: Habits) -> Novice { Novice { habits } }

pub fn drive(road: Road, take book: Notebook, habits: Habits, timing: Timing = :usual) -> Race {
  var race = Race(book, timing), novice = Novice(habits)
  while not race.is_finished(road) {
    _ = novice.work_controls(edit race, road)
    race.advance(road)
  }

  race
}

// Returns the note that the wheel was tapped for, if there was one.
pub fn Novice.work_controls(edit self, edit race: Race, road: Road) -> Note? {
  @read_cards(race)
  race.car.gear = pilot.gear_for(@seen, race, road)
  tapped = @tap_for_calls(edit race)
  @steer_by_sight(edit race, road)
  tapped
}

fn Novice.read_cards(edit self, race: Race) {
  @seen.retain(note => note.at + 150 > race.car.at())
  for note in cards.on_show(race) {
    if @seen.has(note) { continue }
    @seen.push(note)
    if note.hazard is :bend(_, _) { @to_tap.push(note) }
  }
}

fn Novice.tap_for_calls(edit self, edit race: Race) -> Note? {
  lateness = @habits.lateness.get(@taps % max(@habits.lateness.size, 1)) else 0
  reached = race.car.distance - race.car.speed * F64(lateness) / 1000.0
  due = @to_tap.remove(try @to_tap.find_where(note => F64(note.at) <= reached))
  if due.hazard is :bend(side, _) { race.car.steer(side) }
  @taps += 1
  due
}

fn Novice.steer_by_sight(edit self, edit race: Race, road: Road) {
  if pilot.chosen_side(race, road) is some(side) and race.car.wheel != side {
    @astray_for += tick
    if @astray_for.ms() > @habits.reaction and not @would_defy_call(race, road, side) {
      race.car.steer(side)
    }
  } else {
    @astray_for = 0s
  }
}

// Steering for the middle of the road waits if a card is about to say to turn the other way.
fn Novice.would_defy_call(self, race: Race, road: Road, side: Side) -> Bool {
  if road.point_at(race.car.distance).turn() is not none { return false }
  @seen.any(note => {
    is_imminent = 0.0 <= F64(note.at) - race.car.distance < race.car.speed * 0.6
    is_imminent and note.hazard is :bend(called, _) and called != side
  })
}
