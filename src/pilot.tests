// A test driver, who believes whatever has been called, and steers for a bend on reaching it.
import ./car { Gear, gear_speed }
import ./codriver { Timing }
import ./notes { Note, Notebook }
import ./race { Race }
import ./road { Road, Side }

pub fn true_notes(road: Road) -> Notebook {
  var book = Notebook()
  for feature in road.features { book.write(Note { at: feature.at, hazard: feature.hazard }) }
  book
}

// The highest gear that the calls so far allow. `daring` is how many gears to add to each.
pub fn chosen_gear(race: Race, road: Road, daring: Int = 0) -> Gear {
  gear_for(race.codriver.book.notes[..race.codriver.called], race, road, daring)
}

pub fn gear_for(heard: [Note], race: Race, road: Road, daring: Int = 0) -> Gear {
  var gear = 6
  for note in heard {
    has_gravel = heard.any(other => other.hazard is :gravel and 0 <= note.at - other.at <= 10)
    told = match note.hazard {
      :gravel => 6
      :crest => 4
      :bend(_, severity) => severity - if has_gravel { 1 } else { 0 }
    }

    limit = (told + daring).clamp(1, 6)
    end = road.features.first_where(each => each.at == note.at)?.end else note.at
    braking = (race.car.speed.powi(2) - (F64(gear_speed(limit)) / 3.6).powi(2)) / 18.0
    if F64(note.at) - max(braking, 0.0) - 4.0 <= race.car.distance < F64(end) {
      gear = min(gear, limit)
    }
  }

  gear
}

pub fn chosen_side(race: Race, road: Road) -> Side? {
  back_to_center: Side = if race.car.offset > 0.0 { :left } else { :right }
  road.point_at(race.car.distance).turn()
    else if race.car.offset.abs() > 3.0 { back_to_center } else { none }
}

pub fn work_controls(edit race: Race, road: Road, daring: Int = 0) {
  race.car.gear = chosen_gear(race, road, daring)
  if chosen_side(race, road) is some(side) and race.car.wheel != side { race.car.steer(side) }
}

pub fn drive(road: Road, take book: Notebook, daring: Int = 0, timing: Timing = :usual) -> Race {
  var race = Race(book, timing)
  while not race.is_finished(road) {
    work_controls(edit race, road, daring)
    race.advance(road)
  }

  race
}
