// One timed run: the car, the calls that it's given, and a record of what went wrong.
import ./car { Car, Gear, Kmh, Mishap, tick }
import ./codriver { CoDriver, Timing, lead_distance, room_to_spare }
import ./ghost { Ghost }
import ./notes { Notebook }
import ./road { Feature, Road, Side }

const countdown_time = 3s

// How long a driver needs to get over a bend that has upset the car.
const recovery_time = 2s

// A turn on a straight moves the car for about a second, and the recovery starts after that.
const turn_recovery_time = recovery_time + 1s

// How late a turn into a bend can be, in seconds, before it has been missed.
const latest_turn = 0.3

// How the driver has steered in a bend. The first two last until the wheel is turned its way. One
// who was holding it, and turned the wheel the other way, has steered out of it.
pub type Hold = yet_to_turn | missed_turn | not_holding | holding | steered_out

// A bend or a crest, or none for a straight, and the car's highest speed and gear there.
pub data Passage {
  feature: Feature? = none,
  speed: Kmh = 0,
  gear: Gear = 1,
  hold: Hold = :yet_to_turn,
  has_skidded: Bool = false,
}

// A bend that's only just over, and whether the car has been at the edge of the road ever since.
pub data LeadUp { bend: Passage, ended: Duration, is_at_edge: Bool = true }

// A press of a steering key.
pub data Turn { at: Size, side: Side, time: Duration }

// The worst that came of trouble which started in one passage.
pub data Incident {
  at: Size,
  mishap: Mishap,
  cause: Passage,
  lead_up: LeadUp? = none,
  outward_turns: List<Turn> = [],  // those that had just taken the car to the edge of the road
}

// Where in the notebook a call started, and when it was made.
pub data Call { first: Size = 0, time: Duration = 0s }

pub type Race {
  pub car: Car = Car(),
  pub readonly codriver: CoDriver,
  pub readonly countdown: Duration = countdown_time,
  pub readonly time: Duration = 0s,
  pub readonly incidents: List<Incident> = [],
  pub readonly trail: Ghost = Ghost(),
  pub readonly latest_call: Call = Call {},
  passage: Passage = Passage {},
  lead_up: LeadUp? = none,
  outward_turns: List<Turn> = [],
  is_in_trouble: Bool = false,
  is_trouble_recorded: Bool = false,
}
  // The ghost that a race leaves takes exactly the time that was on the clock.
  claim @trail.time() == @time

  // A race keeps the timing that it started with.
  claim every method { @codriver.timing == old @codriver.timing }

pub fn Race.new(take book: Notebook, timing: Timing = :usual) -> Race {
  claim result.codriver.book == book and result.codriver.called == 0
  claim result.codriver.timing == timing

  Race { codriver: CoDriver(book, timing) }
}

pub fn Race.is_finished(self, road: Road) -> Bool { @car.at() >= road.length() }

// Moves the race on by one tick.
pub fn Race.advance(edit self, road: Road) {
  claim @codriver.book == old @codriver.book and @codriver.called >= old @codriver.called

  // Whenever the car moves, each note that's still to be called is further off than it takes to go
  // on for a second and a half, and then to stop at 9 m/s².
  claim if not identical(@car, old @car) {
    every note in @codriver.book.notes[@codriver.called..] {
      room_to_spare(note.at - @car.at(), @car.kmh()) > 0
    }
  }

  // Calls go by the car's own place and speed. None that's due is left, and one that isn't due is
  // only made with the one before it.
  spec book = (old @codriver).book.notes
  spec timing = (old @codriver).timing
  claim if not identical(@car, old @car) {
    every i in @codriver.called..book.size {
      book[i].at > @car.at() + lead_distance(@car.kmh(), timing)
    }
  }

  claim every i in old @codriver.called..@codriver.called {
    book[i].at <= @car.at() + lead_distance(@car.kmh(), timing)
      or (i > 0 and book[i].at - book[i - 1].at <= 135)
  }

  // Each move adds the car's new pose to the trail, and nothing else changes it.
  claim if identical(@trail, old @trail) {
    identical(@car, old @car)
  } else {
    identical(@trail.poses, old @trail.poses + [@car.pose()])
  }

  if @is_finished(road) { return }
  if @countdown > 0s {
    @countdown -= tick
    return
  }

  @follow_passage(road)

  // Once there's trouble, what led up to it stays as it was.
  if not @is_in_trouble {
    @follow_turns()
    @follow_lead_up()
  }

  mishap = @car.advance(road)
  @time += tick
  @trail.record(@car.pose())
  @follow_hold()
  if @car.is_skidding { @passage.has_skidded = true }
  @is_in_trouble =
    mishap is not none or @car.is_skidding or (@is_in_trouble and not @car.is_settled())
  if not @is_in_trouble { @is_trouble_recorded = false }
  if mishap is some(happened) { @record(happened) }

  first = @codriver.called
  notes = @codriver.call(@car.at(), @car.kmh())
  if not notes.is_empty() { @latest_call = Call { first, time: @time } }
}

// A slide belongs to the place where it began, even if it ends in the next bend. A jump belongs to
// its crest, even if the car was sliding when it got there.
fn Race.follow_passage(edit self, road: Road) {
  at = @car.at()
  feature =
    road.features.first_where(each => each.at <= at < each.end and each.hazard is not :gravel)
  is_carried_over = match @car.footing {
    :airborne(_) => feature is none
    :rolling | :in_ditch(_) => @is_in_trouble
  }

  if feature == @passage.feature {
    @passage.speed = max(@passage.speed, @car.kmh())
    @passage.gear = max(@passage.gear, @car.gear)
  } else if not is_carried_over {
    if @passage.feature?.hazard is some(:bend(_, _)) {
      @lead_up = LeadUp { bend: @passage, ended: @time }
    }

    @passage = Passage { feature, speed: @car.kmh(), gear: @car.gear }
    @is_trouble_recorded = false
  }
}

fn Race.follow_turns(edit self) {
  if @car.is_settled() and not @car.is_near_edge() { @outward_turns.clear() }
  @outward_turns.retain(turn => @time <= turn.time + turn_recovery_time)
  (some(side), some(at)) = (@car.wheel, @car.turned_at) else return
  if side.sign * @car.offset > 0.0 and @outward_turns.last()?.at != at {
    @outward_turns.push(Turn { at, side, time: @time })
  }
}

fn Race.follow_lead_up(edit self) {
  edit lead_up = @lead_up else return
  if not @car.is_near_edge() { lead_up.is_at_edge = false }
  if @time > lead_up.ended + recovery_time { @lead_up = none }
}

fn Race.follow_hold(edit self) {
  some(Feature { at, end, hazard: :bend(side, _) }) = @passage.feature else return
  if @car.at() >= end { return }  // The wheel may rightly be turning for the next bend.
  is_turned_away = @car.wheel is not none and @car.wheel != side
  is_late = @car.distance - F64(at) > F64(@passage.speed) / 3.6 * latest_turn
  @passage.hold = match @passage.hold {
    _ if @car.is_holding_bend(side) => :holding
    :yet_to_turn | :missed_turn if @car.wheel == side => :not_holding
    :yet_to_turn | :missed_turn => if is_late { :missed_turn } else { :yet_to_turn }
    :holding if is_turned_away => :steered_out
    :steered_out => :steered_out
    :holding | :not_holding => :not_holding
  }
}

// There's at most one incident for each bend or crest, and for each slide on a straight.
fn Race.record(edit self, mishap: Mishap) {
  // The last incident is at least as bad as this mishap, and none is dropped or made any milder.
  claim @incidents.last() is some(last) and Int(last.mishap) >= Int(mishap)
  claim every i, earlier in old @incidents {
    i < @incidents.size and Int(@incidents[i].mishap) >= Int(earlier.mishap)
  }

  is_same_feature =
    @passage.feature is not none and @incidents.last()?.cause.feature == @passage.feature
  latest = Incident {
    at: @car.at(),
    mishap,
    cause: @passage,
    lead_up: @lead_up,
    outward_turns: @outward_turns,
  }

  if @is_trouble_recorded or is_same_feature {
    edit incident = @incidents[@incidents.size - 1]
    if Int(mishap) > Int(incident.mishap) { incident = Incident { ..latest, at: incident.at } }
  } else {
    @incidents.push(latest)
  }

  @is_trouble_recorded = true
}
