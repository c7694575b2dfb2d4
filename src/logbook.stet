// What the player has to show for each road, and which roads are due to be saved.
import ./ghost { Ghost }
import ./notes { Notebook }
import ./road { RoadNumber }

pub data Progress { book: Notebook = Notebook(), ghost: Ghost? = none }

pub fn Progress.is_empty(self) -> Bool { @book.notes.is_empty() and @ghost is none }

// Each is frozen because the whole logbook is copied for each event.
pub type Roads = Map<RoadNumber, Frozen<Progress>>

// Why a road's save mustn't be replaced or removed. One that can't be read counts as damaged.
pub type Obstacle = damaged | changed_outside
pub type Obstacles = Map<RoadNumber, Obstacle>

pub type Logbook {
  roads: Roads = Map(),
  pub readonly obstacles: Obstacles = Map(),
  pub readonly changed: Set<RoadNumber> = Set(),    // since the last `take_changes`
  pub readonly forgotten: Set<RoadNumber> = Set(),  // likewise
}
  claim every _, progress in @roads { not progress.is_empty() }

pub fn Logbook.new() -> Logbook { Logbook {} }

pub spec fn Logbook.entry(self, number: RoadNumber) -> Progress {
  if @roads.has(number) { @roads[number].value } else { Progress {} }
}

pub fn Logbook.get(self, number: RoadNumber) -> Progress {
  if @roads.get(number) is some(progress) { progress.value } else { Progress {} }
}

pub fn Logbook.put(edit self, number: RoadNumber, take progress: Progress) {
  // A road that changes is due to be saved, and none that was due is dropped.
  claim if @entry(number) != (old self).entry(number) { @changed.has(number) }
  claim every other in old @changed { @changed.has(other) }

  if progress != @get(number) { @changed.add(number) }
  if progress.is_empty() {
    _ = @roads.swap_remove(number)
  } else {
    @roads[number] = Frozen.of(progress)
  }
}

pub fn Logbook.forget(edit self, number: RoadNumber) {
  _ = @roads.swap_remove(number)
  @obstacles.swap_remove(number)
  @changed.add(number)
  @forgotten.add(number)
}

// Takes in all that's now in the way. A road whose obstacle has gone is due to be saved.
pub fn Logbook.set_obstacles(edit self, take obstacles: Obstacles) {
  claim identical(self, Logbook { ..old self, obstacles: old obstacles, changed: @changed })
  claim every number: RoadNumber {
    @changed.has(number)
      == ((old @changed).has(number)
        or ((old @obstacles).has(number) and not @obstacles.has(number)))
  }

  for number, _ in @obstacles {
    if not obstacles.has(number) { @changed.add(number) }
  }

  @obstacles = obstacles
}

pub fn Logbook.save_again(edit self, numbers: Set<RoadNumber>) { @changed.add_all(numbers) }

// Takes in the saves of a folder that has just been opened, apart from the game's own. If that's
// during a game, a road may have been played without its save, and then neither version replaces
// the other.
pub fn Logbook.load(edit self, saves: Roads, obstacles: Obstacles) {
  claim every number: RoadNumber {
    if not (old @roads).has(number) and saves.get(number) is some(saved) {
      identical(@entry(number), saved.value)
    } else {
      identical(@entry(number), (old self).entry(number))
    }
  }

  // No save that's there is due to be written, and one that differs from the logbook never will be.
  claim every number, _ in obstacles { @obstacles.has(number) }
  claim every number, saved in saves {
    not @changed.has(number)
      and if (old @roads).get(number) is some(mine) and mine != saved { @obstacles.has(number) }
  }

  @set_obstacles(obstacles)
  @changed.retain(number => not saves.has(number))
  for number, saved in saves {
    if @roads.has(number) {
      if @roads[number] != saved { @obstacles[number] = :changed_outside }
    } else if not saved.is_empty() {
      @roads[number] = saved
    }
  }
}

// The roads to save, as they are now.
pub fn Logbook.take_changes(edit self) -> Roads {
  claim every number: RoadNumber {
    result.has(number) == ((old @changed).has(number) and not @obstacles.has(number))
  }

  claim every number, progress in result { identical(progress.value, @entry(number)) }

  var changes: Roads = Map()
  for number in @changed {
    if not @obstacles.has(number) { changes[number] = Frozen.of(@get(number)) }
  }

  (@changed, @forgotten) = (Set(), Set())
  changes
}

// The roads that have something to save, and what's in the way of each.
pub fn Logbook.held_back(self) -> List<(RoadNumber, Obstacle)> {
  @obstacles.filter((number, _) => @roads.has(number)).into_list().sorted_by(held => held.0)
}

// The roads that have a note, a ghost or an obstacle, in order.
pub fn Logbook.listed(self) -> List<RoadNumber> {
  Set.of(@roads.keys() + @obstacles.keys()).keys().sorted()
}

pub fn Logbook.note_count(self, number: RoadNumber) -> Size {
  @roads.get(number)?.book.notes.size else 0
}

pub fn Logbook.best_time(self, number: RoadNumber) -> Duration? {
  @roads.get(number)?.ghost?.time()
}
