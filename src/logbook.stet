// What the player has to show for each road.
import ./ghost { Ghost }
import ./notes { Notebook }
import ./road { RoadNumber }

pub data Progress { book: Notebook = Notebook(), ghost: Ghost? = none }

pub fn Progress.is_empty(self) -> Bool { @book.notes.is_empty() and @ghost is none }

pub type Logbook {
  roads: Map<RoadNumber, Frozen<Progress>> = Map(),  // frozen because it's copied for each event
}

pub fn Logbook.new() -> Logbook { Logbook {} }

pub fn Logbook.get(self, number: RoadNumber) -> Progress {
  if @roads.get(number) is some(progress) { progress.value } else { Progress {} }
}

pub fn Logbook.put(edit self, number: RoadNumber, take progress: Progress) {
  if progress.is_empty() {
    _ = @roads.swap_remove(number)
  } else {
    @roads[number] = Frozen.of(progress)
  }
}

pub fn Logbook.forget(edit self, number: RoadNumber) { @put(number, Progress {}) }

// The roads that have a note or a ghost, in order.
pub fn Logbook.listed(self) -> List<RoadNumber> { @roads.keys().sorted() }

pub fn Logbook.note_count(self, number: RoadNumber) -> Size {
  @roads.get(number)?.book.notes.size else 0
}

pub fn Logbook.best_time(self, number: RoadNumber) -> Duration? {
  @roads.get(number)?.ghost?.time()
}
