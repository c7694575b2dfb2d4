// The game's state, and how it moves from one screen to the next. It knows nothing about drawing.
import ./car { tick }
import ./codriver { Timing, timing_after }
import ./ghost { Ghost }
import ./logbook { Logbook, Obstacles, Progress, Roads }
import ./notes { Note, Notebook, differ_in_one_note, is_erased, is_written }
import ./race { Race }
import ./recce { Recce, Tap, is_as_tapped }
import ./results { Results }
import ./review { Finding }
import ./road { Road, RoadNumber }
import ./road_list { RoadList }

// After a stall, or Ctrl-Z, the game skips the lost time so that the car doesn't drive on unseen.
const max_catch_up = 200ms

pub type Phase = title | recce(Recce) | race(Race) | results(Results)

pub type App {
  pub readonly road: Frozen<Road>,  // frozen because the whole App is copied for each event
  pub readonly book: Notebook = Notebook(),
  pub readonly ghost: Ghost? = none,          // the one to beat, until a finished race is left
  pub readonly logbook: Logbook = Logbook(),  // has this road as it was at the last `log_progress`
  pub readonly timing: Timing,                // for the next race, on any road
  pub phase: Phase = :title,
  pub is_paused: Bool = false,
  pub list: RoadList? = none,      // while it's open, over the title or the menu
  pub save_problem: Text? = none,  // why the latest try at saving failed
  clock: Duration = 0s,            // how far the game has been moved on
}
  // Until the player leaves the road or forgets it, it stays the same, and the ghost only gets
  // faster.
  claim every method except [go_to, next_road, forget] {
    identical(@road, old @road) and (identical(@ghost, old @ghost) or is_faster(@ghost, old @ghost))
  }

  // Nor does anything else change more than one note.
  claim every method except [go_to, next_road, forget, load] {
    differ_in_one_note(old @book, @book)
  }

  // Whatever the player does changes no road but the one that they're on.
  claim every method except [forget, load] {
    every number: RoadNumber {
      number == old @road.number or identical(@logbook.entry(number), (old @logbook).entry(number))
    }
  }

  // Only forgetting a road loses its ghost, or makes it slower.
  claim every method except [forget] {
    every number: RoadNumber {
      is_no_slower(
        if number == @road.number { @ghost } else { @logbook.entry(number).ghost },
        if number == old @road.number { old @ghost } else { (old @logbook).entry(number).ghost },
      )
    }
  }

  // Only forgetting a road, or a fresh look at the folder, clears what's in the way of its save.
  claim every method except [forget, load, set_obstacles] {
    identical(@logbook.obstacles, old @logbook.obstacles)
  }

  // Nothing else gives the saver leave to remove a save that isn't the game's own.
  claim every method except [forget] {
    every number in @logbook.forgotten { (old @logbook).forgotten.has(number) }
  }

  // The choice of timing holds on every road.
  claim every method except [next_timing] { @timing == old @timing }

// What the player has to show for a road, whether or not they're on it.
pub spec fn kept(app: App, number: RoadNumber) -> Progress {
  if number != app.road.number { return app.logbook.entry(number) }
  Progress { book: app.book, ghost: best_run(app) }
}

spec fn is_no_slower(ghost: Ghost?, other: Ghost?) -> Bool {
  if other is some(earlier) { ghost is some(run) and run.time() <= earlier.time() } else { true }
}

spec fn is_faster(ghost: Ghost?, other: Ghost?) -> Bool {
  ghost is some(run) and if other is some(earlier) { run.time() < earlier.time() } else { true }
}

// The ghost to keep on leaving this phase. It's the car's trail if that's a race which has reached
// the finish, and its clock has beaten any ghost. Otherwise, even for a tie, it's the old one.
spec fn best_run(app: App) -> Ghost? {
  :race(race) = app.phase else return app.ghost
  if race.car.at() < app.road.length() { return app.ghost }
  if app.ghost is some(best) and best.time() <= race.time { best } else { race.trail }
}

pub fn App.new(number: RoadNumber, timing: Timing = :usual) -> App {
  App { road: Frozen.of(Road(number)), timing }
}

// `now` is the time since the program started.
pub fn App.catch_up(edit self, now: Duration) {
  claim identical(@ghost, old @ghost) and @book == old @book
  claim if @is_paused or old @phase is :title | :results(_) { identical(@phase, old @phase) }

  @clock = max(@clock, now - max_catch_up)
  while @clock + tick <= now {
    @clock += tick
    if @is_paused { continue }
    match edit @phase {
      :recce(recce) => recce.advance(@road, tick)
      :race(race) => race.advance(@road)
      :title | :results(_) => {}
    }
  }
}

// This road's notes and best run. A race counts from when it crosses the line.
pub fn App.progress(self) -> Progress {
  claim identical(result, kept(self, @road.number))

  if @phase is :race(race) and race.is_finished(@road) {
    return Progress { book: @book, ghost: ghost.faster(@ghost, race.trail) }
  }

  Progress { book: @book, ghost: @ghost }
}

fn App.log_progress(edit self) { @logbook.put(@road.number, @progress()) }

// Takes in the saves of a folder that has just been opened.
pub fn App.load(edit self, saves: Roads, obstacles: Obstacles) {
  // A road with nothing on it yet gets exactly its save, and any other road stays as it is.
  claim every number: RoadNumber {
    if kept(old self, number).is_empty() and saves.get(number) is some(saved) {
      identical(kept(self, number), saved.value)
    } else {
      identical(kept(self, number), kept(old self, number))
    }
  }

  @log_progress()
  @logbook.load(saves, obstacles)
  if @progress().is_empty() {
    Progress { book, ghost } = @logbook.get(@road.number)
    (@book, @ghost) = (book, ghost)
  }
}

pub fn App.set_obstacles(edit self, take obstacles: Obstacles) { @logbook.set_obstacles(obstacles) }

pub fn App.save_again(edit self, numbers: Set<RoadNumber>) { @logbook.save_again(numbers) }

// Whether any road has changed since the last `take_changes`, even one that's held back.
pub fn App.has_changes(edit self) -> Bool {
  @log_progress()
  not @logbook.changed.is_empty()
}

// The roads that have to be saved because of what's happened since the last call.
pub fn App.take_changes(edit self) -> Roads {
  // Each is as the player has it now, and has no obstacle.
  claim every number, progress in result {
    identical(progress.value, kept(self, number)) and not @logbook.obstacles.has(number)
  }

  @log_progress()
  @logbook.take_changes()
}

pub fn App.start_recce(edit self) {
  claim identical(@ghost, best_run(old self))

  @show_results()
  @phase = :recce(Recce())
}

// A race that's abandoned leaves no ghost, but one that had reached the finish counts.
pub fn App.start_race(edit self) {
  claim identical(@road, old @road) and @book == old @book
  claim @phase is :race(race) and race.codriver.book == @book and race.codriver.called == 0
  claim @phase is :race(race) and race.codriver.timing == @timing
  claim identical(@ghost, best_run(old self))

  @show_results()
  @phase = :race(Race(@book, @timing))
  @is_paused = false
}

pub fn App.next_timing(edit self) {
  // No note or ghost changes, nor what's due to be saved, nor a race that's under way.
  claim identical(self, App { ..old self, timing: @timing })

  @timing = timing_after(@timing)
}

// Goes to a road's title.
pub fn App.go_to(edit self, number: RoadNumber) {
  // Every road is just as it was left, including this one and the one that the player was on.
  claim @road.number == number and @phase is :title
  claim every any_road: RoadNumber { identical(kept(self, any_road), kept(old self, any_road)) }

  @log_progress()
  Progress { book, ghost } = @logbook.get(number)
  (@road, @book, @ghost) = (Frozen.of(Road(number)), book, ghost)
  (@phase, @is_paused, @list) = (:title, false, none)
}

pub fn App.next_road(edit self) { @go_to(@road.number.checked_add(1) else 0) }

pub fn App.open_list(edit self) {
  @log_progress()
  @list = RoadList(@logbook.listed(), @road.number)
}

// Forgetting the road that the player is on leaves them at its title.
pub fn App.forget(edit self, number: RoadNumber) {
  claim kept(self, number).is_empty() and not @logbook.obstacles.has(number)

  // No other road changes, and nor does a drive or a race on one.
  claim every other: RoadNumber {
    other == number
      or (identical(@logbook.entry(other), (old @logbook).entry(other))
        and @logbook.obstacles.get(other) == (old @logbook).obstacles.get(other)
        and @logbook.forgotten.has(other) == (old @logbook).forgotten.has(other))
  }

  claim identical(@road, old @road)
  claim if number != @road.number {
    @book == old @book and identical(@ghost, old @ghost) and identical(@phase, old @phase)
  }

  @logbook.forget(number)
  if number == @road.number {
    (@book, @ghost) = (Notebook(), none)
    (@phase, @is_paused) = (:title, false)
  }
}

// Does nothing unless a race has reached the finish.
pub fn App.show_results(edit self) {
  claim identical(@ghost, best_run(old self))

  :race(race) = @phase else return
  if not race.is_finished(@road) { return }
  results = Results(@road, race, @ghost?.time())
  @ghost = ghost.faster(@ghost, race.trail)
  @phase = :results(results)
}

pub fn App.tap(edit self, tap: Tap) {
  claim match old @phase {
    :recce(recce) => is_written(old @book, @book, recce.note_for(@road, tap))
    :results(results) => is_written(old @book, @book, correction(results.current(), tap))
    :title | :race(_) => @book == old @book
  }

  match @phase {
    :recce(recce) => @book.write(recce.note_for(@road, tap))
    :results(results) => results.correct(edit @book, tap)
    :title | :race(_) => {}
  }
}

pub fn App.erase(edit self) {
  claim match old @phase {
    :recce(recce) => is_erased(old @book, @book, recce.nearest_note(@road, (old @book).notes))
    :results(results) => is_erased(old @book, @book, subject(results.current()))
    :title | :race(_) => @book == old @book
  }

  match @phase {
    :recce(recce) => if recce.nearest_note(@road, @book.notes) is some(note) {
      @book.erase(note.at, note.hazard.kind())
    }
    :results(results) => results.erase(edit @book)
    :title | :race(_) => {}
  }
}

// The note that a line of the results is about, whether or not it has been written.
spec fn subject(line: Finding) -> Note? {
  if line.feature is some(feature) { return Note { at: line.at, hazard: feature.hazard } }
  if line.note is some(note) { Note { at: line.at, hazard: note.hazard } } else { none }
}

// The note that a tap writes on that line, which is none if the tap is of the wrong kind.
spec fn correction(line: Finding, tap: Tap) -> Note? {
  note = try subject(line)
  if note.hazard is :bend(side, _) and tap is :severity(severity) {
    return Note { at: note.at, hazard: :bend(side, severity) }
  }

  if is_as_tapped(note.hazard, tap) { note } else { none }
}
