// Passes the game's changes to the saver, and holds on to them until they're saved.
//
// This is how a note gets from its key to the disk:
// 1. The key changes the App's notebook. At the next frame, `gather` asks the App which roads have
//    changed, and adds them to `unsaved`. A road with an obstacle, such as a damaged save, is held
//    back in the App's logbook instead.
// 2. `post` leaves a Job on the Desk, with a copy of `unsaved`. There's one job at a time, so any
//    later changes wait in the logbook.
// 3. The saver's task (saver.stet) picks the job up, and has its SaveFolder (save_folder.stet)
//    write each road. That only replaces a save which the Ledger knows as the game's own. The saver
//    then surveys the folder for obstacles and for saves that have gone, and leaves a Report on the
//    Desk.
// 4. At a later frame, `accept` takes back what wasn't saved, and tells the App what the survey
//    found. Anything that has gone makes another job due at once. Anything that failed waits for
//    the next change, or for `finish`.
//
// At the start, or if the folder has been removed or swapped, the saver opens it in step 3, and
// reports its saves. The App loads each one unless the player has already played that road without
// it, in which case the road is held back. The saver can't know which, and mustn't write over a
// save that was turned down. So those that it has read wait in `Ledger.offered` until the next job,
// whose `held` names the roads that are held back. The rest then become the game's own.
import ./app { App }
import ./not_saved
import ./road { RoadNumber }
import ./save_folder { Contents, Survey }
import ./saver { Changes, Desk, Job, Problem, Report }

pub type Autosave {
  unsaved: Changes = Changes {},
  last_road: RoadNumber? = none,  // as the folder has it, or is due to
  problem: Problem? = none,       // what went wrong with the latest job
  has_loaded: Bool = false,
  is_due: Bool = false,      // whether there's cause for another job
  is_waiting: Bool = false,  // for the report on `unsaved`
}

pub fn Autosave.new() -> Autosave { Autosave {} }

// Call this often. It never waits. An event that panics is undone but its posts aren't, so this
// doesn't read a report and post the next job in one call.
pub fn Autosave.step(edit self, edit app: App) {
  if @is_waiting {
    if Desk.report() is some(report) { @accept(edit app, report) }
  } else {
    @gather(edit app)
    if @is_due { @post(app, is_quitting: false) }
  }
}

// Tries everything that's unsaved once more, makes sure of what's saved, and waits for that. If the
// wait is cut short, another call carries on.
pub fn Autosave.finish(edit self, edit app: App) {
  if @is_waiting { @accept(edit app, saver.wait_for_report() else return) }
  @gather(edit app)
  @is_due = true

  // It takes a second job if the first only opens the folder, or finds that a file has gone.
  while @is_due {
    @post(app, is_quitting: true)
    @accept(edit app, saver.wait_for_report() else return)
    @gather(edit app)
  }
}

pub fn Autosave.accept(edit self, edit app: App, report: Report) {
  (@is_waiting, @unsaved, @problem) = (false, report.unsaved, none)
  @gather(edit app)  // A road may have been forgotten while the saver was at work.
  match report.outcome {
    :opened(contents) => @load(edit app, contents)
    :tried(survey, problem) => {
      @take_in(edit app, survey)
      @problem = problem
    }
    :failed(problem) => @problem = problem
  }

  @unsaved.roads.retain((number, _) => not app.logbook.obstacles.has(number))
  if @problem is none and not @unsaved.is_empty() { @is_due = true }
  app.save_problem = @problem.map(problem => not_saved.short_reason(problem))
}

fn Autosave.load(edit self, edit app: App, contents: Contents) {
  // The player can't have meant to forget a save in a folder that had never been read.
  if not @has_loaded { @unsaved.forgotten = Set() }

  saves = @unless_forgotten(contents.roads)
  app.load(saves, @unless_forgotten(contents.obstacles))
  @unsaved.roads.retain((number, _) => not saves.has(number))
  (@last_road, @unsaved.last_road) = (contents.last_road, none)
  (@has_loaded, @is_due) = (true, true)  // The next job's survey finds what the folder lacks.
}

fn Autosave.take_in(edit self, edit app: App, survey: Survey) {
  app.set_obstacles(@unless_forgotten(survey.obstacles))

  // Whatever has gone is saved again at once, unless that's what has just failed.
  app.save_again(survey.gone.filter(number => not @unsaved.roads.has(number)))
  if not survey.has_last_road and @unsaved.last_road is none { @queue_last_road(app.road.number) }
}

// Leaves out what the saver saw of roads whose saves it has yet to remove.
fn Autosave.unless_forgotten<T: Copy>(self, seen: Map<RoadNumber, T>) -> Map<RoadNumber, T> {
  seen.filter((number, _) => not @unsaved.forgotten.has(number))
}

// The warnings for whatever is left unsaved after `finish`.
pub fn Autosave.losses(self, app: App) -> List<Text> {
  not_saved.on_quitting(app.logbook.held_back(), @problem, is_out_of_time: @is_waiting)
}

// Adds whatever has changed since the last call to the next job.
fn Autosave.gather(edit self, edit app: App) {
  if app.has_changes() {
    @unsaved.forgotten.add_all(app.logbook.forgotten)
    for number, progress in app.take_changes() { @unsaved.roads[number] = progress }
    @is_due = true
  }

  if @last_road != app.road.number { @queue_last_road(app.road.number) }
}

// Has the next job record this as the road to open on.
fn Autosave.queue_last_road(edit self, number: RoadNumber) {
  (@last_road, @unsaved.last_road, @is_due) = (number, number, true)
}

fn Autosave.post(edit self, app: App, is_quitting: Bool) {
  Desk.post(Job { changes: @unsaved, held: Set.of(app.logbook.obstacles.keys()), is_quitting })
  (@is_due, @is_waiting) = (false, true)
}
