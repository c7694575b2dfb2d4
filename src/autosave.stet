// Passes the game's changes to the saver, and holds on to them until they're saved.
import ./app { App }
import ./road { RoadNumber }
import ./save_folder { Contents, Survey }
import ./saver { Changes, Desk, Job, Problem, Report }
import ./words

pub type Autosave {
  unsaved: Changes = Changes {},
  road: RoadNumber? = none,  // the last road, as it's saved or is due to be
  problem: Problem? = none,  // what went wrong with the latest job
  has_loaded: Bool = false,
  is_due: Bool = false,      // whether there's cause for another job
  is_waiting: Bool = false,  // for the report on `unsaved`
}

pub fn Autosave.new() -> Autosave { Autosave {} }

// Call this often. It never waits. An event that panics is undone but its posts aren't, so this
// doesn't read a report and post the next job in one call.
pub fn Autosave.step(edit self, edit app: App) {
  if @is_waiting {
    if Desk.report() is some(report) { @accept(edit app, report) }
  } else {
    @gather(edit app)
    if @is_due { @post(app, is_quitting: false) }
  }
}

// Tries everything that's unsaved once more, makes sure of what's saved, and waits for that. If the
// wait is cut short, another call carries on.
pub fn Autosave.finish(edit self, edit app: App) {
  if @is_waiting { @accept(edit app, saver.wait_for_report() else return) }
  @gather(edit app)
  @is_due = true

  // It takes a second job if the first only opens the folder, or finds that a file has gone.
  while @is_due {
    @post(app, is_quitting: true)
    @accept(edit app, saver.wait_for_report() else return)
    @gather(edit app)
  }
}

pub fn Autosave.accept(edit self, edit app: App, report: Report) {
  (@is_waiting, @unsaved, @problem) = (false, report.unsaved, none)
  @gather(edit app)  // A road may have been forgotten while the saver was at work.
  match report.outcome {
    :opened(contents) => @load(edit app, contents)
    :tried(survey, problem) => {
      @take_in(edit app, survey)
      @problem = problem
    }
    :failed(problem) => @problem = problem
  }

  @unsaved.roads.retain((number, _) => not app.logbook.obstacles.has(number))
  if @problem is none and not @unsaved.is_empty() { @is_due = true }
  app.save_problem = @problem?.summary()
}

fn Autosave.load(edit self, edit app: App, contents: Contents) {
  // The player can't have meant to forget a save in a folder that had never been read.
  if not @has_loaded { @unsaved.forgotten = Set() }

  saves = @unless_forgotten(contents.roads)
  app.load(saves, @unless_forgotten(contents.obstacles))
  @unsaved.roads.retain((number, _) => not saves.has(number))
  (@road, @unsaved.last_road) = (contents.last_road, none)
  (@has_loaded, @is_due) = (true, true)  // The next job's survey finds what the folder lacks.
}

fn Autosave.take_in(edit self, edit app: App, survey: Survey) {
  app.set_obstacles(@unless_forgotten(survey.obstacles))

  // Whatever has gone is saved again at once, unless that's what has just failed.
  app.save_again(survey.gone.filter(number => not @unsaved.roads.has(number)))
  if not survey.has_last_road and @unsaved.last_road is none { @road = none }
}

// Leaves out what the saver saw of roads whose saves it has yet to remove.
fn Autosave.unless_forgotten<T: Copy>(self, seen: Map<RoadNumber, T>) -> Map<RoadNumber, T> {
  seen.filter((number, _) => not @unsaved.forgotten.has(number))
}

// Why each thing that's left after `finish` isn't saved.
pub fn Autosave.losses(self, app: App) -> List<Text> {
  var reasons = app.logbook.held_back()
    .map(((number, obstacle)) => { "road {number}'s save {words.what_happened(obstacle)}" })

  if @problem is some(problem) { reasons.push(problem.details()) }
  if @is_waiting { reasons.push("the disk didn't answer in time") }
  reasons
}

// Adds whatever has changed since the last call to the next job.
fn Autosave.gather(edit self, edit app: App) {
  if app.has_changes() {
    @unsaved.forgotten.add_all(app.logbook.forgotten)
    for number, progress in app.take_changes() { @unsaved.roads[number] = progress }
    @is_due = true
  }

  if @road != app.road.number {
    (@road, @unsaved.last_road, @is_due) = (app.road.number, app.road.number, true)
  }
}

fn Autosave.post(edit self, app: App, is_quitting: Bool) {
  Desk.post(Job { changes: @unsaved, held: Set.of(app.logbook.obstacles.keys()), is_quitting })
  (@is_due, @is_waiting) = (false, true)
}
