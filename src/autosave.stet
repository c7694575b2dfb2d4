// Passes the game's changes to the saver, and holds on to them until they're saved.
import ./app { App }
import ./road { RoadNumber }
import ./saver { Desk, Job, Problem, Report }
import ./words

pub type Autosave {
  unsaved: Job = Job {},
  road: RoadNumber? = none,  // the last road, as it's saved or is due to be
  problem: Problem? = none,  // what went wrong with the latest job
  is_waiting: Bool = false,  // for the report on `unsaved`
}

pub fn Autosave.new() -> Autosave { Autosave {} }

// Call this often. It never waits. An event that panics is undone but its posts aren't, so this
// doesn't read a report and post the next job in one call.
pub fn Autosave.step(edit self, edit app: App) {
  if @is_waiting {
    if Desk.report() is some(report) { @accept(edit app, report) }
  } else if @gather(edit app) {
    Desk.post(@unsaved)
    @is_waiting = true
  }
}

// Tries everything that's unsaved once more, and waits for that.
pub fn Autosave.finish(edit self, edit app: App) {
  if @is_waiting { @accept(edit app, saver.wait_for_report()) }
  _ = @gather(edit app)

  // It takes a second job if the first only opens the folder.
  while not @unsaved.is_empty() {
    Desk.post(@unsaved)
    @accept(edit app, saver.wait_for_report())
    if not @gather(edit app) { return }
  }
}

pub fn Autosave.accept(edit self, edit app: App, report: Report) {
  (@is_waiting, @problem) = (false, none)
  match report {
    :opened(contents) => {
      app.load(contents.roads, contents.damaged)  // That works out afresh which roads are due.
      (@unsaved, @road) = (Job {}, contents.last_road)
    }
    :saved => @unsaved = Job {}
    :failed(left, problem) => (@unsaved, @problem) = (left, problem)
  }

  app.save_problem = @problem?.summary()
}

// Why each thing that's left after `finish` isn't saved.
pub fn Autosave.losses(self, app: App) -> List<Text> {
  var reasons = app.logbook.held_back().map(number => "road {number}'s save {words.is_damaged}")
  if not @unsaved.is_empty() {
    reasons.push(@problem?.details() else panic("only a job that fails leaves anything"))
  }

  reasons
}

// Returns whether anything has changed since the last call.
fn Autosave.gather(edit self, edit app: App) -> Bool {
  changes = app.take_changes()
  for number, progress in changes { @unsaved.roads[number] = progress }

  has_moved = @road != app.road.number
  if has_moved {
    (@road, @unsaved.last_road) = (app.road.number, app.road.number)
  }

  has_moved or not changes.is_empty()
}
