// The task that has the folder of saves, so that the game never waits for the disk. It does one job
// at a time. autosave.stet tells the whole handover.
import cores
import io
import tasks
import ./logbook { Roads }
import ./road { RoadNumber }
import ./save_folder { Contents, InTheWay, InUse, Ledger, SaveFolder, Survey }

// What the game has to have saved.
pub data Changes {
  roads: Roads = Map(),
  forgotten: Set<RoadNumber> = Set(),  // those of `roads` whose saves go, whoever wrote them
  last_road: RoadNumber? = none,
}

pub fn Changes.is_empty(self) -> Bool { @roads.is_empty() and @last_road is none }

// What the game asks of the saver.
pub data Job {
  changes: Changes = Changes {},
  held: Set<RoadNumber> = Set(),  // the roads that had an obstacle, which may have gone since
  is_quitting: Bool = false,      // Every save is then read, to be sure of it.
}

pub type Problem = no_home | in_use | cant_open(io.Error) | cant_write(io.Error)

pub type Outcome =
  | opened(Contents)  // Nothing is written there until the game has seen what it has.
  | tried(Survey, Problem?)
  | failed(Problem)

// The saver's answer. `unsaved` has those of the job's changes that it didn't save.
pub data Report { outcome: Outcome, unsaved: Changes }

pub type Stage = idle | posted(Job) | working | done(Report)

pub shared port Desk = Tray { post, pick_up, put_down, report }

const desk_changed = tasks.Notify.new()

pub type Tray { stage: Stage = :idle }

pub fn Tray.new() -> Tray { Tray {} }

fn Tray.post(edit self, take job: Job) {
  @stage = :posted(job)
  desk_changed.wake_all()
}

fn Tray.pick_up(edit self) -> Job? {
  :posted(job) = copy @stage else return none
  @stage = :working
  job
}

// If another job was posted meanwhile, the game is waiting for that one's report.
fn Tray.put_down(edit self, take report: Report) {
  if @stage is :working { @stage = :done(report) }
  desk_changed.wake_all()
}

// A report stays until the next job, since an event that panics forgets that it has read it.
fn Tray.report(self) -> Report? {
  if @stage is :done(report) { report } else { none }
}

// Returns none if this task is canceled first, or runs out of time.
pub fn wait_for_report() -> Report? {
  _ = desk_changed.wait_until(forever, () => Desk.report() is not none)
  Desk.report()
}

// Asks for the saves, at the start.
pub fn open_folder() -> Report {
  Desk.post(Job {})
  wait_for_report() else panic("nothing cancels the game's task before it starts")
}

type Saver {
  path: Path?,
  folder: SaveFolder? = none,  // once it has been opened
  ledger: Ledger = Ledger(),
  is_first_job: Bool = true,
}

// Does each job that's posted, until it's canceled. `path` is none if the user has no home folder.
pub fn serve(path: Path?) {
  var saver = Saver { path }
  while desk_changed.wait_for_item(() => Desk.pick_up()) is :ok(job) {
    var unsaved = job.changes
    outcome = saver.carry_out(job, edit unsaved) catch e {
      match e {
        InUse(_) => Outcome.failed(:in_use)
        io.Error(error) => Outcome.failed(:cant_open(error))
        cores.Interrupted(_) => return
      }
    }

    Desk.put_down(Report { outcome, unsaved })
    saver.is_first_job = false
  }
}

// Saves the job's changes, and takes them out of `unsaved`. With no folder to save them in, it
// opens one instead.
fn Saver.carry_out(edit self, job: Job, edit unsaved: Changes) -> Outcome {
  @ledger.confirm_loaded(job.held)
  folder = @folder else return @open()
  if has_moved(folder) { return @open() }

  attempt = cores.without_blocking(() => write(job.changes, folder, @ledger))
  (unsaved, @ledger) = (attempt.unsaved, attempt.ledger)

  // On a slow disk, there has been time for the folder to be removed or swapped.
  if has_moved(folder) { return @open() }
  :tried(survey_after(job, attempt, folder), attempt.problem)
}

fn has_moved(folder: SaveFolder) -> Bool { not cores.without_blocking(() => folder.is_in_place()) }

// Opens whichever folder is now at the path, and reads its saves.
fn Saver.open(edit self) -> Outcome {
  path = @path else return :failed(:no_home)

  // At the start there's no game to hold up, and many saves are read much sooner on this thread.
  (folder, contents, ledger) = if @is_first_job {
    open_and_read(path, @ledger)
  } else {
    cores.without_blocking(() => open_and_read(path, @ledger))
  }

  (@folder, @ledger) = (folder, ledger)
  :opened(contents)
}

fn open_and_read(path: Path, take ledger: Ledger) -> (SaveFolder, Contents, Ledger) {
  folder = SaveFolder.open(path)
  contents = folder.read(edit ledger)
  (folder, contents, ledger)
}

// What came of writing a job's changes.
data Attempt {
  unsaved: Changes,
  ledger: Ledger,
  blocked: Set<RoadNumber>,  // the roads that turned out to have another save in their way
  problem: Problem?,
}

// One file that can't be written doesn't hold up the others.
fn write(changes: Changes, folder: SaveFolder, take ledger: Ledger) -> Attempt {
  var unsaved = changes, blocked = Set<RoadNumber>(), problem: Problem? = none
  for number, progress in changes.roads {
    {
      if changes.forgotten.has(number) {
        folder.remove(number, edit ledger)

        // A second try mustn't remove a save that came since.
        unsaved.forgotten.swap_remove(number)
      }

      folder.save_road(number, progress, edit ledger)
      unsaved.roads.swap_remove(number)
    } catch e {
      match e {
        InTheWay(_) => blocked.add(number)
        io.Error(error) => problem = :cant_write(error)
      }
    }
  }

  if changes.last_road is some(number) {
    {
      folder.save_last_road(number)
      unsaved.last_road = none
    } catch e {
      problem = :cant_write(e)
    }
  }

  Attempt { unsaved, ledger, blocked, problem }
}

// Sees what has gone, and what's in the way of each road that was held back or has just been
// blocked.
fn survey_after(job: Job, attempt: Attempt, folder: SaveFolder) -> Survey {
  held = job.held.union(attempt.blocked)
  cores.without_blocking(() => folder.survey(held, job.is_quitting, attempt.ledger))
}
