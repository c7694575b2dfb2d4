// The task that has the folder of saves, so that the game never waits for the disk. It does one job
// at a time.
import cores
import io
import tasks
import ./logbook { Roads }
import ./road { RoadNumber }
import ./save_folder { Contents, InUse, SaveFolder }

pub data Job { roads: Roads = Map(), last_road: RoadNumber? = none }

pub fn Job.is_empty(self) -> Bool { @roads.is_empty() and @last_road is none }

pub type Problem = no_home | in_use | cant_open(io.Error) | cant_write(io.Error)

// This leaves out the path, so that it fits on a line of the menu.
pub fn Problem.summary(self) -> Text {
  match self {
    :no_home => "HOME isn't set, and there's no --saves"
    :in_use => "another game is using the saves folder"
    :cant_open(error) => "can't open the saves folder: {error.reason}"
    :cant_write(error) => "can't write a save: {error.reason}"
  }
}

pub fn Problem.details(self) -> Text {
  if self is :cant_open(error) | :cant_write(error) {
    "{@summary()} ({error.path})"
  } else {
    @summary()
  }
}

pub type Report =
  | opened(Contents)  // Nothing has been written, since the game has to see what's there first.
  | saved
  | failed(left: Job, Problem)

pub type Stage = idle | posted(Job) | working | done(Report)

pub shared port Desk = Tray { post, pick_up, put_down, report }

const desk_changed = tasks.Notify.new()

pub type Tray { stage: Stage = :idle }

pub fn Tray.new() -> Tray { Tray {} }

fn Tray.post(edit self, take job: Job) {
  @stage = :posted(job)
  desk_changed.wake_all()
}

fn Tray.pick_up(edit self) -> Job? {
  :posted(job) = copy @stage else return none
  @stage = :working
  job
}

// If another job was posted meanwhile, the game is waiting for that one's report.
fn Tray.put_down(edit self, take report: Report) {
  if @stage is :working { @stage = :done(report) }
  desk_changed.wake_all()
}

// A report stays until the next job, since an event that panics forgets that it has read it.
fn Tray.report(self) -> Report? {
  if @stage is :done(report) { report } else { none }
}

pub fn wait_for_report() -> Report {
  _ = desk_changed.wait_until(forever, () => Desk.report() is not none)
  Desk.report() else panic("nothing cancels the game's own task")
}

// Does each job that's posted, until it's canceled. `path` is none if the user has no home folder.
pub fn serve(path: Path?) {
  var folder: SaveFolder? = none, is_first = true
  while desk_changed.wait_for_item(() => Desk.pick_up()) is :ok(job) {
    report = carry_out(job, path, edit folder, is_first) catch e {
      match e {
        InUse(_) => Report.failed(job, :in_use)
        io.Error(error) => Report.failed(job, :cant_open(error))
        cores.Interrupted(_) => return
      }
    }

    Desk.put_down(report)
    is_first = false
  }
}

fn carry_out(job: Job, place: Path?, edit folder: SaveFolder?, is_first: Bool) -> Report {
  path = place else return :failed(job, :no_home)
  if folder is some(open) and cores.without_blocking(() => open.is_at(path)) {
    return cores.without_blocking(() => write(job, open))
  }

  // At the start there's no game to hold up, and many saves are read much sooner on this thread.
  (opened, contents) = if is_first {
    open_and_read(path)
  } else {
    cores.without_blocking(() => open_and_read(path))
  }

  folder = opened
  :opened(contents)
}

fn open_and_read(path: Path) -> (SaveFolder, Contents) {
  folder = SaveFolder.open(path)
  contents = folder.read()
  (folder, contents)
}

// One file that can't be written doesn't hold up the others.
fn write(job: Job, folder: SaveFolder) -> Report {
  var left = Job {}, failure: io.Error? = none
  for number, progress in job.roads {
    folder.save_road(number, progress) catch e {
      left.roads[number] = progress
      failure = e
    }
  }

  if job.last_road is some(number) {
    folder.save_last_road(number) catch e { (left.last_road, failure) = (number, e) }
  }

  if failure is some(error) { :failed(left, :cant_write(error)) } else { :saved }
}
