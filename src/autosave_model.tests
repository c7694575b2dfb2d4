// Plays generated games one after another, and compares what they save with a plain model.
import system { FakeDisk }
import ./app { App }
import ./autosave { Autosave }
import ./logbook { Progress }
import ./notes { Note, Notebook }
import ./pilot
import ./road { RoadNumber }
import ./saved_game
import ./saver { Desk, Tray }

type FewRoads = Int where 0 <= it <= 2
type Daring = Int where -2 <= it <= 0

type Step =
  | write_crest
  | erase_crest
  | finish_race(Daring)
  | go_to(FewRoads)
  | forget(FewRoads)
  | frame
  | set_disk(is_full: Bool)

type Steps = List<Step> where it.size <= 16

// Takes the step in the game, and in a plain list of what each road should keep.
fn take_step(step: Step, edit app: App, edit saving: Autosave, edit model: List<Progress>) {
  here = app.road.number
  match step {
    :write_crest => {
      app.start_recce()
      app.tap(:crest)
      model[here].book.write(Note { at: 0, hazard: :crest })
    }
    :erase_crest => {
      app.start_recce()
      app.erase()
      model[here].book = Notebook()
    }
    :finish_race(daring) => {
      app.start_race()
      race = pilot.drive(app.road, pilot.true_notes(app.road), daring)
      if race.time < (model[here].ghost?.time() else 1h) { model[here].ghost = race.trail }
      app.phase = :race(race)
    }
    :go_to(number) => app.go_to(number)
    :forget(number) => {
      app.forget(number)
      model[number] = Progress {}
    }
    :frame => saved_game.run_frames(edit app, edit saving, 1)
    :set_disk(_) => {}  // Only the test itself can reach its fake disk.
  }
}

test "game after game, every road comes back as a plain model has it" (first: Steps, second: Steps)
    with Fs, Disk, FileInfo, FileControl = FakeDisk.new() {
  set_time_limit(120s)
  var model = List.filled(3, Progress {}), last_road: RoadNumber? = none
  for steps in [first, second, []] {
    with Desk = Tray() {
      saved_game.start(last_road else 0, (take app, take saving, contents) => {
        expect contents.last_road == last_road
        for number, progress in model { expect app.logbook.get(number) == progress }

        for step in steps {
          if step is :set_disk(is_full) {
            Fs.free_bytes = if is_full { 0 } else { 1 << 30 }
          }

          take_step(step, edit app, edit saving, edit model)
        }

        Fs.free_bytes = 1 << 30
        saving.finish(edit app)
        expect saving.losses(app).is_empty()
        last_road = app.road.number
      })
    }
  }
}
