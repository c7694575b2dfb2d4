// Plays generated games while something else, such as a sync or a restore, changes the saves.
import io
import system { FakeDisk }
import ./app { App }
import ./autosave { Autosave }
import ./logbook { Progress, crest_at }
import ./notes { Note }
import ./road { RoadNumber }
import ./save_file
import ./saved_game
import ./saver { Desk, Tray }

with Fs, Disk, FileInfo, FileControl = FakeDisk.new()

type FewRoads = Int where 0 <= it <= 1

type Step =
  | write_crest
  | write_gravel
  | erase
  | go_to(FewRoads)
  | forget(FewRoads)
  | copy_in(FewRoads, is_whole: Bool)
  | remove_save(FewRoads)
  | remove_folder
  | swap_for_a_copy
  | set_disk(is_full: Bool)

// How long the game runs after a step. A frame leaves a job's report unread.
table Pause | frames: Int {
  no_time   | 0
  a_frame   | 1
  a_second  | 25
}

type Turns = List<(Step, Pause)> where it.size <= 20

// A save from outside. It has one note, which no other has and no step can erase.
data Stranger { saved: List<u8>, note: Note }

type World {
  app: App,
  saving: Autosave,
  strangers: Map<RoadNumber, Stranger> = Map(),  // those that the player hasn't removed
  forgetting: Set<RoadNumber> = Set(),           // what the saver may not have caught up with
  copies: Size = 0,
  is_disk_full: Bool = false,
}

fn save_name(number: RoadNumber) -> Text { "saves/road-{number}.save" }

fn on_disk(number: RoadNumber) -> List<u8>? { Fs.files.get(save_name(number)) }

fn swap_folder() {
  if not io.exists("saves") { return }
  files = io.list_names("saves").map(name => ("saves/{name}", io.read("saves/{name}")))
  io.remove_tree("saves")
  io.make_folders("saves")
  for (name, saved) in files { Fs.write_file(name, saved) }
}

fn World.progress(self, number: RoadNumber) -> Progress {
  if number == @app.road.number { @app.progress() } else { @app.logbook.get(number) }
}

fn World.take_step(edit self, step: Step) {
  @app.start_recce()
  match step {
    :write_crest => @app.tap(:crest)
    :write_gravel => @app.tap(:gravel)
    :erase => @app.erase()
    :go_to(number) => @app.go_to(number)
    :forget(number) => {
      @app.forget(number)
      @strangers.swap_remove(number)
      @forgetting.add(number)
    }
    :copy_in(number, is_whole) => if not @forgetting.has(number) {
      @copies += 1
      progress = crest_at(500 + @copies)
      var saved = save_file.encode(number, progress)
      if not is_whole { saved.truncate(saved.size / 2) }
      Fs.write_file(save_name(number), saved)
      @strangers[number] = Stranger { saved, note: progress.book.notes[0] }
    }
    :remove_save(number) => {
      io.remove("saves/road-{number}.save") catch e { panic("{e}") }
      @strangers.swap_remove(number)
    }
    :remove_folder => {
      io.remove_tree("saves") catch e { panic("{e}") }
      @strangers = Map()
    }
    :swap_for_a_copy => swap_folder() catch e { panic("{e}") }
    :set_disk(is_full) => {
      Fs.free_bytes = if is_full { 0 } else { 1 << 30 }
      @is_disk_full = is_full
    }
  }
}

fn World.wait(edit self, pause: Pause) {
  saved_game.run_frames(edit @app, edit @saving, pause.frames)
  if pause is :a_second and not @is_disk_full { @forgetting = Set() }
}

// Takes the turns and quits. `check` gets the world, and any warnings of "Not saved".
fn play(turns: [(Step, Pause)], check: fn(World, [Text])) {
  with Desk = Tray() {
    saved_game.start(0, (take app, take saving, _) => {
      var world = World { app, saving }
      for (step, pause) in turns {
        world.take_step(step)
        world.wait(pause)
      }

      world.saving.finish(edit world.app)
      check(world, world.saving.losses(world.app))
    })
  }
}

test "until its road is forgotten, a save that the game didn't load or write is never destroyed" (
  turns: Turns,
) {
  play(turns, (world, _) => {
    for number, stranger in world.strangers {
      was_loaded = world.progress(number).book.notes.has(stranger.note)
      expect was_loaded or on_disk(number) == stranger.saved
    }
  })
}

test "a road with nothing in its way is saved as it was left, with no warning" (turns: Turns) {
  play(turns + [(Step.set_disk(false), Pause.no_time)], (world, losses) => {
    for number in 0..=1 {
      if world.strangers.has(number) { continue }
      progress = world.progress(number)
      expect not losses.any(warning => warning.contains("road {number}"))
      expect on_disk(number)
        == if progress.is_empty() { none } else { some(save_file.encode(number, progress)) }
    }
  })
}

test "unless quitting says Not saved, every road with a note has a save that loads" (turns: Turns) {
  play(turns, (world, losses) => {
    for number in 0..=1 {
      if not losses.is_empty() or world.progress(number).is_empty() { continue }
      expect on_disk(number) is some(saved) and save_file.decode(number, saved) is not none
    }
  })
}

// Each road's notes and save once the game has quit, and whether it quit with no warning.
fn ending_of(turns: [(Step, Pause)]) -> List<(Progress, List<u8>?, Bool)> {
  io.remove_tree("saves") catch e { panic("{e}") }
  var ending = List<(Progress, List<u8>?, Bool)>()
  play(turns, (world, losses) => {
    for number in 0..=1 {
      ending.push((world.progress(number), on_disk(number), losses.is_empty()))
    }
  })

  ending
}

test "a game ends just the same with or without swaps for an exact copy" (turns: Turns) {
  // Opening the folder again would rightly load a save from outside.
  with_swaps = turns.filter(((step, _)) => step is not (:copy_in(_, _) | :set_disk(_)))
  without = with_swaps.filter(((step, _)) => step is not :swap_for_a_copy)
  expect ending_of(with_swaps) == ending_of(without)
}
