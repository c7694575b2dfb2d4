// Runs a game's state beside its saver, with no main and no terminal, on the test's fake disk.
import tasks
import ./app { App }
import ./autosave { Autosave }
import ./road { RoadNumber }
import ./save_folder { Contents }
import ./saver
import ./view

// Opens the folder "saves", and calls `play` with a game on this road that has loaded it, and with
// what the folder had. The saver stops when `play` returns, as if it were killed.
//
// Call this inside `with Desk = Tray()`, since one in here wouldn't apply to `play`.
pub fn start(number: RoadNumber, play: fn(take App, take Autosave, Contents)) {
  tasks.cancel_when(
    () => {
      opening = saver.open_folder()
      :opened(contents) = opening.outcome else panic("the folder didn't open")
      var app = App(number), saving = Autosave()
      saving.accept(edit app, opening)
      play(app, saving, contents)
    },
    () => saver.serve("saves"),
  )
}

// Does the saving that main does in this many frames.
pub fn run_frames(edit app: App, edit saving: Autosave, count: Int) {
  for _ in 0..count {
    saving.step(edit app)
    _ = tasks.sleep(view.frame_time)
  }
}
