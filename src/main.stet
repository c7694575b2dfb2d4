// pacenotes [--road N] [--saves FOLDER] [--calls usual|late|early]
//
// Runs the game on the terminal until the player quits.
import cli
import io
import screen_io { ScreenIo }
import settings
import sockets
import tasks
import terminal
import extra/term_ui as ui
import ./app { App }
import ./autosave { Autosave }
import ./codriver { Timing }
import ./picture { Ink }
import ./road { RoadNumber }
import ./saver { Desk, Tray }
import ./view

// Note a road's bends by daylight, then race it in fog.
data Options {
  road: RoadNumber?,       // drive road number N, and not the one that you were last on
  saves: cli.File?,        // keep notes and ghosts in FOLDER
  calls: Timing = :usual,  // when you hear each note
}

Options is cli.Cli {
  road as "--road N", saves as "--saves FOLDER", calls as "--calls"
}

// After a signal such as SIGTERM, saving has this long. A little later the runtime ends the
// program, whatever it's doing.
const time_to_save = 30s
const time_to_stop = time_to_save + 3s

type Game { app: App, autosave: Autosave = Autosave() }

// Takes over the terminal, runs the view until it ends, and then puts the terminal back.
fn run_on_screen(edit game: Game) -> ui.Ending {
  (ending, _) = terminal.full_screen(time_to_stop, screen => with ScreenIo = screen.io() {
    ink: Ink = if ScreenIo.palette() is :plain | :no_color { :shading } else { :color }
    ui.run(edit game, (edit draft, edit provider) => with ui.View = edit provider {
      // `ui.with_size` would still give the old size to a frame that's due just after a resize.
      view.show(edit draft.app, ink, ScreenIo.size())

      // This keeps time with the frames, so that it doesn't cause any more of them.
      if ui.every("save", view.frame_time) { draft.autosave.step(edit draft.app) }
    })
  })

  ending
}

// The usual place for a user's data, or none if they have no home folder.
fn default_folder() -> Path? {
  settings.path("XDG_DATA_HOME/pacenotes")
    else settings.path("LOCALAPPDATA/pacenotes")
    else settings.path("HOME/.local/share/pacenotes")
}

// Returns the exit code. A signal cancels this task, whether it comes during the game or on
// quitting.
fn run_and_save(edit game: Game) -> u8 {
  exit_code: u8 = match run_on_screen(edit game) {
    :quit => 0
    :interrupted => 130  // as a shell reports Ctrl-C
  } catch e {
    if e is terminal.NoTerminal(no_terminal) { fail no_terminal }
    report_terminal(e)
  }

  if not tasks.is_canceled() { game.autosave.finish(edit game.app) }
  if tasks.is_canceled() {
    // A second SIGINT would cut the last save short.
    sockets.ignore_signals([:int], () => {
      tasks.uncanceled(time_to_save, () => game.autosave.finish(edit game.app))
    })
  }

  exit_code
}

fn report_terminal<E: Shown>(error: E) -> u8 {
  io.report(1, "pacenotes: can't use the terminal: {error}")
}

fn play(wanted: RoadNumber?, timing: Timing) -> u8 {
  opening = saver.open_folder()
  if opening.outcome is :failed(:in_use) {
    return io.report(1, "pacenotes: another game is using the saves folder")
  }

  last_road = if opening.outcome is :opened(contents) { contents.last_road } else { none }
  var game = Game { app: App(wanted else last_road else (1 + Random.below(9999)), timing) }
  game.autosave.accept(edit game.app, take opening)

  (exit_code, received) = sockets.until_signal([:term, :int, :hup, :quit], time_to_stop, () => {
    run_and_save(edit game)
  }) catch e {
    return report_terminal(e)
  }

  // If a signal stopped the program, it exits by that signal once main has returned.
  if received is some(signal) { Signals.exit_with_signal(signal) }
  losses = game.autosave.losses(game.app)
  for warning in losses { io.print_error("pacenotes: {warning}") }
  if losses.is_empty() { exit_code } else { 1 }
}

pub fn main() -> u8 {
  options = cli.read<Options>("pacenotes") catch e { return cli.report(e) }
  folder = options.saves?.path() else default_folder()
  with Desk = Tray() {
    tasks.cancel_when(() => play(options.road, options.calls), () => saver.serve(folder))
  }
}
