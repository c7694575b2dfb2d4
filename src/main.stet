// pacenotes [--road N] [--saves FOLDER] [--calls usual|late|early]
//
// Runs the game on the terminal until the player quits.
import cli
import io
import screen_io { ScreenIo }
import settings
import sockets
import tasks
import terminal
import extra/term_ui as ui
import ./app { App }
import ./autosave { Autosave }
import ./codriver { Timing }
import ./picture { Ink }
import ./road { RoadNumber }
import ./saver { Desk, Job, Tray }
import ./view

// Note a road's bends by daylight, then race it in fog.
data Options {
  road: RoadNumber?,       // drive road number N, and not the one that you were last on
  saves: cli.File?,        // keep notes and ghosts in FOLDER
  calls: Timing = :usual,  // when you hear each note
}

Options is cli.Cli {
  road as "--road N", saves as "--saves FOLDER", calls as "--calls"
}

// How long the program has to finish after a signal such as SIGTERM.
const time_to_stop = 5s

type Game { app: App, autosave: Autosave = Autosave() }

// Takes over the terminal, runs the view until it ends, and then puts the terminal back.
fn run_on_screen(edit game: Game) -> ui.Ending {
  (ending, received) = terminal.full_screen(time_to_stop, screen => with ScreenIo = screen.io() {
    ink: Ink = if ScreenIo.palette() is :plain | :no_color { :shading } else { :color }
    ui.run(edit game, (edit draft, edit provider) => with ui.View = edit provider {
      // `ui.with_size` would still give the old size to a frame that's due just after a resize.
      view.show(edit draft.app, ink, ScreenIo.size())

      // This keeps time with the frames, so that it doesn't cause any more of them.
      if ui.every("save", view.frame_time) { draft.autosave.step(edit draft.app) }
    })
  })

  // If a signal stopped the program, it exits by that signal once main has returned.
  if received is some(signal) { Signals.exit_with_signal(signal) }
  ending
}

// The usual place for a user's data, or none if they have no home folder.
fn default_folder() -> Path? {
  settings.path("XDG_DATA_HOME/pacenotes")
    else settings.path("LOCALAPPDATA/pacenotes")
    else settings.path("HOME/.local/share/pacenotes")
}

fn play(wanted: RoadNumber?, timing: Timing) -> u8 {
  Desk.post(Job {})
  opening = saver.wait_for_report()
  if opening.outcome is :failed(:in_use) {
    return io.report(1, "pacenotes: another game is using the saves folder")
  }

  last_road = if opening.outcome is :opened(contents) { contents.last_road } else { none }
  var game = Game { app: App(wanted else last_road else (1 + Random.below(9999)), timing) }
  game.autosave.accept(edit game.app, take opening)

  exit_code: u8 = match run_on_screen(edit game) {
    :quit => 0
    :interrupted => 130  // as a shell reports Ctrl-C
  } catch e {
    code = io.report(1, "pacenotes: can't use the terminal: {e}")
    if e is terminal.NoTerminal(_) { return code }
    code
  }

  // A second Ctrl-C, or a second hangup, mustn't cut the last save short.
  sockets.ignore_signals([:int, :hup], () => game.autosave.finish(edit game.app))
  losses = game.autosave.losses(game.app)
  for reason in losses { io.print_error("pacenotes: Not saved: {reason}") }
  if losses.is_empty() { exit_code } else { 1 }
}

pub fn main() -> u8 {
  options = cli.read<Options>("pacenotes") catch e { return cli.report(e) }
  folder = options.saves?.path() else default_folder()
  with Desk = Tray() {
    tasks.cancel_when(() => play(options.road, options.calls), () => saver.serve(folder))
  }
}
