// pacenotes [--road N]
//
// Runs the game on the terminal until the player quits.
import cli
import io
import screen_io { ScreenIo }
import terminal
import extra/term_ui as ui
import ./app { App }
import ./picture { Ink }
import ./road { RoadNumber }
import ./view

// Note a road's bends by daylight, then race it in fog.
data Options {
  road: RoadNumber?,  // drive road number N, and not a random one
}

Options is cli.Cli { road as "--road N" }

// How long the program has to finish after a signal such as SIGTERM.
const time_to_stop = 5s

// Takes over the terminal, runs the view until it ends, and then puts the terminal back.
fn run_on_screen(edit app: App) -> ui.Ending {
  (ending, received) = terminal.full_screen(time_to_stop, screen => with ScreenIo = screen.io() {
    ink: Ink = if ScreenIo.palette() is :plain | :no_color { :shading } else { :color }
    ui.run(edit app, (edit draft, edit provider) => with ui.View = edit provider {
      // `ui.with_size` would still give the old size to a frame that's due just after a resize.
      view.show(edit draft, ink, ScreenIo.size())
    })
  })

  // If a signal stopped the program, it exits by that signal once main has returned.
  if received is some(signal) { Signals.exit_with_signal(signal) }
  ending
}

fn main() -> u8 {
  options = cli.read<Options>("pacenotes") catch e { return cli.report(e) }
  var app = App.new(options.road else (1 + Random.below(9999)))
  ending = run_on_screen(edit app) catch e {
    return io.report(1, "pacenotes: can't use the terminal: {e}")
  }

  match ending {
    :quit => 0
    :interrupted => 130  // as a shell reports Ctrl-C
  }
}
