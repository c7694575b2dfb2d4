// Types into the built program, PROGRAM, on a terminal of its own, and checks what it draws.
//
// Whole games are played in src/view.tests, where time is simulated.
import exec
import net
import settings
import tasks
import extra/tui

// Plays the program's output on `screen`, which is a terminal emulator, until that shows `text`.
fn wait_for(terminal: net.Conn, edit screen: tui.Pane, text: Str) {
  while not screen.frame(0).text().contains(text) {
    output = tasks.limit_waits(10s, () => terminal.next()) catch _ { none }
    _ = screen.push(output else panic("it didn't show {text}, but {screen.frame(0).text()}"))
  }
}

fn resize(terminal: net.Conn, columns: Int, rows: Int) {
  if Exec.resize(terminal, rows, columns) is not :done { panic("it can't be resized") }
}

fn main() {
  program = settings.program("PROGRAM") else panic("PROGRAM isn't set")
  options = exec.Start {
    input: :terminal,
    output: :terminal,
    rows: 24,
    columns: 80,
    input_permit: exec.any_input(),
    settings: [exec.EnvVar { name: "XDG_DATA_HOME", value: "data" }],  // not the user's own saves
  }

  :started(child) = exec.start(program, options) else panic("it didn't start")
  terminal = Exec.stream(child, :input) else panic("it has no terminal")
  var screen = tui.Pane.new(80, 24, 0)
  wait_for(terminal, edit screen, "Road ")
  terminal.add("\r".bytes)
  wait_for(terminal, edit screen, "DAYLIGHT DRIVE")

  // Flag a crest that isn't there, skip to the race, and see it called all the same.
  terminal.add("cqr".bytes)
  wait_for(terminal, edit screen, "GO!")
  wait_for(terminal, edit screen, "CREST")

  // Shrink the terminal, and see the race come back paused.
  resize(terminal, 60, 16)
  wait_for(terminal, edit screen, "Needs 80 by 20. This is 60 by 16.")
  resize(terminal, 80, 24)
  wait_for(terminal, edit screen, "Paused")
  terminal.add("r".bytes)
  wait_for(terminal, edit screen, "Ready")

  terminal.add("q".bytes)
  wait_for(terminal, edit screen, "Paused")
  terminal.add("q".bytes)

  // Read to the end, since it can't end while the terminal's buffer is full.
  while tasks.limit_waits(10s, () => terminal.next()) is not none {}
  if not exec.wait_for_end(child) is :exited(0) { panic("it didn't end cleanly") }
}
