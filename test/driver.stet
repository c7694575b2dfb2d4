// Runs the built program, PROGRAM, on a terminal of its own, and reads what it draws.
import exec
import net
import settings
import tasks
import extra/tui

// Where a game that's started here keeps its saves, away from the user's own.
pub const saves: Path = "data/pacenotes"

// `screen` is a terminal emulator, on which the program's output is played.
pub type Game { child: exec.Child, terminal: net.ConnId, screen: tui.Pane }

pub fn Game.start(rows: Size) -> Game {
  program = settings.program("PROGRAM") else panic("PROGRAM isn't set")
  options = exec.Start {
    input: :terminal,
    output: :terminal,
    error: :terminal,
    rows,
    columns: 80,
    input_permit: exec.any_input(),
    settings: [exec.EnvVar { name: "XDG_DATA_HOME", value: "data" }],
  }

  :started(child) = exec.start(program, options) else panic("it didn't start")
  terminal = Exec.stream(child, :input) else panic("it has no terminal")
  Game { child, terminal, screen: tui.Pane.new(80, rows, 0) }
}

// Types the keys, and waits for the screen to show the text.
pub fn Game.press(edit self, keys: Str, text: Str) {
  @terminal.add(keys.bytes)
  @wait_for(text)
}

pub fn Game.wait_for(edit self, text: Str) {
  while not @screen.frame(0).text().contains(text) {
    output = tasks.limit_waits(10s, () => @terminal.next()) catch _ { none }
    _ = @screen.push(output else panic("it didn't show {text}, but {@screen.frame(0).text()}"))
  }
}

pub fn Game.resize(self, columns: Int, rows: Int) {
  if Exec.resize(@terminal, rows, columns) is not :done { panic("it can't be resized") }
}

pub fn Game.expect_exit(self, code: Int, keys: Str = "") {
  if keys != "" { @terminal.add(keys.bytes) }

  // Read to the end, since it can't end while the terminal's buffer is full.
  while tasks.limit_waits(10s, () => @terminal.next()) is not none {}
  if not (exec.wait_for_end(@child) is :exited(actual) and actual == code) {
    panic("it didn't exit with {code}")
  }
}

pub fn Game.kill(self) {
  if Exec.signal(@child, :kill, false) is not :done { panic("it can't be killed") }
  _ = exec.wait_for_end(@child)
}

pub fn Game.close_terminal(take self) {
  Game { child, terminal, .. } = take self
  Net.close(terminal)
  _ = exec.wait_for_end(child)
}
