// Runs the real main on a simulated machine, with a terminal and a disk.
import io
import extra/tui
import server/scenarios { HostProcess, becomes_true, main_host, start_command, wait }
import ./keys { escape }
import ./main
import ./road { RoadNumber }
import ./screen_text { listed_roads }

pub fn on_machine(settings: [Str] = ["HOME=/home/ann"], scene: fn()) {
  scenarios.run(main.main, autostart: false, settings: settings, scene)
}

pub type Game { pub process: HostProcess, pane: tui.Pane, bytes_shown: Size = 0 }

pub fn Game.start(arguments: Str = "--saves saves") -> Game {
  process = start_command(arguments, has_terminal: true)
  var game = Game { process, pane: tui.Pane.new(80, 24, 0) }
  game.press("", "Road ")
  game
}

pub fn on_road(number: RoadNumber) -> Game { Game.start("--saves saves --road {number}") }

pub fn Game.screen(edit self) -> Text {
  output = @process.terminal_output()
  _ = @pane.push(output.bytes[@bytes_shown..])
  @bytes_shown = output.size
  @pane.frame(0).text()
}

// Types the keys, and waits for the screen to show the text.
pub fn Game.press(edit self, keys: Str, expected: Str) {
  @process.type_text(keys)
  _ = becomes_true(1s, () => @screen().contains(expected))
  expect @screen().contains(expected)
}

// From the title, writes a crest at the start line, and pauses.
pub fn Game.write_note(edit self) { @press("\rcq", "Paused") }

// Opens the list from the title or the menu, reads it and goes back.
pub fn Game.listed(edit self) -> List<Text> {
  @press("l", "MY ROADS")
  roads = listed_roads(@screen())
  @process.type_text(escape)
  wait(100ms)
  roads
}

// Quits from the title or the menu, and returns the exit code.
pub fn Game.quit(self) -> Int? {
  @process.type_text("q")
  @process.wait_for_exit(1s)
}

pub fn Game.kill(self) {
  @process.signal(:kill)
  _ = @process.wait_for_exit(1s)
}

// What the game printed once it had left the full screen.
pub fn Game.last_words(self) -> Text {
  (@process.terminal_output().cut_text("\x1b[?1049l").1 else panic("it's still running")).trim()
}

// Changes the machine's files from outside the game.
pub fn meanwhile(change: fn() fails io.Error) {
  main_host().run_function(() => change() catch e { panic("{e}") })
}
