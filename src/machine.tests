// Runs the real main on a simulated machine, with a terminal and a disk.
import io
import extra/tui
import server/scenarios { HostProcess, becomes_true, main_host, start_command, wait, write_file }
import ./keys { escape }
import ./logbook { Progress }
import ./main
import ./notes { Note, Notebook }
import ./road { RoadNumber }
import ./save_file
import ./screen_text { listed_roads }

pub const road_7 = "saves/road-7.save"

pub fn on_machine(settings: [Str] = ["HOME=/home/ann"], scene: fn()) {
  scenarios.run(main.main, autostart: false, settings: settings, scene)
}

pub type Game { pub process: HostProcess, pane: tui.Pane, bytes_shown: Size = 0 }

pub fn Game.start(arguments: Str = "--saves saves") -> Game {
  process = start_command(arguments, has_terminal: true)
  var game = Game { process, pane: tui.Pane.new(80, 24, 0) }
  game.press("", "Road ")
  game
}

pub fn on_road(number: RoadNumber) -> Game { Game.start("--saves saves --road {number}") }

// Also gives the saver time to finish what it does at the start.
pub fn idle_on_road(number: RoadNumber) -> Game {
  game = on_road(number)
  wait(1s)
  game
}

pub fn Game.screen(edit self) -> Text {
  output = @process.terminal_output()
  _ = @pane.push(output.bytes[@bytes_shown..])
  @bytes_shown = output.size
  @pane.frame(0).text()
}

// Types the keys, and waits for the screen to show the text.
pub fn Game.press(edit self, keys: Str, expected: Str) {
  @process.type_text(keys)
  _ = becomes_true(1s, () => @screen().contains(expected))
  expect @screen().contains(expected)
}

// From the title, writes a crest at the start line, and pauses.
pub fn Game.write_note(edit self) { @press("\rcq", "Paused") }

// Opens the list from the title or the menu, reads it and goes back.
pub fn Game.listed(edit self) -> List<Text> {
  @press("l", "MY ROADS")
  roads = listed_roads(@screen())
  @process.type_text(escape)
  wait(100ms)
  roads
}

// Quits from the title or the menu, and returns the exit code.
pub fn Game.quit(self) -> Int? {
  @process.type_text("q")
  @process.wait_for_exit(1s)
}

pub fn Game.kill(self) {
  @process.signal(:kill)
  _ = @process.wait_for_exit(1s)
}

// What the game printed once it had left the full screen.
pub fn Game.last_words(self) -> Text {
  (@process.terminal_output().cut_text("\x1b[?1049l").1 else panic("it's still running")).trim()
}

// Changes the machine's files from outside the game.
pub fn meanwhile(change: fn() fails io.Error) {
  main_host().run_function(() => change() catch e { panic("{e}") })
}

// A save with this many notes, none of them within reach of the start line.
pub fn save_with_notes(number: RoadNumber, count: Size) -> List<u8> {
  var book = Notebook()
  for i in 0..count { book.write(Note { at: 500 + i, hazard: :crest }) }
  save_file.encode(number, Progress { book })
}

pub fn backup() -> List<u8> { save_with_notes(7, 3) }

// Leaves three notes on road 7, and one on road 8, which is the road to open on.
pub fn save_two_roads() {
  write_file(road_7, backup())
  write_file("saves/road-8.save", save_with_notes(8, 1))
  write_file("saves/last-road", "8\n")
}
