// The options and the environment variables, in the real main on a simulated machine.
import io
import server/scenarios { main_host, read_file, read_file_bytes, wait }
import ./cards
import ./keys { up }
import ./logbook
import ./machine { Game, on_machine, on_road }
import ./notes { Note }
import ./save_file

// Leaves road 31 with one note, a LEFT 4 on its first bend.
fn save_first_bend() {
  var game = on_road(31)
  game.process.type_text("\r{up}")
  wait(5s)
  game.press("4", "is noted as LEFT 4.")
  game.press("q", "Paused")
  expect game.quit() == 0
}

// Whether there's a file or a folder there on the machine.
fn is_on_disk(path: Path) -> Bool {
  main_host().run_function(() => io.exists(path) catch e { panic("{e}") })
}

test "--help lists --calls and its values" with scenarios {
  on_machine(() => {
    help = scenarios.run_command("--help")
    expect help.exit_code == 0
    expect help.stdout.lines()
      .any(line => line.contains("--calls") and line.contains("usual, late, early"))
  })
}

test "--calls picks the timing, which is otherwise the usual one" with scenarios {
  set_time_limit(120s)
  on_machine(() => {
    save_first_bend()
    for (option, meters) in [
      (" --calls usual", 58),
      (" --calls late", 39),
      (" --calls early", 77),
      ("", 58),
    ] {
      var game = Game.start("--saves saves{option}")
      game.press("r1", "Ready")
      while cards.read_cards(game.screen()).is_empty() { wait(40ms) }
      expect cards.read_cards(game.screen()) == [Note { at: meters, hazard: :bend(:left, 4) }]
      game.press("q", "Paused")
      expect game.quit() == 0
    }
  })
}

test "a best time outlasts its timing, and choosing one changes no save" with scenarios {
  set_time_limit(300s)
  on_machine(() => {
    var game = Game.start("--saves saves --road 31 --calls early")
    game.press("", "Calls: early")
    game.press("r", "Ready")
    while not game.screen().contains("Finished in") { wait(1s) }
    time = copy (game.screen().words().first() else panic("no clock"))
    game.press("q", "Paused")
    expect game.quit() == 0
    saved = read_file_bytes("saves/road-31.save") else panic("no save")

    game = Game.start("--saves saves --calls late")
    expect game.screen().contains("best time {time}\n") and game.screen().contains("Calls: late")
    game.press("t", "Calls: early")
    game.press("r", "Level with the ghost")
    game.press("qtt", "next race: late")
    expect game.quit() == 0 and read_file_bytes("saves/road-31.save") == saved
    Game.start().press("", "Calls: usual")
  })
}

test "without --saves, they're in the usual place for a user's data" with scenarios {
  (setting, folder) =
    each(("XDG_STATE_HOME=/state", "/home/ann/.local/share"), ("XDG_DATA_HOME=/data", "/data"))

  on_machine(settings: ["HOME=/home/ann", setting], () => {
    expect Game.start("--road 7").quit() == 0
    expect read_file("{folder}/pacenotes/last-road") == "7\n"
  })
}

test "LOCALAPPDATA comes before HOME, and XDG_DATA_HOME before both" with scenarios {
  (setting, folder) = each(("XDG_STATE_HOME=/state", "/local"), ("XDG_DATA_HOME=/data", "/data"))
  settings = ["HOME=/home/ann", "LOCALAPPDATA=/local", setting]
  on_machine(settings: settings, () => {
    var game = Game.start("--road 7")
    game.write_note()
    expect game.quit() == 0
    expect read_file_bytes("{folder}/pacenotes/road-7.save")
      == save_file.encode(7, logbook.crest_at(0))

    expect not is_on_disk("/home/ann") and is_on_disk("/local") == (folder == "/local")
  })
}

test "with no home folder, the game plays on unsaved" with scenarios {
  on_machine(settings: ["HOME="], () => {
    var game = Game.start("--road 7")
    expect game.screen().contains("Not saved: HOME isn't set") and game.quit() == 1
  })
}

test "with NO_COLOR, the road is drawn in characters, by daylight and in the fog" with scenarios {
  (setting, has_color) = each(("NO_COLOR=1", false), ("NO_COLOR=", true))
  on_machine(settings: ["HOME=/home/ann", setting], () => {
    var game = on_road(7)
    for (keys, shown) in [("\r", "DAYLIGHT DRIVE"), ("qr", "Ready")] {
      game.press(keys, shown)
      expect game.screen().contains("#") != has_color and game.screen().contains("▄") == has_color
    }
  })
}
