// Saving, in the real main on a simulated machine.
import unix { SignalKind }
import server/scenarios {
  read_file, read_file_bytes, remove_file, set_disk_fault, start_command, wait, write_file,
}
import ./cards
import ./keys { backspace, down, home, up }
import ./machine { Game, idle_on_road, on_machine, on_road, road_7, save_two_roads }
import ./screen_text { squeezed }

// With a plain file in the folder's place, writes a note on each of two roads and goes back to 7.
fn without_a_folder() -> Game {
  write_file("saves", "shopping")
  var game = on_road(7)
  for (keys, shown) in [
    ("\rc", "Notes:  CREST"),
    ("q", "Not saved: can't open the saves folder: it isn't a folder"),
    ("n", "Road 8,"),
    ("\rc", "Notes:  CREST"),
    ("ql", "MY ROADS"),
    ("7\r", "Road 7, 2.10 km, 1 note\n"),
  ] {
    game.press(keys, shown)
    wait(200ms)
    expect game.screen().contains("Not saved")
  }

  game
}

// Starts the daylight drive and taps two notes, with time for the saver to start on the first.
fn tap_two_notes(game: Game) {
  for key in ["\r", "c", "g"] {
    game.process.type_text(key)
    wait(200ms)
  }
}

test "a note survives a kill a second later, and the game opens on its road" with scenarios {
  on_machine(() => {
    var game = on_road(7)
    game.press("\rcg", "GRAVEL  CREST")
    wait(1s)
    game.kill()
    Game.start().press("", "Road 7, 2.10 km, 2 notes\n")
  })
}

test "wrong notes come back as they were, and are raced, corrected and saved again" with scenarios {
  set_time_limit(300s)
  on_machine(() => {
    var game = on_road(7)
    game.process.type_text("\r{up}")
    wait(6200ms)
    expect game.screen().contains("0.10 km of")
    game.process.type_text("g3")
    wait(18s)
    expect game.screen().contains("0.40 km of")
    game.process.type_text("c")
    wait(1s)
    game.kill()

    game = Game.start()
    game.press("", "Road 7, 2.10 km, 3 notes\n")
    game.press("r", "Ready")
    var called = List<Text>()
    while not game.screen().contains("Finished in") {
      for name in cards.card_names(game.screen()) { called.push_unique(name) }
      wait(1s)
    }

    expect called == ["GRAVEL", "LEFT 3", "CREST"]
    time = copy (game.screen().words().first() else "")
    game.press("\r", "RESULTS  Road 7  {time}")
    lines = game.screen().lines().map(squeezed)
    expect lines.any(line => line.starts_with("0.12 LEFT 3 too slow"))
    stray =
      lines.find_where(line => line.starts_with("0.40 CREST nothing there")) else panic("no crest")
    game.press("{home}{down.repeat(stray - 4)}xq", "Paused")
    expect game.quit() == 0
    Game.start().press("", "Road 7, 2.10 km, 2 notes, best time {time}\n")
  })
}

test "quitting, Ctrl-C and closing the terminal lose no note, however soon they come"
    with scenarios {
  on_machine(() => {
    game = on_road(7)
    (keys, exit_code) = each(("qq", 0), ("\x03", 130), ("", 129))
    game.process.type_text("\rc{keys}")
    if keys == "" {
      wait(1ms)
      game.process.signal(:hup)
    }

    expect game.process.wait_for_exit(1s) == exit_code
    Game.start().press("", "Road 7, 2.10 km, 1 note\n")
  })
}

test "a road with no notes is where the game opens, but isn't listed" with scenarios {
  on_machine(() => {
    var game = on_road(7)
    game.press("\rcqn\rcgql39{backspace}1\r", "Road 31,")
    expect game.quit() == 0

    game = Game.start()
    expect game.screen().contains("Road 31,") and game.screen().contains("km, no notes\n")
    expect game.listed() == ["7 1 note", "8 2 notes"]
    game.press("l\r\rxq", "Paused")
    expect game.listed() == ["8 2 notes"] and game.quit() == 0
    expect Game.start().listed() == ["8 2 notes"]
  })
}

test "forgotten roads are still gone after a restart" with scenarios {
  on_machine(() => {
    var game = on_road(7)
    game.press("\rcqn\rcq", "Paused")
    expect game.quit() == 0
    game = on_road(7)
    game.press("rql{down}xyxy", "No roads yet")
    wait(1s)
    game.kill()
    Game.start().press("l", "No roads yet")
  })
}

test "a second game on the same folder refuses to start, until the first is killed" with scenarios {
  on_machine(() => {
    var first = on_road(7)
    first.write_note()
    wait(1s)

    second = start_command("--saves saves --road 9", has_terminal: true)
    expect second.wait_for_exit(1s) == 1 and second.terminal_output().contains("another game")
    expect read_file("saves/last-road") == "7\n"
    first.press("r", "Ready")
    expect Game.start("--saves others").quit() == 0

    first.kill()
    Game.start().press("", "Road 7, 2.10 km, 1 note\n")
  })
}

test "with no folder, the game plays on, and says why on quitting" with scenarios {
  on_machine(() => {
    game = without_a_folder()
    game.process.type_text(each("q", "\x03"))
    expect game.process.wait_for_exit(1s) == 1 and read_file("saves") == "shopping"
    expect game.last_words()
      .contains("Not saved: can't open the saves folder: it isn't a folder (saves)")
  })
}

test "the next change, or quitting, tries everything again" with scenarios {
  on_machine(() => {
    var game = without_a_folder()
    remove_file("saves")
    writes_a_third = each(false, true)
    if writes_a_third {
      game.press("\rgq", "Paused")
      wait(1s)
      expect not game.screen().contains("Not saved")
    }

    expect game.quit() == 0
    expect Game.start().listed()
      == [if writes_a_third { "7 2 notes" } else { "7 1 note" }, "8 1 note"]
  })
}

test "a game that had no folder doesn't write in one that another game has opened since"
    with scenarios {
  on_machine(() => {
    var first = without_a_folder()
    remove_file("saves")
    var second = on_road(7)
    second.press("\rcgq", "Paused")
    first.press("n", "Not saved: another game is using the saves folder")
    expect first.quit() == 1 and second.quit() == 0
    expect Game.start().listed() == ["7 2 notes"]
  })
}

test "what a bad disk wouldn't save or forget is done with the next change, on any road"
    with scenarios {
  on_machine(() => {
    save_two_roads()
    var game = on_road(7)
    set_disk_fault(each(:full, :error))
    game.press("\rgql{down}xy", "Not saved")
    set_disk_fault(:ok)
    game.press("9\r", "Road 9,")
    wait(1s)
    expect not game.screen().contains("Not saved")
    game.kill()
    expect Game.start().listed() == ["7 4 notes"]
  })
}

test "the car drives on while the disk hangs, and the notes are saved when it's back"
    with scenarios {
  on_machine(() => {
    var game = idle_on_road(7)
    set_disk_fault(:stalled("saves"))
    game.process.type_text("\rc")
    wait(2s)
    game.process.type_text("g")
    wait(200ms)  // That's 24 m in all, at 40 km/h.
    expect game.screen().contains("0.02 km of") and read_file(road_7) is none
    game.process.type_text("\x03")
    wait(1s)
    game.process.signal(:int)
    wait(10s)
    set_disk_fault(:ok)
    expect game.process.wait_for_exit(1s) == 130
    expect Game.start().listed() == ["7 2 notes"]
  })
}

test "on a slow disk, closing the terminal or SIGTERM loses no note" with scenarios {
  on_machine(() => {
    game = idle_on_road(7)
    set_disk_fault(:stalled("saves"))
    tap_two_notes(game)
    set_disk_fault(:slow(2s))  // Unlike a real one, this would have held up the keys too.
    signal = each(SignalKind.hup, :term)
    game.process.signal(signal)
    expect game.process.wait_for_exit(10s) == Int(signal.exit_code()) and game.last_words() == ""
    set_disk_fault(:ok)
    expect Game.start().listed() == ["7 2 notes"]
  })
}

test "if the disk never answers, SIGTERM ends the game with Not saved, and nothing else"
    with scenarios {
  on_machine(() => {
    game = idle_on_road(7)
    set_disk_fault(:stalled("saves"))
    tap_two_notes(game)
    game.process.signal(:term)
    expect game.process.wait_for_exit(35s) == 143
    expect game.last_words() == "pacenotes: Not saved: the disk didn't answer in time"
  })
}

test "whenever a signal comes, saving has 30 s, and then the game ends by it and says what's lost"
    with scenarios {
  set_time_limit(120s)
  on_machine(() => {
    game = idle_on_road(7)
    set_disk_fault(:stalled("saves"))
    tap_two_notes(game)
    if each(false, true) {
      game.process.type_text("qq")
      wait(40s)  // Quitting has no limit of its own.
    }

    signal = each(SignalKind.hup, :term, :int, :quit)
    game.process.signal(signal)
    wait(1s)
    game.process.signal(signal)  // An impatient second one changes nothing.
    is_back_in_time = each(false, true)
    expect game.process.wait_for_exit(28s) is none
    if is_back_in_time { set_disk_fault(:ok) }
    expect game.process.wait_for_exit(if is_back_in_time { 100ms } else { 2s })
      == Int(signal.exit_code())

    expect game.last_words().contains("Not saved") == not is_back_in_time
    set_disk_fault(:ok)
    expect Game.start().listed() == if is_back_in_time { ["7 2 notes"] } else { [] }
  })
}

test "whatever fails while a road is changed, its save is as it was before or after"
    with scenarios {
  set_time_limit(120s)
  on_machine(() => {
    save_two_roads()
    other = read_file_bytes("saves/road-8.save")
    (keys, after): (Str, List<Text>) =
      each(("\rgqq", ["7 4 notes", "8 1 note"]), ("lxy\x03", ["8 1 note"]))

    exit_code = simulate(() => {
      process = start_command("--saves saves --road 7", has_terminal: true)
      process.type_text(keys)
      process.wait_for_exit(1m)
    })

    listed = Game.start().listed()
    expect listed == after or (listed == ["7 3 notes", "8 1 note"] and exit_code is not some(0))
    expect read_file_bytes("saves/road-8.save") == other
  })
}
