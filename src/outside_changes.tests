// What the real main does when something else damages, removes, restores or swaps its saves.
// meddling.tests mixes these in generated games.
import io
import server/scenarios {
  read_file_bytes, remove_file, set_disk_fault, start_command, wait, write_file,
}
import ./keys { up }
import ./logbook
import ./machine {
  Game, backup, idle_on_road, meanwhile, on_machine, on_road, road_7, save_two_roads,
  save_with_notes,
}
import ./save_file

const changed_warning = "Not saved: this save was changed outside the game; a restart loads it"
const damaged_warning = "Not saved: this road's save is damaged, or couldn't be read"

// Puts a plain file in the folder's place, as if its disk weren't mounted.
fn hide_folder() {
  meanwhile(() => io.rename("saves", "hidden"))
  write_file("saves", "")
}

fn bring_folder_back() {
  remove_file("saves")
  meanwhile(() => io.rename("hidden", "saves"))
}

fn empty_folder() {
  meanwhile(() => {
    for name in io.list_names("saves") { io.remove("saves/{name}") }
  })
}

// Swaps the folder for an exact copy, as a sync might.
fn swap_folder() {
  meanwhile(() => {
    io.make_folders("copy")
    for name in io.list_names("saves") { io.copy_file("saves/{name}", "copy/{name}") }
    io.rename("saves", "old")
    io.rename("copy", "saves")
  })
}

// Saves a crest on road 7, and then copies the backup over that.
fn with_backup_restored() -> Game {
  var game = on_road(7)
  game.press("\rc", "Notes:  CREST")
  wait(1s)
  write_file(road_7, backup())
  game
}

test "a damaged save is left alone until its road is forgotten" with scenarios {
  on_machine(() => {
    save_two_roads()
    var damaged = read_file_bytes(road_7) else panic("no save")
    match each("halved", "emptied", "changed") {
      "halved" => damaged.truncate(damaged.size / 2)
      "emptied" => damaged.clear()
      else => damaged[damaged.size - 1] ^= 1
    }

    write_file(road_7, damaged)
    var game = Game.start()
    expect game.screen().contains("1 note") and not game.screen().contains("Not saved")
    expect game.listed() == ["7 damaged", "8 1 note"]
    game.press("l7\r", damaged_warning)
    game.write_note()
    wait(1s)
    expect game.screen().contains(damaged_warning)
    expect game.quit() == 1 and game.last_words().contains("Not saved: road 7's save is damaged")
    expect read_file_bytes(road_7) == damaged

    expect Game.start().quit() == 0  // Only looking at it leaves nothing unsaved.
    game = Game.start()
    game.press("lxy", "MY ROADS")
    game.press("7\r\rgq", "Paused")
    expect not game.screen().contains("Not saved") and game.quit() == 0
    expect Game.start().listed() == ["7 1 note", "8 1 note"]
  })
}

test "a save that's copied in during a game is left alone, and a restart loads it" with scenarios {
  on_machine(() => {
    (size, warning, line, line_afterward) = each(
      (backup().size, changed_warning, "7 changed outside the game", "7 3 notes"),
      (backup().size / 2, damaged_warning, "7 damaged", "7 damaged"),
    )

    var game = idle_on_road(6)
    write_file(road_7, backup()[..size])
    game.press("n\rc", "Not saved")
    game.press("q", warning)
    expect game.listed() == [line] and game.quit() == 1
    expect game.last_words().contains("Not saved: road 7's save")
    expect game.last_words().contains("a restart loads it") == (warning == changed_warning)
    expect read_file_bytes(road_7) == backup()[..size]
    expect Game.start().listed() == [line_afterward]
  })
}

test "a save that's copied over the game's own is neither replaced nor removed" with scenarios {
  on_machine(() => {
    (key, exit_code) = each(("g", 1), ("x", 0))  // Erasing leaves no note to lose.
    game = with_backup_restored()
    game.process.type_text("{key}qq")
    expect game.process.wait_for_exit(1s) == exit_code and read_file_bytes(road_7) == backup()
  })
}

test "a healthy save that's copied over a road that I haven't changed is left, without a word"
    with scenarios {
  on_machine(() => {
    save_two_roads()
    game = idle_on_road(8)
    write_file(road_7, save_with_notes(7, 1))
    expect game.quit() == 0 and game.last_words() == ""
    expect read_file_bytes(road_7) == save_with_notes(7, 1)
    expect Game.start().listed() == ["7 1 note", "8 1 note"]
  })
}

test "forgetting a road removes a save that was copied in, and then it's saved as usual"
    with scenarios {
  on_machine(() => {
    var game = with_backup_restored()
    game.press("g", "Not saved")
    game.press("qlxy", "No roads yet")
    wait(1s)
    expect read_file_bytes(road_7) is none
    game.press("7\r\rgq", "Paused")
    wait(1s)
    expect not game.screen().contains("Not saved") and game.quit() == 0
    expect Game.start().listed() == ["7 1 note"]
  })
}

test "a road is saved again at the next change, once what was in its way has gone" with scenarios {
  on_machine(() => {
    var game = with_backup_restored()
    game.press("gq", changed_warning)
    if each(false, true) {
      remove_file(road_7)
    } else {
      write_file(road_7, save_file.encode(7, logbook.crest_at(0)))  // as the game last wrote it
    }

    game.press("n", "Road 8,")
    wait(1s)
    game.kill()
    expect Game.start().listed() == ["7 2 notes"]
  })
}

test "a save that was damaged only while it was being copied in isn't called that afterward"
    with scenarios {
  on_machine(() => {
    write_file(road_7, backup()[..10])
    var game = on_road(7)
    game.press("", damaged_warning)
    wait(1s)
    write_file(road_7, backup())
    game.press("\rcq", changed_warning)
    expect game.quit() == 1 and read_file_bytes(road_7) == backup()
  })
}

test "forgetting a road doesn't give up a save that's copied in afterward" with scenarios {
  on_machine(() => {
    write_file(road_7, backup())
    var game = idle_on_road(7)
    set_disk_fault(each(:ok, :error), optional: true)
    game.press("lxy", "No roads yet")
    wait(1s)
    set_disk_fault(:ok)
    write_file(road_7, backup())
    game.press("7\r\rcq", changed_warning)
    expect game.quit() == 1 and read_file_bytes(road_7) == backup()
  })
}

test "on a slow disk, a backup survives whenever it arrives during a save" with scenarios {
  on_machine(() => {
    write_file(road_7, save_file.encode(7, logbook.crest_at(0)))
    game = idle_on_road(7)
    set_disk_fault(:slow(2s), optional: true)
    game.process.type_text("\r{each("g", "x")}")
    wait(each(10ms, 1s, 3s, 5s))
    write_file(road_7, backup())
    game.process.type_text("qq")
    expect game.process.wait_for_exit(1m) is not none and read_file_bytes(road_7) == backup()
  })
}

test "a folder that's removed during a game is made again, with every road" with scenarios {
  on_machine(() => {
    save_two_roads()
    var game = idle_on_road(7)
    meanwhile(() => io.remove_tree("saves"))
    game.press("\rgq", "Paused")
    wait(1s)
    expect start_command("--saves saves", has_terminal: true).wait_for_exit(1s) == 1
    game.kill()
    expect Game.start().listed() == ["7 4 notes", "8 1 note"]
  })
}

test "quitting saves again whatever has gone, even with no change" with scenarios {
  on_machine(() => {
    save_two_roads()
    var game = idle_on_road(8)
    match each("the folder", "its files", "one save") {
      "the folder" => meanwhile(() => io.remove_tree("saves"))
      "its files" => empty_folder()
      else => remove_file(road_7)
    }

    expect game.quit() == 0
    game = Game.start()
    expect game.screen().contains("Road 8,") and game.listed() == ["7 3 notes", "8 1 note"]
  })
}

test "a change on one road saves the others again, if the folder was emptied" with scenarios {
  on_machine(() => {
    save_two_roads()
    game = idle_on_road(8)
    empty_folder()
    game.process.type_text("\rg")
    wait(1s)
    game.kill()
    expect Game.start().listed() == ["7 3 notes", "8 2 notes"]
  })
}

test "a forgotten road isn't among those that are saved again" with scenarios {
  on_machine(() => {
    save_two_roads()
    var game = idle_on_road(8)
    empty_folder()
    game.press("lxy", "MY ROADS")
    wait(each(0s, 1s))
    expect game.screen().contains("3 notes")
    game.press("7\r", "Road 7,")
    expect game.quit() == 0 and Game.start().listed() == ["7 3 notes"]
  })
}

test "a save that can't be made again isn't tried over and over" with scenarios {
  on_machine(() => {
    save_two_roads()
    var game = idle_on_road(8)
    empty_folder()
    set_disk_fault(:full)
    game.press("n", "Not saved")
    wait(1s)
    set_disk_fault(:ok)
    wait(1s)
    expect read_file_bytes(road_7) is none
    expect game.quit() == 0 and read_file_bytes(road_7) == backup()
  })
}

test "quitting says Not saved if a save has gone and can't be made again" with scenarios {
  on_machine(() => {
    save_two_roads()
    game = idle_on_road(8)
    match each("a file for the folder", "a full disk", "a damaged save") {
      "a file for the folder" => hide_folder()
      "a full disk" => {
        remove_file(road_7)
        set_disk_fault(:full)
      }
      else => write_file(road_7, "")
    }

    expect game.quit() == 1 and game.last_words().contains("Not saved")
  })
}

test "a folder that goes away during a game is used again when it's back" with scenarios {
  on_machine(() => {
    save_two_roads()
    var game = idle_on_road(7)
    hide_folder()
    game.press("\rgq", "Not saved: can't open")
    bring_folder_back()
    expect game.quit() == 0 and Game.start().listed() == ["7 4 notes", "8 1 note"]
  })
}

test "saves that turn up during a game are loaded, and none is written over" with scenarios {
  on_machine(() => {
    save_two_roads()
    before = read_file_bytes(road_7)
    hide_folder()
    var game = on_road(7)
    game.press("\rgq", "Not saved: can't open")
    wait(1s)
    bring_folder_back()
    game.press("n", "km, 1 note\n")
    expect game.listed() == ["7 changed outside the game", "8 1 note"] and game.quit() == 1
    expect read_file_bytes(road_7) == before
    expect Game.start().listed() == ["7 3 notes", "8 1 note"]
  })
}

test "forgetting a road while the folder is away removes its save, if the game has ever read that folder"
    with scenarios {
  on_machine(() => {
    save_two_roads()
    was_read = each(false, true)
    if not was_read { hide_folder() }
    var game = on_road(7)
    if was_read { hide_folder() }
    game.press("\rgqlxy7\r", "no notes")
    wait(1s)
    bring_folder_back()
    if each(false, true) { swap_folder() }
    expect game.quit() == 0
    expect Game.start().listed() == if was_read { ["8 1 note"] } else { ["7 3 notes", "8 1 note"] }
  })
}

test "a note is saved as usual after the folder is swapped for an exact copy" with scenarios {
  on_machine(() => {
    save_two_roads()
    var game = idle_on_road(8)
    swap_folder()
    game.press("\rgq", "Paused")
    wait(1s)
    expect not game.screen().contains("Not saved") and game.quit() == 0
    expect Game.start().listed() == ["7 3 notes", "8 2 notes"]
  })
}

test "a road that's forgotten just after such a swap stays gone" with scenarios {
  on_machine(() => {
    save_two_roads()
    var game = idle_on_road(8)
    swap_folder()
    game.press("l{up}xy", "MY ROADS")
    wait(1s)
    expect not game.screen().contains("3 notes")
    game.press("\r", "Road 8,")
    expect game.quit() == 0 and Game.start().listed() == ["8 1 note"]
  })
}

test "on a slow disk, a swap does no harm whenever it comes during a save" with scenarios {
  on_machine(() => {
    save_two_roads()
    game = idle_on_road(8)
    set_disk_fault(:slow(2s))
    game.process.type_text("\rg{each("", "qq")}")
    wait(each(1s, 3s))
    set_disk_fault(:ok)
    swap_folder()
    wait(5s)
    game.process.type_text("qq")
    expect game.process.wait_for_exit(1s) == 0
    expect Game.start().listed() == ["7 3 notes", "8 2 notes"]
  })
}
