// What holds across several screens, or from one game to the next. Each screen has its own tests
// too.
import system { FakeDisk }
import ./codriver { Timing }
import ./keys { down, enter, escape, left, right, up }
import ./notes { Note, Notebook }
import ./pilot
import ./player {
  Line, Player, after_wild_race, at_first_call, by_daylight, has_dots, is_notice, on_two_roads,
  plan_rows,
}
import ./race { Race }
import ./road { Road, RoadNumber }
import ./saved_game
import ./saver { Desk, Tray }
import ./words

type Choices = List<u8> where it.size <= 12

// Plays a game on road 31 from its saves, and gives the saver a second before it's killed.
fn play_saved(script: fn(edit Player)) {
  with Desk = Tray() {
    saved_game.start(31, (take app, take saving, _) => {
      var player = Player()
      player.app = app
      script(edit player)
      saved_game.run_frames(edit player.app, edit saving, 25)
    })
  }
}

test "the first road goes as README.md says" {
  var player = Player()
  player.press(enter)
  player.wait(5s)
  expect player.screen().contains("Gravel in") and player.screen().contains("how tight is it?")
  player.press("g4")
  expect player.screen().contains("Notes:  GRAVEL  LEFT 4\n")

  player.press("qr3")
  expect player.first_cards().map(card => copy card.cut_text(" at ").0) == ["GRAVEL", "LEFT 4"]
  player.race_until(race => race.car.at() >= 120)
  player.press(left)
  _ = player.first_bend_line()
  player.press(down)
  expect player.selected_line() == Line { km: "0.12", bad_note: "", driving: "" }

  player.press("{down}g{enter}")
  expect player.app.book.notes.size == 3 and player.screen().contains("Level with the ghost")
  player.press("qq")
  expect player.session.has_quit()
}

test "no keys break any screen, at any size" (choices: Choices, columns: u8, rows: u8) {
  set_time_limit(120s)
  small = (Int(columns) / 2, Int(rows) / 8)
  var player = Player(each(small, (80 + small.0 / 2, 20 + small.1 / 2)))
  if each(false, true) { player.skip_to_finish(Notebook()) }

  _ = player.screen()
  for choice in choices {
    events = player.session.active_events()
    player.session.send_event(events[Int(choice) % events.size])
    player.wait(200ms)
    expect player.app.book.notes.map(note => note.at).is_sorted()
  }
}

test "no key or wait changes any screen of the game while the terminal is too small" (
  choices: Choices,
) {
  var player = Player()
  player.use_true_notes()
  stage = each("title", "daylight", "countdown", "race", "results")
  match stage {
    "daylight" => player.app.start_recce()
    "countdown" => player.app.start_race()
    "race" => player = at_first_call()
    "results" => player = after_wild_race()
    else => {}
  }

  is_in_menu = stage != "title" and each(false, true)
  if is_in_menu { player.press("q") }
  before = copy player.app

  // A frame falls due along with the resize.
  player.session.advance(200ms)
  player.resize((79, 19))
  keys = [
    enter,
    up,
    down,
    left,
    right,
    escape,
    "1",
    "6",
    "c",
    "g",
    "x",
    "d",
    "n",
    "r",
    "q",
    "l",
    "t",
  ]
  for choice in choices {
    player.press(keys[Int(choice) % keys.size])
    player.wait(200ms)
  }

  player.session.advance(200ms)
  player.resize((80, 20))
  expect player.app.phase == before.phase and player.app.book == before.book
  expect player.app.road == before.road and not player.session.has_quit()
  expect player.app.list == before.list and player.app.timing == before.timing
  expect player.screen().contains("Paused") == (is_in_menu or stage is not "title" | "results")
}

test "no key writes or erases a note on the title screen, in the menu or in a race" {
  var player = Player()
  book = pilot.true_notes(player.app.road)
  player.use_book(book)
  player.press(each("", "{enter}q", "{enter}qr"))
  if player.app.phase is :recce(_) { player.drive_to(100) }
  for key in ["1", "6", "c", "g", "x"] {
    player.press(key)
    expect player.app.book == book
  }
}

test "t does nothing by daylight, in a race, in the results, in the list or on a small terminal" {
  var player = each(Player(), on_two_roads(), at_first_call(), after_wild_race())
  is_on_title = player.app.phase is :title
  match each("playing", "list", "small") {
    "playing" => if is_on_title { player.press("r") }
    "list" => player.press(if is_on_title { "l" } else { "ql" })
    else => player.resize((60, 16))
  }

  (before, screen) = (copy player.app, player.screen())
  player.press("t")
  expect player.app == before and player.screen() == screen
}

test "the timing holds on the next road, on one from the list, and after forgetting mine" {
  var player = Player((80, 20))
  player.press("t")
  player.press(each("n", "l31{enter}", "{enter}cqlxy{escape}"))
  expect player.screen().contains("Calls: late")
  player.press("r")
  expect player.app.phase is :race(race) and race.codriver.timing is :late
}

test "the race and the results have no prompts" {
  var player = Player((80, 20), road: 31)
  player.press("r")
  if each(false, true) {
    player.race_until(race => race.car.at() >= 935)
  } else {
    _ = player.race_as_pilot(daring: 0, swerves: false)
    player.press(enter)
  }

  for text in ["reached", "Crest in", "Gravel in", "how tight"] {
    expect not player.screen().contains(text)
  }
}

test "a marked bend that fits the view from above on 24 rows also fits it on 20 to 23" (
  number: RoadNumber,
  pick: u8,
  meters_before: u8,
) {
  var player = Player(road: number)
  road = App(number).road
  if each(false, true) {
    bend = road.features.filter(each => each.hazard is :bend(_, _))[Int(pick) % 10]
    player = by_daylight(number, bend.at - Int(meters_before) % 70)
  } else {
    player.skip_to_finish(pilot.true_notes(road))
    player.press("{enter}{down.repeat(Int(pick) % road.features.size)}")
  }

  // It's wide so that nothing leaves by the sides. A row on 24 is spared for rounding.
  player.resize((240, 24))
  full = plan_rows(player.frame())

  // Each one's `full_rows`.
  expect full.size == if player.app.phase is :recce(_) { 17 } else { 15 }
  if (full[..2] + full.last_items(2)).any(row => has_dots(row, :yellow)) { return }
  for rows in 20..24 {
    player.resize((240, rows))
    short = plan_rows(player.frame())
    expect not has_dots(short[0], :yellow) and not has_dots(short[short.size - 1], :yellow)
  }
}

test "every screen says Not saved and hides nothing for it, and the title and the menu say why" {
  var player = Player()
  stage = each("title", "daylight", "race", "finish", "results", "list", "question")
  match stage {
    "daylight" => player = by_daylight(7, Road(7).length())  // where the key line is longest
    "race" => player = at_first_call()
    "finish" => player.skip_to_finish(Notebook())
    "results" => player = after_wild_race()
    "list" | "question" => player.press("{enter}cql{if stage == "list" { "" } else { "x" }}")
    else => {}
  }

  player.resize((80, 20))
  before = player.screen()
  player.app.save_problem = "the disk is full"
  expect not before.contains("Not saved")
  if stage == "title" {
    expect player.screen().contains("Not saved: the disk is full\n")
    expect player.screen().contains("race your") and player.key_line().ends_with("q quit")
  } else {
    expect player.screen().trim_end().strip_suffix(" Not saved")?.trim_end() == before.trim_end()
  }

  if stage is "title" | "list" | "question" { return }
  player.press("q")
  expect player.screen().contains("Not saved: the disk is full ")
  player.resize((60, 16))
  expect is_notice(player.screen(), (60, 16))
}

test "a notebook with every line filled is called in full, and reviewed" {
  var player = Player(timing: each(Timing.all)), book = Notebook()
  road = App(7).road
  for at in 0..=road.length() {
    book.write(Note { at, hazard: :gravel })
    book.write(Note { at, hazard: :crest })
    book.write(Note { at, hazard: :bend(:left, 1) })
  }

  player.use_book(book)
  player.app.start_race()
  player.wait(4s)
  expect player.screen().contains("LEFT 1")
  player.press("6")
  player.race_until(race => race.is_finished(road))
  expect player.app.phase is :race(race) and race.codriver.called == book.notes.size
  player.press(enter)
  expect player.screen().contains("nothing there")
}

test "a best run is saved from the line, comes back as the ghost, and gives way only to a faster one"
    with Fs, Disk, FileInfo, FileControl = FakeDisk.new() {
  var first = Race(Notebook()), best = Race(Notebook())
  play_saved((edit player) => {
    player.use_true_notes()
    player.press(enter)
    first = player.race_as_pilot(daring: -1, swerves: false)
  })

  play_saved((edit player) => {
    expect player.road_line().ends_with("best time {words.stopwatch(first.time)}")
    expect player.app.ghost == first.trail
    player.press(enter)
    expect player.race_as_pilot(daring: -2, swerves: false).time > first.time
    player.press("qr")
    player.race_until(race => race.time >= 5s)
  })

  play_saved((edit player) => {
    expect player.app.ghost == first.trail
    player.press(enter)
    best = player.race_as_pilot(daring: 0, swerves: false)
    player.press(enter)
    expect best.time < first.time
    expect player.screen().contains(words.gap_to_ghost(best.time - first.time))
  })

  play_saved((edit player) => {
    player.press("l")
    expect player.listed() == ["31 14 notes {words.stopwatch(best.time)}"]
    expect player.app.ghost == best.trail
  })
}

test "a road has one ghost and one best time, whichever timing set it"
    with Fs, Disk, FileInfo, FileControl = FakeDisk.new() {
  var best = Race(Notebook())
  play_saved((edit player) => {
    player.use_true_notes()
    player.press("tt{enter}")
    best = player.race_as_pilot(daring: 0, swerves: false)
    expect best.codriver.timing is :early
  })

  play_saved((edit player) => {
    player.press("t")
    expect player.road_line().ends_with("best time {words.stopwatch(best.time)}")
    player.press("r")
    expect player.app.phase is :race(race) and race.codriver.timing is :late
    expect player.app.ghost == best.trail
  })
}
