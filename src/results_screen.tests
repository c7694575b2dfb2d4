import ./app { App }
import ./keys { down, enter, home, left, right, up }
import ./pilot
import ./player {
  Columns, Line, Player, Rows, after_race, after_wild_race, has_dots, has_even_bar, is_notice,
  is_too_small, model_of, plan_rows, racing_first_bend,
}
import ./review { Fault }
import ./road { Feature, Hazard, Kind, Severity }

// The line of a LEFT 4.
fn noted_as(severity: Severity, fault: Fault? = none) -> Finding {
  Finding {
    at: 100,
    feature: Feature { at: 100, end: 200, hazard: :bend(:left, 4) },
    note: Note { at: 100, hazard: :bend(:left, severity) },
    fault,
  }
}

test "a mishap is in the column of each side that's blamed, and its explanation names the same" {
  blame = each(Blame.all)
  finding = noted_as(5, Fault { mishap: :crashed, blame })
  expect cell(finding, 2, Notebook()).text
    == if blame.is_notes { "too fast, crashed" } else { "too fast" }
  expect cell(finding, 3, Notebook()).text == if blame.is_driving { "crashed" } else { "" }
  expect explanation(blame).starts_with("Your mistake") == not blame.is_notes
  expect explanation(blame).starts_with("The notes' fault") == not blame.is_driving
}

test "the advice points toward the bend's true number" {
  noted = each(1..=6)
  expect advice(noted_as(noted)).ends_with("Tap a higher number.") == (noted < 4)
  expect advice(noted_as(noted)).ends_with("Tap a lower number.") == (noted > 4)
}

test "a mishap that the notes and the driving share is in both columns" {
  var player = racing_first_bend(noted: 5, gear: 5)
  expect player.first_bend_line()
    == Line { km: "0.14", bad_note: "too fast, crashed", driving: "crashed" }
  expect player.screen().contains("Tap a lower number.")
}

test "going faster than a good note says is only a driving mistake" {
  var player = racing_first_bend(noted: 4, gear: 6)
  player.race_until(race => race.car.at() >= 145)
  player.press(left)
  expect player.first_bend_line() == Line { km: "0.14", bad_note: "", driving: "crashed" }
  expect player.screen().contains("\n This note was right.\n Your mistake")
}

test "a note that's too slow is to be corrected upward" {
  var player = racing_first_bend(noted: 3, gear: 3)
  player.race_until(race => race.car.at() >= 145)
  player.press(left)
  expect player.first_bend_line() == Line { km: "0.14", bad_note: "too slow", driving: "" }
  expect player.screen().contains("Tap a higher number.\n")
}

test "a crash is still listed after the car has run wide again in the same bend" {
  var player = racing_first_bend(noted: 4, gear: 4)
  player.race_until(race => race.car.footing is :in_ditch(_))
  player.race_until(race => race.car.footing is :rolling)
  player.press("1")
  while not player.screen().contains("OFF ROAD") {
    player.press(right)
    player.wait(200ms)
  }

  expect player.app.phase is :race(race) and 204 <= race.car.at() <= 208
  player.press(left)
  player.race_until(race => race.car.footing is :in_ditch(_) or not race.car.is_on_verge())
  expect player.app.phase is :race(race) and race.car.footing is :rolling
  expect player.first_bend_line() == Line { km: "0.14", bad_note: "", driving: "crashed" }
}

test "a driver who never touched the wheel isn't told that they did as the notes said" {
  var player = Player()
  road = App(7).road
  var book = pilot.true_notes(road)
  book.write(Note { at: 120, hazard: :bend(:left, 6) })
  player.use_book(book)

  player.app.start_race()
  player.press("5")  // as the cards say, for a 6 on gravel
  player.race_until(race => race.car.footing is not :rolling)
  player.finish_race()
  expect player.screen().contains("1 bad note, causing 1 mishap    1 driving mistake")
  expect player.screen().contains("you didn't turn for the bend")
}

test "the results put a turn for a false bend under the notes, and any other under the driving" {
  is_noted = each(false, true)
  var player = Player()
  var book = Notebook()
  if is_noted { book.write(Note { at: 20, hazard: :bend(:left, 6) }) }
  player.use_book(book)

  player.app.start_race()
  while edit player.app.phase is :race(race) and race.car.footing is :rolling {
    race.car.gear = 1
    if race.car.at() >= 15 { race.car.steer(:left) }
    race.advance(player.app.road)
  }

  player.finish_race()
  screen = player.screen()
  if is_noted {
    expect screen.contains("0.02 LEFT 6            no bend, crashed                │")
    expect screen.contains("0 driving mistakes") and screen.contains("a bend that isn't there")
  } else {
    expect screen.contains("0.04 (straight)                            crashed     │")
    expect screen.contains("1 driving mistake")
  }
}

test "a bad note is shown up, corrected, and called as corrected on the next attempt" {
  road = App(7).road
  hairpin = road.features.first_where(each => each.hazard is :bend(_, 1)) else panic("no hairpin")
  :bend(side, _) = hairpin.hazard else panic("not a bend")
  var book = pilot.true_notes(road)
  book.write(Note { at: hairpin.at, hazard: :bend(side, 4) })

  var player = after_race(book)
  expect player.screen().contains("1 bad note, causing 1 mishap    0 driving mistakes")
  expect player.screen().contains("too fast, crashed") and player.screen().contains("tighter")

  player.press("cg1")
  expect player.screen().contains(" 4 → ") and player.screen().contains("1 bad note")
  player.press(enter)
  expect player.app.phase is :race(race) and race.codriver.book == pilot.true_notes(road)
}

test "the results let a stray note be erased, and missing ones be added" {
  road = App(7).road
  var book = pilot.true_notes(road)
  book.write(Note { at: 3, hazard: :crest })
  book.erase(road.features[0].at, :gravel)

  var player = after_race(book)
  expect player.screen().contains("nothing there") and player.screen().contains("on gravel, ")
  player.press("x{down}g")
  expect player.app.book == pilot.true_notes(road)

  // The notes are kept for another look by daylight.
  player.press("d")
  expect player.app.phase is :recce(_) and player.app.book == pilot.true_notes(road)
}

test "a key in the results changes only the selected line's note, and only if it's of its kind" {
  road = App(7).road
  var book = pilot.true_notes(road)
  book.erase(734, :crest)
  book.write(Note { at: 120, hazard: :crest })  // in the same place as a bend
  var player = Player()
  player.use_book(book)
  player.skip_to_finish(book)
  player.press(enter)

  // The list starts on the first bad note, which is that crest.
  (moves, key, line, written): (Text, Str, (Int, Kind), Hazard?) = each(
    ("", "x", (120, :crest), none),
    ("", "xc", (120, :crest), :crest),
    ("", "g3", (120, :crest), :crest),
    (up, "x", (120, :bend), none),
    (up, "2", (120, :bend), :bend(:left, 2)),
    (up, "cg", (120, :bend), :bend(:left, 4)),
    ("{up}{up}", "x", (110, :gravel), none),
    ("{up}{up}", "xc1", (110, :gravel), none),
    ("{down}{down}", "x6", (238, :bend), :bend(:right, 6)),
    (down.repeat(5), "c", (734, :crest), :crest),
  )

  player.press("{moves}{key}")
  var expected = model_of(book)
  _ = expected.swap_remove((line.0, Int(line.1)))
  if written is some(hazard) { expected[(line.0, Int(line.1))] = hazard }
  expect model_of(player.app.book) == expected
}

test "the selected line of the results is one even bar, and the others keep their colors" {
  var player = each(after_wild_race(), after_race(Notebook()))
  player.press(home)
  for _ in 0..14 {
    frame = player.frame()
    expect has_even_bar(frame)
    expect frame.runs()[4..18]
      .any(row => row.any(run => run.style.bold and run.text.contains("crashed")))
    player.press(down)
  }
}

test "the view from above and the advice follow the selected line of the results" {
  var player = Player()
  player.press("r")
  road = App(7).road
  player.race_until(race => race.is_finished(road))
  player.press(enter)

  // The car's mark hides the sign of what it's on, and leaves the name.
  expect player.selected_line().km == "0.11" and player.screen().contains("▲ gravel")
  expect player.screen().contains("\n This gravel had no note. Tap g to add one.\n")

  player.press(down)
  expect player.screen().cut_text("▲").1?.contains("▒ gravel") == true
  expect player.screen().contains("\n This bend had no note. Tap 1 to 6 to add one.\n")

  player.press(down.repeat(5))
  expect player.selected_line().km == "0.73" and player.screen().contains("▲ crest")
  from_above = player.screen().lines().filter_map(line => line.cut_text("│").1).join("\n")
  expect from_above.contains("▲") and not from_above.contains("gravel")
  expect player.screen().contains("\n This crest had no note. Tap c to add one.\n")
}

test "the results show the end of a long bend from above, at 80 by 20 as at 80 by 24" {
  var player = after_wild_race()
  player.press(down)
  player.resize((80, each(24, 20)))
  expect player.app.phase is :results(results) and results.current().hazard() == :bend(:left, 4)

  // The marked bend gives way to plain road before the top of the view.
  expect not has_dots(plan_rows(player.frame())[0], :yellow)
}

test "a terminal with no room for the Driving column says so" {
  var player = after_wild_race()
  player.resize((60, 16))
  expect player.screen().trim() == "Needs 80 by 20. This is 60 by 16."
}

test "at any size, the results show where each mishap was in its column, or else only the notice" (
  columns: Columns,
  rows: Rows,
) {
  size = each((columns, rows), (79, 24), (80, 19), (80, 20))
  var player = after_wild_race()
  player.resize(size)
  if is_too_small(size) {
    expect is_notice(player.screen(), size)
    return
  }

  :results(results) = copy player.app.phase else panic("no results")
  for finding in results.findings {
    line = player.selected_line()
    expect line.km == words.kilometers(finding.at).trim_suffix(" km") and line.bad_note == ""
    expect line.driving == (finding.fault?.mishap.name else "").replace("_", " ")
    player.press(down)
  }
}

test "the results ignore their keys on a small terminal, and come back on the same line" {
  var player = after_wild_race()
  player.press("{down}{down}")
  (book, line) = (copy player.app.book, player.selected_line())
  player.resize((60, 16))
  player.press("x{down}{enter}")
  player.resize((80, 20))
  expect player.app.phase is :results(results) and results.selected == 2
  expect player.selected_line() == line and player.app.book == book and not player.app.is_paused
  expect has_even_bar(player.frame())
}

test "a line that the results had scrolled to is still in sight when they come back" {
  var player = after_wild_race()
  player.resize((80, 20))
  player.press(down.repeat(13))
  before = player.screen()
  player.resize((60, 16))
  player.resize((80, 20))
  expect player.screen() == before
}
