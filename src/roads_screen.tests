import ./keys { backspace, down, enter, escape, left, up }
import ./logbook { Progress, Roads }
import ./notes { Notebook }
import ./pilot
import ./player { Player, after_race, after_wild_race, at_first_call, is_notice, on_two_roads }
import ./screen_text { squeezed }

fn Player.selected_road(edit self) -> Text { squeezed(ui.highlighted_text(@frame())) }

test "the list has only the roads with something on them, and goes to any number" {
  var player = on_two_roads()
  player.press("ql39{backspace}1")
  expect player.screen().contains("Go to road 31\n")
  player.press(enter)
  expect player.road_line().starts_with("Road 31,") and player.road_line().ends_with("no notes")
  expect not player.screen().contains("Paused")

  player.press("l")
  expect player.listed() == ["7 1 note", "8 2 notes"] and player.selected_road() == "7 1 note"
  player.press("{enter}{enter}xql")
  expect player.listed() == ["8 2 notes"]
}

test "the list is by number, starts on my road, and goes to the selected one" {
  var player = on_two_roads()
  player.press("ql10{enter}{enter}gql9{enter}{enter}cql")
  expect player.listed() == ["7 1 note", "8 2 notes", "9 1 note", "10 1 note"]
  expect player.selected_road() == "9 1 note"
  player.press("{down}{up}{up}5{backspace}{backspace}{enter}")
  expect player.road_line().starts_with("Road 8,") and player.road_line().ends_with("2 notes")
}

test "a digit that makes the number too large is ignored" {
  (typed, number) = each(
    ("9223372036854775807", 9223372036854775807),
    ("92233720368547758070", 9223372036854775807),
    ("92233720368547758083", 9223372036854775803),
    ("9223372036854775808{backspace}", 92233720368547758),
    ("007", 7),
    ("0", 0),
  )

  var player = Player((80, 20), road: 1)
  player.press("l{typed}{enter}")
  expect player.road_line().starts_with("Road {number},")
}

test "an empty list says so, and Esc goes back to the title" {
  var player = Player((80, 20))
  player.press("l{down}{enter}")
  expect player.listed().is_empty() and player.screen().contains("No roads yet")
  player.press(escape)
  expect player.road_line().starts_with("Road 7,") and not player.app.is_paused
}

test "with 500 roads at 80 by 20, the down arrow reaches each in turn" {
  var player = Player((80, 20), road: 1), saves: Roads = Map()
  book = pilot.true_notes(player.app.road)
  ghost = pilot.drive(player.app.road, book).trail
  progress = Frozen.of(Progress { book, ghost })
  for number in reverse 1..=500 { saves[number] = progress }
  player.app.load(saves, Map())
  player.press("l")
  for number in 1..=500 {
    expect player.selected_road().starts_with("{number} 14 notes {words.stopwatch(ghost.time())}")
    player.press(down)
  }
}

test "nothing moves while the list is open, its keys change no note, and Esc goes back to the menu" {
  var player = each(on_two_roads(), at_first_call(), after_wild_race())
  player.press("q")
  (before, menu) = (copy player.app, player.screen())
  player.press("l{down}{up}{left}16cgdrnq")
  player.wait(5s)
  player.press(escape)
  expect player.app.phase == before.phase and player.app.book == before.book
  expect player.screen() == menu and not player.session.has_quit()
}

test "the list has a time once the car has crossed the line, and the results still have the old ghost" {
  var player = after_race(Notebook())
  old_time = player.app.ghost?.time() else panic("no ghost")
  player.use_true_notes()
  race = player.race_as_pilot(daring: 0, swerves: false)
  player.press("ql")
  expect player.listed() == ["7 14 notes {words.stopwatch(race.time)}"]
  player.press(escape)
  player.press(escape)
  player.press(enter)
  expect race.time < old_time and player.screen().contains(words.gap_to_ghost(race.time - old_time))
}

test "a damaged road is listed as that, and plays from nothing until it's forgotten" {
  var player = Player((80, 20))
  player.app.load(Map(), logbook.damaged(7))
  expect player.road_line() == "Road 7, 2.10 km, no notes"
  player.press("{enter}cql")
  expect player.listed() == ["7 damaged"] and player.app.take_changes().is_empty()
  player.press("xy")
  expect player.listed().is_empty() and player.app.take_changes().keys() == [7]
}

test "a road is forgotten only by x and y, and the race on another carries on" {
  var player = on_two_roads()
  player.press("ql7{enter}r")
  player.wait(5s)
  player.press("ql")
  before = copy player.app.phase
  expect player.selected_road() == "7 1 note"
  player.press("{down}x")
  expect player.screen().contains("Forget road 8?")
  player.press("n")
  expect player.listed() == ["7 1 note", "8 2 notes"]
  player.press("xy")
  expect player.listed() == ["7 1 note"]

  player.wait(5s)
  player.press(escape)
  expect player.screen().contains("Paused") and player.app.phase == before
  player.press(escape)
  player.wait(1s)
  expect player.screen().starts_with(" 0:03.00")

  player.press("qlxy")
  player.press(escape)
  expect player.road_line() == "Road 7, 2.10 km, no notes" and not player.app.is_paused
}

test "any other key keeps the road, and does nothing else" {
  var player = on_two_roads()
  player.press("ql")
  before = player.screen()
  player.press("x")
  player.press(each(enter, escape, up, backspace, "x", "Y", "5", "q", "\t", "\x19"))
  player.press("y")
  expect player.screen() == before and not player.session.has_quit()
}

test "Ctrl-C still quits while the list is asking" {
  var player = on_two_roads()
  player.press("qlx\x03")
  expect player.session.has_quit() and player.app.book.notes.size == 2
}

test "forgetting my road ends its results, or a race that has only just finished" {
  var player = Player()
  player.press(enter)
  _ = player.race_as_pilot(daring: 0, swerves: false)
  player.press("{each("", enter)}qlxy")
  player.press(escape)
  expect player.road_line() == "Road 7, 2.10 km, no notes"
  player.press("nl")
  expect player.listed().is_empty()
}

test "on a small terminal the list ignores its keys, even if it was asking" {
  var player = on_two_roads()
  player.press(each("ql", "qlx"))
  before = player.screen()
  player.resize((60, 16))
  player.press("{each("xy", "y")}{up}5{enter}")
  expect is_notice(player.screen(), (60, 16))
  player.resize((80, 20))
  expect player.screen() == before
}
