import ./keys { enter }
import ./pilot
import ./player { Player, is_notice }

test "the title names the road and the keys" {
  var player = Player()
  expect player.screen().contains("Road 7") and player.screen().contains("quit")
}

test "from the title, r races at once and Enter drives by daylight, both with my notes" {
  var player = Player()
  book = pilot.true_notes(player.app.road)
  player.use_book(book)
  if each(false, true) {
    player.press("r")
    expect player.app.phase is :race(race) and race.codriver.book == book
  } else {
    player.press(enter)
    player.drive_to(30)
    expect player.screen().contains("Notes:  GRAVEL  LEFT 4")
  }
}

test "a road comes back with its notes and its ghost, even if the results weren't looked at" {
  var player = Player((80, 20))
  expect player.road_line() == "Road 7, 2.10 km, no notes"
  book = pilot.true_notes(player.app.road)
  player.use_book(book)
  player.press(enter)
  race = player.race_as_pilot(daring: 0, swerves: false)
  player.press("{each("", enter)}qn{enter}c")

  player.app.go_to(7)
  expect player.road_line() == "Road 7, 2.10 km, 14 notes, best time {words.stopwatch(race.time)}"
  expect player.app.book == book and player.app.ghost == race.trail
  player.press("n")
  expect player.road_line().starts_with("Road 8,") and player.road_line().ends_with("km, 1 note")
}

test "the road after the last one is road 0" {
  var player = Player(road: 9223372036854775807)
  player.press("n")
  expect player.road_line().starts_with("Road 0,")
}

test "t steps through the timings on the title, which still names every key at 80 by 20" {
  var player = Player((80, 20))
  player.app.save_problem = each(none, some("the disk is full"))
  for name in ["late", "early", "usual", "late"] {
    player.press("t")
    expect player.screen().contains(" Calls: {name} (press t to change)\n")
    expect player.screen().contains("T R U S T") and player.screen().contains("race your ghost.")
    expect player.key_line()
      == "enter start the daylight drive  r race  n next road  l my roads  q quit"
  }
}

test "on a small terminal the title ignores its keys, and then comes back with the same road" {
  size = each((79, 24), (80, 19), (1, 1))
  var player = Player(size)
  player.press("{enter}nq")
  expect is_notice(player.screen(), size) and not player.session.has_quit()
  player.resize((80, 20))
  expect player.app.phase is :title and player.screen().contains("Road 7,")
}
