import extra/tui { Frame }
import ./app { App }
import ./car { Gear }
import ./cards { card_names }
import ./codriver { Timing }
import ./keys { down, enter, escape, left, up }
import ./notes { Note, Notebook }
import ./pilot
import ./player {
  Columns, Player, Rows, after_race, at_first_call, by_daylight, is_notice, is_too_small,
  racing_first_bend,
}
import ./road { RoadNumber }

// The race's picture at 80 by 20, with nothing drawn over it.
fn bare_scene(road: Road, race: Race) -> Frame {
  var frame = Frame.new((80, 17))
  scene.draw(edit frame, :color, road, :fog, race.car.pose())
  frame
}

test "digits and arrows choose the gear, and arrows steer" {
  var player = Player()
  player.app.start_race()
  player.press("3{down}{down}{down}{up}")
  player.wait(6s)
  expect player.screen().contains("65 km/h")
  player.press(left)
  player.wait(1s)
  expect player.app.phase is :race(race) and race.car.offset < -1.0
}

test "the dashboard marks the gear that's chosen, and no other" {
  var player = Player()
  player.press("r")
  for (key, marked) in [("3", " 3 "), (up, " 4 "), ("1", " 1 ")] {
    player.press(key)
    dashboard = copy player.frame().runs()[22]
    expect dashboard.filter(run => run.style.reverse).map(run => run.text) == [marked]
  }
}

test "the race's key line names each control once, while it works" {
  var player = Player((80, 20))
  player.app.start_race()
  expect player.key_line() == "left/right steer  up/down or 1 to 6 gear  q menu"
  player.skip_to_finish(Notebook())
  expect player.key_line() == "left/right steer  up/down or 1 to 6 gear  enter results  q menu"
  player.press("q")
  expect player.key_line() == ""
}

test "a card first shows at the distance for its timing and the gear" {
  (timing, gear, meters): (Timing, Gear, Int) = each(
    (:usual, 1, 58),
    (:usual, 2, 82),
    (:late, 1, 39),
    (:late, 2, 55),
    (:early, 1, 77),
    (:early, 2, 109),
  )

  var player = racing_first_bend(noted: 4, gear: gear, timing: timing)
  expect player.first_cards() == ["LEFT 4 at {meters} m"]
}

test "a late call still has all of its notes, at their true distances" {
  var player = Player(timing: :late)
  player.use_true_notes()
  player.press("r1")
  expect player.first_cards()
    == ["GRAVEL at 39 m", "LEFT 4 at 49 m", "GRAVEL at 157 m", "RIGHT 3 at 167 m"]
}

test "two cards are joined by » only if their notes are called together" {
  (second, meters, is_joined) = each((195, 115, true), (196, 116, false))
  var player = Player(), book = Notebook()
  for at in [60, second] { book.write(Note { at, hazard: :crest }) }
  player.use_book(book)
  player.press("r")
  player.race_until(race => race.car.at() >= 80)
  expect cards.read_cards(player.screen()).map(card => card.at) == [0, meters]
  expect player.screen().contains("CREST     now") and player.screen().contains("»") == is_joined
}

test "four stray crests don't keep a hairpin's card off the screen" {
  var player = by_daylight(42, 0, size: (80, 24))
  hairpin = player.app.road.features[0]
  for meters in [24, 20, 16, 12] {
    player.drive_to(hairpin.at - meters)
    player.press("c")
  }

  player.press("1qr")
  player.wait_for_a_card()
  seen = cards.read_cards(player.screen())
  expect seen.map(card => card.hazard) == [:crest, :crest, :crest, :crest, :bend(:left, 1)]
  expect seen[4].at > 90
}

test "small cards come after the large ones, touch none of them, and leave the car in sight" {
  var player = Player((80, 20), road: 110)
  road = App(110).road
  var race = Race(pilot.true_notes(road))
  while race.car.at() < 1440 {
    pilot.work_controls(edit race, road)
    race.advance(road)
  }

  player.app.phase = :race(race)
  frame = player.frame()
  text = frame.text()
  expect card_names(text.lines()[5]) == ["CREST", "GRAVEL", "RIGHT 5", "GRAVEL"]
  expect card_names(text.lines()[7]) == ["LEFT 4", "RIGHT 2", "LEFT 1"]
  expect text.lines()[7].contains(" then  LEFT 4 ")

  // The row between them, and all that's below, is just the picture.
  (seen, bare) = (frame.runs()[1..18], bare_scene(road, race).runs())
  expect seen[5] == bare[5] and seen[7..] == bare[7..]
  expect seen[7..].any(runs => runs.any(run => run.style.background == :rgb(28, 84, 208)))
}

test "no number of cards hides the race's message, and it hides none of them" (
  columns: Columns,
  rows: Rows,
) {
  size = each((80, 20), (80, 24), (79 + columns, 19 + rows))
  var player = Player(size), book = Notebook()
  for note in cards.longest_call().first_items(each(4, 5, 9, 13, 26)) { book.write(note) }
  player.use_book(book)
  player.app.start_race()
  player.race_until(race => race.car.at() >= 2)
  expect player.screen().contains("GO!")
  expect cards.read_cards(player.screen()).size == book.notes.size
}

test "a second attempt races the ghost on the same road, and replaces it by being faster" {
  var player = after_race(Notebook())
  expect player.screen().contains("now the ghost to beat")
  first = player.app.ghost?.time() else panic("no ghost")

  player.use_true_notes()
  player.press(enter)
  expect player.screen().contains("Level with the ghost") and player.app.road == App(7).road
  player.finish_race()
  expect player.screen().contains("s ahead of the ghost")
  expect player.app.ghost is some(ghost) and ghost.time() < first
}

test "the ghost is the best run so far, and a slower or a tied one leaves it" {
  var player = Player()
  player.use_true_notes()
  player.press(enter)
  leave = each(enter, "qr")  // A finished race counts whether or not its results are looked at.

  slow = player.race_as_pilot(daring: -1, swerves: false)
  player.press(leave)
  expect player.app.ghost == slow.trail

  best = player.race_as_pilot(daring: 0, swerves: false)
  player.press(leave)
  expect best.time < slow.time and player.app.ghost == best.trail

  tied = player.race_as_pilot(daring: 0, swerves: true)
  player.press(leave)
  expect tied.time == best.time and tied.trail != best.trail and player.app.ghost == best.trail

  _ = player.race_as_pilot(daring: -1, swerves: false)
  player.press(leave)
  expect player.app.ghost == best.trail
}

test "the race screen shows the ghost where it was at this time on the clock" {
  var player = after_race(Notebook())
  ghost = player.app.ghost else panic("no ghost")
  player.press("{enter}3")
  player.wait(7s)
  seen = player.frame().runs()
  :race(race) = player.app.phase else panic("no race")

  for (ticks, is_shown) in [(race.time.ms() / 20, true), (race.time.ms() / 20 - 10, false)] {
    var frame = Frame.new((80, 21))
    scene.draw(edit frame, :color, player.app.road, :fog, race.car.pose(), ghost.poses[ticks])
    expect (frame.runs()[..20] == seen[1..21]) == is_shown
  }
}

test "the race says whether I'm behind the ghost or ahead of it, and by how much" {
  (first, second, word): (Gear, Gear, Str) = each((4, 1, "behind"), (1, 4, "ahead of"))
  var player = racing_first_bend(noted: 4, gear: first)
  _ = player.first_bend_line()
  ghost = player.app.ghost else panic("no ghost")
  player.press("{enter}{second}")
  player.race_until(race => race.time >= 4s)

  :race(race) = copy player.app.phase else panic("no race")
  ticks = ghost.poses.count(pose => pose.distance < race.car.distance)
  gap = (4.0 - F64(ticks) * 0.02).abs()
  expect player.screen().starts_with(" 0:04.00  {gap.to_fixed(2)} s {word} the ghost")
  if word == "behind" { expect 0.75 <= gap <= 0.85 }
}

test "a terminal with no room for a call's second card says so" {
  var player = at_first_call()
  player.resize((30, 10))
  expect player.screen().trim() == "Needs 80 by 20. This is 30 by\n10."
}

test "at any size, a race shows every call that's ahead, or else only the notice" (
  number: RoadNumber,
  meters: u8,
  columns: Columns,
  rows: Rows,
) {
  size = each((columns, rows), (79, 24), (80, 19), (80, 20))
  var player = Player(size, number)
  var book = pilot.true_notes(player.app.road)
  for note in cards.longest_call() { book.write(note) }
  player.use_book(book)
  player.app.start_race()
  player.race_until(race => race.car.at() >= 20 + Int(meters))
  :race(race) = copy player.app.phase else panic("no race")

  if is_too_small(size) {
    expect is_notice(player.screen(), size)
    return
  }

  seen = cards.read_cards(player.screen())
  for note in book.notes[..race.codriver.called].filter(each => each.at >= race.car.at()) {
    expect seen.any(card => card.hazard == note.hazard and card.at <= note.at - race.car.at())
  }
}

test "a race stands still on a small terminal, and comes back paused with the same cards" {
  var player = at_first_call()
  (before, screen) = (copy player.app.phase, player.screen())
  player.resize((30, 10))
  player.wait(10s)
  player.press("1{left}")
  player.resize((80, 24))
  player.wait(1s)
  expect player.screen().contains("Paused") and player.app.phase == before

  player.press(escape)
  expect player.screen() == screen
  expect card_names(screen) == ["GRAVEL", "LEFT 4", "GRAVEL", "RIGHT 3"]
}
