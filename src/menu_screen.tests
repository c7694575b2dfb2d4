import ./app { App }
import ./keys { enter, escape }
import ./notes { Notebook }
import ./pilot
import ./player { Player, after_race, at_first_call, racing_first_bend }
import ./screen_text { squeezed }

test "the menu stops the clock and takes the keys, until it's closed" {
  var player = Player()
  player.press("{enter}qr")
  player.wait(4s)
  player.press("q")
  before = player.app.phase
  player.press("1")
  player.wait(5s)
  expect player.screen().contains("Paused") and player.app.phase == before

  player.press(escape)
  player.wait(1s)
  expect player.screen().contains("0:02.00")
}

test "it takes two presses of q to leave a game" {
  var player = Player()
  player.press("{enter}q")
  expect not player.session.has_quit()
  player.press("q")
  expect player.session.has_quit()
}

test "the next road starts with no notes and no ghost" {
  var player = after_race(pilot.true_notes(App(7).road))
  player.press("qn")
  expect player.screen().contains("Road 8")
  expect player.app.book.notes.is_empty() and player.app.ghost is none
}

test "restarting leaves a ghost only if the race was finished" {
  var player = Player()
  player.app.start_race()
  player.wait(5s)
  player.press("qr")
  expect player.app.ghost is none

  player.skip_to_finish(Notebook())
  player.press("qr")
  expect player.app.ghost is not none and player.screen().contains("Ready")
}

test "a race keeps its timing, and a change in the menu counts from the next" {
  var player = racing_first_bend(noted: 4, gear: 1)
  player.press("qt")
  expect player.screen().contains(" t    Calls in the next race: late ")
  player.press(escape)
  expect player.first_cards() == ["LEFT 4 at 58 m"]
  player.press("qr1")
  expect player.first_cards() == ["LEFT 4 at 39 m"]
}

test "the menu names every key and the timing at 80 by 20, even when it says why nothing is saved" {
  var player = Player((80, 20))
  player.app.save_problem = each(none, some("the disk is full"))
  player.press("rq")
  for name in ["late", "early", "usual"] {
    player.press("t")
    for entry in [
      "Esc Carry on",
      "r Race from the start line now",
      "t Calls in the next race: {name}",
      "n Go to the next road",
      "l List my roads",
      "q Quit",
    ] {
      expect squeezed(player.screen()).contains(" {entry} ")
    }
  }
}

test "the menu covers no large card, even when it says why nothing is saved" {
  var player = at_first_call()
  player.resize((80, each(20..=24)))
  large_cards = player.screen().lines()[1..6].join("\n")
  player.app.save_problem = each(none, some("too long to fit ".repeat(20)))
  player.press("q")
  expect player.screen().contains("Paused")
    and player.screen().lines()[1..6].join("\n") == large_cards
}
