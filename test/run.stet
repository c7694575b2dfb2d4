// Types into the built program, and checks what it draws.
//
// Whole games are played in src/view.tests, where time is simulated.
import ./driver { Game }

fn main() {
  var game = Game.start(rows: 24)
  game.wait_for("Road ")
  game.press("\r", "DAYLIGHT DRIVE")

  // Flag a crest that isn't there, skip to the race, and see it called all the same.
  game.press("cqr", "GO!")
  game.wait_for("CREST")

  // Shrink the terminal, and see the race come back paused.
  game.resize(60, 16)
  game.wait_for("Needs 80 by 20. This is 60 by 16.")
  game.resize(80, 24)
  game.wait_for("Paused")
  game.press("r", "Ready")

  game.press("q", "Paused")
  game.expect_exit(0, keys: "q")
}
