// Starts the built program on 500 saved roads, ends it in the ways that mustn't lose a note, and
// changes its saves from outside.
import io
import tasks
import ../src/logbook { Progress }
import ../src/notes { Note, Notebook }
import ../src/race { Race }
import ../src/road { Road }
import ../src/save_file
import ./driver { Game, saves }

// Nobody steers, so the ghost is longer than a player's would be.
fn save_500_roads() {
  road = Road(7)
  var book = Notebook(), race = Race(Notebook())
  for feature in road.features { book.write(Note { at: feature.at, hazard: feature.hazard }) }
  while not race.is_finished(road) { race.advance(road) }

  progress = Progress { book, ghost: race.trail }
  io.make_folders(saves)
  io.save("{saves}/last-road", "7\n")
  for number in 1..=500 {
    saved = save_file.encode(number, progress)
    io.save("{saves}/road-{number}.save", saved, durable: false)
  }
}

fn start_on(title: Str) -> Game {
  var game = Game.start(rows: 20)
  game.wait_for(title)
  game
}

fn main() {
  save_500_roads()
  started = Clock.monotonic()
  var first = start_on("Road 7, 2.10 km, 14 notes, best time")
  first.press("l", "MY ROADS")
  taken = Clock.monotonic() - started
  Console.print("the title and the list took {taken}")
  if taken > 1s { panic("that's over a second") }

  start_on("another game is using the saves folder").expect_exit(1)
  first.press("\r\rcq", "Paused")
  _ = tasks.sleep(1s)
  first.kill()

  var second = start_on("Road 7, 2.10 km, 15 notes, best time")
  second.press("t", "Calls: late")
  second.press("\rg", "GRAVEL  CREST")
  second.close_terminal()

  // One save goes, and a backup is copied over another.
  var third = start_on("Road 7, 2.10 km, 16 notes, best time")
  (lost, backup) = (io.read("{saves}/road-500.save"), save_file.encode(7, Progress {}))
  io.remove("{saves}/road-500.save")
  io.save("{saves}/road-7.save", backup)
  third.press("\rxq", "changed outside the game")
  third.expect_exit(1, keys: "q")
  if io.read("{saves}/road-500.save") != lost { panic("road 500 wasn't saved again") }
  if io.read("{saves}/road-7.save") != backup { panic("the backup was written over") }
}
