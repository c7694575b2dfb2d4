// All the wording of "Not saved", on the screen and on quitting.
import ./app { App }
import ./logbook { Obstacle }
import ./road { RoadNumber }
import ./saver { Problem }

pub const heading = "Not saved"

// The line for the title and the menu, or none if there's nothing to warn of on this road.
pub fn on_screen(app: App) -> Text? {
  obstacle = app.logbook.obstacles.get(app.road.number) else return warning(try app.save_problem)

  // The longer reason only just fits on its line of the menu.
  subject = if obstacle is :damaged { "this road's save" } else { "this save" }
  warning("{subject} {what_happened(obstacle)}")
}

// The lines to print once the game has ended, one for each cause.
pub fn on_quitting(
  held_back: [(RoadNumber, Obstacle)],
  problem: Problem?,
  is_out_of_time: Bool,
) -> List<Text> {
  var reasons =
    held_back.map(((number, obstacle)) => { "road {number}'s save {what_happened(obstacle)}" })

  if problem is some(latest) { reasons.push(full_reason(latest)) }
  if is_out_of_time { reasons.push("the disk didn't answer in time") }
  reasons.map(reason => warning(reason))
}

fn warning(reason: Str) -> Text { "{heading}: {reason}" }

table what_happened(obstacle: Obstacle) -> Str {
  :damaged         => "is damaged, or couldn't be read"
  :changed_outside => "was changed outside the game; a restart loads it"
}

// This leaves out the path, so that it fits on a line of the menu.
pub fn short_reason(problem: Problem) -> Text {
  match problem {
    :no_home => "HOME isn't set, and there's no --saves"
    :in_use => "another game is using the saves folder"
    :cant_open(error) => "can't open the saves folder: {error.reason}"
    :cant_write(error) => "can't write a save: {error.reason}"
  }
}

fn full_reason(problem: Problem) -> Text {
  if problem is :cant_open(error) | :cant_write(error) {
    "{short_reason(problem)} ({error.path})"
  } else {
    short_reason(problem)
  }
}
