// Shows the list of the player's roads. It never sees a road, so it can't say if a note is right.
import extra/term_ui as ui
import ./logbook { Logbook }
import ./road { RoadNumber }
import ./road_list { RoadList }
import ./widgets { bold, dim }
import ./words

const columns = [
  ui.TableColumn { title: "Road", width: :fixed(20) },
  ui.TableColumn { title: "Notes", width: :fixed(26) },
  ui.TableColumn { title: "Best time", width: :fill },
]

// Returns the line that's selected, which the list's keys may have changed.
pub fn show(logbook: Logbook, listed: [RoadNumber], list: RoadList) -> Size {
  ui.label(" MY ROADS", style: bold)
  ui.separator()

  var selected = list.selected
  ui.column(height: :fill, padding: (1, 0), () => {
    if listed.is_empty() {
      ui.label("No roads yet. A road is listed once it has a note or a ghost.")
    } else {
      selected = ui.table_list("roads", columns, listed.size, selected, (row, column) => {
        ui.label(cell(logbook, listed[row], column))
      })
    }
  })

  if list.typed() is some(number) {
    ui.label(" Go to road {number}", style: bold)
  } else {
    ui.label(" Type a number to go to any road.", style: dim)
  }

  selected
}

pub fn ask_to_forget(number: RoadNumber) {
  ui.dialog("forget", "Forget road {number}?", width: :fixed(46), () => {
    ui.label(" y          Remove its notes and ghost")
    ui.label(" Any other  Keep them")
  })
}

fn cell(logbook: Logbook, number: RoadNumber, column: Size) -> Text {
  match column {
    0 => "{number}"
    1 if logbook.obstacles.get(number) is some(obstacle) => words.obstacle_name(obstacle)
    _ if logbook.obstacles.has(number) => ""
    1 => words.note_count(logbook.note_count(number))
    else => if logbook.best_time(number) is some(time) { words.stopwatch(time) } else { "" }
  }
}
