// Shows the list of the player's roads. It never sees a road, so it can't say if a note is right.
import extra/term_ui as ui
import ./logbook { Logbook }
import ./road { RoadNumber }
import ./road_list { RoadList }
import ./widgets { bold, dim }
import ./words

table Column | title: Str  | width: ui.Length {
  number     | "Road"      | :fixed(20)
  notes      | "Notes"     | :fixed(26)
  best_time  | "Best time" | :fill
}

const columns =
  Column.all.map(column => ui.TableColumn { title: column.title, width: column.width })

// Returns the line that's selected, which the list's keys may have changed.
pub fn show(logbook: Logbook, listed: [RoadNumber], list: RoadList) -> Size {
  ui.label(" MY ROADS", style: bold)
  ui.separator()

  var selected = list.selected
  ui.column(height: :fill, padding: (1, 0), () => {
    if listed.is_empty() {
      ui.label("No roads yet. A road is listed once it has a note or a ghost.")
    } else {
      selected = ui.table_list("roads", columns, listed.size, selected, (row, column) => {
        ui.label(cell(logbook, listed[row], Column.all[column]))
      })
    }
  })

  if list.typed() is some(number) {
    ui.label(" Go to road {number}", style: bold)
  } else {
    ui.label(" Type a number to go to any road.", style: dim)
  }

  selected
}

pub fn ask_to_forget(number: RoadNumber) {
  ui.dialog("forget", "Forget road {number}?", width: :fixed(46), () => {
    ui.label(" y          Remove its notes and ghost")
    ui.label(" Any other  Keep them")
  })
}

fn cell(logbook: Logbook, number: RoadNumber, column: Column) -> Text {
  match column {
    :number => "{number}"
    :notes => notes_cell(logbook, number)
    :best_time => best_time_cell(logbook, number)
  }
}

// A road with an obstacle shows that in place of its notes, and has no time.
fn notes_cell(logbook: Logbook, number: RoadNumber) -> Text {
  if logbook.obstacles.get(number) is some(obstacle) { return words.obstacle_name(obstacle) }
  words.note_count(logbook.note_count(number))
}

fn best_time_cell(logbook: Logbook, number: RoadNumber) -> Text {
  if logbook.obstacles.has(number) { return "" }
  if logbook.best_time(number) is some(time) { words.stopwatch(time) } else { "" }
}
