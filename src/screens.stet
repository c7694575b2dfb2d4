// What each screen shows. Nothing here changes the game.
import extra/term_ui as ui
import extra/tui { Run, Style }
import ./notes { Notebook }
import ./plan
import ./recce { Recce }
import ./road { Feature, Pose, Road }
import ./scene
import ./words

const bold = Style { bold: true }
const dim = Style { dim: true }

pub fn title(road: Road) {
  ui.panel("Trust Your Own Notes", height: :fill, () => {
    ui.label("Road {road.number}, {words.kilometers(road.length())}")
  })
}

pub fn recce(road: Road, drive: Recce, book: Notebook) {
  ui.row(gap: 2, () => {
    ui.label(" DAYLIGHT DRIVE", style: bold)
    ui.label("{drive.pace.title}, {drive.pace.kmh.abs()} km/h")
    ui.spacer()
    ui.label("{words.kilometers(drive.at())} of {words.kilometers(road.length())} ")
  })

  ui.row(height: :fill, () => {
    car = Pose { distance: drive.distance }
    ui.canvas((edit frame) => scene.draw(edit frame, road, :daylight, car))
    plan_panel(road, drive.distance, drive.target(road, :bend))
  })

  ui.label(" {recce_prompt(road, drive, book)}", style: bold)
  notebook_line(drive, book)
  severity_key()
}

fn plan_panel(road: Road, distance: F64, marked: Feature?) {
  ui.panel("From above", width: :percent(36), () => {
    ui.canvas((edit frame) => plan.draw(edit frame, road, distance, marked))
  })
}

fn recce_prompt(road: Road, drive: Recce, book: Notebook) -> Text {
  bend = drive.target(road, :bend) else return "Watch for bends, crests and loose gravel."
  place = if bend.at > drive.at() { "The bend in {bend.at - drive.at()} m" } else { "This bend" }
  note = book.find(bend.at, :bend) else return "{place}: how tight is it? Tap 1 to 6."
  "{place} is noted as {words.hazard_name(note.hazard)}."
}

// Shows the last few notes up to the stretch that the car is on.
fn notebook_line(drive: Recce, book: Notebook) {
  var runs: List<Run> = [Run { text: " Notes:", style: dim }]
  for note in book.notes.filter(note => note.at <= drive.at() + 100).last_items(7) {
    style = Style { color: words.hazard_color(note.hazard), bold: true }
    runs.push(Run { text: "  {words.hazard_name(note.hazard)}", style })
  }

  ui.styled_text(runs, wraps: false)
}

fn severity_key() {
  var runs = List<Run>()
  for severity in 1..=6 {
    style = Style { color: words.severity_color(severity), bold: true }
    runs.push(Run { text: " {severity}", style })
    runs.push(Run { text: " {words.nickname(severity)}  " })
  }

  ui.styled_text(runs, wraps: false)
}
