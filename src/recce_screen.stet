// Shows the daylight drive: the road, the view from above, and what each key would note.
import extra/term_ui as ui
import extra/tui { Run, Style }
import ./notes { Notebook }
import ./picture { Ink }
import ./recce { Recce }
import ./road { Feature, Kind, Pose, Road }
import ./scene
import ./widgets { bold, dim }
import ./words

pub fn show(ink: Ink, road: Road, drive: Recce, book: Notebook) {
  ui.row(gap: 2, () => {
    ui.label(" DAYLIGHT DRIVE", style: bold)
    ui.label("{drive.pace.title}, {drive.pace.kmh.abs()} km/h")
    ui.spacer()
    ui.label("{words.kilometers(drive.at())} of {words.kilometers(road.length())} ")
  })

  ui.row(height: :fill, () => {
    car = Pose { distance: drive.distance }
    ui.canvas((edit frame) => {
      scene.draw(edit frame, ink, road, :daylight, car)
      if drive.is_at_finish(road) {
        widgets.banner(edit frame, "The fog is coming. Press Enter to race.", row: 1)
      }
    })

    widgets.plan_panel(
      road,
      drive.distance,
      drive.target(road, :bend),
      width: :percent(36),
      full_rows: 17,
    )
  })

  prompt_line(road, drive, book)
  notebook_line(drive, book)
  widgets.severity_key()
}

// Says what each key would note. The three prompts together only just fit in 80 columns.
fn prompt_line(road: Road, drive: Recce, book: Notebook) {
  var runs = List<Run>()
  for (kind, name) in [(Kind.crest, "Crest"), (Kind.gravel, "Gravel")] {
    feature = drive.target(road, kind) else continue
    place = if feature.at > drive.at() { "in {feature.at - drive.at()} m" } else { "reached" }
    style = Style { color: words.hazard_color(feature.hazard), bold: true }
    runs.push(Run { text: " {name} {place}.", style })
  }

  if drive.target(road, :bend) is some(bend) {
    runs.push(Run { text: " {bend_prompt(bend, drive, book)}", style: bold })
  } else if runs.is_empty() {
    runs.push(Run { text: " Watch for bends, crests and loose gravel.", style: bold })
  }

  ui.styled_text(runs, wraps: false)
}

fn bend_prompt(bend: Feature, drive: Recce, book: Notebook) -> Text {
  place = if bend.at > drive.at() { "The bend in {bend.at - drive.at()} m" } else { "This bend" }
  note = book.find(bend.at, :bend) else return "{place}: how tight is it? Tap 1 to 6."
  "{place} is noted as {words.hazard_name(note.hazard)}."
}

// Shows the last few notes up to the stretch that the car is on.
fn notebook_line(drive: Recce, book: Notebook) {
  var runs: List<Run> = [Run { text: " Notes:", style: dim }]
  for note in book.notes.filter(note => note.at <= drive.at() + 100).last_items(7) {
    style = Style { color: words.hazard_color(note.hazard), bold: true }
    runs.push(Run { text: "  {words.hazard_name(note.hazard)}", style })
  }

  ui.styled_text(runs, wraps: false)
}
